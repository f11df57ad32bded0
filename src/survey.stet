// What a well's results say about its boundaries, and which sample to examine next.
import ../share/depths { Depth, Length }
import ../share/ranges { Range }
import ./samples { Sample }

// What examining a sample is for. Until a well's ends are dated, a boundary may be beyond them.
pub type Aim = narrow(Range) | date_top | date_bottom

pub data Suggestion { depth: Depth, aim: Aim }

// A change of age. If no result has the ages between its two ends, their boundaries are in it too.
pub data Boundary {
  range: Range,
  stored_count: Int,
  at_lab: List<Depth>,
  suggestion: Suggestion?,
  examinations_needed: Int,
}

pub data Survey {
  boundaries: List<Boundary>,  // from the top down
  ends: List<Suggestion>,
  next: Suggestion?,
}

// `all_samples` are in order of depth.
pub fn Survey.new(all_samples: [Sample], age_count: Int) -> Survey {
  results = samples.results_of(all_samples)
  var boundaries = List<Boundary>()
  for age in 0..age_count {
    range = ranges.range_below(results, age) else continue
    if range.top.age == age { boundaries.push(Boundary(all_samples, range)) }
  }

  ends = open_ends(all_samples, age_count)
  next = best_narrowing(boundaries) else return Survey { boundaries, ends, next: ends.first() }
  Survey { boundaries, ends, next }
}

pub fn Survey.suggests(self, suggestion: Suggestion) -> Bool {
  @ends.has(suggestion) or @boundaries.any(boundary => boundary.suggestion == suggestion)
}

fn Boundary.new(all_samples: [Sample], range: Range) -> Boundary {
  (top, base) = (range.top.depth, range.base.depth)
  inside = all_samples.filter(sample => top < sample.depth < base)
  stored = inside.filter(sample => sample.status is :stored).map(sample => sample.depth)
  Boundary {
    range,
    stored_count: stored.size,
    at_lab: inside
      .filter(sample => sample.status is :ordered | :started)
      .map(sample => sample.depth),
    suggestion: ranges.best_sample(stored, top, base)
      .map(depth => Suggestion { depth, aim: :narrow(range) }),
    examinations_needed: ranges.examinations_needed(stored, top, base),
  }
}

// Returns the suggestion that's sure to take the most off its range. A range that has a sample at
// the lab is passed over, since that result may make another order pointless.
fn best_narrowing(boundaries: [Boundary]) -> Suggestion? {
  ready = boundaries.filter(it => it.at_lab.is_empty() and it.suggestion is not none)
  ready.min_by(it => (-sure_gain(it).units, it.range.top.depth))?.suggestion
}

fn sure_gain(boundary: Boundary) -> Length {
  (top, base) = (boundary.range.top.depth, boundary.range.base.depth)
  depth = boundary.suggestion?.depth else return 0
  base - top - ranges.left_after(top, base, depth)
}

// Suggests the well's shallowest and deepest samples, unless they couldn't show another age.
fn open_ends(all_samples: [Sample], age_count: Int) -> List<Suggestion> {
  useful = all_samples.filter(sample => sample.status is not :no_age | :conflict)
  ages = useful.filter_map(sample => sample.age)
  var ends = List<Suggestion>()
  if useful.first() is some(top) and top.status is :stored and not ages.has(0) {
    ends.push(Suggestion { depth: top.depth, aim: :date_top })
  }

  if useful.size > 1
      and useful.last() is some(bottom)
      and bottom.status is :stored
      and not ages.has(age_count - 1) {
    ends.push(Suggestion { depth: bottom.depth, aim: :date_bottom })
  }

  ends
}
