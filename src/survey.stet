// What a well's results say about its boundaries, and which sample to examine next.
import ../share/depths { Depth, Length }
import ../share/ranges { Dated, Range, Trust, off_middle }
import ../share/shown_samples { Sample, has_result, results_of }
import ./describing { is_below_older }

// What examining a sample is for. Until a well's ends are dated, a boundary may be beyond them.
pub type Aim = narrow(Range) | date_top | date_bottom

pub data Suggestion { depth: Depth, aim: Aim }

// Two or more conflicts below a usable result. One may be caving, but with two it may be that older
// result that's wrong, and each sample that's ordered there would be another conflict.
pub data Hold { older: Dated, conflicts: List<Depth> }

// A change of age. If no result has the ages between its two ends, their boundaries are in it too.
pub data Boundary {
  range: Range,
  stored_count: Int,
  at_lab: List<Depth>,
  second_looks: List<Depth>,  // the open requests, at either end or inside
  suggestion: Suggestion?,
  examinations_needed: Int,
  hold: Hold?,
  trust: Trust,
}

pub data Survey {
  boundaries: List<Boundary>,  // from the top down
  ends: List<Suggestion>,
  bottom_hold: Hold?,
  next: Suggestion?,
}

pub fn Survey.new(all_samples: [Sample], age_count: Int) -> Survey {
  proved require are_in_order(all_samples)
  proved require every sample in all_samples {
    if sample.age is some(age) { 0 <= age < age_count }
  }

  proved require have_right_statuses(all_samples)

  claim is_survey_of(result, all_samples)

  // Nobody is told to pay for a sample that has been ordered, or that isn't there.
  claim if result.next is some(next) { is_in_store(all_samples, next.depth) }

  // Nor for one where they've already paid for two conflicts.
  claim if result.next is some(next) { not is_among_conflicts(all_samples, next.depth) }

  results = results_of(all_samples)
  var boundaries = List<Boundary>()
  for age in 0..age_count {
    invariant every boundary in boundaries {
      boundary.range.top.age < age
        and is_change_of_age(all_samples, boundary.range)
        and has_right_advice(boundary, all_samples)
    }

    invariant every range: Range {
      if is_change_of_age(all_samples, range) and range.top.age < age {
        any boundary in boundaries { boundary.range == range }
      }
    }

    invariant every j in 0..boundaries.size {
      every i in 0..j { boundaries[i].range.top.age < boundaries[j].range.top.age }
    }

    prove every range: Range {
      if range.top.age == age {
        is_change_of_age(all_samples, range) == (ranges.range_below(results, age) == range)
      }
    } by {
      finds_the_change_of_age(all_samples, results, range)
    }

    range = ranges.range_below(results, age) else continue
    if range.top.age == age { boundaries.push(Boundary(all_samples, range)) }
  }

  var ends = open_ends(all_samples, age_count), bottom_hold: Hold? = none
  if ends.any(end => end.aim is :date_bottom) { bottom_hold = hold_at_bottom(all_samples) }
  if bottom_hold is not none { ends.retain(end => end.aim is not :date_bottom) }

  prove every end in ends { not is_among_conflicts(all_samples, end.depth) } by {
    an_open_end_is_clear(all_samples, end)
  }

  prove every boundary in boundaries {
    if is_ready(boundary) and boundary.suggestion is some(best) {
      not is_among_conflicts(all_samples, best.depth)
    }
  } by {
    a_ready_range_is_clear(all_samples, boundary)
  }

  next = best_narrowing(boundaries)
    else return Survey { boundaries, ends, bottom_hold, next: ends.first() }
  Survey { boundaries, ends, bottom_hold, next }
}

pub fn Survey.suggests(self, suggestion: Suggestion) -> Bool {
  @ends.has(suggestion) or @boundaries.any(boundary => boundary.suggestion == suggestion)
}

pub fn Survey.has_hold(self) -> Bool {
  @bottom_hold is not none or @boundaries.any(boundary => boundary.hold is not none)
}

fn Boundary.new(all_samples: [Sample], range: Range) -> Boundary {
  claim result.range == range and has_right_advice(result, all_samples)

  (top, base) = (range.top.depth, range.base.depth)
  inside = all_samples.filter(sample => top < sample.depth < base)
  stored = inside.filter(sample => sample.status is :stored).map(sample => sample.depth)
  prove inside == all_samples.filter(sample => is_inside(sample, range))
  prove stored == stored_inside(all_samples, range)
  prove every depth in stored { is_in_store(all_samples, depth) }
  prove if stored.size > 0 { top < stored[0] < base }
  Boundary {
    range,
    stored_count: stored.size,
    at_lab: inside
      .filter(sample => sample.status is :ordered | :started)
      .map(sample => sample.depth),
    second_looks: all_samples
      .filter(sample => top <= sample.depth <= base and sample.request is not none)
      .map(sample => sample.depth),
    suggestion: ranges.best_sample(stored, top, base)
      .map(depth => Suggestion { depth, aim: :narrow(range) }),
    examinations_needed: ranges.examinations_needed(stored, top, base),
    hold: if stored.is_empty() { none } else { hold_among(inside, range.top) },
    trust: trust_in(all_samples, range),
  }
}

fn trust_in(all_samples: [Sample], range: Range) -> Trust {
  claim is_trust_in(result, all_samples, range)

  ends = [range.top, range.base]
  Trust {
    conflicts: all_samples.count(it => contradicts(it, range.top) or contradicts(it, range.base)),
    confirmed_ends: ends.count(
      end => all_samples.any(it => it.depth == end.depth and it.is_confirmed)
    ),
  }
}

// Such a sample is a conflict, and may be outside the range that it puts in doubt.
fn contradicts(sample: Sample, end: Dated) -> Bool {
  sample.depth > end.depth and sample.age is some(age) and age < end.age
}

fn hold_at_bottom(all_samples: [Sample]) -> Hold? {
  deepest = try all_samples.last_where(sample => sample.status is :dated)
  below = all_samples.filter(sample => sample.depth > deepest.depth)
  hold_among(below, Dated { depth: deepest.depth, age: try deepest.age })
}

fn hold_among(below: [Sample], older: Dated) -> Hold? {
  claim (result is not none) == (conflicts_among(below).size >= 2)
  claim if result is some(hold) {
    hold.older == older and hold.conflicts == conflicts_among(below)
  }

  conflicts = below.filter(sample => sample.status is :conflict).map(sample => sample.depth)
  if conflicts.size >= 2 { Hold { older, conflicts } } else { none }
}

// Returns the suggestion that's sure to take the most off its range. A range that has a sample at
// the lab is passed over, since that result may make another order pointless. So is one that's
// waiting for a second look, or is on hold.
fn best_narrowing(boundaries: [Boundary]) -> Suggestion? {
  claim (result is none) == every boundary in boundaries { not is_ready(boundary) }
  claim if result is some(next) { narrows_most(next, boundaries) }

  ready = boundaries.filter(
    it => it.at_lab.is_empty()
      and it.second_looks.is_empty()
      and it.hold is none
      and it.suggestion is not none
  )
  ready.min_by(it => (-sure_gain(it).units, it.range.top.depth))?.suggestion
}

fn sure_gain(boundary: Boundary) -> Length {
  (top, base) = (boundary.range.top.depth, boundary.range.base.depth)
  depth = boundary.suggestion?.depth else return 0
  base - top - ranges.left_after(top, base, depth)
}

// Suggests the well's shallowest and deepest samples, unless they couldn't show another age.
fn open_ends(all_samples: [Sample], age_count: Int) -> List<Suggestion> {
  proved require are_in_order(all_samples)
  claim every end in result { is_open_end(end, all_samples) }

  useful =
    all_samples.filter(sample => sample.status is not :no_age | :caved | :reworked | :conflict)
  ages = useful.filter_map(sample => sample.age)
  var ends = List<Suggestion>()
  if useful.first() is some(top) and top.status is :stored and not ages.has(0) {
    ends.push(Suggestion { depth: top.depth, aim: :date_top })
  }

  if useful.size > 1
      and useful.last() is some(bottom)
      and bottom.status is :stored
      and not ages.has(age_count - 1) {
    ends.push(Suggestion { depth: bottom.depth, aim: :date_bottom })
  }

  ends
}

// ## What the claims above mean

pub spec fn is_survey_of(survey: Survey, all_samples: [Sample]) -> Bool {
  lists_each_change_of_age(survey.boundaries, all_samples)
    and (every boundary in survey.boundaries { has_right_advice(boundary, all_samples) })
    and (every end in survey.ends { is_open_end(end, all_samples) })
    and has_right_bottom_hold(survey, all_samples)
    and is_the_best_next(survey)
}

spec fn are_in_order(all_samples: [Sample]) -> Bool {
  every j in 0..all_samples.size {
    every i in 0..j { all_samples[i].depth < all_samples[j].depth }
  }
}

spec fn have_right_statuses(all_samples: [Sample]) -> Bool {
  describing.conflicts_are_flagged(all_samples) and every sample in all_samples {
    (sample.age is not none) == (sample.status is :dated | :conflict)
  }
}

spec fn is_usable(all_samples: [Sample], dated: Dated) -> Bool {
  has_result(all_samples, dated) and not is_below_older(all_samples, dated.depth, dated.age)
}

spec fn is_inside(sample: Sample, range: Range) -> Bool {
  range.top.depth < sample.depth < range.base.depth
}

// The ends are usable results of different ages, and any result between them is a conflict.
spec fn is_change_of_age(all_samples: [Sample], range: Range) -> Bool {
  is_usable(all_samples, range.top)
    and is_usable(all_samples, range.base)
    and range.top.age < range.base.age
    and range.top.depth < range.base.depth
    and every sample in all_samples {
      if is_inside(sample, range) and sample.age is some(age) {
        is_below_older(all_samples, sample.depth, age)
      }
    }
}

// Each is listed once, from the top down, and nothing else is.
spec fn lists_each_change_of_age(boundaries: [Boundary], all_samples: [Sample]) -> Bool {
  (every boundary in boundaries { is_change_of_age(all_samples, boundary.range) })
    and (every range: Range {
      if is_change_of_age(all_samples, range) {
        any boundary in boundaries { boundary.range == range }
      }
    })
    and (every j in 0..boundaries.size {
      every i in 0..j {
        boundaries[i].range.top.depth < boundaries[j].range.top.depth
      }
    })
}

spec fn stored_inside(all_samples: [Sample], range: Range) -> [Depth] {
  all_samples
    .filter(sample => is_inside(sample, range))
    .filter(sample => sample.status is :stored)
    .map(sample => sample.depth)
}

spec fn has_right_advice(boundary: Boundary, all_samples: [Sample]) -> Bool {
  range = boundary.range
  stored = stored_inside(all_samples, range)
  boundary.stored_count == stored.size
    and boundary.examinations_needed
      == ranges.examinations_needed(stored, range.top.depth, range.base.depth)
    and boundary.at_lab
      == all_samples
        .filter(sample => is_inside(sample, range))
        .filter(sample => sample.status is :ordered | :started)
        .map(sample => sample.depth)
    and boundary.second_looks
      == all_samples
        .filter(
          sample => range.top.depth <= sample.depth <= range.base.depth
            and sample.request is not none
        )
        .map(sample => sample.depth)
    and has_right_hold(boundary, all_samples)
    and is_trust_in(boundary.trust, all_samples, range)
    and match boundary.suggestion {
      none => stored.is_empty()
      some(suggestion) => suggestion.aim == :narrow(range)
        and is_in_store(all_samples, suggestion.depth)
        and is_nearest_the_middle(suggestion.depth, stored, range)
    }
}

// It counts the results that are deeper and younger than either end, and the ends that are
// confirmed.
spec fn is_trust_in(trust: Trust, all_samples: [Sample], range: Range) -> Bool {
  (top, base) = (range.top, range.base)
  trust.conflicts == all_samples.count(
    sample => sample.age is some(age)
      and ((sample.depth > top.depth and age < top.age)
        or (sample.depth > base.depth and age < base.age))
  )
    and trust.confirmed_ends
      == (if is_confirmed_at(all_samples, top.depth) { 1 } else { 0 })
        + (if is_confirmed_at(all_samples, base.depth) { 1 } else { 0 })
}

spec fn is_confirmed_at(all_samples: [Sample], depth: Depth) -> Bool {
  any sample in all_samples { sample.depth == depth and sample.is_confirmed }
}

// A range is on hold while it has a stored sample and two or more conflicts inside it.
spec fn has_right_hold(boundary: Boundary, all_samples: [Sample]) -> Bool {
  range = boundary.range
  conflicts = conflicts_among(all_samples.filter(sample => is_inside(sample, range)))
  is_held = not stored_inside(all_samples, range).is_empty() and conflicts.size >= 2
  match boundary.hold {
    none => not is_held
    some(hold) => is_held and hold.older == range.top and hold.conflicts == conflicts
  }
}

// A hold on the bottom has the deepest usable result and the two or more conflicts below it, and
// the bottom sample is then not suggested.
spec fn has_right_bottom_hold(survey: Survey, all_samples: [Sample]) -> Bool {
  hold = survey.bottom_hold else return true
  below = all_samples.filter(sample => sample.depth > hold.older.depth)
  is_usable(all_samples, hold.older)
    and (every sample in below { sample.status is not :dated })
    and hold.conflicts == conflicts_among(below)
    and hold.conflicts.size >= 2
    and every end in survey.ends { end.aim is not :date_bottom }
}

spec fn conflicts_among(some_samples: [Sample]) -> [Depth] {
  some_samples.filter(sample => sample.status is :conflict).map(sample => sample.depth)
}

// Of two that are equally near, it's the shallower.
spec fn is_nearest_the_middle(best: Depth, stored: [Depth], range: Range) -> Bool {
  (top, base) = (range.top.depth, range.base.depth)
  stored.has(best) and every depth in stored {
    off_middle(top, base, best) < off_middle(top, base, depth)
      or (off_middle(top, base, best) == off_middle(top, base, depth) and best <= depth)
  }
}

spec fn is_in_store(all_samples: [Sample], depth: Depth) -> Bool {
  any sample in all_samples { sample.depth == depth and sample.status is :stored }
}

// No usable result separates this depth from some two conflicts.
pub spec fn is_among_conflicts(all_samples: [Sample], depth: Depth) -> Bool {
  any upper in all_samples {
    upper.status is :conflict and any lower in all_samples {
      lower.status is :conflict and upper.depth < lower.depth and every sample in all_samples {
        if sample.status is :dated {
          sample.depth < min(upper.depth, depth) or sample.depth > max(lower.depth, depth)
        }
      }
    }
  }
}

// It's in store, and every sample beyond it has turned out to be of no use.
spec fn is_open_end(end: Suggestion, all_samples: [Sample]) -> Bool {
  is_in_store(all_samples, end.depth) and every sample in all_samples {
    sample.status is :no_age | :caved | :reworked | :conflict or match end.aim {
      :date_top => sample.depth >= end.depth
      :date_bottom => sample.depth <= end.depth
      :narrow(_) => false
    }
  }
}

// An end of the well comes next only if there's no range to narrow.
spec fn is_the_best_next(survey: Survey) -> Bool {
  if survey.boundaries.any(is_ready) {
    survey.next is some(next) and narrows_most(next, survey.boundaries)
  } else {
    survey.next == survey.ends.first()
  }
}

spec fn is_ready(boundary: Boundary) -> Bool {
  boundary.suggestion is not none
    and boundary.at_lab.is_empty()
    and boundary.second_looks.is_empty()
    and boundary.hold is none
}

// Of two that are as good, it's the shallower.
spec fn narrows_most(next: Suggestion, boundaries: [Boundary]) -> Bool {
  any best in boundaries {
    is_ready(best) and best.suggestion == next and every other in boundaries {
      if is_ready(other) {
        least_removed(other) < least_removed(best)
          or (least_removed(other) == least_removed(best)
            and best.range.top.depth <= other.range.top.depth)
      }
    }
  }
}

// Either the part of the range above the suggested sample is ruled out, or the part below it.
spec fn least_removed(boundary: Boundary) -> Int {
  depth = boundary.suggestion?.depth else return 0
  min(depth.units - boundary.range.top.depth.units, boundary.range.base.depth.units - depth.units)
}

proof fn finds_the_change_of_age(all_samples: [Sample], results: [Dated], range: Range) {
  require are_in_order(all_samples)
  require every dated: Dated { results.has(dated) == has_result(all_samples, dated) }
  claim is_change_of_age(all_samples, range)
    == (ranges.range_below(results, range.top.age) == range)

  prove every sample in all_samples {
    if sample.age is some(age) { results.has(Dated { depth: sample.depth, age }) }
  }

  if not is_change_of_age(all_samples, range) { return }
  prove every dated in results {
    if range.top.depth < dated.depth < range.base.depth { ranges.is_conflict(results, dated) }
  }
}

proof fn a_ready_range_is_clear(all_samples: [Sample], boundary: Boundary) {
  require have_right_statuses(all_samples)
  require is_change_of_age(all_samples, boundary.range) and has_right_advice(boundary, all_samples)
  claim if is_ready(boundary) and boundary.suggestion is some(best) {
    not is_among_conflicts(all_samples, best.depth)
  }

  range = boundary.range
  if not is_ready(boundary) { return }
  best = boundary.suggestion else return
  prove range.top.depth < best.depth < range.base.depth
  prove any top in all_samples { top.status is :dated and top.depth == range.top.depth }
  prove any base in all_samples { base.status is :dated and base.depth == range.base.depth }
  inside = all_samples.filter(sample => is_inside(sample, range))
  prove conflicts_among(inside).size < 2
  has_one_conflict_at_most(inside)  // So the range's ends cut it off from any second conflict.
}

proof fn an_open_end_is_clear(all_samples: [Sample], end: Suggestion) {
  require are_in_order(all_samples) and have_right_statuses(all_samples)
  require is_open_end(end, all_samples)
  require if end.aim is :date_bottom { hold_at_bottom(all_samples) is none }
  claim not is_among_conflicts(all_samples, end.depth)

  // The shallowest result is usable, so it separates the top of the well from every conflict.
  first = all_samples.first_where(sample => sample.age is not none) else return
  prove every sample in all_samples {
    if sample.age is not none { first.depth <= sample.depth }
  }

  prove first.status is :dated
  if end.aim is not :date_bottom { return }

  // The bottom isn't on hold, so there's one conflict at most below the deepest usable result.
  deepest = all_samples.last_where(sample => sample.status is :dated) else return
  below = all_samples.filter(sample => sample.depth > deepest.depth)
  prove conflicts_among(below).size < 2
  has_one_conflict_at_most(below)
}

proof fn has_one_conflict_at_most(some_samples: [Sample]) {
  require conflicts_among(some_samples).size < 2
  claim every a in some_samples {
    every b in some_samples {
      if a.status is :conflict and b.status is :conflict { a.depth == b.depth }
    }
  }

  prove every sample in some_samples {
    if sample.status is :conflict { conflicts_among(some_samples).has(sample.depth) }
  }
}
