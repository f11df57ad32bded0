// A slow, plain survey, written from NOTES.md. It calls none of the code that it checks.
import ../share/depths { Depth }
import ../share/ranges { Dated, Range, Trust }
import ../share/shown_samples { Sample, ShownRequest, Signature, Status }
import ./describing
import ./survey { Boundary, Hold, Suggestion, Survey }

// Ages are few, so that results often agree, and often conflict.
pub type Age = Int where 0 <= it <= 3
pub const age_count = 4

pub type Progress = stored | ordered | started | no_age | caved | reworked | found(Age)

pub data Slot {
  depth: Depth,
  progress: Progress,
  is_confirmed: Bool = false,
  is_asked: Bool = false,
}

// Reads down the well, remembering the oldest age so far.
pub fn statuses(slots: [Slot]) -> List<Status> {
  var found = List<Status>(), oldest = 0
  for slot in slots {
    found.push(match slot.progress {
      :stored => :stored
      :ordered => :ordered
      :started => :started
      :no_age => :no_age
      :caved => :caved
      :reworked => :reworked
      :found(age) => if age < oldest { :conflict } else { :dated }
    })

    if slot.progress is :found(age) { oldest = max(oldest, age) }
  }

  found
}

pub fn survey_of(slots: [Slot]) -> Survey {
  var boundaries = List<Boundary>(), above: Dated? = none
  var conflicts = List<Depth>()  // since `above`
  for i, status in statuses(slots) {
    if status is :conflict { conflicts.push(slots[i].depth) }
    if status is :dated and slots[i].progress is :found(age) {
      base = Dated { depth: slots[i].depth, age }
      if above is some(top) and top.age != age {
        boundaries.push(boundary_of(slots, Range { top, base }, conflicts))
      }

      above = base
      conflicts.clear()
    }
  }

  var ends = ends_of(slots), bottom_hold: Hold? = none
  if above is some(older) and conflicts.size > 1 and ends.last()?.aim == :date_bottom {
    bottom_hold = Hold { older, conflicts }
    _ = ends.pop()
  }

  var next = ends.first(), best_gain = 0
  for boundary in boundaries {
    if boundary.hold is not none or boundary.second_looks.size > 0 { continue }
    suggestion = boundary.suggestion else continue
    (at, range) = (suggestion.depth.units, boundary.range)
    gain = min(at - range.top.depth.units, range.base.depth.units - at)
    if boundary.at_lab.is_empty() and gain > best_gain { (next, best_gain) = (suggestion, gain) }
  }

  Survey { boundaries, ends, bottom_hold, next }
}

fn boundary_of(slots: [Slot], range: Range, conflicts: [Depth]) -> Boundary {
  (top, base) = (range.top.depth, range.base.depth)
  var stored = List<Depth>(), at_lab = List<Depth>(), second_looks = List<Depth>()
  for slot in slots {
    if slot.depth < top or slot.depth > base { continue }
    if slot.is_asked { second_looks.push(slot.depth) }
    if slot.progress is :stored { stored.push(slot.depth) }
    if slot.progress is :ordered | :started { at_lab.push(slot.depth) }
  }

  // The older rock may begin at any of the stored samples, or below them all.
  costs = (stored + [base]).map(real => cost_to_pin(stored, top, base, real))
  Boundary {
    range,
    stored_count: stored.size,
    at_lab,
    second_looks,
    suggestion: middlemost(stored, top, base)
      .map(depth => Suggestion { depth, aim: :narrow(range) }),
    examinations_needed: costs.max() else 0,
    hold: if stored.size > 0 and conflicts.size > 1 {
      Hold { older: range.top, conflicts }
    } else {
      none
    },
    trust: trust_of(slots, range),
  }
}

fn trust_of(slots: [Slot], range: Range) -> Trust {
  var doubters = Set<Int>(), confirmed_ends = 0
  for end in [range.top, range.base] {
    for i, slot in slots {
      if slot.depth == end.depth and slot.is_confirmed { confirmed_ends += 1 }
      if slot.progress is :found(age) and slot.depth > end.depth and age < end.age {
        doubters.add(i)
      }
    }
  }

  Trust { conflicts: doubters.size, confirmed_ends }
}

fn middlemost(stored: [Depth], top: Depth, base: Depth) -> Depth? {
  middle = F64(top.units + base.units) / 2.0
  var best: Depth? = none, least = F64(base.units - top.units) / 2.0
  for depth in stored {
    distance = (F64(depth.units) - middle).abs()
    if distance < least { (best, least) = (depth, distance) }
  }

  best
}

fn cost_to_pin(stored: [Depth], top: Depth, base: Depth, real: Depth) -> Int {
  var upper = top, lower = base, cost = 0
  while middlemost(stored, upper, lower) is some(depth) {
    cost += 1
    if depth < real { upper = depth } else { lower = depth }
  }

  cost
}

fn ends_of(slots: [Slot]) -> List<Suggestion> {
  var useful = List<Slot>(), ends = List<Suggestion>()
  for i, status in statuses(slots) {
    if status is :stored | :ordered | :started | :dated { useful.push(slots[i]) }
  }

  for i, slot in useful {
    if slot.progress is not :stored { continue }
    if i == 0 {
      if not useful.any(it => it.progress is :found(0)) {
        ends.push(Suggestion { depth: slot.depth, aim: :date_top })
      }
    } else if i == useful.size - 1 and not useful.any(it => it.progress == :found(age_count - 1)) {
      ends.push(Suggestion { depth: slot.depth, aim: :date_bottom })
    }
  }

  ends
}

// ## Any well at all

// Gaps are short, so that two samples are often equally near a middle.
type Gap = Int where 1 <= it <= 6

type Review = untouched | asked | confirmed

// A sample that isn't in store, and the gaps down to each of the stored ones that follow it.
data Stretch { progress: Progress, review: Review, gap: Gap, stored_gaps: List<Gap> }
  where stored_gaps.size <= 8

test "a survey matches the plain one, with uneven gaps, conflicts, barren samples and waiting orders" (
  stretches: List<Stretch>,
) {
  var slots = List<Slot>(), units = 0
  for stretch in stretches {
    for i, gap in [stretch.gap] + stretch.stored_gaps {
      units += gap
      review = if i == 0 and stretch.progress is :found(_) {
        stretch.review
      } else {
        Review.untouched
      }

      slots.push(Slot {
        depth: Depth.units(units),
        progress: if i == 0 { stretch.progress } else { :stored },
        is_confirmed: review is :confirmed,
        is_asked: review is :asked,
      })
    }
  }

  request = ShownRequest {
    note: "",
    asked: Signature { name: "ann", at: Moment.epoch() },
    started: none,
  }

  var all_samples = slots.map(slot => match slot.progress {
    :stored => Sample { depth: slot.depth }
    :ordered => Sample { depth: slot.depth, status: :ordered }
    :started => Sample { depth: slot.depth, status: :started }
    :no_age => Sample { depth: slot.depth, status: :no_age }
    :caved => Sample { depth: slot.depth, status: :caved }
    :reworked => Sample { depth: slot.depth, status: :reworked }
    :found(age) => Sample {
      depth: slot.depth,
      status: :dated,
      age,
      is_confirmed: slot.is_confirmed,
      request: if slot.is_asked { Box.of(request) } else { none },
    }
  })

  describing.flag_conflicts(edit all_samples)
  expect all_samples.map(sample => sample.status) == statuses(slots)
  expect Survey(all_samples, age_count) == survey_of(slots)
}
