// Where a change of age must lie, and which sample would narrow that most. These are functions of
// plain values, which may come in any order.
import ./depths { Depth, Length }

// A sample's result. `age` is a position in the well's list, so a larger one is older.
pub data Dated { depth: Depth, age: Int }

// Rock gets older with depth, so a result conflicts if it's younger than one above it.
pub spec fn is_conflict(results: [Dated], dated: Dated) -> Bool {
  any other in results { other.depth < dated.depth and other.age > dated.age }
}

// Returns an older result above this one, or none if this isn't a conflict. It's the oldest of
// them, and the nearest of those.
pub fn older_above(results: [Dated], dated: Dated) -> Dated? {
  claim (result is not none) == is_conflict(results, dated)
  claim if result is some(older) {
    results.has(older) and older.depth < dated.depth and older.age > dated.age
  }

  results
    .filter(other => other.depth < dated.depth and other.age > dated.age)
    .max_by(other => (other.age, other.depth))
}

// The two results that a change of age lies between.
pub data Range { top: Dated, base: Dated }

// How far a range's ends can be relied on. `conflicts` counts the results that contradict either.
pub data Trust { conflicts: Int, confirmed_ends: Int }

pub fn Trust.is_in_doubt(self) -> Bool { @conflicts != 0 }
pub fn Trust.is_confirmed(self) -> Bool { @confirmed_ends == 2 and not @is_in_doubt() }

// Returns where rock of this age, or younger, gives way to older rock. That's none until there's a
// usable result on each side.
pub fn range_below(results: [Dated], age: Int) -> Range? {
  // Each end is a result from its own side, and is never a conflict.
  claim if result is some(Range { top, base }) {
    results.has(top)
      and top.age <= age
      and not is_conflict(results, top)
      and results.has(base)
      and base.age > age
      and not is_conflict(results, base)
      and top.depth <= base.depth
  }

  // No usable result would make it any narrower.
  claim if result is some(Range { top, base }) {
    every dated in results {
      is_conflict(results, dated)
        or (if dated.age <= age { dated.depth <= top.depth } else { dated.depth >= base.depth })
    }
  }

  claim if result is none {
    (every dated in results { dated.age <= age })
      or (every dated in results { dated.age > age or is_conflict(results, dated) })
  }

  // Every younger result below the first older one is a conflict. Of those above it, so is any
  // that's below the deepest of their oldest age.
  base = try results.filter(dated => dated.age > age).min_by(dated => dated.depth)
  above = results.filter(dated => dated.age <= age and dated.depth <= base.depth)
  Range { top: try above.max_by(dated => (dated.age, dated.depth)), base }
}

// If the results are right, the team is never sent to the wrong part of the well.
pub proof fn holds_the_real_boundary(results: [Dated], age: Int, real: Depth) {
  require every dated in results { (dated.age <= age) == (dated.depth < real) }
  claim if range_below(results, age) is some(range) { range.top.depth < real <= range.base.depth }
}

// Every range is just what it would be if the conflicting result had never been reported.
pub proof fn a_conflict_moves_nothing(
  without: [Dated],
  with_it: [Dated],
  conflict: Dated,
  age: Int,
) {
  require is_conflict(without, conflict)
  require every dated in without { with_it.has(dated) }
  require every dated in with_it { dated == conflict or without.has(dated) }
  claim range_below(with_it, age)?.top.depth == range_below(without, age)?.top.depth
  claim range_below(with_it, age)?.base.depth == range_below(without, age)?.base.depth
}

// The most of a range that can be left once the sample at `depth` has been dated.
pub fn left_after(top: Depth, base: Depth, depth: Depth) -> Length {
  max(depth - top, base - depth)
}

// Twice the distance from the middle, which keeps it a whole number.
pub spec fn off_middle(top: Depth, base: Depth, depth: Depth) -> Int {
  (2 * depth.units - top.units - base.units).abs()
}

// Returns the sample that narrows a range most, whichever age it turns out to be. Of two that are
// as good, it's the shallower.
pub fn best_sample(stored: [Depth], top: Depth, base: Depth) -> Depth? {
  claim (result is none) == (every depth in stored { depth <= top or depth >= base })

  // An examination is never wasted outside the range.
  claim if result is some(best) { stored.has(best) and top < best < base }

  // That's the one nearest the middle.
  claim if result is some(best) {
    every depth in stored { off_middle(top, base, best) <= off_middle(top, base, depth) }
  }

  // Of two that are equally near, it's the shallower.
  claim if result is some(best) {
    every depth in stored {
      if off_middle(top, base, depth) == off_middle(top, base, best) { best <= depth }
    }
  }

  stored.filter(depth => top < depth < base).min_by(depth => (left_after(top, base, depth), depth))
}

// The most examinations that it can take, by following the suggestions, until no stored sample is
// left inside the range. That's if each gives one of the two ages at its ends. The two lemmas
// below show that it's exact.
pub fn examinations_needed(stored: [Depth], top: Depth, base: Depth) -> Int {
  claim terminates

  // It never counts more samples than there are to examine.
  claim 0 <= result <= stored.count(depth => top < depth < base)
  decreases max(base.units - top.units, 0)

  inside = stored.filter(depth => top < depth < base)
  best = best_sample(inside, top, base) else return 0

  // allow(deep-input): any two steps halve the range, so this goes fewer than 50 calls deep.
  1 + max(examinations_needed(inside, top, best), examinations_needed(inside, best, base))
}

// How many samples a team has examined, if it orders the best one until none is left inside the
// range, and the older rock really begins at `real`.
spec fn examinations_taken(stored: [Depth], top: Depth, base: Depth, real: Depth) -> Int {
  decreases max(base.units - top.units, 0)

  best = best_sample(stored, top, base) else return 0
  if best < real {
    1 + examinations_taken(stored, best, base, real)
  } else {
    1 + examinations_taken(stored, top, best, real)
  }
}

// A team that budgets for `examinations_needed` doesn't run short, wherever the boundary really is.
pub proof fn needed_is_enough(stored: [Depth], top: Depth, base: Depth, real: Depth) {
  claim examinations_taken(stored, top, base, real) <= examinations_needed(stored, top, base)
  decreases max(base.units - top.units, 0)

  inside = stored.filter(depth => top < depth < base)
  only_the_inside_counts(stored, inside, top, base, real)
  best = best_sample(inside, top, base) else return
  needed_is_enough(inside, top, best, real)
  needed_is_enough(inside, best, base, real)
}

// Nor is it told to budget for more than it could need.
pub proof fn needed_can_happen(stored: [Depth], top: Depth, base: Depth) {
  require top < base
  claim any real: Depth {
    top < real <= base
      and examinations_taken(stored, top, base, real) == examinations_needed(stored, top, base)
  }

  decreases max(base.units - top.units, 0)

  inside = stored.filter(depth => top < depth < base)
  prove every real: Depth {
    examinations_taken(stored, top, base, real) == examinations_taken(inside, top, base, real)
  } by {
    only_the_inside_counts(stored, inside, top, base, real)
  }

  if best_sample(inside, top, base) is some(best) {
    needed_can_happen(inside, top, best)
    needed_can_happen(inside, best, base)
  } else {
    prove examinations_taken(stored, top, base, base) == 0
  }
}

// Leaving out samples that are outside the range makes no difference.
proof fn only_the_inside_counts(
  stored: [Depth],
  kept: [Depth],
  top: Depth,
  base: Depth,
  real: Depth,
) {
  require every depth in stored {
    if top < depth < base { kept.has(depth) }
  }

  require every depth in kept { stored.has(depth) }
  claim examinations_taken(stored, top, base, real) == examinations_taken(kept, top, base, real)
  decreases max(base.units - top.units, 0)

  prove best_sample(stored, top, base) == best_sample(kept, top, base)

  best = best_sample(stored, top, base) else return
  only_the_inside_counts(stored, kept, top, best, real)
  only_the_inside_counts(stored, kept, best, base, real)
}
