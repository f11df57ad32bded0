// How a team changes a well's list of samples. describing.stet has what the page is told of them.
import calls
import server/backend { Now, User }
import ../share/depths { Depth, max_samples }
import ../share/shown_samples { Chosen }
import ./access { OpenWell, is_still_there }
import ./state { DepthChange, SampleDepths, SampleKey, Stamp, State, Well, held }

// Skips any depth that's already listed, and returns how many were new.
export mutation add(user: User, edit db: State, well_id: Text, depths: List<Depth>) -> Int {
  claim if succeeds {
    every depth: Depth {
      is_listed(db, well_id, depth) == (is_listed(old db, well_id, depth) or depths.has(depth))
    }
  }

  claim changes_only_samples(old db, db, well_id)
  claim if succeeds and (old db).is_valid() { db.is_valid() }

  well = access.well(db, user, well_id, :list_samples)
  listed = SampleDepths.of(merged(well.row.depths, depths))
    else fail calls.invalid("A well can have at most {max_samples.with_commas()} samples.")
  db.wells.put(well_id, well.holding(Well { ..well.row, depths: listed }))
  listed.size - well.row.depths.size
}

export mutation remove(user: User, edit db: State, well_id: Text, all_chosen: List<Chosen>) {
  claim if succeeds {
    every chosen in all_chosen { is_still_there(old db, well_id, chosen) }
  }

  claim if succeeds {
    every depth: Depth {
      is_listed(db, well_id, depth)
        == (is_listed(old db, well_id, depth) and not all_chosen.any(it => it.depth == depth))
    }
  }

  claim if succeeds {
    turns_over(old db, db, well_id, all_chosen.map(it => it.depth))
  }

  claim changes_only_samples(old db, db, well_id)
  claim if succeeds and (old db).is_valid() { db.is_valid() }

  well = access.well(db, user, well_id, :list_samples)
  depths = access.depths_of(db, well, all_chosen)
  if depths.first_where(depth => db.examinations.has(well.key(depth))) is some(ordered) {
    fail calls.invalid("{well.row.unit.text(ordered)} has been ordered, so it can't be removed.")
  }

  unwanted = Set.of(depths.map(depth => depth.units))
  prove every depth in well.row.depths { unwanted.has(depth.units) == depths.has(depth) }
  kept = SampleDepths(well.row.depths.filter(depth => not unwanted.has(depth.units)))
  db.wells.put(well_id, well.holding(Well { ..well.row, depths: kept }))
  turn_over(edit db, well_id, depths)
}

// Puts right a mistyped depth. If the right one is listed too, the two become one sample.
// Returns whether they did.
export mutation change_depth(
  user: User,
  edit db: State,
  now: Now,
  well_id: Text,
  chosen: Chosen,
  to: Depth,
) -> Bool {
  claim succeeds == may_change_depth(old db, user, well_id, chosen, to)
  claim if succeeds {
    result == (to != chosen.depth and is_listed(old db, well_id, to))
  }

  claim if fails or to == chosen.depth { identical(db, old db) }
  claim if succeeds {
    every depth: Depth {
      is_listed(db, well_id, depth)
        == (depth == to or (is_listed(old db, well_id, depth) and depth != chosen.depth))
    }
  }

  claim if succeeds and to != chosen.depth {
    turns_over(old db, db, well_id, [chosen.depth, to])
      and takes_its_order(old db, db, well_id, DepthChange {
        from: chosen.depth,
        to,
        stamp: Stamp { user_id: user.id, at: now },
      })
  }

  claim changes_only_samples(old db, db, well_id)

  // No team gains or loses an examination, so it's free, and nothing that was paid for is lost.
  claim every team_id: Text { db.used_by(team_id) == (old db).used_by(team_id) }
  claim if succeeds and (old db).is_valid() { db.is_valid() }

  well = access.well(db, user, well_id, :list_samples)
  from = access.depth_of(db, well, chosen)
  if to == from { return false }
  stamp = Stamp { user_id: user.id, at: now }
  move_order(edit db, user, well, DepthChange { from, to, stamp })

  // allow(slow-guard): one more pass over the depths costs less than sorting them.
  listed = SampleDepths(merged(well.row.depths.filter(depth => depth != from), [to]))
  db.wells.put(well_id, well.holding(Well { ..well.row, depths: listed }))
  turn_over(edit db, well_id, [from, to])
  well.row.depths.has(to)
}

// Any press that's still to come, for a sample that was at one of these depths, is then refused.
fn turn_over(edit db: State, well_id: Str, depths: [Depth]) {
  claim turns_over(old db, db, well_id, depths)
  claim identical(db, State { ..old db, turnovers: db.turnovers })

  for at, depth in depths {
    invariant turns_over(old db, db, well_id, depths[..at])
    invariant identical(db, State { ..old db, turnovers: db.turnovers })

    key: SampleKey = (well_id, depth.units)
    db.turnovers.put(key, db.turnover(key) + 1)
  }
}

// Does nothing if the sample is in store.
fn move_order(edit db: State, user: User, well: OpenWell, change: DepthChange) {
  proved require access.may_see(db, user, well.team_id) and change.from != change.to
  spec from = (well.id, change.from.units)
  spec to = (well.id, change.to.units)
  claim succeeds
    == ((old db).examinations.row(from) is none or (old db).examinations.row(to) is none)
  claim if succeeds { takes_its_order(old db, db, well.id, change) } else { identical(db, old db) }
  claim identical(db, State { ..old db, examinations: db.examinations })
  claim every team_id: Text { db.used_by(team_id) == (old db).used_by(team_id) }
  claim if (old db).examinations.row(from) is some(order) {
    order.owner == well.team_id and db.used_by(well.team_id) <= db.budget_of(well.team_id)
  }

  examination = access.examination(db, user, well, change.from) else return

  // The budget's rule takes the moved row for a new order, and its proof starts from any rows.
  if db.used_by(well.team_id) > db.team(well.team_id).budget {
    panic("a team's orders never exceed its budget")
  }

  // A sample has room for one order, so the other would be lost, along with its answers.
  if db.examinations.has(well.key(change.to)) {
    fail calls.invalid(
      "The sample at {well.row.unit.text(change.to)} has been ordered too, so the two can't become one. Cancel an order that isn't started, or give the other sample another depth."
    )
  }

  db.examinations.remove(well.key(change.from))
  db.examinations.put(well.key(change.to), well.holding(examination.with_change(change)))
}

// Returns each depth once, the shallowest first.
fn merged(listed: [Depth], added: [Depth]) -> List<Depth> {
  claim every depth: Depth { result.has(depth) == (listed.has(depth) or added.has(depth)) }

  var depths = List<Depth>()
  in_order = (listed + added).sorted()
  for at, depth in in_order {
    invariant every other: Depth { depths.has(other) == in_order[..at].has(other) }

    if depths.last() != depth { depths.push(depth) }
  }

  depths
}

// ## What the claims above mean

spec fn is_listed(db: State, well_id: Str, depth: Depth) -> Bool {
  db.wells.row(well_id) is some(stored) and held(stored).depths.has(depth)
}

// The turnover has risen at each of those depths, and at no other.
spec fn turns_over(before: State, after: State, well_id: Str, depths: [Depth]) -> Bool {
  every key: SampleKey {
    if key.0 == well_id and any depth in depths { depth.units == key.1 } {
      after.turnover(key) > before.turnover(key)
    } else {
      after.turnovers.row(key) == before.turnovers.row(key)
    }
  }
}

// The sample is still there, in a well of the user's team, and two orders wouldn't be at one depth.
spec fn may_change_depth(db: State, user: User, well_id: Str, chosen: Chosen, to: Depth) -> Bool {
  from = chosen.depth
  stored = db.wells.row(well_id) else return false
  db.memberships.row(user.id) == stored.owner
    and is_still_there(db, well_id, chosen)
    and (to == from
      or db.examinations.row((well_id, from.units)) is none
      or db.examinations.row((well_id, to.units)) is none)
}

// Any order is at the new depth as it was, with one more line in its history. No other has changed.
spec fn takes_its_order(before: State, after: State, well_id: Str, change: DepthChange) -> Bool {
  from: SampleKey = (well_id, change.from.units)
  to: SampleKey = (well_id, change.to.units)
  was = before.examinations.row(from) else return identical(after.examinations, before.examinations)
  now = after.examinations.row(to) else return false
  after.examinations.row(from) is none
    and now.owner == was.owner
    and held(now).ordered == held(was).ordered
    and held(now).started == held(was).started
    and held(now).reports == held(was).reports
    and held(now).request == held(was).request
    and held(now).depth_changes == held(was).depth_changes + [change]
    and every key: SampleKey {
      key == from
        or key == to
        or identical(after.examinations.row(key), before.examinations.row(key))
    }
}

// The well keeps its name and ages, and no other well or budget changes.
spec fn changes_only_samples(before: State, after: State, well_id: Str) -> Bool {
  was = before.wells.row(well_id) else return identical(after, before)
  now = after.wells.row(well_id) else return false
  identical(after, State {
    ..before,
    wells: after.wells,
    examinations: after.examinations,
    turnovers: after.turnovers,
  })
    and after.wells.differs_only_at(before.wells, well_id)
    and held(now) == Well { ..held(was), depths: held(now).depths }
}
