// Ordering an examination, which uses one from the team's budget.
import calls
import server/backend { Now, User }
import ../share/depths { Depth }
import ../share/shown_samples { Chosen }
import ./access { OpenWell, is_still_there }
import ./account
import ./describing
import ./state { Examination, SampleKey, Stamp, State, held }
import ./survey { Aim, Suggestion, Survey }

export mutation place(user: User, edit db: State, now: Now, well_id: Text, chosen: Chosen) {
  claim succeeds == may_order(old db, user, well_id, chosen)
  claim if succeeds { is_placed(old db, db, user, now, well_id, chosen.depth) }

  well = access.well(db, user, well_id, :order)
  depth = access.depth_of(db, well, chosen)
  check_can_order(db, user, well, depth)
  save(edit db, well, depth, Stamp { user_id: user.id, at: now })
}

// Orders a suggested sample, unless the page was behind and its range has changed since. This isn't
// a `Seen`, which would also stop the first press after each new result had been shown.
export mutation follow(
  user: User,
  edit db: State,
  now: Now,
  well_id: Text,
  chosen: Chosen,
  aim: Aim,
) {
  claim if succeeds { may_order(old db, user, well_id, chosen) }
  claim if succeeds { is_placed(old db, db, user, now, well_id, chosen.depth) }

  well = access.well(db, user, well_id, :order)
  suggestion = Suggestion { depth: access.depth_of(db, well, chosen), aim }
  check_can_order(db, user, well, suggestion.depth)
  if not Survey(describing.in_well(db, user, well), well.row.ages.size).suggests(suggestion) {
    fail calls.invalid("The well has changed since that was suggested, so nothing was ordered.")
  }

  save(edit db, well, suggestion.depth, Stamp { user_id: user.id, at: now })
}

// Changes take effect one at a time, so of two teammates who order at once, the second is checked
// against the first one's order.
fn check_can_order(db: State, user: User, well: OpenWell, depth: Depth) {
  if access.examination(db, user, well, depth) is some(earlier) {
    who = account.name_of(db, earlier.ordered.user_id)
    fail calls.invalid("{who} has already ordered that sample, so you weren't charged again.")
  }

  if db.used_by(well.team_id) >= db.team(well.team_id).budget {
    fail calls.invalid("Your team has no examinations left. Ask the lab to raise its budget.")
  }
}

fn save(edit db: State, well: OpenWell, depth: Depth, ordered: Stamp) {
  db.examinations.insert(well.key(depth), well.holding(Examination { ordered }))
}

// Gives the examination back to the budget. Anyone on the team may cancel any of its orders.
export mutation cancel(user: User, edit db: State, well_id: Text, chosen: Chosen) {
  spec key = (well_id, chosen.depth.units)
  claim succeeds == may_cancel(old db, user, well_id, chosen)
  claim if succeeds {
    db.examinations.row(key) is none and db.examinations.differs_only_at((old db).examinations, key)
  }

  well = access.well(db, user, well_id, :order)
  depth = access.depth_of(db, well, chosen)
  examination = access.examination(db, user, well, depth) else return
  if examination.started is not none {
    fail calls.invalid("The lab has started on that sample, so it's too late to cancel.")
  }

  db.examinations.remove(well.key(depth))
}

// ## What the claims above mean
// The rules would all hold if every order were refused, so these say exactly when one is accepted.

// The sample is still there, in a well of the user's team, nobody has ordered it, and there's
// budget left.
spec fn may_order(db: State, user: User, well_id: Str, chosen: Chosen) -> Bool {
  stored = db.wells.row(well_id) else return false
  db.memberships.row(user.id) == stored.owner
    and is_still_there(db, well_id, chosen)
    and db.examinations.row((well_id, chosen.depth.units)) is none
    and db.orders_of(stored.owner) < db.budget_of(stored.owner)
}

// That sample is now on order for the user's team, in their name, and no other order has changed.
spec fn is_placed(
  before: State,
  after: State,
  user: User,
  now: Moment,
  well_id: Str,
  depth: Depth,
) -> Bool {
  key: SampleKey = (well_id, depth.units)
  after.examinations.differs_only_at(before.examinations, key)
    and after.examinations.row(key) is some(stored)
    and stored.owner == before.memberships.row(user.id)
    and held(stored) == Examination { ordered: Stamp { user_id: user.id, at: now } }
}

// The well is the user's team's, the sample is still there, and the lab hasn't started on it.
spec fn may_cancel(db: State, user: User, well_id: Str, chosen: Chosen) -> Bool {
  stored = db.wells.row(well_id) else return false
  db.memberships.row(user.id) == stored.owner
    and is_still_there(db, well_id, chosen)
    and not (db.examinations.row((well_id, chosen.depth.units)) is some(order)
      and held(order).started is not none)
}
