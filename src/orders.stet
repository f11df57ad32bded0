// Ordering an examination, which uses one from the team's budget.
import calls
import server/backend { Now, User }
import ../share/depths { Depth }
import ./access { OpenWell }
import ./account
import ./samples
import ./state { Examination, Stamp, State }
import ./survey { Suggestion, Survey }

export mutation place(user: User, edit db: State, now: Now, well_id: Text, depth: Depth) {
  well = access.well(db, user, well_id, :order)
  check_can_order(db, user, well, depth)
  save(edit db, well, depth, Stamp { user_id: user.id, at: now })
}

// Orders a suggested sample, unless the page was behind and its range has changed since. This isn't
// a `Seen`, which would also stop the first press after each new result had been shown.
export mutation follow(
  user: User,
  edit db: State,
  now: Now,
  well_id: Text,
  suggestion: Suggestion,
) {
  well = access.well(db, user, well_id, :order)
  check_can_order(db, user, well, suggestion.depth)
  if not Survey(samples.in_well(db, user, well), well.row.ages.size).suggests(suggestion) {
    fail calls.invalid("The well has changed since that was suggested, so nothing was ordered.")
  }

  save(edit db, well, suggestion.depth, Stamp { user_id: user.id, at: now })
}

// Changes take effect one at a time, so of two teammates who order at once, the second is checked
// against the first one's order.
fn check_can_order(db: State, user: User, well: OpenWell, depth: Depth) {
  if not well.row.depths.has(depth) { fail calls.invalid("That sample is no longer listed.") }

  if access.examination(db, user, well, depth) is some(earlier) {
    who = account.name_of(db, earlier.ordered.user_id)
    fail calls.invalid("{who} has already ordered that sample, so you weren't charged again.")
  }

  if db.used_by(well.team_id) >= db.team(well.team_id).budget {
    fail calls.invalid("Your team has no examinations left. Ask the lab to raise its budget.")
  }
}

fn save(edit db: State, well: OpenWell, depth: Depth, ordered: Stamp) {
  db.examinations.insert(well.key(depth), well.holding(Examination { ordered }))
}

// Gives the examination back to the budget. Anyone on the team may cancel any of its orders.
export mutation cancel(user: User, edit db: State, well_id: Text, depth: Depth) {
  well = access.well(db, user, well_id, :order)
  examination = access.examination(db, user, well, depth) else return
  if examination.started is not none {
    fail calls.invalid("The lab has started on that sample, so it's too late to cancel.")
  }

  db.examinations.remove(well.key(depth))
}
