// Ordering an examination, which uses one from the team's budget.
import calls
import server/backend { Now, User }
import ../share/depths { Depth }
import ./access
import ./account
import ./state { Examination, Stamp, State }

// Changes take effect one at a time, so of two teammates who order at once, the second is checked
// against the first one's order.
export mutation place(user: User, edit db: State, now: Now, well_id: Text, depth: Depth) {
  well = access.well(db, user, well_id, :order)
  if not well.row.depths.has(depth) { fail calls.invalid("That sample is no longer listed.") }

  if access.examination(db, user, well, depth) is some(earlier) {
    who = account.name_of(db, earlier.ordered.user_id)
    fail calls.invalid("{who} has already ordered that sample, so you weren't charged again.")
  }

  if db.used_by(well.team_id) >= db.team(well.team_id).budget {
    fail calls.invalid("Your team has no examinations left. Ask the lab to raise its budget.")
  }

  examination = Examination { ordered: Stamp { user_id: user.id, at: now } }
  db.examinations.insert(well.key(depth), well.holding(examination))
}

// Gives the examination back to the budget. Anyone on the team may cancel any of its orders.
export mutation cancel(user: User, edit db: State, well_id: Text, depth: Depth) {
  well = access.well(db, user, well_id, :order)
  examination = access.examination(db, user, well, depth) else return
  if examination.started is not none {
    fail calls.invalid("The lab has started on that sample, so it's too late to cancel.")
  }

  db.examinations.remove(well.key(depth))
}
