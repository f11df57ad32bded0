// A team asks the lab to look at a result again, which is free. lab.stet has the answers.
import calls
import server/backend { Now, User }
import ../share/depths { Depth }
import ./access
import ./state { Examination, Note, Request, Stamp, State }

// Skips any sample that can't be asked about, and is refused if that's all of them. Returns how
// many requests it opened.
export mutation ask(
  user: User,
  edit db: State,
  now: Now,
  well_id: Text,
  depths: List<Depth>,
  note: Note,
) -> Int {
  well = access.well(db, user, well_id, :ask)
  request = Request { asked: Stamp { user_id: user.id, at: now }, note }
  var opened = 0
  for depth in depths {
    examination = access.examination(db, user, well, depth) else continue
    if not examination.can_be_asked_about() { continue }
    db.examinations.put(well.key(depth), well.holding(Examination { ..examination, request }))
    opened += 1
  }

  if opened > 0 { return opened }
  if depths.any(depth => access.examination(db, user, well, depth)?.request is not none) {
    fail calls.invalid("Your team has already asked for a second look at that.")
  }

  fail calls.invalid("Only a result that has an age, and isn't confirmed, can have a second look.")
}

// Anyone on the team may withdraw any of its requests, which leaves no trace.
export mutation withdraw(user: User, edit db: State, well_id: Text, depth: Depth) {
  well = access.well(db, user, well_id, :ask)
  closed = calls.invalid("That sample has no open request. It may have been answered or withdrawn.")
  examination = access.examination(db, user, well, depth) else fail closed
  request = examination.request else fail closed
  if request.started is not none {
    fail calls.invalid("The lab has started on that second look, so it's too late to withdraw it.")
  }

  db.examinations.put(well.key(depth), well.holding(Examination { ..examination, request: none }))
}
