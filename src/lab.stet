// The specialists' work: taking samples from the queue, and reporting their ages.
import calls { Seen }
import server/backend { Now, User }
import ../share/depths { Depth, Unit }
import ../share/naming { Name }
import ../share/shown_samples { Chosen, Signature, Verdict }
import ./access { OpenWell, is_still_there }
import ./account
import ./describing { signature }
import ./roles { Role }
import ./state { Examination, Note, Report, Request, SampleKey, Stamp, State, held }

pub data QueuedSample {
  well_id: Text,
  chosen: Chosen,
  unit: Unit,
  well: Text,
  team: Text,
  queued_by: Signature,  // who placed the order, or asked for the second look
  started: Signature?,
  is_second_look: Bool,
  first_examined_as: Depth?,  // if it was examined at another depth
  note: Text,
}

// The orders that have no result yet, and the open requests, the oldest first.
export query queue(user: User, db: State) -> List<QueuedSample> {
  claim if succeeds {
    every key: SampleKey {
      result.any(queued => queued.well_id == key.0 and queued.chosen.depth.units == key.1)
        == (db.examinations.row(key) is not none
          and (reports_on(db, key).is_empty() or request_on(db, key) is not none))
    }
  }

  claim if succeeds {
    every queued in result {
      key: SampleKey = (queued.well_id, queued.chosen.depth.units)
      queued.chosen.turnover == db.turnover(key)
        and describing.tells_first_depth(
          queued.first_examined_as,
          queued.chosen.depth,
          reports_on(db, key),
        )
    }
  }

  access.waiting_keys(db, user).map(((well_id, units)) => {
    (well, depth) = (access.well(db, user, well_id), Depth(Depth.units(units)))
    examination = order_at(db, user, well, depth)
    QueuedSample {
      well_id,
      chosen: Chosen { depth, turnover: db.turnover(well.key(depth)) },
      unit: well.row.unit,
      well: well.row.name,
      team: db.team(well.team_id).name,
      queued_by: signature(db, examination.request?.asked else examination.ordered),
      started: start_of_work(examination).map(stamp => signature(db, stamp)),
      is_second_look: examination.request is not none,
      first_examined_as: examination.first_examined_as(depth),
      note: examination.request?.note else "",
    }
  })
}

// Tells the other specialists that this sample is taken, and stops the team from canceling its
// order, or withdrawing its request.
export mutation start(user: User, edit db: State, now: Now, well_id: Text, chosen: Chosen) {
  spec key = (well_id, chosen.depth.units)
  claim if succeeds {
    is_still_there(old db, well_id, chosen)
      and db.examinations.differs_only_at((old db).examinations, key)
  }

  well = access.well(db, user, well_id, :examine)
  depth = access.depth_of(db, well, chosen)
  var examination = queued_order_at(db, user, well, depth)
  if start_of_work(examination) is some(stamp) {
    fail calls.invalid("{account.name_of(db, stamp.user_id)} has already started on that sample.")
  }

  set_start_of_work(edit examination, Stamp { user_id: user.id, at: now })
  db.examinations.put(well.key(depth), well.holding(examination))
}

// Undoes `start`. Any specialist may, since whoever started may have left.
export mutation put_back(user: User, edit db: State, well_id: Text, chosen: Chosen) {
  spec key = (well_id, chosen.depth.units)
  claim if succeeds {
    is_still_there(old db, well_id, chosen)
      and db.examinations.differs_only_at((old db).examinations, key)
  }

  well = access.well(db, user, well_id, :examine)
  depth = access.depth_of(db, well, chosen)
  var examination = queued_order_at(db, user, well, depth)
  set_start_of_work(edit examination, none)
  db.examinations.put(well.key(depth), well.holding(examination))
}

// The work on a sample in the queue is its open request, or else its order.
fn start_of_work(examination: Examination) -> Stamp? {
  if examination.request is some(request) { request.started } else { examination.started }
}

fn set_start_of_work(edit examination: Examination, started: Stamp?) {
  if examination.request is some(request) {
    examination.request = Request { ..request, started }
  } else {
    examination.started = started
  }
}

// `age` is none for a sample that can't be dated.
pub data Finding { age: Name?, note: Note = "" }

// Reports a sample's result, or corrects it. `seen` is how many reports the specialist could see,
// so that nobody replaces a colleague's without having read it. `ordered_at` says which order they
// saw, since the team can cancel one and order the sample again.
export mutation report(
  user: User,
  edit db: State,
  now: Now,
  well_id: Text,
  chosen: Chosen,
  seen: Seen<Int>,
  finding: Finding,
  ordered_at: Moment? = none,
) {
  spec key = (well_id, chosen.depth.units)
  spec earlier = reports_on(old db, key)
  claim succeeds
    == (may_report(old db, user, key, seen.value, finding)
      and is_still_there(old db, well_id, chosen)
      and is_the_order(old db, key, ordered_at))

  // It's saved as it was sent, under the specialist's name, and on that sample alone. It closes
  // any open request.
  claim if succeeds {
    reports_on(db, key)
        == earlier + [
          Report {
            age: finding.age,
            note: finding.note,
            stamp: Stamp { user_id: user.id, at: now },
            request: request_on(old db, key),
            depth: chosen.depth,
          },
        ]
      and request_on(db, key) is none
      and db.examinations.differs_only_at((old db).examinations, key)
  }

  well = access.well(db, user, well_id, :examine)
  depth = access.depth_of(db, well, chosen)
  var examination = order_at(db, user, well, depth)
  check_has_read(seen, ordered_at, examination)

  if finding.age is some(age) and not well.row.ages.has(age) {
    fail calls.invalid("{age} isn't one of this well's ages.")
  }

  if not examination.reports.is_empty() and finding.note.is_blank() {
    fail calls.invalid("Tell the team why the result has changed.", field: "note")
  }

  stamp = Stamp { user_id: user.id, at: now }
  if examination.started is none { examination.started = stamp }
  request = examination.request.take()
  examination.reports.push(Report { age: finding.age, note: finding.note, stamp, request, depth })
  db.examinations.put(well.key(depth), well.holding(examination))
}

// Confirms a result, or sets it aside. That's one more report, so `seen` and `ordered_at`
// are as for `report`.
export mutation judge(
  user: User,
  edit db: State,
  now: Now,
  well_id: Text,
  chosen: Chosen,
  seen: Seen<Int>,
  verdict: Verdict,
  note: Note,
  ordered_at: Moment? = none,
) {
  spec key = (well_id, chosen.depth.units)
  spec earlier = reports_on(old db, key)
  claim succeeds
    == (may_judge(old db, user, key, seen.value, verdict, note)
      and is_still_there(old db, well_id, chosen)
      and is_the_order(old db, key, ordered_at))

  // A confirmation keeps the age, and setting aside leaves none. No other sample changes.
  claim if succeeds {
    reports_on(db, key)
        == earlier + [
          Report {
            age: if verdict is :confirmed { earlier.last()?.age } else { none },
            note,
            stamp: Stamp { user_id: user.id, at: now },
            verdict,
            request: request_on(old db, key),
            depth: chosen.depth,
          },
        ]
      and request_on(db, key) is none
      and db.examinations.differs_only_at((old db).examinations, key)
  }

  well = access.well(db, user, well_id, :examine)
  depth = access.depth_of(db, well, chosen)
  var examination = order_at(db, user, well, depth)
  check_has_read(seen, ordered_at, examination)
  found = examination.age()
    else fail calls.invalid("Only a result that has an age can be confirmed or set aside.")
  if verdict is not :confirmed and note.is_blank() {
    fail calls.invalid("Tell the team why the result is set aside.", field: "note")
  }

  age: Name? = if verdict is :confirmed { found } else { none }
  request = examination.request.take()
  examination.reports.push(Report {
    age,
    note,
    stamp: Stamp { user_id: user.id, at: now },
    verdict,
    request,
    depth,
  })

  db.examinations.put(well.key(depth), well.holding(examination))
}

fn check_has_read(seen: Seen<Int>, ordered_at: Moment?, examination: Examination) {
  if ordered_at is some(at) and at != examination.ordered.at {
    fail calls.invalid(
      "The order at this depth isn't the one that you were looking at. Read its history first."
    )
  }

  seen.check_unchanged(
    examination.reports.size,
    "Someone has just reported on this sample. Read their result first.",
  )
}

fn order_at(db: State, user: User, well: OpenWell, depth: Depth) -> Examination {
  access.examination(db, user, well, depth)
    else fail calls.invalid("There's no order for that sample. The team may have canceled it.")
}

// The same, but it has to be in the queue, for its first result or a second look.
fn queued_order_at(db: State, user: User, well: OpenWell, depth: Depth) -> Examination {
  examination = order_at(db, user, well, depth)
  if not examination.reports.is_empty() and examination.request is none {
    fail calls.invalid("That sample already has a result, and no open request for a second look.")
  }

  examination
}

// ## What the claims above mean

spec fn request_on(db: State, key: SampleKey) -> Request? {
  held(try db.examinations.row(key)).request
}

spec fn reports_on(db: State, key: SampleKey) -> [Report] {
  stored = db.examinations.row(key) else return []
  held(stored).reports
}

// If they say when the sample that they mean was ordered, that's the one at this key.
spec fn is_the_order(db: State, key: SampleKey, ordered_at: Moment?) -> Bool {
  at = ordered_at else return true
  db.examinations.row(key) is some(stored) and held(stored).ordered.at == at
}

// Someone from the lab has read any earlier reports on an ordered sample. They give one of the
// well's ages or none, and a note if it's a correction.
spec fn may_report(db: State, user: User, key: SampleKey, seen: Int, finding: Finding) -> Bool {
  well = db.wells.row(key.0) else return false
  user.role >= Role.staff.rank()
    and db.examinations.row(key) is not none
    and seen == reports_on(db, key).size
    and (if finding.age is some(age) { held(well).ages.has(age) })
    and (seen == 0 or not finding.note.is_blank())
}

// Someone from the lab has read every report on a sample whose result has an age. They give a note,
// unless they confirm it.
spec fn may_judge(
  db: State,
  user: User,
  key: SampleKey,
  seen: Int,
  verdict: Verdict,
  note: Str,
) -> Bool {
  user.role >= Role.staff.rank()
    and db.wells.row(key.0) is not none
    and seen == reports_on(db, key).size
    and reports_on(db, key).last()?.age is not none
    and (verdict is :confirmed or not note.is_blank())
}
