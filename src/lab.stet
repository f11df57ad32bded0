// The specialists' work: taking samples from the queue, and reporting their ages.
import calls { Seen }
import server/backend { Now, User }
import ../share/depths { Depth, Unit }
import ../share/naming { Name }
import ../share/shown_samples { Chosen, Signature, Verdict }
import ./access { OpenWell, is_still_there }
import ./account
import ./describing { signature }
import ./roles { Role }
import ./state { Examination, Note, Report, Request, SampleKey, Stamp, State, held }

// ## The queue

pub data QueuedSample {
  well_id: Text,
  chosen: Chosen,
  unit: Unit,
  well: Text,
  team: Text,
  queued_by: Signature,  // who placed the order, or asked for the second look
  started: Signature?,
  is_second_look: Bool,
  first_examined_as: Depth?,  // if it was examined at another depth
  note: Text,
}

// The orders that have no result yet, and the open requests, the oldest first.
export query queue(user: User, db: State) -> List<QueuedSample> {
  claim if succeeds {
    every key: SampleKey {
      result.any(queued => queued.well_id == key.0 and queued.chosen.depth.units == key.1)
        == (db.examinations.row(key) is not none
          and (reports_on(db, key).is_empty() or request_on(db, key) is not none))
    }
  }

  claim if succeeds {
    every queued in result {
      key: SampleKey = (queued.well_id, queued.chosen.depth.units)
      queued.chosen.turnover == db.turnover(key)
        and describing.tells_first_depth(
          queued.first_examined_as,
          queued.chosen.depth,
          reports_on(db, key),
        )
    }
  }

  access.waiting_keys(db, user).map(((well_id, units)) => {
    (well, depth) = (access.well(db, user, well_id), Depth(Depth.units(units)))
    examination = order_at(db, user, well, depth)
    QueuedSample {
      well_id,
      chosen: Chosen { depth, turnover: db.turnover(well.key(depth)) },
      unit: well.row.unit,
      well: well.row.name,
      team: db.team(well.team_id).name,
      queued_by: signature(db, examination.request?.asked else examination.ordered),
      started: start_of_work(examination).map(stamp => signature(db, stamp)),
      is_second_look: examination.request is not none,
      first_examined_as: examination.first_examined_as(depth),
      note: examination.request?.note else "",
    }
  })
}

// Tells the other specialists that this sample is taken, and stops the team from canceling its
// order, or withdrawing its request.
export mutation start(user: User, edit db: State, now: Now, well_id: Text, chosen: Chosen) {
  spec key = (well_id, chosen.depth.units)
  claim if succeeds {
    is_still_there(old db, well_id, chosen)
      and db.examinations.differs_only_at((old db).examinations, key)
  }

  well = access.well(db, user, well_id, :examine)
  depth = access.depth_of(db, well, chosen)
  var examination = queued_order_at(db, user, well, depth)
  if start_of_work(examination) is some(stamp) {
    fail calls.invalid("{account.name_of(db, stamp.user_id)} has already started on that sample.")
  }

  set_start_of_work(edit examination, Stamp { user_id: user.id, at: now })
  db.examinations.put(well.key(depth), well.holding(examination))
}

// Undoes `start`. Any specialist may, since whoever started may have left.
export mutation put_back(user: User, edit db: State, well_id: Text, chosen: Chosen) {
  spec key = (well_id, chosen.depth.units)
  claim if succeeds {
    is_still_there(old db, well_id, chosen)
      and db.examinations.differs_only_at((old db).examinations, key)
  }

  well = access.well(db, user, well_id, :examine)
  depth = access.depth_of(db, well, chosen)
  var examination = queued_order_at(db, user, well, depth)
  set_start_of_work(edit examination, none)
  db.examinations.put(well.key(depth), well.holding(examination))
}

// The work on a sample in the queue is its open request, or else its order.
fn start_of_work(examination: Examination) -> Stamp? {
  if examination.request is some(request) { request.started } else { examination.started }
}

fn set_start_of_work(edit examination: Examination, started: Stamp?) {
  if examination.request is some(request) {
    examination.request = Request { ..request, started }
  } else {
    examination.started = started
  }
}

fn order_at(db: State, user: User, well: OpenWell, depth: Depth) -> Examination {
  access.examination(db, user, well, depth)
    else fail calls.invalid("There's no order for that sample. The team may have canceled it.")
}

// The same, but it has to be in the queue, for its first result or a second look.
fn queued_order_at(db: State, user: User, well: OpenWell, depth: Depth) -> Examination {
  examination = order_at(db, user, well, depth)
  if not examination.reports.is_empty() and examination.request is none {
    fail calls.invalid("That sample already has a result, and no open request for a second look.")
  }

  examination
}

// ## Answers

// What a specialist saw of the sample that they're answering for. Their answer is refused if any of
// it has changed.
pub data Viewed {
  chosen: Chosen,
  // So that nobody replaces a colleague's answer without having read it.
  report_count: Int,
  // Which order it was, since the team can cancel one and order the sample again. The page always
  // sends this. Another caller may leave it out, to answer whichever order the sample has now.
  ordered_at: Moment? = none,
}

// `age` is none for a sample that can't be dated.
pub data Finding { age: Name?, note: Note = "" }

// Reports a sample's result, or corrects it.
export mutation report(
  user: User,
  edit db: State,
  now: Now,
  well_id: Text,
  seen: Seen<Viewed>,
  finding: Finding,
) {
  spec key = (well_id, seen.value.chosen.depth.units)
  claim succeeds
    == (may_answer(old db, user, well_id, seen.value) and is_valid_finding(old db, key, finding))

  // It's saved as it was sent, under the specialist's name.
  claim if succeeds {
    adds_answer(old db, db, key, Report {
      age: finding.age,
      note: finding.note,
      stamp: Stamp { user_id: user.id, at: now },
      request: request_on(old db, key),
      depth: seen.value.chosen.depth,
    })
  }

  well = access.well(db, user, well_id, :examine)
  examination = order_as_viewed(db, user, well, seen)
  if finding.age is some(age) and not well.row.ages.has(age) {
    fail calls.invalid("{age} isn't one of this well's ages.")
  }

  if not examination.reports.is_empty() and finding.note.is_blank() {
    fail calls.invalid("Tell the team why the result has changed.", field: "note")
  }

  stamp = Stamp { user_id: user.id, at: now }
  answer = Report { age: finding.age, note: finding.note, stamp }
  save_answer(edit db, well, seen.value.chosen.depth, examination, answer)
}

// Confirms a result, or sets it aside.
export mutation judge(
  user: User,
  edit db: State,
  now: Now,
  well_id: Text,
  seen: Seen<Viewed>,
  verdict: Verdict,
  note: Note,
) {
  spec key = (well_id, seen.value.chosen.depth.units)
  claim succeeds
    == (may_answer(old db, user, well_id, seen.value)
      and is_valid_verdict(old db, key, verdict, note))

  // A confirmation keeps the age, and setting aside leaves none.
  claim if succeeds {
    adds_answer(old db, db, key, Report {
      age: if verdict is :confirmed { reports_on(old db, key).last()?.age } else { none },
      note,
      stamp: Stamp { user_id: user.id, at: now },
      verdict,
      request: request_on(old db, key),
      depth: seen.value.chosen.depth,
    })
  }

  well = access.well(db, user, well_id, :examine)
  examination = order_as_viewed(db, user, well, seen)
  found = examination.age()
    else fail calls.invalid("Only a result that has an age can be confirmed or set aside.")
  if verdict is not :confirmed and note.is_blank() {
    fail calls.invalid("Tell the team why the result is set aside.", field: "note")
  }

  age: Name? = if verdict is :confirmed { found } else { none }
  answer = Report { age, note, stamp: Stamp { user_id: user.id, at: now }, verdict }
  save_answer(edit db, well, seen.value.chosen.depth, examination, answer)
}

// Returns the order that's being answered, and fails unless it's still as the specialist saw it.
fn order_as_viewed(db: State, user: User, well: OpenWell, seen: Seen<Viewed>) -> Examination {
  viewed = seen.value
  examination = order_at(db, user, well, access.depth_of(db, well, viewed.chosen))
  if viewed.ordered_at is some(at) and at != examination.ordered.at {
    fail calls.invalid(
      "The order at this depth isn't the one that you were looking at. Read its history first."
    )
  }

  seen.check_unchanged(
    Viewed { ..viewed, report_count: examination.reports.size },
    "Someone has just reported on this sample. Read their result first.",
  )

  examination
}

// An answer is saved with the sample's depth, and with any request, which it closes.
fn save_answer(
  edit db: State,
  well: OpenWell,
  depth: Depth,
  take examination: Examination,
  take answer: Report,
) {
  if examination.started is none { examination.started = answer.stamp }
  request = examination.request.take()
  examination.reports.push(Report { ..answer, request, depth })
  db.examinations.put(well.key(depth), well.holding(examination))
}

// ## What the claims above mean

spec fn request_on(db: State, key: SampleKey) -> Request? {
  held(try db.examinations.row(key)).request
}

spec fn reports_on(db: State, key: SampleKey) -> [Report] {
  stored = db.examinations.row(key) else return []
  held(stored).reports
}

// Someone from the lab has read every report on an ordered sample that's still there. If they say
// when it was ordered, that's its present order.
spec fn may_answer(db: State, user: User, well_id: Str, viewed: Viewed) -> Bool {
  order = db.examinations.row((well_id, viewed.chosen.depth.units)) else return false
  user.role >= Role.staff.rank()
    and is_still_there(db, well_id, viewed.chosen)
    and viewed.report_count == held(order).reports.size
    and (if viewed.ordered_at is some(at) { held(order).ordered.at == at })
}

// It has one of the well's ages or none, and a note if it's a correction.
spec fn is_valid_finding(db: State, key: SampleKey, finding: Finding) -> Bool {
  well = db.wells.row(key.0) else return false
  (if finding.age is some(age) { held(well).ages.has(age) })
    and (reports_on(db, key).is_empty() or not finding.note.is_blank())
}

// The sample's result has an age, and there's a note unless it's being confirmed.
spec fn is_valid_verdict(db: State, key: SampleKey, verdict: Verdict, note: Str) -> Bool {
  reports_on(db, key).last()?.age is not none and (verdict is :confirmed or not note.is_blank())
}

// The sample has that one more report, and no open request. No other sample has changed.
spec fn adds_answer(before: State, after: State, key: SampleKey, answer: Report) -> Bool {
  reports_on(after, key) == reports_on(before, key) + [answer]
    and request_on(after, key) is none
    and after.examinations.differs_only_at(before.examinations, key)
}
