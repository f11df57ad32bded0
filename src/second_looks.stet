// A team asks the lab to look at a result again, which is free. lab.stet has the answers.
import calls
import server/backend { Now, User }
import ../share/depths { Depth }
import ../share/shown_samples { Chosen }
import ./access { OpenWell, is_still_there }
import ./state { Examination, Note, Request, SampleKey, Stamp, State, held }

// Skips any sample that can't be asked about, and is refused if that's all of them. Returns how
// many requests it opened.
export mutation ask(
  user: User,
  edit db: State,
  now: Now,
  well_id: Text,
  all_chosen: List<Chosen>,
  note: Note,
) -> Int {
  claim succeeds
    == (is_own_well(old db, user, well_id)
      and (every chosen in all_chosen { is_still_there(old db, well_id, chosen) })
      and any chosen in all_chosen { may_be_asked_about(old db, (well_id, chosen.depth.units)) })
  claim if succeeds {
    are_asked_about(old db, db, well_id, all_chosen.map(it => it.depth), Request {
      asked: Stamp { user_id: user.id, at: now },
      note,
    })
  }

  claim keeps_results_and_budgets(old db, db)

  well = access.well(db, user, well_id, :ask)
  depths = access.depths_of(db, well, all_chosen)
  request = Request { asked: Stamp { user_id: user.id, at: now }, note }
  var opened = 0
  for at, depth in depths {
    invariant keeps_results_and_budgets(old db, db)
    invariant are_asked_about(old db, db, well_id, depths[..at], request)
    invariant 0 <= opened <= at
    invariant (opened > 0)
      == any earlier in depths[..at] { may_be_asked_about(old db, (well_id, earlier.units)) }

    if open_request(edit db, user, well, depth, request) { opened += 1 }
  }

  if opened > 0 { return opened }
  if depths.any(depth => access.examination(db, user, well, depth)?.request is not none) {
    fail calls.invalid("Your team has already asked for a second look at that.")
  }

  fail calls.invalid("Only a result that has an age, and isn't confirmed, can have a second look.")
}

// Returns false if the sample can't be asked about.
fn open_request(
  edit db: State,
  user: User,
  well: OpenWell,
  depth: Depth,
  request: Request,
) -> Bool {
  proved require access.may_see(db, user, well.team_id)
    and db.wells.row(well.id)?.owner == well.team_id
  spec key = (well.id, depth.units)
  claim result == may_be_asked_about(old db, key)
  claim if result { differs_by_request(old db, db, key, request) } else { identical(db, old db) }
  claim db.examinations.differs_only_at((old db).examinations, key)
  claim keeps_results_and_budgets(old db, db)

  examination = access.examination(db, user, well, depth) else return false
  if not examination.can_be_asked_about() { return false }
  db.examinations.put(well.key(depth), well.holding(Examination { ..examination, request }))
  true
}

// Anyone on the team may withdraw any of its requests, which leaves no trace.
export mutation withdraw(user: User, edit db: State, well_id: Text, chosen: Chosen) {
  spec key = (well_id, chosen.depth.units)
  claim succeeds
    == (is_own_well(old db, user, well_id)
      and is_still_there(old db, well_id, chosen)
      and has_unstarted_request(old db, key))
  claim if succeeds {
    differs_by_request(old db, db, key, none)
      and db.examinations.differs_only_at((old db).examinations, key)
  }

  claim keeps_results_and_budgets(old db, db)

  well = access.well(db, user, well_id, :ask)
  depth = access.depth_of(db, well, chosen)
  closed = calls.invalid("That sample has no open request. It may have been answered or withdrawn.")
  examination = access.examination(db, user, well, depth) else fail closed
  request = examination.request else fail closed
  if request.started is not none {
    fail calls.invalid("The lab has started on that second look, so it's too late to withdraw it.")
  }

  db.examinations.put(well.key(depth), well.holding(Examination { ..examination, request: none }))
}

// ## What the claims above mean

spec fn is_own_well(db: State, user: User, well_id: Str) -> Bool {
  db.wells.row(well_id) is some(stored) and db.memberships.row(user.id) == stored.owner
}

// Its result has an age, isn't confirmed, and has no open request.
spec fn may_be_asked_about(db: State, key: SampleKey) -> Bool {
  stored = db.examinations.row(key) else return false
  order = held(stored)
  last = order.reports.last() else return false
  last.age is not none and last.verdict != :confirmed and order.request is none
}

spec fn has_unstarted_request(db: State, key: SampleKey) -> Bool {
  db.examinations.row(key) is some(stored)
    and held(stored).request is some(request)
    and request.started is none
}

// Each of those samples that could be asked about has this request. Every other is as it was, so
// none that's open is replaced.
spec fn are_asked_about(
  before: State,
  after: State,
  well_id: Str,
  depths: [Depth],
  request: Request,
) -> Bool {
  every key: SampleKey {
    if key.0 == well_id
        and (any depth in depths { depth.units == key.1 })
        and may_be_asked_about(before, key) {
      differs_by_request(before, after, key, request)
    } else {
      identical(after.examinations.row(key), before.examinations.row(key))
    }
  }
}

spec fn differs_by_request(before: State, after: State, key: SampleKey, request: Request?) -> Bool {
  was = before.examinations.row(key) else return false
  now = after.examinations.row(key) else return false
  now.owner == was.owner
    and was.owner == before.wells.row(key.0)?.owner
    and held(now).ordered == held(was).ordered
    and held(now).started == held(was).started
    and held(now).reports == held(was).reports
    and held(now).depth_changes == held(was).depth_changes
    and held(now).request == request
}

// No well, team or result has changed, and the ranges follow from those. Nor has any budget used.
spec fn keeps_results_and_budgets(before: State, after: State) -> Bool {
  identical(after, State { ..before, examinations: after.examinations })
    and (every team_id: Text { after.orders_of(team_id) == before.orders_of(team_id) })
    and every key: SampleKey {
      match (before.examinations.row(key), after.examinations.row(key)) {
        (some(was), some(now)) => held(now).reports == held(was).reports
        (none, none) => true
        else => false
      }
    }
}
