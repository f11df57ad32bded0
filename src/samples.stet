// The samples that a team has in store. Each is kept under its well and its depth.
import calls
import server/backend { Now, User }
import ../share/depths { Depth, max_samples }
import ../share/ranges { Dated }
import ./access { OpenWell, is_still_there }
import ./account
import ./state {
  Chosen, DepthChange, Examination, Name, Report, Request, SampleDepths, SampleKey, Stamp, State,
  Verdict, Well, held,
}

pub table Status | title: Str {
  stored         | "In store"
  ordered        | "Ordered"
  started        | "Being examined"
  dated          | "Dated"
  no_age         | "No age"
  caved          | "Caved"
  reworked       | "Reworked"
  conflict       | "Conflict"
}

pub data Signature { name: Text, at: Moment }

pub fn Signature.new(db: State, stamp: Stamp) -> Signature {
  Signature { name: account.name_of(db, stamp.user_id), at: stamp.at }
}

pub data ShownRequest {
  note: Text,
  asked: Signature,
  started: Signature?,
  first_examined_as: Depth? = none,  // if it's open, and the sample has been moved since
}

fn ShownRequest.new(db: State, request: Request, first_examined_as: Depth? = none) -> ShownRequest {
  ShownRequest {
    note: request.note,
    asked: Signature(db, request.asked),
    started: request.started.map(stamp => Signature(db, stamp)),
    first_examined_as,
  }
}

pub data ShownReport {
  age: Name?,
  note: Text,
  signed: Signature,
  verdict: Verdict?,
  request: ShownRequest?,
}

pub data ShownChange { from: Depth, to: Depth, signed: Signature }

pub data Sample {
  key depth: Depth,
  turnover: Int = 0,  // for a `Chosen`
  status: Status = :stored,
  age: Int? = none,            // a position in the well's list
  older_above: Dated? = none,  // what it conflicts with
  is_confirmed: Bool = false,
  can_be_asked_about: Bool = false,
  ordered: Signature? = none,
  started: Signature? = none,
  reports: List<ShownReport> = [],
  depth_changes: List<ShownChange> = [],
  // The open one. It's boxed to keep a Sample small, since the first screen makes millions.
  request: Box<ShownRequest>? = none,
}

// The shallowest comes first.
pub fn in_well(db: State, user: User, well: OpenWell) -> List<Sample> {
  proved require access.may_see(db, user, well.team_id)
  claim shows_the_well(result, db, well.id, well.row)
  claim conflicts_are_flagged(result)

  var samples = well.row.depths.map(depth => match access.examination(db, user, well, depth) {
    some(examination) => describe(db, well.row, depth, examination)
    none => Sample { depth }
  })

  add_turnovers(edit samples, db, well.id)
  flag_conflicts(edit samples)
  samples
}

fn add_turnovers(edit samples: List<Sample>, db: State, well_id: Str) {
  proved require every sample in samples { sample.turnover == 0 }
  claim samples.size == (old samples).size
  claim every i, sample in old samples {
    samples[i] == Sample { ..sample, turnover: db.turnover((well_id, sample.depth.units)) }
  }

  // Few depths have one, and the first screen would otherwise search the table millions of times.
  keys = db.turnovers.all().under(well_id).keys()
  turned = Set.of(keys.map(key => key.1))
  prove every units: Int {
    if db.turnovers.row((well_id, units)) is not none {
      keys.has((well_id, units)) and turned.has(units)
    }
  }

  for edit sample in samples {
    units = sample.depth.units
    if turned.has(units) { sample.turnover = db.turnover((well_id, units)) }
  }
}

pub fn flag_conflicts(edit samples: List<Sample>) {
  proved require every sample in samples {
    sample.status is not :conflict and sample.older_above is none
  }

  claim conflicts_are_flagged(samples)
  claim samples.size == (old samples).size
  claim every i, sample in samples {
    sample == Sample { ..(old samples)[i], status: sample.status, older_above: sample.older_above }
      and (sample.status is :conflict or sample.status == (old samples)[i].status)
  }

  results = results_of(samples)
  for edit sample in samples {
    age = sample.age else continue
    sample.older_above = ranges.older_above(results, Dated { depth: sample.depth, age })
    if sample.older_above is not none { sample.status = :conflict }
  }
}

pub data Tally { samples: Int, examined: Int, at_lab: Int, conflicts: Int, second_looks: Int }

pub fn Tally.new(samples: [Sample]) -> Tally {
  Tally {
    samples: samples.size,
    examined: samples.count(sample => not sample.reports.is_empty()),
    at_lab: samples.count(sample => sample.status is :ordered | :started),
    conflicts: samples.count(sample => sample.status is :conflict),
    second_looks: samples.count(sample => sample.request is not none),
  }
}

pub fn results_of(samples: [Sample]) -> List<Dated> {
  claim every dated: Dated { result.has(dated) == has_result(samples, dated) }

  samples.filter_map(sample => Dated { depth: sample.depth, age: try sample.age })
}

fn describe(db: State, well: Well, depth: Depth, examination: Examination) -> Sample {
  age = examination.age().map(name => well.ages.find(name) else panic("a result's age is listed"))
  Sample {
    depth,
    status: status_of(
      examination.started is not none,
      not examination.reports.is_empty(),
      age is not none,
      examination.verdict(),
    ),
    age,
    is_confirmed: examination.verdict() == :confirmed,
    can_be_asked_about: examination.can_be_asked_about(),
    ordered: Signature(db, examination.ordered),
    started: examination.started.map(stamp => Signature(db, stamp)),
    reports: examination.reports.map(report => {
      ShownReport {
        age: report.age,
        note: report.note,
        signed: Signature(db, report.stamp),
        verdict: report.verdict,
        request: report.request.map(request => ShownRequest(db, request)),
      }
    }),
    depth_changes: examination.depth_changes.map(change => {
      ShownChange { from: change.from, to: change.to, signed: Signature(db, change.stamp) }
    }),
    request: examination.request.map(request => {
      Box.of(ShownRequest(db, request, first_examined_as: examination.first_examined_as(depth)))
    }),
  }
}

table status_of(is_started: Bool, is_reported: Bool, has_age: Bool, verdict: Verdict?) -> Status {
  _    | _    | true | _               => :dated
  _    | _    | _    | some(:caved)    => :caved
  _    | _    | _    | some(:reworked) => :reworked
  _    | true | _    | _               => :no_age
  true | _    | _    | _               => :started
  _    | _    | _    | _               => :ordered
}

// Skips any depth that's already listed, and returns how many were new.
export mutation add(user: User, edit db: State, well_id: Text, depths: List<Depth>) -> Int {
  claim if succeeds {
    every depth: Depth {
      is_listed(db, well_id, depth) == (is_listed(old db, well_id, depth) or depths.has(depth))
    }
  }

  claim changes_only_samples(old db, db, well_id)
  claim if succeeds and (old db).is_valid() { db.is_valid() }

  well = access.well(db, user, well_id, :list_samples)
  listed = SampleDepths.of(merged(well.row.depths, depths))
    else fail calls.invalid("A well can have at most {max_samples.with_commas()} samples.")
  db.wells.put(well_id, well.holding(Well { ..well.row, depths: listed }))
  listed.size - well.row.depths.size
}

export mutation remove(user: User, edit db: State, well_id: Text, all_chosen: List<Chosen>) {
  claim if succeeds {
    every chosen in all_chosen { is_still_there(old db, well_id, chosen) }
  }

  claim if succeeds {
    every depth: Depth {
      is_listed(db, well_id, depth)
        == (is_listed(old db, well_id, depth) and not all_chosen.any(it => it.depth == depth))
    }
  }

  claim if succeeds {
    turns_over(old db, db, well_id, all_chosen.map(it => it.depth))
  }

  claim changes_only_samples(old db, db, well_id)
  claim if succeeds and (old db).is_valid() { db.is_valid() }

  well = access.well(db, user, well_id, :list_samples)
  depths = access.depths_of(db, well, all_chosen)
  if depths.first_where(depth => db.examinations.has(well.key(depth))) is some(ordered) {
    fail calls.invalid("{well.row.unit.text(ordered)} has been ordered, so it can't be removed.")
  }

  unwanted = Set.of(depths.map(depth => depth.units))
  prove every depth in well.row.depths { unwanted.has(depth.units) == depths.has(depth) }
  kept = SampleDepths(well.row.depths.filter(depth => not unwanted.has(depth.units)))
  db.wells.put(well_id, well.holding(Well { ..well.row, depths: kept }))
  turn_over(edit db, well_id, depths)
}

// Puts right a mistyped depth. If the right one is listed too, the two become one sample.
// Returns whether they did.
export mutation change_depth(
  user: User,
  edit db: State,
  now: Now,
  well_id: Text,
  chosen: Chosen,
  to: Depth,
) -> Bool {
  claim succeeds == may_change_depth(old db, user, well_id, chosen, to)
  claim if succeeds {
    result == (to != chosen.depth and is_listed(old db, well_id, to))
  }

  claim if fails or to == chosen.depth { identical(db, old db) }
  claim if succeeds {
    every depth: Depth {
      is_listed(db, well_id, depth)
        == (depth == to or (is_listed(old db, well_id, depth) and depth != chosen.depth))
    }
  }

  claim if succeeds and to != chosen.depth {
    turns_over(old db, db, well_id, [chosen.depth, to])
      and takes_its_order(old db, db, well_id, DepthChange {
        from: chosen.depth,
        to,
        stamp: Stamp { user_id: user.id, at: now },
      })
  }

  claim changes_only_samples(old db, db, well_id)

  // No team gains or loses an examination, so it's free, and nothing that was paid for is lost.
  claim every team_id: Text { db.used_by(team_id) == (old db).used_by(team_id) }
  claim if succeeds and (old db).is_valid() { db.is_valid() }

  well = access.well(db, user, well_id, :list_samples)
  from = access.depth_of(db, well, chosen)
  if to == from { return false }
  stamp = Stamp { user_id: user.id, at: now }
  move_order(edit db, user, well, DepthChange { from, to, stamp })

  // allow(slow-guard): one more pass over the depths costs less than sorting them.
  listed = SampleDepths(merged(well.row.depths.filter(depth => depth != from), [to]))
  db.wells.put(well_id, well.holding(Well { ..well.row, depths: listed }))
  turn_over(edit db, well_id, [from, to])
  well.row.depths.has(to)
}

// Any press that's still to come, for a sample that was at one of these depths, is then refused.
fn turn_over(edit db: State, well_id: Str, depths: [Depth]) {
  claim turns_over(old db, db, well_id, depths)
  claim identical(db, State { ..old db, turnovers: db.turnovers })

  for at, depth in depths {
    invariant turns_over(old db, db, well_id, depths[..at])
    invariant identical(db, State { ..old db, turnovers: db.turnovers })

    key: SampleKey = (well_id, depth.units)
    db.turnovers.put(key, db.turnover(key) + 1)
  }
}

// Does nothing if the sample is in store.
fn move_order(edit db: State, user: User, well: OpenWell, change: DepthChange) {
  proved require access.may_see(db, user, well.team_id) and change.from != change.to
  spec from = (well.id, change.from.units)
  spec to = (well.id, change.to.units)
  claim succeeds
    == ((old db).examinations.row(from) is none or (old db).examinations.row(to) is none)
  claim if succeeds { takes_its_order(old db, db, well.id, change) } else { identical(db, old db) }
  claim identical(db, State { ..old db, examinations: db.examinations })
  claim every team_id: Text { db.used_by(team_id) == (old db).used_by(team_id) }
  claim if (old db).examinations.row(from) is some(order) {
    order.owner == well.team_id and db.used_by(well.team_id) <= db.budget_of(well.team_id)
  }

  examination = access.examination(db, user, well, change.from) else return

  // The budget's rule takes the moved row for a new order, and its proof starts from any rows.
  if db.used_by(well.team_id) > db.team(well.team_id).budget {
    panic("a team's orders never exceed its budget")
  }

  // A sample has room for one order, so the other would be lost, along with its answers.
  if db.examinations.has(well.key(change.to)) {
    fail calls.invalid(
      "The sample at {well.row.unit.text(change.to)} has been ordered too, so the two can't become one. Cancel an order that isn't started, or give the other sample another depth."
    )
  }

  db.examinations.remove(well.key(change.from))
  db.examinations.put(well.key(change.to), well.holding(examination.with_change(change)))
}

// Returns each depth once, the shallowest first.
fn merged(listed: [Depth], added: [Depth]) -> List<Depth> {
  claim every depth: Depth { result.has(depth) == (listed.has(depth) or added.has(depth)) }

  var depths = List<Depth>()
  in_order = (listed + added).sorted()
  for at, depth in in_order {
    invariant every other: Depth { depths.has(other) == in_order[..at].has(other) }

    if depths.last() != depth { depths.push(depth) }
  }

  depths
}

// ## What the claims above mean

spec fn is_listed(db: State, well_id: Str, depth: Depth) -> Bool {
  db.wells.row(well_id) is some(stored) and held(stored).depths.has(depth)
}

// The turnover has risen at each of those depths, and at no other.
spec fn turns_over(before: State, after: State, well_id: Str, depths: [Depth]) -> Bool {
  every key: SampleKey {
    if key.0 == well_id and any depth in depths { depth.units == key.1 } {
      after.turnover(key) > before.turnover(key)
    } else {
      after.turnovers.row(key) == before.turnovers.row(key)
    }
  }
}

// The sample is still there, in a well of the user's team, and two orders wouldn't be at one depth.
spec fn may_change_depth(db: State, user: User, well_id: Str, chosen: Chosen, to: Depth) -> Bool {
  from = chosen.depth
  stored = db.wells.row(well_id) else return false
  db.memberships.row(user.id) == stored.owner
    and is_still_there(db, well_id, chosen)
    and (to == from
      or db.examinations.row((well_id, from.units)) is none
      or db.examinations.row((well_id, to.units)) is none)
}

// Any order is at the new depth as it was, with one more line in its history. No other has changed.
spec fn takes_its_order(before: State, after: State, well_id: Str, change: DepthChange) -> Bool {
  from: SampleKey = (well_id, change.from.units)
  to: SampleKey = (well_id, change.to.units)
  was = before.examinations.row(from) else return identical(after.examinations, before.examinations)
  now = after.examinations.row(to) else return false
  after.examinations.row(from) is none
    and now.owner == was.owner
    and held(now).ordered == held(was).ordered
    and held(now).started == held(was).started
    and held(now).reports == held(was).reports
    and held(now).request == held(was).request
    and held(now).depth_changes == held(was).depth_changes + [change]
    and every key: SampleKey {
      key == from
        or key == to
        or identical(after.examinations.row(key), before.examinations.row(key))
    }
}

// The well keeps its name and ages, and no other well or budget changes.
spec fn changes_only_samples(before: State, after: State, well_id: Str) -> Bool {
  was = before.wells.row(well_id) else return identical(after, before)
  now = after.wells.row(well_id) else return false
  identical(after, State {
    ..before,
    wells: after.wells,
    examinations: after.examinations,
    turnovers: after.turnovers,
  })
    and after.wells.differs_only_at(before.wells, well_id)
    and held(now) == Well { ..held(was), depths: held(now).depths }
}

// Each listed sample is there once, in order, as it's saved.
pub spec fn shows_the_well(samples: [Sample], db: State, well_id: Str, well: Well) -> Bool {
  samples.size == well.depths.size and every i, sample in samples {
    key: SampleKey = (well_id, sample.depth.units)
    sample.depth == well.depths[i]
      and sample.turnover == (db.turnovers.row(key) else 0)
      and match db.examinations.row(key) {
        none => sample == Sample { depth: sample.depth, turnover: sample.turnover }
        some(stored) => shows_the_order(sample, well, held(stored))
          and shows_the_reports(sample, held(stored))
          and shows_the_changes(sample, held(stored))
      }
  }
}

// Only the last report counts, and it's shown with the age that it names.
spec fn shows_the_order(sample: Sample, well: Well, order: Examination) -> Bool {
  if sample.is_confirmed != (order.reports.last()?.verdict == :confirmed) { return false }
  last = order.reports.last()
    else return sample.age is none
      and sample.status == if order.started is none { Status.ordered } else { Status.started }
  if last.verdict == :caved { return sample.age is none and sample.status is :caved }
  if last.verdict == :reworked { return sample.age is none and sample.status is :reworked }
  name = last.age else return sample.age is none and sample.status is :no_age
  sample.status is :dated | :conflict and sample.age is some(age) and well.ages.get(age) == name
}

spec fn shows_the_reports(sample: Sample, order: Examination) -> Bool {
  sample.request?.note == order.request?.note
    and (if sample.request is some(request) {
      tells_first_depth(request.first_examined_as, sample.depth, order.reports)
    })
    and sample.reports.size == order.reports.size
    and every i, report in order.reports {
      sample.reports[i].age == report.age
        and sample.reports[i].note == report.note
        and sample.reports[i].verdict == report.verdict
        and sample.reports[i].request?.note == report.request?.note
    }
}

// The first result's depth is told exactly when the sample isn't there, if that was saved with it.
pub spec fn tells_first_depth(told: Depth?, present: Depth, reports: [Report]) -> Bool {
  first = reports.first() else return told is none
  then = first.depth else return true
  if then == present { told is none } else { told == then }
}

spec fn shows_the_changes(sample: Sample, order: Examination) -> Bool {
  sample.depth_changes.size == order.depth_changes.size and every i, change in order.depth_changes {
    sample.depth_changes[i].from == change.from and sample.depth_changes[i].to == change.to
  }
}

pub spec fn has_result(samples: [Sample], dated: Dated) -> Bool {
  any sample in samples { sample.depth == dated.depth and sample.age == dated.age }
}

pub spec fn is_below_older(samples: [Sample], depth: Depth, age: Int) -> Bool {
  any other in samples {
    other.depth < depth and other.age is some(other_age) and other_age > age
  }
}

// A sample is flagged exactly when it's younger than one above it, and then names such a one.
pub spec fn conflicts_are_flagged(samples: [Sample]) -> Bool {
  every sample in samples {
    if sample.age is some(age) and is_below_older(samples, sample.depth, age) {
      sample.status is :conflict
        and sample.older_above is some(older)
        and has_result(samples, older)
        and older.depth < sample.depth
        and older.age > age
    } else {
      sample.status is not :conflict and sample.older_above is none
    }
  }
}
