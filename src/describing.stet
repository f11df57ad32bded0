// Works out what the page is told of each sample in a well, from the saved rows.
import server/backend { User }
import ../share/depths { Depth }
import ../share/ranges { Dated }
import ../share/shown_samples {
  Sample, ShownChange, ShownReport, ShownRequest, Signature, Status, Verdict, has_result,
  results_of,
}
import ./access { OpenWell }
import ./account
import ./state { Examination, Report, Request, SampleKey, Stamp, State, Well, held }

pub fn signature(db: State, stamp: Stamp) -> Signature {
  Signature { name: account.name_of(db, stamp.user_id), at: stamp.at }
}

fn describe_request(db: State, request: Request, first_examined_as: Depth? = none) -> ShownRequest {
  ShownRequest {
    note: request.note,
    asked: signature(db, request.asked),
    started: request.started.map(stamp => signature(db, stamp)),
    first_examined_as,
  }
}

// The shallowest comes first.
pub fn in_well(db: State, user: User, well: OpenWell) -> List<Sample> {
  proved require access.may_see(db, user, well.team_id)
  claim shows_the_well(result, db, well.id, well.row)
  claim conflicts_are_flagged(result)

  var samples = well.row.depths.map(depth => match access.examination(db, user, well, depth) {
    some(examination) => describe(db, well.row, depth, examination)
    none => Sample { depth }
  })

  add_turnovers(edit samples, db, well.id)
  flag_conflicts(edit samples)
  samples
}

fn add_turnovers(edit samples: List<Sample>, db: State, well_id: Str) {
  proved require every sample in samples { sample.turnover == 0 }
  claim samples.size == (old samples).size
  claim every i, sample in old samples {
    samples[i] == Sample { ..sample, turnover: db.turnover((well_id, sample.depth.units)) }
  }

  // Few depths have one, and the first screen would otherwise search the table millions of times.
  keys = db.turnovers.all().under(well_id).keys()
  turned = Set.of(keys.map(key => key.1))
  prove every units: Int {
    if db.turnovers.row((well_id, units)) is not none {
      keys.has((well_id, units)) and turned.has(units)
    }
  }

  for edit sample in samples {
    units = sample.depth.units
    if turned.has(units) { sample.turnover = db.turnover((well_id, units)) }
  }
}

pub fn flag_conflicts(edit samples: List<Sample>) {
  proved require every sample in samples {
    sample.status is not :conflict and sample.older_above is none
  }

  claim conflicts_are_flagged(samples)
  claim samples.size == (old samples).size
  claim every i, sample in samples {
    sample == Sample { ..(old samples)[i], status: sample.status, older_above: sample.older_above }
      and (sample.status is :conflict or sample.status == (old samples)[i].status)
  }

  results = results_of(samples)
  for edit sample in samples {
    age = sample.age else continue
    sample.older_above = ranges.older_above(results, Dated { depth: sample.depth, age })
    if sample.older_above is not none { sample.status = :conflict }
  }
}

pub data Tally { samples: Int, examined: Int, at_lab: Int, conflicts: Int, second_looks: Int }

pub fn Tally.new(samples: [Sample]) -> Tally {
  Tally {
    samples: samples.size,
    examined: samples.count(sample => not sample.reports.is_empty()),
    at_lab: samples.count(sample => sample.status is :ordered | :started),
    conflicts: samples.count(sample => sample.status is :conflict),
    second_looks: samples.count(sample => sample.request is not none),
  }
}

fn describe(db: State, well: Well, depth: Depth, examination: Examination) -> Sample {
  age = examination.age().map(name => well.ages.find(name) else panic("a result's age is listed"))
  Sample {
    depth,
    status: status_of(
      examination.started is not none,
      not examination.reports.is_empty(),
      age is not none,
      examination.verdict(),
    ),
    age,
    is_confirmed: examination.verdict() == :confirmed,
    can_be_asked_about: examination.can_be_asked_about(),
    ordered: signature(db, examination.ordered),
    started: examination.started.map(stamp => signature(db, stamp)),
    reports: examination.reports.map(report => {
      ShownReport {
        age: report.age,
        note: report.note,
        signed: signature(db, report.stamp),
        verdict: report.verdict,
        request: report.request.map(request => describe_request(db, request)),
      }
    }),
    depth_changes: examination.depth_changes.map(change => {
      ShownChange { from: change.from, to: change.to, signed: signature(db, change.stamp) }
    }),
    request: examination.request.map(request => {
      Box.of(describe_request(db, request, first_examined_as: examination.first_examined_as(depth)))
    }),
  }
}

table status_of(is_started: Bool, is_reported: Bool, has_age: Bool, verdict: Verdict?) -> Status {
  _    | _    | true | _               => :dated
  _    | _    | _    | some(:caved)    => :caved
  _    | _    | _    | some(:reworked) => :reworked
  _    | true | _    | _               => :no_age
  true | _    | _    | _               => :started
  _    | _    | _    | _               => :ordered
}

// ## What the claims above mean

// Each listed sample is there once, in order, as it's saved.
pub spec fn shows_the_well(samples: [Sample], db: State, well_id: Str, well: Well) -> Bool {
  samples.size == well.depths.size and every i, sample in samples {
    key: SampleKey = (well_id, sample.depth.units)
    sample.depth == well.depths[i]
      and sample.turnover == (db.turnovers.row(key) else 0)
      and match db.examinations.row(key) {
        none => sample == Sample { depth: sample.depth, turnover: sample.turnover }
        some(stored) => shows_the_order(sample, well, held(stored))
          and shows_the_reports(sample, held(stored))
          and shows_the_changes(sample, held(stored))
      }
  }
}

// Only the last report counts, and it's shown with the age that it names.
spec fn shows_the_order(sample: Sample, well: Well, order: Examination) -> Bool {
  if sample.is_confirmed != (order.reports.last()?.verdict == :confirmed) { return false }
  last = order.reports.last()
    else return sample.age is none
      and sample.status == if order.started is none { Status.ordered } else { Status.started }
  if last.verdict == :caved { return sample.age is none and sample.status is :caved }
  if last.verdict == :reworked { return sample.age is none and sample.status is :reworked }
  name = last.age else return sample.age is none and sample.status is :no_age
  sample.status is :dated | :conflict and sample.age is some(age) and well.ages.get(age) == name
}

spec fn shows_the_reports(sample: Sample, order: Examination) -> Bool {
  sample.request?.note == order.request?.note
    and (if sample.request is some(request) {
      tells_first_depth(request.first_examined_as, sample.depth, order.reports)
    })
    and sample.reports.size == order.reports.size
    and every i, report in order.reports {
      sample.reports[i].age == report.age
        and sample.reports[i].note == report.note
        and sample.reports[i].verdict == report.verdict
        and sample.reports[i].request?.note == report.request?.note
    }
}

// The first result's depth is told exactly when the sample isn't there, if that was saved with it.
pub spec fn tells_first_depth(told: Depth?, present: Depth, reports: [Report]) -> Bool {
  first = reports.first() else return told is none
  then = first.depth else return true
  if then == present { told is none } else { told == then }
}

spec fn shows_the_changes(sample: Sample, order: Examination) -> Bool {
  sample.depth_changes.size == order.depth_changes.size and every i, change in order.depth_changes {
    sample.depth_changes[i].from == change.from and sample.depth_changes[i].to == change.to
  }
}

pub spec fn is_below_older(samples: [Sample], depth: Depth, age: Int) -> Bool {
  any other in samples {
    other.depth < depth and other.age is some(other_age) and other_age > age
  }
}

// A sample is flagged exactly when it's younger than one above it, and then names such a one.
pub spec fn conflicts_are_flagged(samples: [Sample]) -> Bool {
  every sample in samples {
    if sample.age is some(age) and is_below_older(samples, sample.depth, age) {
      sample.status is :conflict
        and sample.older_above is some(older)
        and has_result(samples, older)
        and older.depth < sample.depth
        and older.age > age
    } else {
      sample.status is not :conflict and sample.older_above is none
    }
  }
}
