// The samples that a team has in store. Each is known by its well and its depth.
import calls
import server/backend { User }
import ../share/depths { Depth, max_samples }
import ../share/ranges { Dated }
import ./access { OpenWell }
import ./account
import ./state { Examination, Name, SampleDepths, Stamp, State, Well }

pub table Status | title: Str {
  stored         | "In store"
  ordered        | "Ordered"
  started        | "Being examined"
  dated          | "Dated"
  no_age         | "No age"
  conflict       | "Conflict"
}

pub data Signature { name: Text, at: Moment }

pub fn Signature.new(db: State, stamp: Stamp) -> Signature {
  Signature { name: account.name_of(db, stamp.user_id), at: stamp.at }
}

pub data ShownReport { age: Name?, note: Text, signed: Signature }

pub data Sample {
  key depth: Depth,
  status: Status = :stored,
  age: Int? = none,            // a position in the well's list
  older_above: Dated? = none,  // what it conflicts with
  ordered: Signature? = none,
  started: Signature? = none,
  reports: List<ShownReport> = [],
}

// The shallowest comes first.
pub fn in_well(db: State, user: User, well: OpenWell) -> List<Sample> {
  var samples = well.row.depths.map(depth => match access.examination(db, user, well, depth) {
    some(examination) => describe(db, well.row, depth, examination)
    none => Sample { depth }
  })

  flag_conflicts(edit samples)
  samples
}

pub fn flag_conflicts(edit samples: List<Sample>) {
  results = results_of(samples)
  for edit sample in samples {
    age = sample.age else continue
    sample.older_above = ranges.older_above(results, Dated { depth: sample.depth, age })
    if sample.older_above is not none { sample.status = :conflict }
  }
}

pub data Tally { samples: Int, examined: Int, at_lab: Int, conflicts: Int }

pub fn Tally.new(samples: [Sample]) -> Tally {
  Tally {
    samples: samples.size,
    examined: samples.count(sample => not sample.reports.is_empty()),
    at_lab: samples.count(sample => sample.status is :ordered | :started),
    conflicts: samples.count(sample => sample.status is :conflict),
  }
}

pub fn results_of(samples: [Sample]) -> List<Dated> {
  samples.filter_map(sample => Dated { depth: sample.depth, age: try sample.age })
}

fn describe(db: State, well: Well, depth: Depth, examination: Examination) -> Sample {
  age = examination.age().map(name => well.ages.find(name) else panic("a result's age is listed"))
  Sample {
    depth,
    status: status_of(
      examination.started is not none,
      not examination.reports.is_empty(),
      age is not none,
    ),
    age,
    ordered: Signature(db, examination.ordered),
    started: examination.started.map(stamp => Signature(db, stamp)),
    reports: examination.reports.map(report => {
      ShownReport { age: report.age, note: report.note, signed: Signature(db, report.stamp) }
    }),
  }
}

table status_of(is_started: Bool, is_reported: Bool, has_age: Bool) -> Status {
  _    | _    | true => :dated
  _    | true | _    => :no_age
  true | _    | _    => :started
  _    | _    | _    => :ordered
}

// Skips any depth that's already listed, and returns how many were new.
export mutation add(user: User, edit db: State, well_id: Text, depths: List<Depth>) -> Int {
  well = access.well(db, user, well_id, :list_samples)
  listed = SampleDepths.of(merged(well.row.depths, depths))
    else fail calls.invalid("A well can have at most {max_samples.with_commas()} samples.")
  db.wells.put(well_id, well.holding(Well { ..well.row, depths: listed }))
  listed.size - well.row.depths.size
}

export mutation remove(user: User, edit db: State, well_id: Text, depths: List<Depth>) {
  well = access.well(db, user, well_id, :list_samples)
  if depths.first_where(depth => db.examinations.has(well.key(depth))) is some(ordered) {
    fail calls.invalid("{well.row.unit.text(ordered)} has been ordered, so it can't be removed.")
  }

  unwanted = Set.of(depths.map(depth => depth.units))
  kept = SampleDepths(well.row.depths.filter(depth => not unwanted.has(depth.units)))
  db.wells.put(well_id, well.holding(Well { ..well.row, depths: kept }))
}

// Returns each depth once, the shallowest first.
fn merged(listed: [Depth], added: [Depth]) -> List<Depth> {
  var depths = List<Depth>()
  for depth in (listed + added).sorted() {
    if depths.last() != depth { depths.push(depth) }
  }

  depths
}
