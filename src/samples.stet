// The samples that a team has in store. Each is known by its well and its depth.
import calls
import server/backend { User }
import ../share/depths { Depth, max_samples }
import ./access { OpenWell }
import ./account
import ./state { SampleDepths, Stamp, State, Well }

pub table Status | title: Str {
  stored         | "In store"
  ordered        | "Ordered"
}

pub data Signature { name: Text, at: Moment }

pub fn Signature.new(db: State, stamp: Stamp) -> Signature {
  Signature { name: account.name_of(db, stamp.user_id), at: stamp.at }
}

pub data Sample { key depth: Depth, status: Status = :stored, ordered: Signature? = none }

// The shallowest comes first.
pub fn in_well(db: State, user: User, well: OpenWell) -> List<Sample> {
  well.row.depths.map(depth => {
    examination = access.examination(db, user, well, depth) else return Sample { depth }
    Sample { depth, status: :ordered, ordered: Signature(db, examination.ordered) }
  })
}

// Skips any depth that's already listed, and returns how many were new.
export mutation add(user: User, edit db: State, well_id: Text, depths: List<Depth>) -> Int {
  well = access.well(db, user, well_id, :list_samples)
  listed = SampleDepths.of(merged(well.row.depths, depths))
    else fail calls.invalid("A well can have at most {max_samples.with_commas()} samples.")
  db.wells.put(well_id, well.holding(Well { ..well.row, depths: listed }))
  listed.size - well.row.depths.size
}

export mutation remove(user: User, edit db: State, well_id: Text, depths: List<Depth>) {
  well = access.well(db, user, well_id, :list_samples)
  if depths.first_where(depth => db.examinations.has(well.key(depth))) is some(ordered) {
    fail calls.invalid("{well.row.unit.text(ordered)} has been ordered, so it can't be removed.")
  }

  unwanted = Set.of(depths.map(depth => depth.units))
  kept = SampleDepths(well.row.depths.filter(depth => not unwanted.has(depth.units)))
  db.wells.put(well_id, well.holding(Well { ..well.row, depths: kept }))
}

// Returns each depth once, the shallowest first.
fn merged(listed: [Depth], added: [Depth]) -> List<Depth> {
  var depths = List<Depth>()
  for depth in (listed + added).sorted() {
    if depths.last() != depth { depths.push(depth) }
  }

  depths
}
