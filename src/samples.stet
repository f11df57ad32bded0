// The samples that a team has in store. Each is known by its well and its depth.
import calls
import server/backend { User }
import ../share/depths { Depth, max_samples }
import ./access
import ./state { SampleDepths, State, Well }

// Skips any depth that's already listed, and returns how many were new.
export mutation add(user: User, edit db: State, well_id: Text, depths: List<Depth>) -> Int {
  well = access.well(db, user, well_id, :list_samples)
  listed = SampleDepths.of(merged(well.row.depths, depths))
    else fail calls.invalid("A well can have at most {max_samples.with_commas()} samples.")
  db.wells.put(well_id, well.holding(Well { ..well.row, depths: listed }))
  listed.size - well.row.depths.size
}

export mutation remove(user: User, edit db: State, well_id: Text, depths: List<Depth>) {
  well = access.well(db, user, well_id, :list_samples)
  unwanted = Set.of(depths.map(depth => depth.units))
  kept = SampleDepths(well.row.depths.filter(depth => not unwanted.has(depth.units)))
  db.wells.put(well_id, well.holding(Well { ..well.row, depths: kept }))
}

// Returns each depth once, the shallowest first.
fn merged(listed: [Depth], added: [Depth]) -> List<Depth> {
  var depths = List<Depth>()
  for depth in (listed + added).sorted() {
    if depths.last() != depth { depths.push(depth) }
  }

  depths
}
