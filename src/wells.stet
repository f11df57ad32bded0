// A team's wells.
import calls
import unicode
import server/backend { Tx, User }
import server/private_rows { Private }
import ../share/depths { Unit }
import ./access
import ./samples { Sample }
import ./state { Ages, Name, State, Well }
import ./survey { Survey }
import ./teams { Funds }

pub data Details { name: Name, ages: Ages }

pub data ListedWell { key id: Text, name: Text, team: Text, ages: List<Text> }

export query list(user: User, db: State) -> List<ListedWell> {
  var wells = List<ListedWell>()
  for id in access.visible_well_ids(db, user) {
    well = access.well(db, user, id)
    team = db.team(well.team_id).name
    wells.push(ListedWell { id, name: well.row.name, team, ages: well.row.ages })
  }

  wells.sorted_by(well => (unicode.name_key(well.team), unicode.name_key(well.name)))
}

pub data ShownWell {
  id: Text,
  details: Details,
  unit: Unit,
  team: Text,
  funds: Funds,
  is_own: Bool,
  may_examine: Bool,
  samples: List<Sample>,
  survey: Survey,
}

export query one(user: User, db: State, id: Text) -> ShownWell {
  well = access.well(db, user, id)
  all_samples = samples.in_well(db, user, well)
  ShownWell {
    id,
    details: Details { name: well.row.name, ages: well.row.ages },
    unit: well.row.unit,
    team: db.team(well.team_id).name,
    funds: Funds(db, well.team_id),
    is_own: well.allows(:order),
    may_examine: well.allows(:examine),
    samples: all_samples,
    survey: Survey(all_samples, well.row.ages.size),
  }
}

export mutation add(user: User, edit db: State, edit tx: Tx, details: Details, unit: Unit) -> Text {
  team_id = access.own_team(db, user)
  id = tx.new_id()
  check_name_is_free(db, user, team_id, id, details.name)
  db.wells.insert(id, Private(team_id, Well { name: details.name, unit, ages: details.ages }))
  id
}

// The lab finds a sample by its team, well and depth, so a team's wells need different names.
fn check_name_is_free(db: State, user: User, team_id: Str, id: Str, name: Str) {
  for other in db.wells.all_with_key(it => it.team, team_id).keys() {
    other_name = access.well(db, user, other).row.name
    if other != id and unicode.name_key(other_name) == unicode.name_key(name) {
      fail calls.invalid("The team already has a well with that name.", field: "name")
    }
  }
}
