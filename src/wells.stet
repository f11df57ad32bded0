// A team's wells.
import calls { Edit, Seen }
import unicode
import server/backend { Tx, User }
import server/private_rows { Private }
import ../share/depths { Depth, Unit }
import ../share/naming { Name }
import ../share/ranges { Range, Trust }
import ../share/shown_samples { Sample, Verdict }
import ./access
import ./describing { Tally }
import ./state { Ages, State, Well, held }
import ./survey { Boundary, Survey }
import ./teams { Funds }

pub data Details { name: Name, ages: Ages }

fn Details.new(well: Well) -> Details { Details { name: well.name, ages: well.ages } }

pub data ListedRange { range: Range, trust: Trust }

pub data ListedWell {
  key id: Text,
  name: Text,
  team: Text,
  unit: Unit,
  ages: List<Text>,
  tally: Tally,
  ranges: List<ListedRange>,
  next: Depth?,
  is_on_hold: Bool,
}

fn ListedWell.new(well: ShownWell) -> ListedWell {
  ListedWell {
    id: well.id,
    name: well.details.name,
    team: well.team,
    unit: well.unit,
    ages: well.details.ages,
    tally: well.tally,
    ranges: well.survey.boundaries.map(it => ListedRange { range: it.range, trust: it.trust }),
    next: well.survey.next?.depth,
    is_on_hold: well.is_on_hold,
  }
}

export query list(user: User, db: State) -> List<ListedWell> {
  claim succeeds and every id: Text {
    result.any(well => well.id == id) == access.may_see_well(db, user, id)
  }

  wells = access.visible_well_ids(db, user).map(id => ListedWell(ShownWell(db, user, id)))
  wells.sorted_by(well => (unicode.name_key(well.team), unicode.name_key(well.name)))
}

pub data ShownWell {
  id: Text,
  details: Details,
  unit: Unit,
  team: Text,
  funds: Funds,
  is_own: Bool,
  may_examine: Bool,
  may_change_ages: Bool,
  may_delete: Bool,
  samples: List<Sample>,
  tally: Tally,
  survey: Survey,
  is_on_hold: Bool,  // whether any range is, or the bottom
}

export query one(user: User, db: State, id: Text) -> ShownWell {
  claim succeeds == access.may_see_well(db, user, id)
  claim if succeeds { is_true_picture(result, db, id) }

  ShownWell(db, user, id)
}

pub fn ShownWell.new(db: State, user: User, id: Str) -> ShownWell {
  claim succeeds == access.may_see_well(db, user, id)
  claim if succeeds { is_true_picture(result, db, id) }

  well = access.well(db, user, id)
  all_samples = describing.in_well(db, user, well)
  well_survey = Survey(all_samples, well.row.ages.size)
  ShownWell {
    id,
    details: Details(well.row),
    unit: well.row.unit,
    team: db.team(well.team_id).name,
    funds: Funds(db, well.team_id),
    is_own: well.allows(:order),
    may_examine: well.allows(:examine),
    may_change_ages: well.allows(:change_ages),
    may_delete: well.allows(:delete),
    samples: all_samples,
    tally: Tally(all_samples),
    survey: well_survey,
    is_on_hold: well_survey.has_hold(),
  }
}

// The samples, conflicts, ranges, suggestions and funds all follow from what's saved.
spec fn is_true_picture(shown: ShownWell, db: State, id: Str) -> Bool {
  stored = db.wells.row(id) else return false
  well = held(stored)
  shown.id == id
    and shown.details.ages == well.ages
    and shown.unit == well.unit
    and describing.shows_the_well(shown.samples, db, id, well)
    and describing.conflicts_are_flagged(shown.samples)
    and survey.is_survey_of(shown.survey, shown.samples)
    and (if shown.survey.next is some(next) {
      not survey.is_among_conflicts(shown.samples, next.depth)
    })
    and teams.are_funds_of(shown.funds, db, stored.owner)
}

// A result that's set aside never bounds a range, or makes another a conflict.
pub proof fn a_set_aside_result_counts_for_nothing(
  shown: ShownWell,
  db: State,
  id: Str,
  depth: Depth,
) {
  require is_true_picture(shown, db, id)
  require verdict_at(db, id, depth) is some(:caved | :reworked)
  claim every boundary in shown.survey.boundaries {
    boundary.range.top.depth != depth and boundary.range.base.depth != depth
  }

  claim every sample in shown.samples {
    if sample.status is :conflict { sample.older_above is some(older) and older.depth != depth }
  }
}

// A range is only called confirmed while the lab has confirmed both its ends, and no result, above
// or below, contradicts either.
pub proof fn a_confirmed_range_can_be_trusted(
  shown: ShownWell,
  db: State,
  id: Str,
  boundary: Boundary,
) {
  require is_true_picture(shown, db, id)
  require shown.survey.boundaries.has(boundary) and boundary.trust.is_confirmed()
  claim every end in [boundary.range.top, boundary.range.base] {
    verdict_at(db, id, end.depth) == :confirmed and every sample in shown.samples {
      if sample.age is some(age) {
        (if sample.depth < end.depth { age <= end.age })
          and (if sample.depth > end.depth { age >= end.age })
      }
    }
  }
}

// Nobody is told to pay for narrowing a range that a second look may be about to move.
pub proof fn the_next_sample_waits_for_no_request(shown: ShownWell, db: State, id: Str) {
  require is_true_picture(shown, db, id)
  claim if shown.survey.next?.aim is some(:narrow(range)) {
    every sample in shown.samples {
      if range.top.depth <= sample.depth <= range.base.depth
          and db.examinations.row((id, sample.depth.units)) is some(order) {
        held(order).request is none
      }
    }
  }
}

spec fn verdict_at(db: State, id: Str, depth: Depth) -> Verdict? {
  held(try db.examinations.row((id, depth.units))).reports.last()?.verdict
}

export mutation add(user: User, edit db: State, edit tx: Tx, details: Details, unit: Unit) -> Text {
  claim if succeeds {
    db.wells.differs_only_at((old db).wells, result)
      and db.wells.row(result) is some(added)
      and not db.is_well_name_taken(added.owner, result, held(added).name)
  }

  team_id = access.own_team(db, user)
  id = tx.new_id()
  check_name_is_free(db, user, team_id, id, details.name)
  check_no_age_repeats(details.ages, [])
  db.wells.insert(id, Private(team_id, Well { name: details.name, unit, ages: details.ages }))
  id
}

export mutation update(user: User, edit db: State, id: Text, change: Edit<Details>) -> Details {
  // The name and ages that it returns are saved, and the well's samples are left alone.
  claim if succeeds {
    (old db).wells.row(id) is some(was)
      and db.wells.row(id) is some(now)
      and held(now) == Well { ..held(was), name: result.name, ages: result.ages }
  }

  well = access.well(db, user, id, :rename)
  details = change.over(Details(well.row))
  if details.name != well.row.name { check_name_is_free(db, user, well.team_id, id, details.name) }
  if details.ages != well.row.ages {
    well.permit(:change_ages)
    check_no_age_repeats(details.ages, well.row.ages)
  }

  for sample in describing.in_well(db, user, well) {
    age = sample.reports.last()?.age else continue
    if not details.ages.has(age) {
      fail calls.invalid(
        "{age} has to stay on the list, since it's the result at {well.row.unit.text(sample.depth)}."
      )
    }
  }

  prove every depth in well.row.depths {
    if db.examinations.row((id, depth.units)) is some(order)
        and held(order).reports.last()?.age is some(age) {
      details.ages.has(age)
    }
  }

  db.wells.put(id, well.holding(Well { ..well.row, name: details.name, ages: details.ages }))
  details
}

// What someone knows of a well when they decide to delete it.
pub data Outline { id: Text, name: Text, sample_count: Int }

export mutation delete(user: User, edit db: State, seen: Seen<Outline>) {
  well = access.well(db, user, seen.value.id, :delete)
  seen.check_unchanged(Outline {
    id: well.id,
    name: well.row.name,
    sample_count: well.row.depths.size,
  })

  db.wells.remove(well.id)
  _ = db.turnovers.remove_range(:under(well.id))
}

// The lab finds a sample by its team, well and depth, so a team's wells need different names.
fn check_name_is_free(db: State, user: User, team_id: Str, id: Str, name: Str) {
  claim if succeeds { not db.is_well_name_taken(team_id, id, name) }

  key = naming.key(name)
  others = db.wells.all_with_key(it => it.team, team_id).keys().filter(other => other != id)
  if others.any(other => naming.key(access.well(db, user, other).row.name) == key) {
    fail calls.invalid("The team already has a well with that name.", field: "name")
  }

  // Without these steps, the prover doesn't always get from `others` to the claim's rows.
  prove every other: Text {
    others.has(other) == (other != id and db.wells.row(other)?.owner == team_id)
  }

  prove every other in others {
    db.wells.row(other) is some(stored) and naming.key(held(stored).name) != key
  }
}

fn check_no_age_repeats(ages: Ages, earlier: [Name]) {
  if state.repeated_age(ages, earlier) is some(age) {
    fail calls.invalid("{age} is on the list twice.")
  }
}
