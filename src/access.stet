// Who may see and do what. Queries and mutations get their rows from these functions, and don't
// test the user themselves.
import calls
import server/backend { User }
import server/private_rows { Private }
import ../share/depths { Depth }
import ../share/shown_samples { Chosen }
import ./roles { Role }
import ./state { Examination, SampleKey, State, Well, held }

pub fn check_is_manager(rank: Int) {
  if rank < Role.admin.rank() { fail calls.forbidden("Only the lab's manager can do that.") }
}

fn is_lab(user: User) -> Bool { user.role >= Role.staff.rank() }

// A team's rows are for that team and the lab, and for nobody else.
pub spec fn may_see(db: State, user: User, team_id: Str) -> Bool {
  db.memberships.row(user.id) == team_id or user.role >= Role.staff.rank()
}

pub spec fn may_see_well(db: State, user: User, id: Str) -> Bool {
  db.wells.row(id) is some(stored) and may_see(db, user, stored.owner)
}

// This is the only way to look inside a team's row (see main.stet).
pub fn open<T>(db: State, user: User, stored: Private<T>) -> read T? {
  from stored

  claim (result is not none) == may_see(db, user, stored.owner)
  claim if result is some(row) { identical(row, held(stored)) }

  if not is_lab(user) and db.memberships.get(user.id) != stored.owner { return none }
  stored.read(private_rows.read_as(stored.owner))
}

pub fn own_team(db: State, user: User) -> Text {
  db.memberships.get(user.id) else fail calls.forbidden("You aren't on a team.")
}

// ## Wells

pub type Action = see | rename | change_ages | delete | list_samples | order | ask | examine

// The first row that matches wins. Anyone who gets this far is on the well's team, or in the lab.
table refusal(action: Action, is_on_team: Bool, is_lab: Bool, has_orders: Bool) -> Str? {
  :change_ages  | _     | false | true => "Samples have been ordered, so only the lab can change the ages."
  :delete       | false | _     | _    => "Only the well's team can delete it."
  :delete       | _     | _     | true => "Samples have been ordered, so the well can't be deleted."
  :list_samples | false | _     | _    => "Only the well's team can change its samples."
  :order        | false | _     | _    => "Only the well's team can spend its budget."
  :ask          | false | _     | _    => "Only the well's team can ask for a second look, or withdraw one."
  :examine      | _     | false | _    => "Only the lab examines samples."
  _             | _     | _     | _    => none
}

// A well that the user may see.
pub check OpenWell {
  pub readonly id: Text,
  pub readonly team_id: Text,
  pub readonly row: Well,
  is_on_team: Bool,
  is_lab: Bool,
  has_orders: Bool,
}

// Another team's well gets the same answer as one that doesn't exist.
pub fn well(db: State, user: User, id: Str, action: Action = :see) -> OpenWell {
  missing = calls.not_found("There's no such well. It may have been deleted.")
  stored = db.wells.get(id) else fail missing
  opened = OpenWell {
    id,
    team_id: stored.owner,
    row: open(db, user, stored) else fail missing,
    is_on_team: db.memberships.get(user.id) == stored.owner,
    is_lab: is_lab(user),
    has_orders: db.examinations.count_under(id) > 0,
  }

  opened.permit(action)
  opened
}

pub fn OpenWell.permit(self, action: Action) {
  if refusal(action, @is_on_team, @is_lab, @has_orders) is some(reason) {
    fail calls.forbidden(reason)
  }
}

// Queries ask this, so that the page offers only what the server would allow.
pub fn OpenWell.allows(self, action: Action) -> Bool {
  refusal(action, @is_on_team, @is_lab, @has_orders) is none
}

// Wraps a row for saving, so that it belongs to the well's team.
pub fn OpenWell.holding<T>(self, take row: T) -> Private<T> { Private(@team_id, row) }

pub fn visible_well_ids(db: State, user: User) -> List<Text> {
  claim every id: Text { result.has(id) == may_see_well(db, user, id) }

  if is_lab(user) { return db.wells.all().keys() }
  team_id = db.memberships.get(user.id) else return []
  db.wells.all_with_key(it => it.team, team_id).keys()
}

// ## Samples and examinations

pub fn OpenWell.key(self, depth: Depth) -> SampleKey { (@id, depth.units) }

// The sample is listed, and none has left its depth or been moved there since it was chosen.
pub spec fn is_still_there(db: State, well_id: Str, chosen: Chosen) -> Bool {
  db.wells.row(well_id) is some(stored)
    and held(stored).depths.has(chosen.depth)
    and (db.turnovers.row((well_id, chosen.depth.units)) else 0) == chosen.turnover
}

// Every press on a sample gets its depth from here, and so is refused if it's too late.
pub fn depth_of(db: State, well: OpenWell, chosen: Chosen) -> Depth {
  depth = chosen.depth
  if not well.row.depths.has(depth) {
    fail calls.invalid(
      "{well.row.unit.text(depth)} is no longer listed. The team has removed that sample, or changed its depth."
    )
  }

  if db.turnover(well.key(depth)) != chosen.turnover {
    fail calls.invalid(
      "The sample at {well.row.unit.text(depth)} isn't the one that you were looking at, or has been moved or joined since. Nothing was changed."
    )
  }

  depth
}

// The same, for a press on several samples. It's refused if it's too late for any.
pub fn depths_of(db: State, well: OpenWell, all_chosen: [Chosen]) -> List<Depth> {
  proved require db.wells.row(well.id) is some(stored) and identical(held(stored), well.row)
  claim succeeds == every chosen in all_chosen { is_still_there(db, well.id, chosen) }
  claim if succeeds { result == all_chosen.map(chosen => chosen.depth) }

  all_chosen.map(chosen => depth_of(db, well, chosen))
}

// Returns none if the sample hasn't been ordered.
pub fn examination(db: State, user: User, well: OpenWell, depth: Depth) -> Examination? {
  stored = try db.examinations.get(well.key(depth))
  if stored.owner != well.team_id { panic("an examination belongs to its well's team") }
  open(db, user, stored)
}

// Every team's orders that have no result yet, and open requests, the oldest first.
pub fn waiting_keys(db: State, user: User) -> List<SampleKey> {
  claim succeeds == (user.role >= Role.staff.rank())

  // No order that has been paid for, and no open request, is missing from the queue.
  claim if succeeds {
    every key: SampleKey {
      result.has(key)
        == (db.examinations.row(key) is some(stored)
          and (held(stored).reports.is_empty() or held(stored).request is not none))
    }
  }

  if not is_lab(user) { fail calls.forbidden("Only the lab can see its queue.") }
  db.examinations.all_by(it => it.waiting_since).keys()
}
