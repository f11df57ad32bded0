// The drilling teams and their budgets, which the lab's manager sets.
import calls { Edit }
import unicode
import server/backend { Staff, Tx, User }
import ../share/naming { Name }
import ./access
import ./account
import ./state { Budget, State, Team }

pub data Terms { name: Name, budget: Budget }

fn Terms.new(team: Team) -> Terms { Terms { name: team.name, budget: team.budget } }

pub data Funds { budget: Int, used: Int, left: Int }

pub fn Funds.new(db: State, team_id: Str) -> Funds {
  claim are_funds_of(result, db, team_id)

  (budget, used) = (db.team(team_id).budget, db.used_by(team_id))
  Funds { budget, used, left: budget - used }
}

// The meter shows the team's budget, and counts every one of its orders.
pub spec fn are_funds_of(funds: Funds, db: State, team_id: Str) -> Bool {
  funds.budget == db.budget_of(team_id)
    and funds.used == min(db.orders_of(team_id), 1 << 50)
    and funds.left == funds.budget - funds.used
}

pub data ListedTeam { key id: Text, terms: Terms, funds: Funds, members: List<Text> }

fn ListedTeam.new(db: State, id: Str) -> ListedTeam {
  on_team = db.memberships.all().to_list().filter(((_, team_id)) => team_id == id)
  members = on_team.map(((user_id, _)) => account.name_of(db, user_id))
  ListedTeam { id, terms: Terms(db.team(id)), funds: Funds(db, id), members }
}

// The user's own team, if they're on one.
export query mine(user: User, db: State) -> ListedTeam? {
  claim succeeds and result?.id == db.memberships.row(user.id)
  claim if succeeds and result is some(team) { are_funds_of(team.funds, db, team.id) }

  ListedTeam(db, try db.memberships.get(user.id))
}

export query list(_: Staff, db: State) -> List<ListedTeam> {
  teams = db.teams.all().keys().map(id => ListedTeam(db, id))
  teams.sorted_by(listed => unicode.name_key(listed.terms.name))
}

export mutation add(staff: Staff, edit db: State, edit tx: Tx, terms: Terms) -> Text {
  access.check_is_manager(staff.role)
  id = tx.new_id()
  check_name_is_free(db, id, terms.name)
  db.teams.insert(id, Team { name: terms.name, budget: terms.budget })
  id
}

export mutation update(staff: Staff, edit db: State, id: Text, change: Edit<Terms>) -> Terms {
  access.check_is_manager(staff.role)
  saved = Terms(db.teams.get(id) else fail calls.not_found())
  terms = change.over(saved)
  if terms.name != saved.name { check_name_is_free(db, id, terms.name) }
  used = db.used_by(id)
  if terms.budget < used {
    fail calls.invalid(
      "The team has already ordered {used}, so its budget can't be less.",
      field: "budget",
    )
  }

  db.teams.put(id, Team { name: terms.name, budget: terms.budget })
  terms
}

// People are put on a team by its name, so two that look alike could give away a team's wells.
fn check_name_is_free(db: State, id: Str, name: Str) {
  key = naming.key(name)
  if db.teams.all().keys().any(other => other != id and naming.key(db.team(other).name) == key) {
    fail calls.invalid("Another team has that name.", field: "name")
  }
}
