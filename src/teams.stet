// The drilling teams and their budgets, which the lab's manager sets.
import calls
import unicode
import server/backend { Staff, Tx, User }
import ./access
import ./state { Budget, Name, State, Team }

pub data Terms { name: Name, budget: Budget }

fn Terms.new(team: Team) -> Terms { Terms { name: team.name, budget: team.budget } }

pub data ListedTeam { key id: Text, terms: Terms }

// The user's own team, if they're on one.
export query mine(user: User, db: State) -> Terms? {
  Terms(db.team(try db.memberships.get(user.id)))
}

export query list(_: Staff, db: State) -> List<ListedTeam> {
  teams = db.teams.all().map(row => ListedTeam { id: row.key(), terms: Terms(row.value()) })
  teams.sorted_by(listed => unicode.name_key(listed.terms.name))
}

export mutation add(staff: Staff, edit db: State, edit tx: Tx, terms: Terms) -> Text {
  access.check_is_manager(staff.role)
  id = tx.new_id()
  check_name_is_free(db, id, terms.name)
  db.teams.insert(id, Team { name: terms.name, budget: terms.budget })
  id
}

// People are put on a team by its name, so two that look alike could give away a team's wells.
fn check_name_is_free(db: State, id: Str, name: Str) {
  for row in db.teams.all() {
    if row.key() != id and unicode.name_key(row.value().name) == unicode.name_key(name) {
      fail calls.invalid("Another team has that name.", field: "name")
    }
  }
}
