// What the server saves, and the rules that it follows. Rows are held in memory, and each change is
// synced to a log on disk before the reply is sent.
import server/members
import server/private_rows { Private }
import server/saved_state
import server/store
import ../share/depths { Depth, Unit, max_samples }
import ./roles { Role }

// A form shows the message that follows each `where`.
pub type UserName = Text
  where not it.is_blank() and it.char_count() <= 100, "Enter a name of up to 100 characters."

pub type Name = Text
  where not it.is_blank() and it.char_count() <= 60, "Enter a name of up to 60 characters."

// How many examinations a team may order in all.
pub type Budget = Int where 0 <= it <= 100_000, "Enter a whole number from 0 to 100,000."

pub data Team { name: Name, budget: Budget }

// The youngest comes first.
pub type Ages = List<Name>
  where 2 <= it.size <= 60 and it.all(age => it.count(other => other == age) == 1),
    "List 2 to 60 ages, each of them once."

pub type SampleDepths = List<Depth> where it.size <= max_samples and goes_down(it)

fn goes_down(depths: [Depth]) -> Bool {
  for i in 1..depths.size {
    if depths[i - 1] >= depths[i] { return false }
  }

  true
}

pub data Well { name: Name, unit: Unit, ages: Ages, depths: SampleDepths = [] }

pub data WellIndexes { team: store.Index<Text> }

pub WellIndexes is store.Indexes<Text, Private<Well>> {
  fn add_keys(edit self, _id: Text, stored: Private<Well>) { @team.add(stored.owner) }
}

// A private row's owner is the id of its team.
pub type State {
  // By user id. Show these to others, and not email addresses.
  pub names: store.Table<Text, UserName> = store.Table(),
  pub teams: store.Table<Text, Team> = store.Table(),        // by id
  pub memberships: store.Table<Text, Text> = store.Table(),  // each person's team, by user id
  // by id
  pub wells: store.Table<Text, Private<Well>, store.InMemory, WellIndexes> = store.Table(),
}

pub State is store.Tables

pub fn State.team(self, id: Str) -> Team { @teams.get(id) else panic("teams are never removed") }

pub const database = saved_state.Database<State>.new()

// Users sign in with an email address that they've shown is theirs. Their session is in a cookie.
pub const store_options: saved_state.Options = saved_state.Options {
  members: members.Options {
    token_transport: :cookie,
    names: :confirmed_emails,
    // So that an admin who leaves can be removed by another. Any admin can then demote or disable
    // the rest.
    top_role: Role.admin.rank(),
  },
}

pub State is saved_state.Stored {
  keeps_members = true
  keeps_jobs = true
  staff_role = Role.staff.rank()  // The lowest rank for an export that takes `Staff`.

  // This runs after every change, whichever mutation, job or sign-up made it. If a rule is broken,
  // nothing is saved. Each `proved require` shows that no mutation can break its rule.
  fn rules(before: State, after: State, edit tx: saved_state.Tx) {
    State { names, teams, memberships, wells } = after

    only_own_name = names.all_changes(before.names, (member_id, _, _) => member_id == tx.user_id)
    tx.guard_rule(
      "only staff can set someone else's name",
      only_own_name or tx.role >= Role.staff.rank(),
    )

    teams_untouched = teams.all_changes(before.teams, (_, _, _) => false)
    kept_budgets = tx.keeps_rule(
      "only the lab's manager adds a team or changes its budget",
      teams_untouched or tx.role >= Role.admin.rank(),
    )
    proved require kept_budgets

    memberships_untouched = memberships.all_changes(before.memberships, (_, _, _) => false)
    kept_memberships = tx.keeps_rule(
      "only the lab's manager says who is on a team",
      memberships_untouched or tx.role >= Role.admin.rank(),
    )
    proved require kept_memberships

    own_team = before.memberships.get(tx.user_id)
    is_lab = tx.role >= Role.staff.rank()

    only_own_wells = wells.all_old_rows(before.wells, well => is_lab or well.owner == own_team)
      and wells.all_new_values(before.wells, well => well.owner, team => team == own_team)
    kept_own_wells = tx.keeps_rule("only its team or the lab changes a well", only_own_wells)
    proved require kept_own_wells
  }
}
