// What the server saves, and the rules that it follows. Rows are held in memory, and each change is
// synced to a log on disk before the reply is sent.
import server/members
import server/private_rows { Private }
import server/saved_state
import server/store
import ../share/depths { Depth, Unit, max_samples }
import ./roles { Role }

// A form shows the message that follows each `where`.
pub type UserName = Text
  where not it.is_blank() and it.char_count() <= 100, "Enter a name of up to 100 characters."

pub type Name = Text
  where not it.is_blank() and it.char_count() <= 60, "Enter a name of up to 60 characters."

// How many examinations a team may order in all.
pub type Budget = Int where 0 <= it <= 100_000, "Enter a whole number from 0 to 100,000."

pub data Team { name: Name, budget: Budget }

// The youngest comes first.
pub type Ages = List<Name>
  where 2 <= it.size <= 60 and it.all(age => it.count(other => other == age) == 1),
    "List 2 to 60 ages, each of them once."

pub type SampleDepths = List<Depth> where it.size <= max_samples and goes_down(it)

fn goes_down(depths: [Depth]) -> Bool {
  for i in 1..depths.size {
    if depths[i - 1] >= depths[i] { return false }
  }

  true
}

pub data Well { name: Name, unit: Unit, ages: Ages, depths: SampleDepths = [] }

pub data WellIndexes { team: store.Index<Text> }

pub WellIndexes is store.Indexes<Text, Private<Well>> {
  fn add_keys(edit self, _id: Text, stored: Private<Well>) { @team.add(stored.owner) }
}

// Who did something, and when.
pub data Stamp { user_id: Text, at: Moment }

// A sample that has been ordered. Each one counts against its team's budget.
pub data Examination { ordered: Stamp }

// A well's id, and a depth in hundredths. A key can be used once, so no sample is paid for twice.
pub type SampleKey = (Text, Int)

pub data ExaminationIndexes { team: store.Index<Text> }

pub ExaminationIndexes is store.Indexes<SampleKey, Private<Examination>> {
  fn add_keys(edit self, _key: SampleKey, stored: Private<Examination>) { @team.add(stored.owner) }
}

// A private row's owner is the id of its team.
pub type State {
  // By user id. Show these to others, and not email addresses.
  pub names: store.Table<Text, UserName> = store.Table(),
  pub teams: store.Table<Text, Team> = store.Table(),        // by id
  pub memberships: store.Table<Text, Text> = store.Table(),  // each person's team, by user id
  // by id
  pub wells: store.Table<Text, Private<Well>, store.InMemory, WellIndexes> = store.Table(),
  pub examinations: store.Table<SampleKey, Private<Examination>, store.InMemory, ExaminationIndexes> =
    store.Table(),
}

pub State is store.Tables

pub fn State.team(self, id: Str) -> Team { @teams.get(id) else panic("teams are never removed") }

pub fn State.used_by(self, team_id: Str) -> Int { @examinations.count_by(it => it.team, team_id) }

fn State.is_within_budget(self, team_id: Str) -> Bool {
  @used_by(team_id) <= (@teams.get(team_id)?.budget else 0)
}

pub const database = saved_state.Database<State>.new()

// Users sign in with an email address that they've shown is theirs. Their session is in a cookie.
pub const store_options: saved_state.Options = saved_state.Options {
  members: members.Options {
    token_transport: :cookie,
    names: :confirmed_emails,
    // So that an admin who leaves can be removed by another. Any admin can then demote or disable
    // the rest.
    top_role: Role.admin.rank(),
  },
}

pub State is saved_state.Stored {
  keeps_members = true
  keeps_jobs = true
  staff_role = Role.staff.rank()  // The lowest rank for an export that takes `Staff`.

  // This runs after every change, whichever mutation, job or sign-up made it. If a rule is broken,
  // nothing is saved. Each `proved require` shows that no mutation can break its rule.
  fn rules(before: State, after: State, edit tx: saved_state.Tx) {
    State { names, teams, memberships, wells, examinations } = after

    only_own_name = names.all_changes(before.names, (member_id, _, _) => member_id == tx.user_id)
    tx.guard_rule(
      "only staff can set someone else's name",
      only_own_name or tx.role >= Role.staff.rank(),
    )

    teams_untouched = teams.all_changes(before.teams, (_, _, _) => false)
    kept_budgets = tx.keeps_rule(
      "only the lab's manager adds a team or changes its budget",
      teams_untouched or tx.role >= Role.admin.rank(),
    )
    proved require kept_budgets

    memberships_untouched = memberships.all_changes(before.memberships, (_, _, _) => false)
    kept_memberships = tx.keeps_rule(
      "only the lab's manager says who is on a team",
      memberships_untouched or tx.role >= Role.admin.rank(),
    )
    proved require kept_memberships

    own_team = before.memberships.get(tx.user_id)
    is_lab = tx.role >= Role.staff.rank()

    only_own_wells = wells.all_old_rows(before.wells, well => is_lab or well.owner == own_team)
      and wells.all_new_values(before.wells, well => well.owner, team => team == own_team)
    kept_own_wells = tx.keeps_rule("only its team or the lab changes a well", only_own_wells)
    proved require kept_own_wells

    only_own_orders = examinations.all_changes(before.examinations, (_, was, now) => {
      was?.owner == now?.owner
        or ((was is none or was?.owner == own_team) and (now is none or now?.owner == own_team))
    })

    kept_own_orders = tx.keeps_rule("only a team places or cancels its orders", only_own_orders)
    proved require kept_own_orders
  }

  // These run after every change too, and a new release tests them on all the rows it starts with.
  fn invariants(before: State, after: State, edit checks: saved_state.Checks) {
    State { teams, wells, examinations, .. } = after

    // The budget could be broken by adding an order, or by lowering the budget.
    within_budget = examinations.all_new_values(
      before.examinations,
      it => it.owner,
      team => after.is_within_budget(team),
    )
      and teams.all_changes(before.teams, (team, was, now) => {
        (now?.budget else 0) >= (was?.budget else 0) or after.is_within_budget(team)
      })

    kept_budget = checks.keeps_rule("a team's orders never exceed its budget", within_budget)
    proved require kept_budget

    fits_well = examinations.all_changes(before.examinations, (key, _, changed) => {
      stored = changed else return true
      after.fits_its_well(key, private_rows.read_as(stored.owner))
    })
      and wells.all_changes(before.wells, (id, _, _) => {
        examinations.all()
          .under(id)
          .to_list()
          .all(((key, stored)) => { after.fits_its_well(key, private_rows.read_as(stored.owner)) })
      })

    checks.guard_rule("an examination is of a sample in its team's well", fits_well)
  }
}

fn State.fits_its_well(self, key: SampleKey, reader: private_rows.Reader) -> Bool {
  (well_id, units) = key
  @wells.read(well_id, stored => {
    well = stored.read(reader) else return false
    well.depths.any(depth => depth.units == units)
  }) else false
}
