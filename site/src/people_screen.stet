// The lab's list of accounts. For anyone else the query is refused, and they get the error page.
import fields
import icons { Icon }
import extra/data_table { DataTable }
import widgets/menus { Menu, MenuItem }
import widgets/toasts
import ../../src/account
import ../../src/people { Person }
import ../../src/roles { Role }
import ../../src/teams { ListedTeam }
import ./layout { Shell }
import ./people_dialogs { InviteDialog, TeamDialog }

data Row { id: Text, name: Text, email: Text, role: Text, team: Text }

Row is fields.Fields

fn Row.new(person: Person, all_teams: [ListedTeam]) -> Row {
  team = all_teams.first_where(listed => listed.id == person.team_id)?.terms.name else ""
  Row { id: person.id, name: person.name, email: person.email, role: person.role.title, team }
}

view PeopleScreen() at "/people" in Shell {
  live everyone = await Server.people.list()
  live all_teams = await Server.teams.list()
  live is_manager = await Server.account.is_admin()
  live columns = [
    data_table.column("name", "Name"),
    data_table.column("email", "Email"),
    data_table.column("role", "Role", filter: true),
    data_table.column("team", "Team", filter: true, cell_class: "team"),
    data_table.actions_column("Change"),
  ]
  live rows = @everyone.map(person => Row(person, @all_teams))
  live table = data_table.table(@rows, row => row.id, @columns, default_sort: "name")
  var is_inviting = false
  var moving_id = ""

  <title>"People"</title>
  <header>
    <hgroup>
      <h1>"People"</h1>
      <p>"A team member sees only their team's wells. The lab sees them all."</p>
    </hgroup>
    <button class="primary" on.click={@is_inviting = true}>
      <Icon name={icons.user_plus}/>"Invite someone"
    </button>
  </header>
  <DataTable table={@table} label="People">
    view cell(row, field) {
      person = @everyone.first_where(it => it.id == row.id) else return
      match field {
        "name" => <NameCell person={person}/>
        "actions" => <PersonMenu
          person={person}
          is_manager={@is_manager}
          on.move={@moving_id = row.id}
        />
        else => "{@table.cell_text(row, field)}"
      }
    }
  </DataTable>
  if @is_inviting {
    <InviteDialog all_teams={@all_teams} is_manager={@is_manager} on.close={@is_inviting = false}/>
  }
  if @everyone.first_where(it => it.id == @moving_id) is some(person) {
    <TeamDialog person={person} all_teams={@all_teams} on.close={@moving_id = ""}/>
  }
}

view NameCell(person: Person) {
  // The table pulls a badge to the left if it's the first element in its cell.
  <span class="name">{person.name}</span>
  if person.is_invited { " " <span class="badge">"Invited"</span> }
  if person.is_disabled { " " <span class="badge danger">"Disabled"</span> }
}

view PersonMenu(person: Person, is_manager: Bool, on.move) {
  if not person.may_change and not is_manager { return }
  <Menu class="ghost icon small" aria-label="Change {person.email}">
    view label() { <Icon name={icons.ellipsis}/> }
    if is_manager { <MenuItem on.click={on.move()}>"Change team…"</MenuItem> }
    if person.may_change { <AccountItems person={person} is_manager={is_manager}/> }
  </Menu>
}

view AccountItems(person: Person, is_manager: Bool) {
  for role in Role.all if is_manager and role != person.role {
    <MenuItem on.click={tell_withdrawn(await Server.people.set_role(person.id, role))}>
      "Make a {role.title.lower_ascii()}"
    </MenuItem>
  }
  <MenuItem
    on.click={tell_withdrawn(await Server.people.set_disabled(person.id, not person.is_disabled))}
  >
    if person.is_disabled { "Enable" } else { "Disable" }
  </MenuItem>
  if person.is_invited and (is_manager or person.team_id is none) {
    <MenuItem on.click={await Server.people.withdraw(person.id)}>
      "Withdraw the invitation"
    </MenuItem>
  }
}

fn tell_withdrawn(count: Int) {
  if count > 0 {
    toasts.show("{count.with_noun("invitation was", "invitations were")} withdrawn.")
  }
}
