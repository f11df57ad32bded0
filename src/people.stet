// What staff and admins do to other people's accounts. Each can change those of a lower rank, and
// admins can also demote or disable each other. Nobody can change their own, so an admin is always
// left.
//
// Nothing here sets a password or an address, since whoever can do that can sign in as anyone, and
// read what's private to them. People choose their own passwords, by a link that's mailed to them.
import calls { Edit }
import server/backend { After, Staff, Tx }
import server/members
import server/password_reset
import ./access
import ./account
import ./account { UserName }
import ./account_mail
import ./roles
import ./roles { Role }
import ./state { database, State }

// If the role went to whoever joined first, a stranger could take over a new server. If no admin
// can sign in, a new ADMIN_EMAIL adds another, who can then disable the old ones.
pub fn add_first_admin() {
  members.add_admin_from_env_with(
    "ADMIN_EMAIL",
    "ADMIN_PASSWORD",
    database,
    Role.admin.rank(),
    (draft, admin) => { draft.state.names.insert(admin.id, "Lab manager") },
  )
}

pub data Person {
  key id: Text,
  name: Text,
  email: Text,
  role: Role,
  team_id: Text?,
  is_invited: Bool,
  is_disabled: Bool,
  may_change: Bool,
}

export query list(staff: Staff) -> List<Person> {
  database.members().list().items.map(member => Person {
    id: member.id,
    name: account.name_of(database.state(), member.id),
    email: member.name,
    role: roles.with_rank(member.role),
    team_id: database.state().memberships.get(member.id),
    is_invited: member.invited,
    is_disabled: member.disabled,
    may_change: member.role < staff.role
      or (member.role == staff.role and staff.role >= Role.admin.rank() and member.id != staff.id),
  })
}

// Adds a member, and mails them a link. Until they've used it, inviting them again sends a new one,
// and replaces their name, role and team.
//
// Checking the mail settings needs a port, which a transaction can't use. So this returns `After`,
// and Invitation's `save` is the transaction.
export mutation invite(
  _: Staff,
  name: UserName,
  email: Text,
  role: Role,
  team_id: Text? = none,
) -> After<Invitation, ()> {
  account_mail.check_can_send()
  After(Invitation { name, email, role, team_id })
}

data Invitation { name: UserName, email: Text, role: Role, team_id: Text? }

Invitation is backend.Change {
  fn save(self, staff: Staff, edit db: State, edit tx: Tx) {
    if @role is not :member { roles.check_at_least(staff.role, :admin) }
    member = password_reset.invite(edit tx, @email, members.as_staff(staff), database)
    members.set_role(edit tx, member.id, @role.rank(), members.as_staff(staff), database)
    db.names.put(member.id, @name)
    db.inviters.put(member.id, tx.user_id)
    if db.memberships.get(member.id) != @team_id {
      put_on_team(staff, edit db, member.id, @team_id)
    }
  }
}

// Removes someone who hasn't accepted, which ends their link and frees their address.
export mutation withdraw(staff: Staff, edit db: State, edit tx: Tx, id: Text) {
  members.withdraw_invitation(edit tx, id, members.as_staff(staff), database)
  db.names.remove(id)
  db.inviters.remove(id)
  if db.memberships.has(id) { put_on_team(staff, edit db, id, none) }
}

// Moves someone to a team, or takes them off theirs.
export mutation set_team(
  staff: Staff,
  edit db: State,
  edit tx: Tx,
  id: Text,
  team_id: Edit<Text?>,
) -> Text? {
  access.check_is_manager(staff.role)
  if not db.names.has(id) { fail calls.not_found("That account has been deleted.") }
  chosen = team_id.over(db.memberships.get(id))
  put_on_team(staff, edit db, id, chosen)
  tx.withhold_stored_responses(id)  // Those may be about the team that they've left.
  chosen
}

fn put_on_team(staff: Staff, edit db: State, id: Str, team_id: Text?) {
  access.check_is_manager(staff.role)
  match team_id {
    some(team) if db.teams.has(team) => db.memberships.put(id, team)
    some(_) => fail calls.invalid("There's no such team.")
    none => db.memberships.remove(id)
  }
}

// Giving someone a lower role withdraws their open invitations. Returns how many.
export mutation set_role(staff: Staff, edit db: State, edit tx: Tx, id: Text, role: Role) -> Int {
  roles.check_at_least(staff.role, :admin)
  is_lower = tx.members.get(id) is some(member) and role.rank() < member.role
  members.set_role(edit tx, id, role.rank(), members.as_staff(staff), database)
  if is_lower { withdraw_sent_by(staff, edit db, edit tx, id) } else { 0 }
}

// For someone who has left. They're signed out and can't sign in, and their rows stay. Returns
// how many of their invitations were withdrawn.
export mutation set_disabled(
  staff: Staff,
  edit db: State,
  edit tx: Tx,
  id: Text,
  is_disabled: Bool,
) -> Int {
  if is_disabled {
    members.disable(edit tx, id, members.as_staff(staff), database)
    withdraw_sent_by(staff, edit db, edit tx, id)
  } else {
    members.enable(edit tx, id, members.as_staff(staff), database)
    0
  }
}

// Any of someone's open invitations may be to a second address of their own, by which they could
// take back what they've lost. Returns how many there were.
fn withdraw_sent_by(staff: Staff, edit db: State, edit tx: Tx, sender_id: Str) -> Int {
  sent = db.inviters.all().keys().filter(id => db.inviters.get(id) == sender_id)
  unaccepted = sent.filter(id => tx.members.get(id)?.invited == true)
  for id in unaccepted { withdraw(staff, edit db, edit tx, id) }

  unaccepted.size
}
