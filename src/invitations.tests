// What becomes of the invitations that someone has sent, once they're disabled or demoted.
import server/scenarios { TestClient, anonymous, kill, start }
import ./account { signed_in }
import ./main { play }
import ./people { invited, pending_from }
import ./reset
import ./roles { Role }
import ./teams { new_team }

with scenarios

fn accept(code: Str) {
  anonymous().send(Server.reset.set_password(code, "a-password"))
}

test "a former manager can't come back by a link that they sent to a second address" {
  play(() => {
    (admin, (max, max_id)) = (signed_in("admin"), invited("max", :admin))
    (_, code) = pending_from(max, "max-again", :admin)
    ousting = each(Server.people.set_disabled(max_id, true), Server.people.set_role(max_id, :staff))
    expect admin.post_call(ousting).status() == 200
    expect accept(code) fails _
  })
}

// ## Any run of invitations and changes to accounts

type Sender = admin | max | sue  // They begin as two managers and a specialist.
type Guest = ann | bo | cy
type Subject = max | sue | ann

// The first manager makes each change to an account.
type Step =
  | invite(Sender, Guest, Role, has_team: Bool)
  | accept(Guest)
  | withdraw(Guest)
  | set_role(Subject, Role)
  | set_disabled(Subject, Bool)
  | crash

type Steps = List<Step> where it.size <= 12

// `sender` is none once they've accepted.
data Account {
  id: Text,
  role: Role,
  is_disabled: Bool = false,
  has_team: Bool = false,
  sender: Text? = none,
}

// The real server, and a plain list of the accounts that it should have, by name.
data Office {
  admin: TestClient,
  team: Text,
  accounts: Map<Text, Account> = Map(),
  codes: Map<Text, Text> = Map(),  // the last that each guest was mailed, even if it has ended
}

fn Office.take_step(edit self, step: Step) {
  match step {
    :invite(sender, guest, role, has_team) => @invite(sender.name, guest.name, role, has_team)
    :accept(guest) => @try_link(guest.name)
    :withdraw(guest) => {
      account = @accounts.get(guest.name) else return
      if account.sender is none { return }
      @admin.send(Server.people.withdraw(account.id))
      _ = @accounts.swap_remove(guest.name)
    }
    :set_role(subject, role) => {
      var account = @accounts.get(subject.name) else return
      @admin.send(Server.people.set_role(account.id, role))
      if Int(role) < Int(account.role) { @drop_invitations_from(subject.name) }
      account.role = role
      @accounts[subject.name] = account
    }
    :set_disabled(subject, is_disabled) => {
      var account = @accounts.get(subject.name) else return
      @admin.send(Server.people.set_disabled(account.id, is_disabled))
      if is_disabled { @drop_invitations_from(subject.name) }

      // Disabling an invitee ends their own link.
      if is_disabled { _ = @codes.swap_remove(subject.name) }
      account.is_disabled = is_disabled
      @accounts[subject.name] = account
    }
    :crash => {
      kill()
      start([])
    }
  }
}

// This skips what the server refuses, which people.tests covers.
fn Office.invite(edit self, sender: Str, guest: Str, role: Role, has_team: Bool) {
  from = @accounts.get(sender) else never
  if from.is_disabled or from.role is :member { return }
  if from.role is :staff and (role is not :member or has_team) { return }
  if @accounts.get(guest) is some(was) {
    if was.sender is none or was.is_disabled { return }
    if from.role is :staff and (was.role is not :member or was.has_team) { return }
  }

  (id, code) = pending_from(signed_in(sender), guest, role, if has_team { @team } else { none })
  @accounts[guest] = Account { id, role, has_team, sender }
  @codes[guest] = code
}

fn Office.try_link(edit self, guest: Str) {
  code = copy (@codes.get(guest) else return)
  if edit @accounts.get(guest) is some(account) and account.sender is not none {
    accept(code)
    account.sender = none
  } else {
    expect accept(code) fails _
  }
}

fn Office.drop_invitations_from(edit self, sender: Str) {
  @accounts.retain((_, account) => account.sender != sender)
}

fn Office.expect_to_agree(self) {
  listed = @admin.send(Server.people.list())
  expect listed.map(it => (it.id, it.role.name, it.is_invited, it.is_disabled)).sorted()
    == @accounts.values()
      .map(it => (it.id, it.role.name, it.sender is not none, it.is_disabled))
      .sorted()
  expect @admin.send(Server.teams.list())[0].members.sorted()
    == @accounts.keys().filter(name => @accounts.get(name)?.has_team == true).sorted()
}

// Each run starts with an invitation open from both Max and Sue, and ends by trying every link.
fn follow_steps(steps: [Step]) {
  play(() => {
    var office = Office { admin: signed_in("admin"), team: new_team("Skua", 5) }
    office.accounts["admin"] = Account {
      id: office.admin.send(Server.people.list())[0].id,
      role: :admin,
    }

    office.accounts["max"] = Account { id: invited("max", :admin).1, role: :admin }
    office.accounts["sue"] = Account { id: invited("sue", :staff).1, role: :staff }
    opening: List<Step> = [:invite(:max, :ann, :admin, true), :invite(:sue, :bo, :member, false)]
    for step in opening + steps + Guest.all.map(guest => Step.accept(guest)) {
      office.take_step(step)
      office.expect_to_agree()
    }
  })
}

test "a link works until it's withdrawn, or its last sender is disabled or demoted" (
  steps: Steps,
  is_max: Bool,
  is_demoted: Bool,
) {
  set_time_limit(2m)
  leaver = if is_max { Subject.max } else { Subject.sue }
  leaving: Step = if is_demoted { :set_role(leaver, :member) } else { :set_disabled(leaver, true) }
  follow_steps(steps + [leaving])
}

test "that holds through a promotion, a change of sender, a disabled invitee and a crash" {
  follow_steps([
    :set_role(:sue, :admin), :set_role(:max, :admin), :set_disabled(:max, false),
    :invite(:max, :cy, :staff, true), :invite(:sue, :cy, :admin, false), :set_disabled(:ann, true),
    :crash, :set_role(:max, :member), :set_role(:max, :admin), :accept(:ann),
    :invite(:max, :ann, :member, true), :withdraw(:bo), :invite(:admin, :bo, :member, false),
    :set_role(:sue, :staff), :invite(:sue, :cy, :member, false), :set_role(:sue, :member),
  ])
}
