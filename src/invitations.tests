// What becomes of the invitations that someone has sent, once they're disabled or demoted.
import tasks
import test_tabs
import server/scenarios { TestClient, anonymous, becomes_true, kill, start, wait }
import ./account { signed_in }
import ./helpers { new_team }
import ./main { play }
import ./people { invited, pending, pending_from }
import ./reset
import ./roles { Role }
import ./teams

with scenarios

fn accept(code: Str) {
  anonymous().send(Server.reset.set_password(code, "a-password"))
}

test "a former manager can't come back by a link that they sent to a second address" {
  play(() => {
    (admin, (max, max_id)) = (signed_in("admin"), invited("max", :admin))
    (_, code) = pending_from(max, "max-again", :admin)
    ousting = each(Server.people.set_disabled(max_id, true), Server.people.set_role(max_id, :staff))
    expect admin.send(ousting) == 1
    expect accept(code) fails _
  })
}

fn addresses(admin: TestClient) -> List<Text> {
  admin.send(Server.people.list()).map(person => Text(person.email.cut('@').0)).sorted()
}

test "the page says how many were withdrawn, and undoing the change brings none back"
    with test_tabs {
  play(() => {
    (admin, (max, _), skua) = (signed_in("admin"), invited("max", :admin), new_team("Skua", 5))
    sent = [pending_from(max, "ann", :admin), pending_from(max, "bo", :member, skua)]
    (change, undo) = each(("Disable", "Enable"), ("Make a specialist", "Make a lab manager"))
    office = admin.open_tab("/people")
    office.click("Change max@example.com")
    office.set_network(each(:ok, :lost_reply(1)))
    office.click(change)
    expect becomes_true(30s, () => office.is_visible("2 invitations were withdrawn."))
    expect not office.is_visible("ann@example.com") and not office.is_visible("bo@example.com")

    wait(1m)
    office.click("Change max@example.com")
    office.click(undo)
    expect not office.screen().contains("withdrawn")
    expect admin.send(Server.people.list()).all(it => it.role is :admin and not it.is_disabled)
    expect addresses(admin) == ["admin", "max"]
      and admin.send(Server.teams.list())[0].members.is_empty()
    for (_, code) in sent { expect accept(code) fails _ }

    // Both can be invited afresh, and get only what the new invitation says.
    for name in ["ann", "bo"] {
      guest = invited(name).0
      expect guest.send(Server.teams.mine()) is none and not guest.send(Server.account.is_staff())
    }
  })
}

test "an invitation stays if it was accepted, or sent again by someone else" with test_tabs {
  play(() => {
    (max, _) = invited("max", :admin)
    (first, _, third) = (pending_from(max, "ann"), pending_from(max, "bo"), pending_from(max, "cy"))
    accept(first.1)
    (_, newer_code) = pending("bo")
    kill()
    start([])

    admin = signed_in("admin")
    office = admin.open_tab("/people")
    office.click("Change max@example.com")
    office.click("Disable")
    expect office.is_visible("1 invitation was withdrawn.")
    expect signed_in("ann").send(Server.account.my_name()) == "ann"
    accept(newer_code)
    expect accept(third.1) fails _
    expect addresses(admin) == ["admin", "ann", "bo", "max"]
  })
}

test "a change that's refused withdraws nothing" {
  play(() => {
    ((max, max_id), (sue, _)) = (invited("max", :admin), invited("sue", :staff))
    (_, code) = pending_from(max, "ann")
    for caller in [max, sue] {
      for ousting in [
        Server.people.set_disabled(max_id, true),
        Server.people.set_role(max_id, :member),
      ] {
        expect caller.send(ousting) fails e and e.kind is :forbidden
      }
    }

    accept(code)
  })
}

test "no invitation is left open by one that's sent or accepted as its sender is removed" {
  play(() => {
    (admin, (max, max_id)) = (signed_in("admin"), invited("max", :admin))
    (_, code) = pending_from(max, "ann", :admin)
    ousting = each(Server.people.set_disabled(max_id, true), Server.people.set_role(max_id, :staff))
    simulate(only: [], () => {
      replies = tasks.map_index(3, i => match i {
        0 => admin.post_call(ousting)
        1 => max.post_call(Server.people.invite("bo", "bo@example.com", :admin))
        else => anonymous().post_call(Server.reset.set_password(code, "a-password"))
      })

      (is_sent, has_joined) = (replies[1].status() == 200, replies[2].status() == 200)
      expect replies[0].body == "{Int(is_sent) + Int(not has_joined)}"
      left: List<Text> = if has_joined { ["admin", "ann", "max"] } else { ["admin", "max"] }
      expect addresses(admin) == left
    })
  })
}

// ## Any run of invitations and changes to accounts

type Sender = admin | max | sue  // They begin as two managers and a specialist.
type Guest = ann | bo | cy
type Subject = max | sue | ann

// The first manager makes each change to an account.
type Step =
  | invite(Sender, Guest, Role, has_team: Bool)
  | accept(Guest)
  | withdraw(Guest)
  | set_role(Subject, Role)
  | set_disabled(Subject, Bool)
  | crash

type Steps = List<Step> where it.size <= 12

// `sender` is none once they've accepted.
data Account {
  id: Text,
  role: Role,
  is_disabled: Bool = false,
  has_team: Bool = false,
  sender: Text? = none,
}

// The real server, and a plain list of the accounts that it should have, by name.
data Office {
  admin: TestClient,
  team: Text,
  accounts: Map<Text, Account> = Map(),
  codes: Map<Text, Text> = Map(),  // the last that each guest was mailed, even if it has ended
}

fn Office.take_step(edit self, step: Step) {
  match step {
    :invite(sender, guest, role, has_team) => @invite(sender.name, guest.name, role, has_team)
    :accept(guest) => @try_link(guest.name)
    :withdraw(guest) => {
      account = @accounts.get(guest.name) else return
      if account.sender is none { return }
      @admin.send(Server.people.withdraw(account.id))
      _ = @accounts.swap_remove(guest.name)
    }
    :set_role(subject, role) => {
      var account = @accounts.get(subject.name) else return
      withdrawn = if Int(role) < Int(account.role) { @drop_sent_by(subject.name) } else { 0 }
      expect @admin.send(Server.people.set_role(account.id, role)) == withdrawn
      account.role = role
      @accounts[subject.name] = account
    }
    :set_disabled(subject, is_disabled) => {
      var account = @accounts.get(subject.name) else return
      withdrawn = if is_disabled { @drop_sent_by(subject.name) } else { 0 }
      expect @admin.send(Server.people.set_disabled(account.id, is_disabled)) == withdrawn

      // Disabling an invitee ends their own link.
      if is_disabled { _ = @codes.swap_remove(subject.name) }
      account.is_disabled = is_disabled
      @accounts[subject.name] = account
    }
    :crash => {
      kill()
      start([])
    }
  }
}

// This skips what the server refuses, which people.tests covers.
fn Office.invite(edit self, sender: Str, guest: Str, role: Role, has_team: Bool) {
  from = @accounts.get(sender) else never
  if from.is_disabled or from.role is :member { return }
  if from.role is :staff and (role is not :member or has_team) { return }
  if @accounts.get(guest) is some(was) {
    if was.sender is none or was.is_disabled { return }
    if from.role is :staff and (was.role is not :member or was.has_team) { return }
  }

  (id, code) = pending_from(signed_in(sender), guest, role, if has_team { @team } else { none })
  @accounts[guest] = Account { id, role, has_team, sender }
  @codes[guest] = code
}

fn Office.try_link(edit self, guest: Str) {
  code = copy (@codes.get(guest) else return)
  if edit @accounts.get(guest) is some(account) and account.sender is not none {
    accept(code)
    account.sender = none
  } else {
    expect accept(code) fails _
  }
}

// Returns how many invitations it dropped.
fn Office.drop_sent_by(edit self, sender: Str) -> Int {
  before = @accounts.size
  @accounts.retain((_, account) => account.sender != sender)
  before - @accounts.size
}

fn Office.expect_to_agree(self) {
  listed = @admin.send(Server.people.list())
  expect listed.map(it => (it.id, it.role.name, it.is_invited, it.is_disabled)).sorted()
    == @accounts.values()
      .map(it => (it.id, it.role.name, it.sender is not none, it.is_disabled))
      .sorted()
  expect @admin.send(Server.teams.list())[0].members.sorted()
    == @accounts.keys().filter(name => @accounts.get(name)?.has_team == true).sorted()
}

// Each run starts with an invitation open from both Max and Sue, and ends by trying every link.
fn follow_steps(steps: [Step]) {
  play(() => {
    var office = Office { admin: signed_in("admin"), team: new_team("Skua", 5) }
    office.accounts["admin"] = Account {
      id: office.admin.send(Server.people.list())[0].id,
      role: :admin,
    }

    office.accounts["max"] = Account { id: invited("max", :admin).1, role: :admin }
    office.accounts["sue"] = Account { id: invited("sue", :staff).1, role: :staff }
    opening: List<Step> = [:invite(:max, :ann, :admin, true), :invite(:sue, :bo, :member, false)]
    for step in opening + steps + Guest.all.map(guest => Step.accept(guest)) {
      office.take_step(step)
      office.expect_to_agree()
    }
  })
}

test "a link works until it's withdrawn, or its last sender is disabled or demoted" (
  steps: Steps,
  is_max: Bool,
  is_demoted: Bool,
) {
  set_time_limit(2m)
  leaver = if is_max { Subject.max } else { Subject.sue }
  leaving: Step = if is_demoted { :set_role(leaver, :member) } else { :set_disabled(leaver, true) }
  follow_steps(steps + [leaving])
}

test "that holds through a promotion, a change of sender, a disabled invitee and a crash" {
  follow_steps([
    :set_role(:sue, :admin), :set_role(:max, :admin), :set_disabled(:max, false),
    :invite(:max, :cy, :staff, true), :invite(:sue, :cy, :admin, false), :set_disabled(:ann, true),
    :crash, :set_role(:max, :member), :set_role(:max, :admin), :accept(:ann),
    :invite(:max, :ann, :member, true), :withdraw(:bo), :invite(:admin, :bo, :member, false),
    :set_role(:sue, :staff), :invite(:sue, :cy, :member, false), :set_role(:sue, :member),
  ])
}
