import tasks
import test_tabs { css }
import server/scenarios { TestClient, anonymous, checkpoint }
import ./account { joined, mailed_code, signed_in }
import ./helpers { new_site, new_team }
import ./main { play }
import ./people
import ./reset
import ./roles { Role }
import ./teams
import ./wells

// Returns someone whom the admin has invited, and their account's id.
pub fn invited(name: Str, role: Role = :member, team_id: Text? = none) -> (TestClient, Text) {
  (admin, since) = (signed_in("admin"), checkpoint())
  admin.send(Server.people.invite(name, "{name}@example.com", role, team_id))
  anonymous().send(Server.reset.set_password(mailed_code(name, since), "a-password"))
  (signed_in(name), id_of(admin, name))
}

// Invites someone who doesn't accept yet. Returns their account's id, and the code in their link.
pub fn pending(name: Str, role: Role = :member, team_id: Text? = none) -> (Text, Text) {
  pending_from(signed_in("admin"), name, role, team_id)
}

pub fn pending_from(
  sender: TestClient,
  name: Str,
  role: Role = :member,
  team_id: Text? = none,
) -> (Text, Text) {
  since = checkpoint()
  sender.send(Server.people.invite(name, "{name}@example.com", role, team_id))
  (id_of(sender, name), mailed_code(name, since))
}

fn id_of(staff: TestClient, name: Str) -> Text {
  everyone = staff.send(Server.people.list())
  copy (everyone.first_where(it => it.email == "{name}@example.com") else panic("not listed")).id
}

test "an admin invites someone as staff, demotes them, and disables them"
    with scenarios, test_tabs {
  play(() => {
    (office, since) = (signed_in("admin").open_tab("/account"), checkpoint())
    office.click("People")
    office.click("Invite someone")
    office.type("Their name", "ann")
    office.type("Their email", "ann@example.com")
    office.type("Their role", "Specialist")
    office.click("Invite")
    anonymous().send(Server.reset.set_password(mailed_code("ann", since), "a-password"))

    ann = signed_in("ann")
    expect ann.send(Server.people.list()).size == 2
    office.click("Change ann@example.com")
    office.click("Make a team member")
    expect ann.send(Server.people.list()) fails e and e.kind is :forbidden
    office.click("Change ann@example.com")
    office.click("Disable")
    expect ann.send(Server.people.list()) fails e and e.kind is :signed_out
  })
}

test "staff can't give a role, or change their equals or an admin" with scenarios {
  play(() => {
    ((ann, _), _) = (invited("ann", :staff), invited("bo", :staff))
    inviting = Server.people.invite("cy", "cy@example.com", :staff)
    expect ann.send(inviting) fails e and e.kind is :forbidden
    for person in ann.send(Server.people.list()) {
      expect ann.send(Server.people.set_disabled(person.id, true)) fails e and e.kind is :forbidden
    }
  })
}

test "an admin can disable another, even the first, but not themselves" with scenarios {
  play(() => {
    ((ann, ann_id), first) = (invited("ann", :admin), signed_in("admin"))
    expect ann.send(Server.people.set_disabled(id_of(ann, "admin"), true)) == 0
    expect first.send(Server.people.list()) fails e and e.kind is :signed_out
    expect ann.send(Server.people.set_disabled(ann_id, true)) fails e and e.kind is :forbidden
  })
}

test "the manager invites someone onto a team, moves them, and takes them off"
    with scenarios, test_tabs {
  play(() => {
    _ = (new_team("Skua", 5), new_team("Tern", 5))
    office = signed_in("admin").open_tab("/people")
    office.click("Invite someone")
    office.type("Their name", "ann")
    office.type("Their email", "ann@example.com")
    office.type("Their team", "Tern")
    office.click("Invite")
    expect office.texts(css("td.team")) == ["Tern", ""]

    for (choice, shown) in [("Skua", "Skua"), ("No team", "")] {
      office.click("Change ann@example.com")
      office.click("Change team…")
      office.type("Their team", choice)
      office.click("Save")
      expect office.texts(css("td.team")) == [shown, ""]
    }
  })
}

test "only the manager puts someone on a team, and only on one that exists" with scenarios {
  play(() => {
    (skua, (ann, ann_id), (sam, _)) = (new_team("Skua", 5), invited("ann"), invited("sam", :staff))
    for outsider in [ann, sam] {
      joining = Server.people.set_team(ann_id, Edit.of(none, skua))
      expect outsider.send(joining) fails e and e.kind is :forbidden
      inviting = Server.people.invite("cy", "cy@example.com", :member, skua)
      expect outsider.send(inviting) fails e and e.kind is :forbidden
    }

    misplacing = Server.people.set_team(ann_id, Edit.of(none, "nowhere"))
    expect signed_in("admin").send(misplacing) fails e and e.message == "There's no such team."
  })
}

test "withdrawing an invitation ends its link, takes them off their team, and frees the address"
    with scenarios, test_tabs {
  play(() => {
    (admin, skua) = (signed_in("admin"), new_team("Skua", 5))
    _ = invited("bo", :member, skua)
    (_, code) = pending("ann", :member, skua)
    expect admin.send(Server.teams.list())[0].members.sorted() == ["ann", "bo"]

    office = admin.open_tab("/people")
    office.click("Change ann@example.com")
    office.click("Withdraw the invitation")
    expect not office.is_visible("ann@example.com") and office.is_visible("bo@example.com")
    expect admin.send(Server.teams.list())[0].members == ["bo"]
    expect anonymous().send(Server.reset.set_password(code, "a-password")) fails _
    expect anonymous().send(Server.account.sign_in("ann@example.com", "a-password")) fails _

    // Whoever has the address next doesn't inherit the place on the team.
    expect joined("ann").send(Server.teams.mine()) is none
  })
}

test "a specialist withdraws only the invitation of a member who is on no team" with scenarios {
  play(() => {
    ((sam, _), (bo, _)) = (invited("sam", :staff), invited("bo"))
    (ann_id, _) = pending("ann")
    expect bo.send(Server.people.withdraw(ann_id)) fails e and e.kind is :forbidden
    sam.send(Server.people.withdraw(ann_id))
    expect not sam.send(Server.people.list()).any(person => person.id == ann_id)

    // A refusal leaves the link working.
    for (id, code) in [pending("cy", :member, new_team("Skua", 5)), pending("sue", :staff)] {
      expect sam.send(Server.people.withdraw(id)) fails e and e.kind is :forbidden
      anonymous().send(Server.reset.set_password(code, "a-password"))
    }

    expect signed_in("cy").send(Server.teams.mine())?.terms.name == "Skua"
  })
}

test "an invitation that's accepted as it's withdrawn leaves a whole account, or none"
    with scenarios {
  play(() => {
    (admin, (id, code)) = (signed_in("admin"), pending("ann", :member, new_team("Skua", 5)))
    racing = [
      (copy admin, Server.people.withdraw(id)),
      (anonymous(), Server.reset.set_password(code, "a-password")),
    ]
    simulate(only: [], () => {
      are_saved = tasks.map_index(2, i => racing[i].0.post_call(racing[i].1).status() == 200)
      has_joined = are_saved[1]
      expect are_saved == [not has_joined, has_joined]
      expect admin.send(Server.people.list()).any(person => person.id == id) == has_joined
      members: List<Text> = if has_joined { ["ann"] } else { [] }
      expect admin.send(Server.teams.list())[0].members == members
    })
  })
}

test "an invitation can't be withdrawn once it has been accepted" with scenarios {
  play(() => {
    (ann, ann_id) = invited("ann", :member, new_team("Skua", 5))
    expect signed_in("admin").send(Server.people.withdraw(ann_id)) fails _
    expect ann.send(Server.teams.mine())?.members == ["ann"]
  })
}

test "inviting someone again ends their first link" with scenarios {
  play(() => {
    skua = new_team("Skua", 5)
    (id, first_code) = pending("ann", :member, skua)
    (same_id, code) = pending("ann", :member, skua)
    expect same_id == id
    expect anonymous().send(Server.reset.set_password(first_code, "a-password")) fails _
    anonymous().send(Server.reset.set_password(code, "a-password"))
    expect signed_in("ann").send(Server.teams.mine())?.terms.name == "Skua"
  })
}

test "someone who is invited again with no team doesn't see the first team's wells"
    with scenarios, test_tabs {
  play(() => {
    _ = pending("eve", :member, new_site(budget: 5).team)
    (office, since) = (signed_in("admin").open_tab("/people"), checkpoint())
    office.click("Invite someone")
    office.type("Their name", "eve")
    office.type("Their email", "eve@example.com")
    office.type("Their team", "No team")
    office.click("Invite")
    anonymous().send(Server.reset.set_password(mailed_code("eve", since), "a-password"))
    expect signed_in("eve").send(Server.wells.list()).map(well => well.name) == []
  })
}

test "an invitation gives just the name, role and team that it says, whatever came before it"
    with scenarios {
  play(() => {
    (admin, skua, tern) = (signed_in("admin"), new_team("Skua", 5), new_team("Tern", 5))
    (first_role, first_team) = (each(Role.member, Role.staff, Role.admin), each(none, some(skua)))
    (role, team_id) = (each(Role.member, Role.staff), each(none, some(skua), some(tern)))
    is_manager = each(true, false)
    sender = if is_manager { copy admin } else { invited("sam", :staff).0 }
    (id, _) = pending("ann", first_role, first_team)

    inviting = Server.people.invite("Ann Lee", "ann@example.com", role, team_id)
    is_sent = sender.post_call(inviting).status() == 200
    ann = admin.send(Server.people.list()).first_where(person => person.id == id) else never
    expect (ann.name, ann.role, ann.team_id)
      == if is_sent { ("Ann Lee", role, team_id) } else { ("ann", first_role, first_team) }

    // A specialist's is refused if it would change a role or a team.
    expect is_sent
      == (is_manager or (first_role is :member and role is :member and team_id == first_team))
  })
}

test "the badges under People stand clear of the name, and of each other"
    with scenarios, test_tabs {
  play(() => {
    (admin, (id, _)) = (signed_in("admin"), pending("cyril"))
    _ = admin.send(Server.people.set_disabled(id, true))
    tab = admin.open_tab("/people")
    for width in [1280, 390] {
      tab.resize(width, 800)
      boxes = tab.bounding_boxes(css("tbody tr:first-child :is(.name, .badge)"))
      expect boxes.size == 3
      for i in 1..3 { expect boxes[i].x > boxes[i - 1].x + boxes[i - 1].width }
    }
  })
}
