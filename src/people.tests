import test_tabs { css, open_tab }
import server/scenarios { TestClient, anonymous, checkpoint }
import ./account { mailed_code, signed_in }
import ./main { play }
import ./people
import ./reset
import ./roles { Role }
import ./teams { new_team }

// Returns someone whom the admin has invited, and their account's id.
pub fn invited(name: Str, role: Role = :member, team_id: Text? = none) -> (TestClient, Text) {
  (admin, since) = (signed_in("admin"), checkpoint())
  admin.send(Server.people.invite(name, "{name}@example.com", role, team_id))
  anonymous().send(Server.reset.set_password(mailed_code(name, since), "a-password"))
  (signed_in(name), id_of(admin, name))
}

fn id_of(staff: TestClient, name: Str) -> Text {
  everyone = staff.send(Server.people.list())
  copy (everyone.first_where(it => it.email == "{name}@example.com") else panic("not listed")).id
}

test "an admin invites someone as staff, demotes them, and disables them"
    with scenarios, test_tabs {
  play(() => {
    (office, since) = (signed_in("admin").open_tab("/account"), checkpoint())
    office.click("People")
    office.click("Invite someone")
    office.type("Their name", "ann")
    office.type("Their email", "ann@example.com")
    office.type("Their role", "Specialist")
    office.click("Invite")
    anonymous().send(Server.reset.set_password(mailed_code("ann", since), "a-password"))

    ann = signed_in("ann")
    expect ann.send(Server.people.list()).size == 2
    office.click("Change ann@example.com")
    office.click("Make a team member")
    expect ann.send(Server.people.list()) fails e and e.kind is :forbidden
    office.click("Change ann@example.com")
    office.click("Disable")
    expect ann.send(Server.people.list()) fails e and e.kind is :signed_out
  })
}

test "staff can't give a role, or change their equals or an admin" with scenarios {
  play(() => {
    ((ann, _), _) = (invited("ann", :staff), invited("bo", :staff))
    inviting = Server.people.invite("cy", "cy@example.com", :staff)
    expect ann.send(inviting) fails e and e.kind is :forbidden
    for person in ann.send(Server.people.list()) {
      expect ann.send(Server.people.set_disabled(person.id, true)) fails e and e.kind is :forbidden
    }
  })
}

test "an admin can disable another, even the first, but not themselves" with scenarios {
  play(() => {
    ((ann, ann_id), first) = (invited("ann", :admin), signed_in("admin"))
    ann.send(Server.people.set_disabled(id_of(ann, "admin"), true))
    expect first.send(Server.people.list()) fails e and e.kind is :signed_out
    expect ann.send(Server.people.set_disabled(ann_id, true)) fails e and e.kind is :forbidden
  })
}

test "the manager invites someone onto a team, moves them, and takes them off"
    with scenarios, test_tabs {
  play(() => {
    _ = (new_team("Skua", 5), new_team("Tern", 5))
    office = signed_in("admin").open_tab("/people")
    office.click("Invite someone")
    office.type("Their name", "ann")
    office.type("Their email", "ann@example.com")
    office.type("Their team", "Tern")
    office.click("Invite")
    expect office.texts(css("td.team")) == ["Tern", ""]

    for (choice, shown) in [("Skua", "Skua"), ("No team", "")] {
      office.click("Change ann@example.com")
      office.click("Change team…")
      office.type("Their team", choice)
      office.click("Save")
      expect office.texts(css("td.team")) == [shown, ""]
    }
  })
}

test "only the manager puts someone on a team, and only on one that exists" with scenarios {
  play(() => {
    (skua, (ann, ann_id), (sam, _)) = (new_team("Skua", 5), invited("ann"), invited("sam", :staff))
    for outsider in [ann, sam] {
      joining = Server.people.set_team(ann_id, Edit.of(none, skua))
      expect outsider.send(joining) fails e and e.kind is :forbidden
      inviting = Server.people.invite("cy", "cy@example.com", :member, skua)
      expect outsider.send(inviting) fails e and e.kind is :forbidden
    }

    misplacing = Server.people.set_team(ann_id, Edit.of(none, "nowhere"))
    expect signed_in("admin").send(misplacing) fails e and e.message == "There's no such team."
  })
}
