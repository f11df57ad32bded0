import test_tabs { css }
import server/scenarios { TestClient, anonymous }
import ./account { joined }
import ./main { play }
import ./people { invited }
import ./teams { new_team }

with scenarios

pub const epochs: Ages = ["Pliocene", "Miocene", "Oligocene", "Eocene"]

pub fn member_of(team_id: Str, name: Str) -> TestClient { invited(name, :member, team_id).0 }
pub fn specialist(name: Str) -> TestClient { invited(name, :staff).0 }

pub fn new_well(member: TestClient, name: Name) -> Text {
  member.send(Server.wells.add(Details { name, ages: epochs }, :metres))
}

fn well_names(person: TestClient) -> List<Text> {
  person.send(Server.wells.list()).map(well => well.name)
}

test "a team sees only its own wells, and the lab sees them all" {
  play(() => {
    (skua, tern) = (new_team("Skua", 5), new_team("Tern", 5))
    _ = new_well(member_of(skua, "ann"), "North-1")
    _ = new_well(member_of(tern, "tom"), "East-2")
    expect well_names(member_of(skua, "bo")) == ["North-1"]
    expect well_names(specialist("sam")) == ["North-1", "East-2"]
    expect well_names(joined("mal")).is_empty()
    expect anonymous().send(Server.wells.list()) fails e and e.kind is :signed_out
  })
}

test "only someone on a team adds a well, under a name that the team hasn't used" {
  play(() => {
    (ann, tom) = (member_of(new_team("Skua", 5), "ann"), member_of(new_team("Tern", 5), "tom"))
    _ = (new_well(ann, "North-1"), new_well(tom, "North-1"))
    expect new_well(ann, "north-1 ") fails e and e.message.contains("already has a well")
    expect new_well(joined("mal"), "West-1") fails e and e.message == "You aren't on a team."
  })
}

test "a member adds a well, starting from a standard list of ages" with test_tabs {
  play(() => {
    ann = member_of(new_team("Skua", 5), "ann")
    tab = ann.open_tab("/")
    tab.click("Add a well")
    tab.type("Well name", "North-1")
    tab.click("Add well")
    expect tab.has_text(css("form"), "List 2 to 60 ages")

    tab.click("Use a standard list")
    tab.click("Cenozoic epochs")
    for age in ["Holocene", "Pleistocene", "Pliocene"] { tab.click("Remove {age}") }
    for age in ["Maastrichtian", "eocene"] {
      tab.type("Another age", age)
      tab.click("Add age")
    }

    expect tab.is_visible("That age is already on the list.")
    tab.click("Add well")
    expect ann.send(Server.wells.list())[0].ages
      == ["Miocene", "Oligocene", "Eocene", "Paleocene", "Maastrichtian"]
  })
}
