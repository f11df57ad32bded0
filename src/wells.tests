import test_tabs { css }
import server/scenarios { TestClient, anonymous }
import ./account { joined }
import ./helpers { Site, epochs, member_of, new_site, new_team, new_well, next_sample, specialist }
import ./main { play }
import ./orders
import ./samples

with scenarios

fn well_names(person: TestClient) -> List<Text> {
  person.send(Server.wells.list()).map(well => well.name)
}

test "a team sees only its own wells, and the lab sees them all" {
  play(() => {
    (skua, tern) = (new_team("Skua", 5), new_team("Tern", 5))
    _ = new_well(member_of(skua, "ann"), "North-1")
    _ = new_well(member_of(tern, "tom"), "East-2")
    expect well_names(member_of(skua, "bo")) == ["North-1"]
    expect well_names(specialist("sam")) == ["North-1", "East-2"]
    expect well_names(joined("mal")).is_empty()
    expect anonymous().send(Server.wells.list()) fails e and e.kind is :signed_out
  })
}

test "only someone on a team adds a well, under a name that the team hasn't used" {
  play(() => {
    (ann, tom) = (member_of(new_team("Skua", 5), "ann"), member_of(new_team("Tern", 5), "tom"))
    _ = (new_well(ann, "North-1"), new_well(tom, "North-1"))
    expect new_well(ann, "north-1 ") fails e and e.message.contains("already has a well")
    expect new_well(joined("mal"), "West-1") fails e and e.message == "You aren't on a team."
  })
}

test "a member adds a well, starting from a standard list of ages" with test_tabs {
  play(() => {
    ann = member_of(new_team("Skua", 5), "ann")
    tab = ann.open_tab("/")
    tab.click("Add a well")
    tab.type("Well name", "North-1")
    tab.click("Add well")
    expect tab.has_text(css("form"), "List 2 to 60 ages")

    tab.click("Add a standard list")
    tab.click("Cenozoic epochs")
    for age in ["Holocene", "Pleistocene", "Pliocene"] { tab.click("Remove {age}") }
    for age in ["Maastrichtian", "eocene"] {
      tab.type("Another age", age)
      tab.click("Add age")
    }

    expect tab.is_visible("That age is already on the list.")
    tab.click("Add well")
    expect ann.send(Server.wells.list())[0].ages
      == ["Miocene", "Oligocene", "Eocene", "Paleocene", "Maastrichtian"]
  })
}

test "a standard list doesn't repeat an age that was typed in another case" with test_tabs {
  play(() => {
    ann = member_of(new_team("Skua", 5), "ann")
    tab = ann.open_tab("/wells/new")
    tab.type("Well name", "North-1")
    tab.type("Another age", "albian")
    tab.click("Add age")
    tab.click("Add a standard list")
    tab.click("Early Cretaceous stages")
    tab.click("Add well")
    expect ann.send(Server.wells.list())[0].ages
      == ["albian", "Aptian", "Barremian", "Hauterivian", "Valanginian", "Berriasian"]
  })
}

test "a standard list puts back an age that was removed where it belongs" with test_tabs {
  play(() => {
    site = new_site(budget: 5)
    tab = site.member.open_tab("/wells/{site.well}/edit")
    tab.click("Remove Miocene")
    tab.click("Add a standard list")
    tab.click("Cenozoic epochs")
    tab.click("Save")
    expect site.shown().details.ages
      == ["Holocene", "Pleistocene", "Pliocene", "Miocene", "Oligocene", "Eocene", "Paleocene"]
  })
}

test "a list that has an age twice is refused, for a new well or an old one" {
  play(() => {
    site = new_site(budget: 5)
    ages: Ages = ["Miocene", "Eocene", "miocene "]
    told = "Miocene is on the list twice."
    expect site.set_ages(site.member, ages) fails e and e.message == told
    expect site.member.send(Server.wells.add(Details { name: "North-2", ages }, :metres)) fails e
      and e.message == told
  })
}

test "after the first order only the lab changes the ages, and results keep theirs" {
  play(() => {
    (site, sam) = (new_site(budget: 5), specialist("sam"))
    site.set_ages(site.member, ["Miocene", "Eocene"])
    site.examine(sam, 150, "Eocene")
    longer: Ages = ["Miocene", "Oligocene", "Eocene"]
    expect site.set_ages(site.member, longer) fails e and e.kind is :forbidden
    expect site.set_ages(sam, ["Miocene", "Oligocene"]) fails e
      and e.message == "Eocene has to stay on the list, since it's the result at 150 m."

    site.set_ages(sam, longer)
    expect site.sample(150).age == 2
  })
}

test "a specialist reorders the ages, which clears a conflict, and the team renames the well"
    with test_tabs {
  play(() => {
    (site, sam) = (new_site(budget: 5), specialist("sam"))
    site.examine(sam, 100, "Miocene")
    site.examine(sam, 200, "Pliocene")
    bench = sam.open_tab("/wells/{site.well}")
    bench.click("More")
    bench.click("Edit the name and ages")
    bench.press_in("Move Pliocene", "space")
    bench.press("arrowdown")
    bench.press("space")
    bench.click("Save")
    expect bench.texts(css(".boundary h3")) == ["Miocene over Pliocene"]
    expect bench.count(css(".conflict")) == 0

    team = site.member.open_tab("/wells/{site.well}/edit")
    expect not team.is_visible("Add age") and not team.is_visible("Delete well")
    team.type("Well name", "North-1A")
    team.click("Save")
    expect team.texts(css("h1")) == ["North-1A"]
  })
}

test "only its team deletes a well, as they saw it, and only while it has no orders"
    with test_tabs {
  play(() => {
    site = new_site(budget: 5)
    deleting =
      Server.wells.delete(Seen.of(Outline { id: site.well, name: "North-1", sample_count: 11 }))
    expect specialist("sam").send(deleting) fails e and e.kind is :forbidden
    site.order(100)
    expect site.member.send(deleting) fails e and e.message.contains("can't be deleted")
    site.member.send(Server.orders.cancel(site.well, site.at(100)))
    _ = site.member.send(Server.samples.add(site.well, [300]))
    expect site.member.send(deleting) fails e and e.code == "changed_elsewhere"

    tab = site.member.open_tab("/wells/{site.well}/edit")
    tab.click("Delete well")
    tab.click("Delete")
    expect tab.address() == "/" and well_names(site.member).is_empty()
  })
}

test "a well in feet says so on its card, in its sheets, in the dialog and in the queue"
    with test_tabs {
  play(() => {
    (team, sam) = (new_team("Skua", 5), specialist("sam"))
    member = member_of(team, "ann")
    well = member.send(Server.wells.add(Details { name: "North-1", ages: epochs }, :feet))
    _ = member.send(Server.samples.add(well, [1000, 1030.5, 1060, 1090, 1120]))
    site = Site { team, well, member }
    site.examine(sam, 1000, "Pliocene")
    site.examine(sam, 1120, "Miocene")

    tab = member.open_tab("/wells/{well}")
    expect tab.texts(css(".range")) == ["1000–1120 ft · 120 ft wide"]
    expect next_sample(tab)[0] == "1060 ft"
    for (sheet, headings) in [("boundaries", ",Top (ft),Base (ft),"), ("samples", ",Depth (ft),")] {
      expect member.get("/sheets/{well}/{sheet}.csv").body.lines()[0].contains(headings)
    }

    tab.visit("/wells/{well}/1120")
    tab.click("Change depth")
    tab.type("New depth in feet", "1090")
    tab.click("Save")
    tab.visit("/wells/{well}")
    expect next_sample(tab)[0] == "1030.5 ft"

    _ = site.ask([1090])
    bench = sam.open_tab("/queue")
    expect bench.texts(css("tbody td:nth-child(2)")) == ["1090 ft"]
    expect bench.texts(css(".first-examined")) == ["First examined as 1120 ft"]
  })
}
