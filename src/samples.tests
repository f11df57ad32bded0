import test_tabs { css }
import server/scenarios { TestClient }
import ./helpers { long_site, member_of, new_team, new_well, original, specialist }
import ./main { play }
import ./wells

with scenarios

fn depths_in(person: TestClient, well_id: Str) -> List<Depth> {
  person.send(Server.wells.one(well_id)).samples.map(sample => sample.depth)
}

test "a member pastes depths, adds a series, and removes a mistake" with test_tabs {
  play(() => {
    ann = member_of(new_team("Skua", 5), "ann")
    tab = ann.open_tab("/wells/{new_well(ann, "North-1")}")
    tab.click("Add samples")
    tab.type("Depths in metres", "1,200")
    tab.click("Add these samples")
    expect tab.has_text(css("dialog"), "“1,200” isn't a depth")
    tab.type("Depths in metres", "1200\n990.5\n12")
    expect tab.is_visible("3 depths, from 12 m to 1200 m")
    tab.click("Add these samples")

    tab.click("Add samples")
    tab.click("At a regular spacing")
    tab.type("From", "1100")
    tab.type("Down to", "1210")
    tab.type("Every", "50")
    tab.click("Add these samples")
    expect tab.is_visible("Added 2 samples. The rest were already listed.")

    tab.click("Samples")
    tab.click(css("tbody tr:first-child input"))
    tab.click("Remove 1 sample")
    tab.click("Remove")
    expect tab.texts(css("td.depth")) == ["990.5 m", "1100 m", "1150 m", "1200 m"]
  })
}

test "the preview shows that a point is a decimal point, and that a space parts two depths"
    with test_tabs {
  play(() => {
    site = long_site(specialist("sam"), [])
    tab = site.member.open_tab("/wells/{site.well}")
    tab.click("Add samples")
    tab.type("Depths in metres", "1.200")
    expect tab.is_visible("1 depth, from 1.2 m to 1.2 m")
    tab.type("Depths in metres", "1 200")
    expect tab.is_visible("2 depths, from 1 m to 200 m")
    tab.click("Add these samples")
    expect tab.is_visible("Added 1 sample. The rest were already listed.")
  })
}

test "only its team lists a well's samples" {
  play(() => {
    (ann, tom) = (member_of(new_team("Skua", 5), "ann"), member_of(new_team("Tern", 5), "tom"))
    (well, sam) = (new_well(ann, "North-1"), specialist("sam"))
    expect ann.send(Server.samples.add(well, [20, 10, 20])) == 2

    expect depths_in(tom, well) fails e and e.kind is :not_found
    expect tom.send(Server.samples.add(well, [30])) fails e and e.kind is :not_found
    expect tom.send(Server.samples.remove(well, [original(10)])) fails e and e.kind is :not_found
    expect sam.send(Server.samples.add(well, [30])) fails e and e.kind is :forbidden
    expect sam.send(Server.samples.remove(well, [original(10)])) fails e and e.kind is :forbidden
    expect depths_in(sam, well) == [10, 20]
  })
}

test "a well takes 5,000 samples and no more" {
  play(() => {
    ann = member_of(new_team("Skua", 5), "ann")
    well = new_well(ann, "North-1")
    many = List.filled_by(5_000, i => Depth(Depth.units(i)))
    expect ann.send(Server.samples.add(well, many)) == 5_000
    expect ann.send(Server.samples.add(well, [900])) fails e and e.message.contains("at most 5,000")

    // A full well can still have a depth changed.
    expect not ann.send(Server.samples.change_depth(well, original(0), 50_000))
    expect depths_in(ann, well) == many[1..] + [50_000]
  })
}
