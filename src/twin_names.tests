// No age, team or well is given a name that's taken, ignoring case and spacing.
import calls { Edit }
import test_tabs { css }
import server/scenarios
import ../share/naming { Name }
import ./account { signed_in }
import ./helpers { epochs, member_of, new_team, new_well }
import ./main { play }
import ./state { Ages }
import ./teams { Terms }
import ./wells { Details }

with scenarios

fn gap() -> Str { each("  ", "\u{a0}", "\t") }

test "the form refuses an age that differs from another only by its spacing" with test_tabs {
  play(() => {
    tab = member_of(new_team("Skua", 5), "ann").open_tab("/wells/new")
    for age in ["Late Miocene", "LateMiocene", "Late{gap()}Miocene"] {
      tab.type("Another age", age)
      tab.click("Add age")
    }

    expect tab.texts(css(".age-chip")) == ["Late Miocene", "LateMiocene"]
    expect tab.is_visible("That age is already on the list.")
  })
}

test "the server refuses such an age too, in a new well or an old one" {
  play(() => {
    ann = member_of(new_team("Skua", 5), "ann")
    details = Details { name: "Skua 1", ages: ["Late Miocene", "LateMiocene"] }
    twins = Details { ..details, ages: Ages(details.ages + [Name("Late{gap()}Miocene")]) }
    expect ann.send(Server.wells.add(twins, :metres)) fails e
      and e.message.ends_with("is on the list twice.")
    well = ann.send(Server.wells.add(details, :metres))
    expect ann.send(Server.wells.update(well, Edit.of(details, twins))) fails e
      and e.message.ends_with("is on the list twice.")
  })
}

test "a team isn't added or renamed to another's name with other spacing" {
  play(() => {
    (_, other, twin) = (new_team("North Sea", 5), new_team("Tern", 5), Name("north{gap()}sea"))
    expect new_team(twin, 5) fails e and e.message == "Another team has that name."
    renaming = Edit.of(Terms { name: "Tern", budget: 5 }, Terms { name: twin, budget: 5 })
    expect signed_in("admin").send(Server.teams.update(other, renaming)) fails e
      and e.message == "Another team has that name."
  })
}

test "nor is a well given such a twin of its team's other well's name" {
  play(() => {
    ann = member_of(new_team("Skua", 5), "ann")
    (_, other, twin) = (new_well(ann, "Skua 1"), new_well(ann, "Skua 2"), Name("skua{gap()}1"))
    taken = "The team already has a well with that name."
    expect new_well(ann, twin) fails e and e.message == taken
    details = Details { name: "Skua 2", ages: epochs }
    renaming = Edit.of(details, Details { ..details, name: twin })
    expect ann.send(Server.wells.update(other, renaming)) fails e and e.message == taken
  })
}
