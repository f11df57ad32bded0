import test_tabs { css }
import server/scenarios
import ./account { joined, signed_in }
import ./main { play }
import ./people { invited }

with scenarios

test "the manager adds teams, each with a name of its own" with test_tabs {
  play(() => {
    tab = signed_in("admin").open_tab("/teams")
    expect tab.has_text(css(".empty"), "There are no teams yet")
    for name in ["Skua", "Petrel", " skua"] {
      tab.click("Add a team")
      tab.type("Team name", name)
      tab.type("Budget", "12")
      tab.click("Add team")
    }

    expect tab.is_visible("Another team has that name.")
    tab.click("Cancel")
    expect tab.texts(css(".team h2")) == ["Petrel", "Skua"]
  })
}

test "nobody but the manager adds a team" {
  play(() => {
    for outsider in [joined("ann"), invited("sam", :staff).0] {
      expect outsider.send(Server.teams.add(Terms { name: "Skua", budget: 5 })) fails e
        and e.kind is :forbidden
    }
  })
}
