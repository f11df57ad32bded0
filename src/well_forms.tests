// What someone enters in a well's form is what's saved.
import test_tabs { css }
import server/scenarios { wait }
import ./helpers { new_site }
import ./main { play }
import ./wells

with scenarios, test_tabs

test "an age that's typed but not added stops the form, and isn't dropped" {
  play(() => {
    site = new_site(budget: 5)
    tab = site.ann.open_tab("/wells/{site.well}/edit")
    tab.type("Another age", "Paleocene")
    tab.click("Save")
    expect tab.has_text(css("main"), "Press “Add age” to put that on the list")
    tab.click("Add age")
    tab.click("Save")
    expect site.ann.send(Server.wells.one(site.well)).details.ages.last() == "Paleocene"
  })
}

test "a new well's ages are still there after a reload" {
  play(() => {
    tab = new_site(budget: 5).ann.open_tab("/wells/new")
    for zone in ["NN12", "NN11"] {
      tab.type("Another age", zone)
      tab.click("Add age")
    }

    wait(2s)
    tab.reload()
    expect tab.texts(css(".age-chip")) == ["NN12", "NN11"]
  })
}
