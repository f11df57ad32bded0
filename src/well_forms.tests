// What someone enters in a well's form is what's saved.
import test_tabs { BrowserTab, css }
import server/scenarios { wait }
import ./helpers { epochs, new_site }
import ./main { play }
import ./wells

with scenarios, test_tabs

test "an age that's typed but not added stops the form, and isn't dropped" {
  play(() => {
    site = new_site(budget: 5)
    tab = site.member.open_tab("/wells/{site.well}/edit")
    tab.type("Another age", "Paleocene")
    tab.click("Save")
    expect tab.has_text(css("main"), "Press “Add age” to put that on the list")
    tab.click("Add age")
    tab.click("Save")
    expect site.shown().details.ages.last() == "Paleocene"
  })
}

test "a new well's ages are still there after a reload" {
  play(() => {
    tab = new_site(budget: 5).member.open_tab("/wells/new")
    for zone in ["NN12", "NN11"] {
      tab.type("Another age", zone)
      tab.click("Add age")
    }

    wait(2s)
    tab.reload()
    expect tab.texts(css(".age-chip")) == ["NN12", "NN11"]
  })
}

type Interruption = nothing | reload | look_at_wells

fn interrupt(tab: BrowserTab, interruption: Interruption) {
  wait(2s)
  match interruption {
    :nothing => {}
    :reload => tab.reload()
    :look_at_wells => {
      tab.click("Wells")
      tab.back()
    }
  }
}

test "each part of either form is saved as it was entered, whatever came in between" {
  play(() => {
    (site, is_new) = (new_site(budget: 5), each(true, false))
    tab = site.member.open_tab(if is_new { "/wells/new" } else { "/wells/{site.well}/edit" })
    tab.type("Well name", "North-2")
    if is_new { tab.type("Depths are in", "feet") } else { tab.click("Remove Pliocene") }
    for zone in ["NP9", "NP8"] {
      tab.type("Another age", zone)
      tab.click("Add age")
    }

    interrupt(tab, each(Interruption.nothing, Interruption.reload, Interruption.look_at_wells))
    tab.click(if is_new { "Add well" } else { "Save" })
    saved = site.member.send(Server.wells.list()).filter(well => well.name == "North-2")
    kept: List<Text> = if is_new { [] } else { epochs[1..] }
    expect saved.map(well => (well.unit is :feet, well.ages)) == [(is_new, kept + ["NP9", "NP8"])]

    // Both forms then start afresh.
    tab.visit("/wells/{site.well}/edit")
    expect not tab.has_text(css("main"), "hasn't been saved")
    tab.visit("/wells/new")
    expect tab.value("Well name") == "" and tab.count(css(".age-chip")) == 0
  })
}

test "Cancel discards what was entered in either form" {
  play(() => {
    site = new_site(budget: 5)
    (address, name) = each(("/wells/new", ""), ("/wells/{site.well}/edit", "North-1"))
    tab = site.member.open_tab(address)
    tab.type("Well name", "North-2")
    wait(2s)
    tab.click("Cancel")
    tab.visit(address)
    expect tab.value("Well name") == name
  })
}

test "a well can be renamed though a teammate's order has locked the ages that were being edited" {
  play(() => {
    site = new_site(budget: 5)
    tab = site.member.open_tab("/wells/{site.well}/edit")
    tab.click("Remove Eocene")
    tab.type("Well name", "North-9")
    site.order(100)
    wait(5s)
    expect tab.is_visible("Samples have been ordered, so only the lab can change the ages now.")
    tab.click("Save")
    expect tab.texts(css("h1")) == ["North-9"]
  })
}

test "once the ages lock, the form saves what it shows, whatever was done to them" {
  play(() => {
    site = new_site(budget: 5)
    tab = site.member.open_tab("/wells/{site.well}/edit")
    tab.type("Well name", "North-9")

    // This leaves four ages, three, or too few to save.
    for age in epochs[..each(0, 1, 3)] { tab.click("Remove {age}") }
    tab.type("Another age", each("", "Paleocene"))
    is_away = each(false, true)
    wait(2s)
    if is_away { tab.click("Wells") }
    site.order(100)
    wait(5s)
    if is_away { tab.back() }

    expect tab.is_visible("Ages: Pliocene, Miocene, Oligocene, Eocene")
    tab.click("Save")
    saved = site.shown().details
    expect saved.name == "North-9" and saved.ages == epochs
  })
}
