// Two samples never become one without a word.
import test_tabs { BrowserTab, css }
import server/scenarios { wait }
import ./helpers { Site, long_site }
import ./main { play }
import ./wells { specialist }

with scenarios, test_tabs

fn Site.open_dialog(self, depth: Str) -> BrowserTab {
  tab = @ann.open_tab("/wells/{@well}/{depth}")
  tab.click("Change depth")
  tab
}

// Returns what the dialog says of that depth, before Save.
fn told_on_typing(tab: BrowserTab, typed: Str) -> Text {
  tab.type("New depth in metres", typed)
  tab.texts(css("dialog .outlook")).join("")
}

test "the dialog names a sample that's in the way, and says whether the two will become one" {
  play(() => {
    site = long_site(specialist("sam"), [("Pliocene", [100, 200]), ("Miocene", [220, 400])])
    tab = site.open_dialog("200")
    for typed in ["205", "200"] {
      expect told_on_typing(tab, typed) == "" and not tab.has_text(css("dialog"), "become one")
    }

    expect told_on_typing(tab, "220") == "220 m is listed already, and has been ordered too."
    tab.click("Save")
    expect tab.has_text(
      css("dialog"),
      "Cancel an order that isn't started, or give the other sample another depth.",
    )

    expect told_on_typing(tab, " 210.0 ")
      == "210 m is listed already. The two samples will become one, and changing back won't separate them."
    wait(1s)
    tab.click("Save")
    expect tab.is_visible("The two samples were joined, and are now one at 210 m.")
    expect site.shown().samples.size == 30 and site.ranges() == [(210, 220)] and site.used() == 4
  })
}
