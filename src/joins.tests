// Two samples never become one without a word.
import test_tabs { BrowserTab, css }
import server/scenarios { becomes_true, wait }
import ./helpers { Stage, long_site, new_site, specialist }
import ./main { play }

with scenarios, test_tabs

// Returns what the dialog says of that depth, before Save.
fn told_on_typing(tab: BrowserTab, typed: Str) -> Text {
  tab.type("New depth in metres", typed)
  tab.texts(css("dialog .join")).join("")
}

test "the dialog names a sample that's in the way, and says whether the two will become one" {
  play(() => {
    site = long_site(specialist("sam"), [("Pliocene", [100, 200]), ("Miocene", [220, 400])])
    tab = site.start_changing("200")
    for typed in ["205", "200"] {
      expect told_on_typing(tab, typed) == "" and not tab.has_text(css("dialog"), "become one")
    }

    expect told_on_typing(tab, "220") == "220 m is listed already, and has been ordered too."
    tab.click("Save")
    expect tab.has_text(
      css("dialog"),
      "Cancel an order that isn't started, or give the other sample another depth.",
    )

    expect told_on_typing(tab, " 210.0 ")
      == "210 m is listed already. The two samples will become one, and changing back won't separate them."
    wait(1s)
    tab.click("Save")
    expect tab.is_visible("The two samples were joined, and are now one at 210 m.")
    expect site.shown().samples.size == 30 and site.ranges() == [(210, 220)] and site.used() == 4
  })
}

test "whatever the two samples are, a join is promised and reported exactly when one leaves the list" {
  play(() => {
    (site, sam) = (new_site(budget: 5), specialist("sam"))
    other = each(Stage.unlisted, Stage.stored, Stage.ordered, Stage.dated)
    site.bring_to(sam, 100, each(Stage.stored, Stage.ordered, Stage.dated))
    site.bring_to(sam, 110, other)
    (count, tab) = (site.shown().samples.size, site.start_changing("100"))
    told = told_on_typing(tab, "110")
    tab.click("Save")

    is_joined = site.shown().samples.size < count
    expect told.starts_with("110 m is listed") == (other is not :unlisted)
    expect told.contains("will become one") == is_joined
    expect tab.has_text(css("body"), "were joined") == is_joined
  })
}

test "the message says what happened, though a teammate has changed the list since the dialog spoke" {
  play(() => {
    (site, is_joined) = (new_site(budget: 5), each(true, false))
    tab = site.start_changing("100")
    expect told_on_typing(tab, if is_joined { "105" } else { "110" }).is_empty() == is_joined
    tab.set_network(:late_request(2s))
    tab.click("Save")
    site.change_depth(110, 105)
    expect becomes_true(10s, () => tab.count(css("dialog")) == 0)
    expect tab.is_visible(
      if is_joined {
        "The two samples were joined, and are now one at 105 m."
      } else {
        "The sample is now at 110 m."
      }
    )
  })
}

test "the dialog promises no join once its own sample has gone" {
  play(() => {
    site = new_site(budget: 5)
    tab = site.start_changing("100")
    expect told_on_typing(tab, "110").contains("will become one")
    site.change_depth(100, 105)
    site.change_depth(120, 100)
    wait(5s)
    expect not tab.has_text(css("dialog"), "become one")
  })
}
