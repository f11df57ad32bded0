// Two conflicts put a range, or the well's bottom, on hold. The answers were worked out by hand.
import test_tabs { BrowserTab, css }
import server/scenarios { becomes_true }
import ./helpers { long_site, next_sample, site_on_hold, specialist }
import ./lab { Finding }
import ./main { play }

with scenarios, test_tabs

fn holds(tab: BrowserTab) -> List<Text> { tab.texts(css(".hold strong")) }

const no_next = "There's no next sample while part of this well is on hold."

test "a top result that's too old doesn't use up the budget" {
  play(() => {
    sam = specialist("sam")
    site = long_site(sam, [("Oligocene", [100])])
    while site.next() is some(depth) { site.examine(sam, depth, "Miocene") }
    expect site.used() == 3
  })
}

test "a result that's too old doesn't have the team order all of the range below it" {
  play(() => {
    sam = specialist("sam")
    site = long_site(sam, [("Miocene", [100, 240]), ("Oligocene", [250]), ("Eocene", [400])])
    while site.next() is some(depth) { site.examine(sam, depth, "Miocene") }
    expect site.used() == 4 + 2
  })
}

test "a second conflict puts the bottom on hold, and its sample can still be ordered from the list" {
  play(() => {
    sam = specialist("sam")
    site = long_site(sam, [("Oligocene", [100]), ("Miocene", [400])])
    tab = site.member.open_tab("/wells/{site.well}")
    expect next_sample(tab)[0] == "390 m" and holds(tab).is_empty()
    expect site.member.open_tab("/").texts(css(".well .badge")) == ["Next: 390 m", "1 conflict"]

    site.examine(sam, 390, "Miocene")
    tab.reload()
    expect next_sample(tab)[0] == no_next and tab.count(css(".open-end")) == 0
    expect holds(tab) == ["The bottom of the well is on hold."]
    expect tab.texts(css(".hold p")) == [
      "Oligocene at 100 m conflicts with the younger results at 390 m and 400 m. The lab should look at these samples again.",
    ]
    for person in [copy site.member, copy sam] {
      expect person.open_tab("/").texts(css(".well .badge")) == ["On hold", "2 conflicts"]
    }

    tab.click("Samples")
    tab.click("Next page")
    tab.click("Order 380 m")
    expect site.sample(380).status is :ordered

    sam.send(Server.lab.report(site.well, site.viewed(380), Finding { age: "Pliocene" }))
    tab.visit("/wells/{site.well}")
    expect tab.has_text(css(".hold"), "the younger results at 380 m, 390 m and 400 m.")
  })
}

test "correcting the older result ends a hold at once" {
  play(() => {
    sam = specialist("sam")
    site = long_site(sam, [("Oligocene", [100]), ("Miocene", [390, 400])])
    tab = site.member.open_tab("/wells/{site.well}")
    expect holds(tab).size == 1

    site.correct(sam, 100, "Pliocene")
    expect becomes_true(15s, () => holds(tab).is_empty())
    expect tab.texts(css(".range strong")) == ["100–390 m"] and next_sample(tab)[0] == "240 m"
    expect sam.open_tab("/").texts(css(".well .badge")) == ["Next: 240 m"]
  })
}

test "the next sample passes over a held range, whose card still offers its own" {
  play(() => {
    sam = specialist("sam")
    site = long_site(sam, [
      ("Pliocene", [100, 170]),
      ("Oligocene", [250]),
      ("Miocene", [320]),
      ("Eocene", [400]),
    ])
    (tab, card) = (site.member.open_tab("/wells/{site.well}"), css(".boundary:last-child"))
    expect next_sample(tab)[0] == "330 m"
      and tab.has_text(card, "up to")
      and tab.count(css(".held")) == 0

    site.examine(sam, 330, "Miocene")
    tab.reload()
    expect next_sample(tab)[0] == "210 m" and holds(tab) == ["The range 250–400 m is on hold."]
    expect tab.has_text(
      css(".hold"),
      "Oligocene at 250 m conflicts with the younger results at 320 m and 330 m.",
    )
    expect tab.texts(css(".range strong")) == ["170–250 m", "250–400 m"]
    expect tab.has_text(card, "On hold.") and tab.count(css(".held")) == 1
    expect tab.texts(css(".advice p"))[1] == "Nearest the middle: 310 m. 12 in store here."
    expect tab.count(css(".caveat")) == 0
    expect sam.open_tab("/").texts(css(".well .badge")) == ["Next: 210 m", "On hold", "2 conflicts"]

    tab.click("Order 310 m")
    expect site.sample(310).status is :ordered
    expect tab.has_text(card, "On hold.")
      and tab.has_text(card, "Waiting for the lab's result at 310 m.")
  })
}

test "a well with a held range isn't called pinned, and one conflict fewer ends the hold" {
  play(() => {
    sam = specialist("sam")
    site = site_on_hold(sam)
    tab = site.member.open_tab("/wells/{site.well}")
    expect next_sample(tab)[0] == no_next and not tab.screen().contains("Every boundary is pinned")
    expect holds(tab) == ["The range 250–400 m is on hold."]

    site.correct(sam, 330, none)
    tab.reload()
    expect next_sample(tab)[0] == "310 m" and not tab.screen().lower_ascii().contains("on hold")
  })
}

test "a conflict inside a range and another below it hold neither" {
  play(() => {
    site = long_site(specialist("sam"), [
      ("Miocene", [100, 400]),
      ("Pliocene", [150]),
      ("Oligocene", [250]),
    ])
    tab = site.member.open_tab("/wells/{site.well}")
    expect next_sample(tab)[0] == "170 m" and not tab.screen().lower_ascii().contains("on hold")
    expect tab.texts(css(".open-end button")) == ["Order 390 m"]
  })
}
