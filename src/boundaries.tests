// What a team is shown about its boundaries. The answers here were worked out by hand.
import test_tabs { css }
import server/scenarios { becomes_true }
import ../share/depths { Depth }
import ./account { joined, signed_in }
import ./helpers {
  member_of, new_site, new_team, new_well, next_sample, site_with_results, specialist,
}
import ./lab { Finding }
import ./main { play }

with scenarios, test_tabs

test "a team pins a boundary by following the suggestions" {
  play(() => {
    (site, sam) = (new_site(budget: 9), specialist("sam"))
    tab = site.member.open_tab("/wells/{site.well}")
    steps = [
      (100, "Pliocene"), (200, "Miocene"), (150, "Miocene"), (120, "Pliocene"), (130, "Miocene"),
    ]
    for (metres, age) in steps {
      expect becomes_true(15s, () => next_sample(tab)[0] == "{metres} m")
      tab.click("Order this sample")
      depth = Depth.units(metres * 100)
      sam.send(Server.lab.report(site.well, site.viewed(depth), Finding { age }))
    }

    pinned = "Every boundary is pinned as tightly as the stored samples allow."
    expect becomes_true(15s, () => next_sample(tab) == [pinned])
    expect tab.texts(css(".range")) == ["120–130 m · 10 m wide"]
    expect tab.texts(css(".funds p")) == ["4 of 9 examinations left"]
  })
}

test "the example in README.md goes as it says" {
  play(() => {
    tab = signed_in("admin").open_tab("/")
    for label in ["Teams", "Add a team"] { tab.click(label) }
    tab.type("Team name", "Skua")
    tab.type("Budget", "9")
    tab.click("Add team")
    tab.click(css("nav a[href='/people']"))
    for label in ["Change admin@example.com", "Change team…"] { tab.click(label) }
    tab.type("Their team", "Skua")
    for label in ["Save", "Wells", "Add a well"] { tab.click(label) }
    tab.type("Well name", "North-1")
    for label in ["Add a standard list", "Cenozoic epochs", "Add well"] { tab.click(label) }
    for label in ["Add samples", "At a regular spacing"] { tab.click(label) }
    tab.type("From", "100")
    tab.type("Down to", "200")
    tab.type("Every", "10")
    tab.click("Add these samples")

    for (next, age, range) in [
      ("100 m", "Pliocene", ""),
      ("200 m", "Miocene", "100–200 m"),
      ("150 m", "Miocene", "100–150 m"),
      ("120 m", "Pliocene", "120–150 m"),
      ("130 m", "Miocene", "120–130 m"),
    ] {
      expect next_sample(tab)[0] == next
      tab.click("Order this sample")
      tab.click(css("nav a[href='/queue']"))
      for label in ["Report on North-1 {next}", age, "Send the result"] { tab.click(label) }
      for label in ["Wells", "North-1"] { tab.click(label) }
      expect tab.texts(css(".range strong")).join("") == range
    }

    expect tab.texts(css(".boundary h3")) == ["Pliocene over Miocene"]
    expect tab.has_text(css(".advice"), "Pinned") and tab.is_visible("4 of 9 examinations left")
  })
}

test "each range is shown with its best sample, and a conflict narrows none of them" {
  play(() => {
    site = site_with_results()
    tab = site.member.open_tab("/wells/{site.well}")
    expect tab.texts(css(".summary")) == ["Skua · 11 samples · 5 examined · 0 at the lab"]
    expect tab.texts(css(".boundary h3")) == ["Pliocene over Miocene", "Miocene over Eocene"]
    expect tab.texts(css(".range")) == ["100–130 m · 30 m wide", "130–200 m · 70 m wide"]
    expect tab.texts(css(".advice p")) == [
      "Nearest the middle: 110 m. 2 in store here, and up to 2 to examine.",
      "Nearest the middle: 150 m. 4 in store here.",
    ]
    expect tab.has_text(css(".unseen"), "Not found yet: Oligocene.")
    expect tab.texts(css(".conflict")) == [
      "160 m is Pliocene, but lies below Miocene at 130 m. It isn't used to narrow any boundary.",
    ]
    expect next_sample(tab)
      == ["150 m", "It should narrow the Miocene–Eocene range from 70 m to 50 m or less."]

    // That's 20 m into a range of 70.
    expect tab.attribute(css(".boundary:last-child .suggested"), "style")?.contains("28.57%")
      == true
  })
}

test "barren samples can cost more than the estimate, and the page warns of that" {
  play(() => {
    (site, sam) = (new_site(budget: 9), specialist("sam"))
    site.examine(sam, 100, "Pliocene")
    site.examine(sam, 140, "Miocene")
    tab = site.member.open_tab("/wells/{site.well}")
    expect tab.has_text(css(".advice"), "3 in store here, and up to 2 to examine.")
    expect tab.has_text(css(".caveat"), "if a sample has no age")

    // It can't take more than the two that are left.
    site.examine(sam, site.suggestion().depth, none)
    tab.reload()
    expect tab.has_text(css(".advice"), "2 in store here, and up to 2 to examine.")
    expect tab.count(css(".caveat")) == 0

    for _ in 0..2 { site.examine(sam, site.suggestion().depth, none) }
    tab.reload()
    expect tab.texts(css(".range")) == ["100–140 m · 40 m wide"] and site.used() == 5
    expect tab.count(css(".pinned")) == 1 and tab.count(css(".caveat")) == 0
  })
}

test "a range with a sample at the lab says so, and the next sample is from another" {
  play(() => {
    site = site_with_results()
    tab = site.member.open_tab("/wells/{site.well}")
    tab.click("Order 150 m")
    expect tab.is_visible("Waiting for the lab's result at 150 m.")
      and next_sample(tab)[0] == "110 m"
    expect tab.is_enabled("Order 180 m too")
    tab.click("Order this sample")
    expect next_sample(tab) == ["Wait for the lab, which has 2 samples from this well."]
    expect tab.texts(css(".summary")) == ["Skua · 11 samples · 5 examined · 2 at the lab"]
  })
}

test "a suggestion is shown but can't be ordered by the lab, or with no budget left" {
  play(() => {
    site = new_site(budget: 0)
    (team, bench) =
      (site.member.open_tab("/wells/{site.well}"), specialist("sam").open_tab("/wells/{site.well}"))
    expect team.is_disabled("Order this sample") and team.is_disabled("Order 200 m")
    expect team.has_text(css(".next"), "The budget is used up.")
    expect next_sample(bench)[0] == "100 m" and not bench.is_visible("Order this sample")
  })
}

test "the column draws each age and sample at its depth, and no rock for a conflict" {
  play(() => {
    site = site_with_results()
    tab = site.member.open_tab("/wells/{site.well}")
    expect tab.texts(css(".column .label")) == ["Pliocene", "Miocene", "Next: 150 m", "Eocene"]

    // The column has 5.4 pixels to the metre, from 100 m.
    expect tab.attribute(css(".tick", text: "150"), "y") == "270"
    expect tab.attribute(css(".band.age-0"), "d") == "M56 0H128V0H56z"
    expect tab.attribute(css(".band.age-1"), "d") == "M56 162H128V162H56z"
    expect tab.attribute(css(".wedge.age-3"), "d") == "M128 162V540H56z"
    expect tab.attribute(css(".mark.is-conflict"), "transform") == "translate(142 324)"
    expect tab.attribute(css(".column .suggested"), "cy") == "270"
  })
}

test "the first screen sums up each well that a person may see" {
  play(() => {
    site = site_with_results()
    site.order(180)
    _ = new_well(member_of(new_team("Tern", 5), "tom"), "East-2")
    tab = site.member.open_tab("/")
    expect tab.texts(css(".well small")) == ["5 of 11 samples examined"]
    expect tab.texts(css(".well .age-chip")) == ["Pliocene", "Miocene", "Miocene", "Eocene"]
    expect tab.texts(css(".well li > :first-child"))
      == ["Pliocene over Miocene", "Miocene over Eocene"]
    expect tab.texts(css(".well .number")) == ["100–130 m", "130–200 m"]
    expect tab.texts(css(".well .badge")) == ["Next: 110 m", "1 at the lab", "1 conflict"]
    expect tab.texts(css(".funds p")) == ["3 of 9 examinations left"]
    expect tab.texts(css(".members")) == ["ann"]

    bench = specialist("sue").open_tab("/")
    expect bench.texts(css(".well h2")) == ["North-1", "East-2"]
      and not bench.is_visible("Add a well")
    bench.type("Find a well", "tern")
    expect bench.texts(css(".well h2")) == ["East-2"]

    stranger = joined("mal").open_tab("/")
    expect stranger.has_text(css(".empty"), "You aren't on a team yet.")
    stranger.visit("/wells/{site.well}")
    expect stranger.texts(css("h1")) == ["There's no such well. It may have been deleted."]
  })
}

test "a double click orders one sample, though another suggestion takes its place" {
  play(() => {
    site = new_site(budget: 9)
    tab = site.member.open_tab("/wells/{site.well}")
    tab.double_click("Order this sample")
    expect site.used() == 1 and next_sample(tab)[0] == "200 m"
  })
}
