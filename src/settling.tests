// Whole stories of a team that questions its results, and the lab that settles them.
import test_tabs { BrowserTab, css }
import server/scenarios { TestClient, becomes_true, kill, start }
import ../share/depths { Depth }
import ./helpers { Site, long_site, member_of, queue_of, site_on_hold, specialist }
import ./lab
import ./main { play }
import ./orders

with scenarios, test_tabs

fn Site.page(self) -> BrowserTab { @member.open_tab("/wells/{@well}") }

// The well is on hold, and its team has asked about the three samples that the hold names.
fn questioned_site(sam: TestClient) -> Site {
  site = site_on_hold(sam)
  site.page().click(css(".hold button"))
  site
}

test "two teammates with no budget left press a hold's button at once, and three requests open" {
  play(() => {
    sam = specialist("sam")
    site = site_on_hold(sam)
    site.set_budget(11)
    expect site.member.open_tab("/wells/{site.well}/250").texts(css(".opponents a"))
      == ["320 m", "330 m"]
    expect sam.open_tab("/wells/{site.well}").count(css(".ask")) == 0

    (tab, slow) = (site.page(), member_of(site.team, "bo").open_tab("/wells/{site.well}"))
    slow.set_network(:late_request(2s))
    slow.click("Ask for a second look at 3 samples")
    tab.click("Ask for a second look at 3 samples")
    expect becomes_true(
      10s,
      () => slow.is_visible("Your team has already asked for a second look at that."),
    )

    for _ in 0..2 {
      expect queue_of(sam) == [:second_look(250, ""), :second_look(320, ""), :second_look(330, "")]
        and site.used() == 11
      expect site.member.open_tab("/").texts(css(".well .badge"))
        == ["On hold", "3 second looks open", "2 conflicts"]
      expect site.ranges() == [(190, 200), (240, 250), (250, 400)]
      expect site.trust_shown() == ["", "In doubt: 2 conflicts", "In doubt: 2 conflicts"]

      tab.reload()
      expect tab.texts(css(".summary"))
        == ["Skua · 31 samples · 11 examined · 0 at the lab · 3 second looks open"]
      expect tab.texts(css(".hold strong")) == ["The range 250–400 m is on hold."]
      expect tab.texts(css(".ask")) == [
        "Ask for a second look at 190 m and 200 m",
        "Ask for a second look at 240 m",
        "Ask for a second look at 400 m",
      ]
      kill()
      start([])
    }
  })
}

test "setting the older result aside ends the hold, and correcting it brings that back" {
  play(() => {
    sam = specialist("sam")
    site = questioned_site(sam)
    site.judge(sam, 250, :reworked, "Abraded.")
    expect site.shown().tally.conflicts == 0 and not site.shown().is_on_hold
    expect site.ranges() == [(190, 200), (330, 400)] and site.next() is none
    expect site.sheet("samples")[15] == "North-1,250,Reworked,,Abraded."
    expect site.member.open_tab("/wells/{site.well}/250").texts(css(".what"))[1..]
      == ["Reported as Oligocene", "Second look asked for", "Set aside as reworked"]

    site.judge(sam, 330, :confirmed)
    expect site.next() == 360 and queue_of(sam) == [:second_look(320, "")]
    site.correct(sam, 250, "Oligocene")
    expect site.page().texts(css(".hold strong")) == ["The range 250–400 m is on hold."]
  })
}

test "a range waits for the last of its conflicts to be set aside" {
  play(() => {
    sam = specialist("sam")
    site = questioned_site(sam)
    site.judge(sam, 250, :confirmed)
    site.judge(sam, 320, :caved)
    expect not site.shown().is_on_hold and site.next() is none

    site.judge(sam, 330, :caved)
    expect site.next() == 310
    expect site.sheet("boundaries") == [
      "North-1,Pliocene,Miocene,190,200,0,0",
      "North-1,Miocene,Oligocene,240,250,0,1",
      "North-1,Oligocene,Eocene,250,400,0,1",
    ]
  })
}

test "a hold whose results are all confirmed stays, and says that the rock may be faulted" {
  play(() => {
    sam = specialist("sam")
    site = questioned_site(sam)
    last = each(Depth(250), Depth(330))
    expect queue_of(sam) == [:second_look(250, ""), :second_look(320, ""), :second_look(330, "")]
    for depth in [Depth(250), 320, 330] {
      if depth != last { site.judge(sam, depth, :confirmed) }
    }

    expect site.page().has_text(css(".hold"), "The lab has been asked for a second look.")
    site.judge(sam, last, :confirmed)
    tab = site.page()
    expect tab.texts(css(".hold p")) == [
      "Oligocene at 250 m conflicts with the younger results at 320 m and 330 m. The lab has confirmed them all, so faulting may have repeated the rock.",
    ]
    expect tab.count(css(".hold button")) == 0 and tab.count(css(".conflict")) == 2
    expect site.trust_shown()[2] == "In doubt: 2 conflicts" and tab.count(css(".held")) == 1
    expect site.ask([250]) fails e and e.kind is :invalid

    tab.click(css(".boundary:last-child .ask"))
    expect queue_of(sam) == [:second_look(400, "")]
  })
}

test "a hold says that the lab has been asked once it has about them all, and the queue counts apart" {
  play(() => {
    sam = specialist("sam")
    site = long_site(sam, [("Miocene", [100, 320, 330]), ("Oligocene", [250]), ("Eocene", [400])])
    named = "Oligocene at 250 m conflicts with the younger results at 320 m and 330 m."
    _ = site.ask([250])
    tab = site.page()
    expect tab.texts(css(".hold p")) == ["{named} The lab should look at these samples again."]

    tab.click(css(".hold button"))
    expect tab.texts(css(".hold p")) == ["{named} The lab has been asked for a second look."]
    expect sam.open_tab("/queue")
      .is_visible("0 samples are waiting for a result, and 3 for a second look.")
    site.order(170)
    expect sam.open_tab("/queue")
      .is_visible("1 sample is waiting for a result, and 3 for a second look.")

    // A correction closes its request, and confirms nothing.
    site.correct(sam, 330, "Miocene")
    expect site.page().has_text(css(".hold"), "The lab should look at these samples again.")
  })
}

test "the next sample passes over the ranges that are waiting, and their cards still offer theirs" {
  play(() => {
    sam = specialist("sam")
    site = long_site(sam, [("Pliocene", [100]), ("Miocene", [200]), ("Eocene", [400])])
    before = site.shown()
    expect site.next() == 300
    expect site.ask([400]) == 1 and site.next() == 150
    expect site.ask([200]) == 1 and site.next() is none and site.used() == 3

    tab = site.page()
    expect tab.texts(css(".next p"))
      == ["Wait for the lab, which has been asked for 2 second looks."]
    expect tab.texts(css(".second-looks"))
      == ["Waiting for a second look at 200 m.", "Waiting for a second look at 200 m, 400 m."]
    expect tab.texts(css(".advice button")) == ["Order 150 m", "Order 300 m"]
    tab.click("Order 300 m")
    expect site.sample(300).status is :ordered
    site.member.send(Server.orders.cancel(site.well, site.at(300)))

    site.withdraw(200)
    expect site.next() == 150
    sam.send(Server.lab.start(site.well, site.at(400)))
    expect site.withdraw(400) fails e and e.message.contains("has started")
    sam.send(Server.lab.put_back(site.well, site.at(400)))
    site.withdraw(400)
    expect site.shown() == before
  })
}

test "a range's button asks about both its ends, and a correction undoes what was confirmed" {
  play(() => {
    sam = specialist("sam")
    site = long_site(sam, [("Pliocene", [100, 190]), ("Miocene", [200, 400])])
    tab = site.page()
    tab.click("Ask for a second look at 190 m and 200 m")
    expect queue_of(sam) == [:second_look(190, ""), :second_look(200, "")]
      and tab.count(css(".ask")) == 0
    expect not tab.screen().contains("Every boundary is pinned")

    site.judge(sam, 190, :confirmed, "")
    expect site.trust_shown() == [""]
    site.judge(sam, 200, :confirmed)
    expect site.trust_shown() == ["Confirmed"]

    site.correct(sam, 200, "Pliocene")
    expect site.sheet("boundaries") == ["North-1,Pliocene,Miocene,200,400,0,0"]
    expect site.next() == 300 and site.ask([200]) == 1
  })
}

test "a request that holds up no range still stops the page from calling every boundary pinned" {
  play(() => {
    site = long_site(specialist("sam"), [("Pliocene", [100, 190]), ("Miocene", [200, 400])])
    expect site.page().has_text(css(".next"), "Every boundary is pinned")
    _ = site.ask([100])
    expect site.page().texts(css(".next p"))
      == ["Wait for the lab, which has been asked for 1 second look."]
  })
}

test "the bottom's hold has a button too, which skips a sample that's confirmed" {
  play(() => {
    sam = specialist("sam")
    site = long_site(sam, [("Oligocene", [100]), ("Miocene", [390, 400])])
    site.judge(sam, 390, :confirmed)
    site.page().click("Ask for a second look at 100 m and 400 m")
    expect queue_of(sam) == [:second_look(100, ""), :second_look(400, "")]
      and site.shown().survey.bottom_hold is not none
  })
}

test "a card that's on hold and waiting fits on a phone" {
  play(() => {
    tab = questioned_site(specialist("sam")).page()
    tab.resize(390, 800)
    expect not tab.overflows_horizontally(css(".boundary:last-child"))
  })
}
