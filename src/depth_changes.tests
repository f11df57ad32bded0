// Putting right a mistyped depth. The answers were worked out by hand. late_presses.tests has the
// presses and answers that cross with a change.
import tasks
import test_tabs { css }
import server/scenarios { becomes_true, kill, start }
import ../share/depths { Depth }
import ../share/shown_samples { Sample }
import ./helpers { Site, long_site, member_of, new_team, original, queue_of, signers, specialist }
import ./lab { Finding }
import ./main { play }
import ./samples
import ./orders

with scenarios

fn Site.depths(self) -> List<Depth> { @shown().samples.map(sample => sample.depth) }

fn Site.changes(self, depth: Depth) -> List<(Depth, Depth, Text)> {
  @sample(depth).depth_changes.map(it => (it.from, it.to, it.signed.name))
}

test "a sample in store changes its depth, and has no history" {
  play(() => {
    site = long_site(specialist("sam"), [("Pliocene", [100]), ("Miocene", [400])])
    expect site.next() == 250
    site.change_depth(250, 405)
    expect site.depths().size == 31 and not site.depths().has(250)
    expect site.sample(405) == Sample { depth: 405, turnover: 1 } and site.next() == 240
  })
}

test "a result that moves to a depth in store becomes that sample, and its conflict ends" {
  play(() => {
    site = long_site(specialist("sam"), [
      ("Pliocene", [100, 320]),
      ("Miocene", [250]),
      ("Eocene", [400]),
    ])
    expect site.sample(320).status is :conflict
    expect site.sheet("boundaries")
      == ["North-1,Pliocene,Miocene,100,250,1,0", "North-1,Miocene,Eocene,250,400,1,0"]

    site.change_depth(320, 230)
    expect site.depths().size == 30 and not site.depths().has(320)
    expect site.sheet("samples")[13] == "North-1,230,Dated,Pliocene,"
    expect site.sheet("boundaries")
      == ["North-1,Pliocene,Miocene,230,250,0,0", "North-1,Miocene,Eocene,250,400,0,0"]
    expect site.shown().tally.conflicts == 0 and site.next() == 330 and site.used() == 4
    expect site.changes(230) == [(320, 230, "ann")]
  })
}

test "a sample in store that moves to an ordered one leaves that as it was" {
  play(() => {
    site = long_site(specialist("sam"), [("Pliocene", [230])])
    (examined, stored) = (site.sample(230), site.sample(240))
    site.change_depth(320, 230)
    site.change_depth(330, 240)
    expect site.depths().size == 29 and site.used() == 1
    expect site.sample(230) == Sample { ..examined, turnover: 1 }
    expect site.sample(240) == Sample { ..stored, turnover: 1 }
  })
}

test "an order keeps its place in the queue, and whoever started on it" {
  play(() => {
    sam = specialist("sam")
    site = long_site(sam, [])
    for depth in [Depth(150), 250, 350] { site.order(depth) }
    sam.send(Server.lab.start(site.well, site.at(250)))
    site.change_depth(250, 95)
    expect sam.send(Server.lab.queue()).map(it => (it.chosen.depth, it.started?.name else ""))
      == [(150, ""), (95, "sam"), (350, "")]
    expect site.used() == 3

    finding = Finding { age: "Pliocene" }
    expect sam.send(Server.lab.report(site.well, site.viewed(250), finding)) fails e
      and e.message.contains("changed its depth")
    sam.send(Server.lab.report(site.well, site.viewed(95), finding))
    expect site.sample(95).age == 0
      and site.used() == 3
      and queue_of(sam) == [:order(150), :order(350)]
  })
}

test "a change that's refused says why, and changes nothing" {
  play(() => {
    (sam, tom) = (specialist("sam"), member_of(new_team("Tern", 5), "tom"))
    site = long_site(sam, [("Pliocene", [100, 200])])
    site.order(300)
    site.change_depth(110, 115)
    before = site.shown()

    site.change_depth(200, 200)
    for to in [Depth(110), 111, 200] {
      expect site.change_depth(110, to) fails e
        and e.message.starts_with("110 m is no longer listed.")
    }

    for (from, to) in [(Depth(200), Depth(100)), (200, 300), (300, 200)] {
      expect site.change_depth(from, to) fails e and e.message.contains("has been ordered too")
    }

    for (to, status) in [
      ("200", 200), ("-1", 400), ("50000.01", 400), ("12.345", 400), ("null", 400),
    ] {
      body = "\{\"well_id\": \"{site.well}\", \"chosen\": \{\"depth\": 200, \"turnover\": 0\}, \"to\": {to}}"
      expect site.member.post("/_calls/samples/change_depth", body).status() == status
    }

    expect sam.send(Server.samples.change_depth(site.well, site.at(200), 201)) fails e
      and e.message == "Only the well's team can change its samples."
    missing = tom.post_call(Server.samples.change_depth("no-such-well", original(200), 201))
    hidden = tom.post_call(Server.samples.change_depth(site.well, site.at(200), 201))
    expect hidden.status() == 404 and missing.status() == 404 and hidden.body == missing.body
    expect site.shown() == before
  })
}

test "of two teammates who change one depth at once, just one is accepted" {
  play(() => {
    site = long_site(specialist("sam"), [("Pliocene", [each(200, 100)])])
    (mates, targets) = ([copy site.member, member_of(site.team, "bo")], [Depth(201), 202])
    simulate(only: [], () => {
      statuses = tasks.map_index(
        2,
        i => mates[i].post_call(Server.samples.change_depth(site.well, original(200), targets[i]))
          .status(),
      )
      expect statuses.sorted() == [200, 400] and site.used() == 1
      expect site.depths().filter(it => 200 <= it < 210) == [targets[statuses.find(200) else never]]
    })
  })
}

test "a change is saved once and whole, even if the server crashes or its disk fails" {
  play(() => {
    site = long_site(specialist("sam"), [("Pliocene", [320])])
    changing = Server.samples.change_depth(site.well, site.at(320), 230)
    same_call = site.member.with_header("idempotency-key", "the-change")
    _ = simulate(() => same_call.post_call(changing))
    expect same_call.send(changing)
    kill()
    start([])
    expect site.changes(230) == [(320, 230, "ann")] and site.depths().size == 30
  })
}

test "a request keeps its place among those that were made in the same press" with test_tabs {
  play(() => {
    sam = specialist("sam")
    site = long_site(sam, [("Miocene", [320, 330, 340]), ("Oligocene", [250])])
    site.change_depth(250, 255)
    site.change_depth(340, 250)
    _ = site.ask([250, 255, 320, 330])
    site.change_depth(330, 230)
    site.change_depth(250, 345)
    site.change_depth(230, 240)
    for _ in 0..2 {
      expect queue_of(sam) == [
        :second_look(345, ""), :second_look(255, ""), :second_look(320, ""), :second_look(240, ""),
      ]
      expect sam.open_tab("/queue").texts(css("tbody td:nth-child(2)"))
        == ["345 m", "255 m", "320 m", "240 m"]
      kill()
      start([])
    }
  })
}

// ## Through the page

test "a team with no budget left changes a depth, and a teammate changes it back" with test_tabs {
  play(() => {
    sam = specialist("sam")
    site = long_site(sam, [("Pliocene", [100, 200]), ("Miocene", [300, 400])])
    site.set_budget(4)
    tab = site.start_changing("200", " 222.5 ")
    tab.click("Save")
    expect tab.address() == "/wells/{site.well}/222.5" and tab.count(css("dialog")) == 0

    history: List<Text> = ["Ordered", "Reported as Pliocene", "Depth changed from 200 m to 222.5 m"]
    for _ in 0..2 {
      expect tab.texts(css("h1")) == ["Sample at 222.5 m"] and tab.texts(css(".what")) == history
      expect site.member.open_tab("/wells/{site.well}").texts(css(".range strong"))
        == ["222.5–300 m"]
      expect site.member.open_tab("/").has_text(css(".well"), "222.5–300 m")
      expect site.sheet("boundaries") == ["North-1,Pliocene,Miocene,222.5,300,0,0"]
      expect site.next() == 260 and site.used() == 4
      kill()
      start([])
      tab.reload()
    }

    site.as_teammate().start_changing("222.5", "200").click("Save")
    bench = sam.open_tab("/wells/{site.well}/200")
    expect bench.texts(css(".what")) == history + ["Depth changed from 222.5 m to 200 m"]
    expect signers(bench) == ["ann", "sam", "ann", "bo"] and not bench.is_visible("Change depth")
    expect site.next() == 250
  })
}

test "a confirmation and an open request go with their samples" with test_tabs {
  play(() => {
    sam = specialist("sam")
    site = long_site(sam, [("Pliocene", [100, 190]), ("Miocene", [200, 400])])
    site.judge(sam, 190, :confirmed)
    _ = site.ask([200], "Caved?")
    site.change_depth(190, 185)
    site.change_depth(200, 205)
    expect site.sheet("boundaries") == ["North-1,Pliocene,Miocene,185,205,0,1"]
    expect queue_of(sam) == [:second_look(205, "Caved?")]

    bench = sam.open_tab("/queue")
    bench.click("Report on North-1 205 m")
    bench.click("Confirm it")
    bench.click("Send the confirmation")
    expect site.trust_shown() == ["Confirmed"] and queue_of(sam).is_empty()
  })
}

test "each change since the order is in its place in the history" with test_tabs {
  play(() => {
    sam = specialist("sam")
    site = long_site(sam, [])
    site.change_depth(100, 1)
    site.order(1)
    site.change_depth(1, 2)
    sam.send(Server.lab.start(site.well, site.at(2)))
    site.change_depth(2, 3)
    site.correct(sam, 3, "Miocene")
    site.change_depth(3, 4)
    _ = site.ask([4])
    site.change_depth(4, 5)
    sam.send(Server.lab.start(site.well, site.at(5)))
    site.change_depth(5, 6)
    site.change_depth(6, 7)
    site.judge(sam, 7, :caved)
    expect site.member.open_tab("/wells/{site.well}/7").texts(css(".what")) == [
      "Ordered",
      "Depth changed from 1 m to 2 m",
      "Started",
      "Depth changed from 2 m to 3 m",
      "Reported as Miocene",
      "Depth changed from 3 m to 4 m",
      "Second look asked for",
      "Depth changed from 4 m to 5 m",
      "Second look started",
      "Depth changed from 5 m to 6 m",
      "Depth changed from 6 m to 7 m",
      "Set aside as caved",
    ]
  })
}

test "the dialog says why a depth is refused, and the same depth changes nothing" with test_tabs {
  play(() => {
    site = long_site(specialist("sam"), [("Pliocene", [100, 200])])
    (before, tab) = (site.shown(), site.start_changing("200"))
    for typed in ["-1", "50000.01", "12.345", "", "1,200", "201 202", "100"] {
      tab.type("New depth in metres", typed)
      tab.click("Save")
      why = if typed == "100" { "has been ordered too" } else { "Enter one depth from 0 to 50000" }
      expect tab.has_text(css("dialog"), why)
    }

    tab.type("New depth in metres", "200.00")
    tab.click("Save")
    expect tab.count(css("dialog")) == 0 and tab.texts(css("h1")) == ["Sample at 200 m"]
    expect site.shown() == before
  })
}

test "someone whose teammate has just changed the depth is told so" with test_tabs {
  play(() => {
    site = long_site(specialist("sam"), [])
    (first, second) =
      (site.start_changing("250", "405"), site.as_teammate().start_changing("250", "406"))
    first.click("Save")
    expect first.texts(css("h1")) == ["Sample at 405 m"]
    expect first.is_visible("This sample hasn't been ordered.") and first.count(css(".what")) == 0

    expect becomes_true(15s, () => second.screen().contains("This well has no sample at 250 m."))
    second.click("Save")
    expect second.has_text(css("dialog"), "250 m is no longer listed.")
  })
}

test "a specialist whose sample has moved is shown where it is now" with test_tabs {
  play(() => {
    sam = specialist("sam")
    site = long_site(sam, [])
    for depth in [Depth(200), 210] { site.order(depth) }
    bench = sam.open_tab("/wells/{site.well}/210")
    site.change_depth(210, 5)
    site.change_depth(200, 210)
    site.change_depth(210, 215)
    site.change_depth(215, 216)
    expect becomes_true(15s, () => {
      bench.texts(css(".empty"))
        == ["This well has no sample at 210 m. The one that was here is now at 216 m."]
    })

    bench.click("216 m")
    expect bench.texts(css("h1")) == ["Sample at 216 m"]
  })
}

test "canceling an order drops its changes of depth, and the link from where it was"
    with test_tabs {
  play(() => {
    site = long_site(specialist("sam"), [])
    site.order(200)
    site.change_depth(200, 205)
    tab = site.member.open_tab("/wells/{site.well}/200")
    gone = "This well has no sample at 200 m."
    expect tab.texts(css(".empty")) == ["{gone} The one that was here is now at 205 m."]

    site.member.send(Server.orders.cancel(site.well, site.at(205)))
    expect becomes_true(15s, () => tab.texts(css(".empty")) == [gone])

    site.order(205)
    tab.visit("/wells/{site.well}/205")
    expect tab.texts(css(".what")) == ["Ordered"]
  })
}
