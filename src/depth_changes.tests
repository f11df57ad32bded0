// Putting right a mistyped depth. The answers were worked out by hand.
import calls { Edit, Seen }
import tasks
import test_tabs { css }
import server/scenarios { TestClient, kill, start }
import ../share/depths { Depth }
import ./account { signed_in }
import ./helpers { Site, long_site }
import ./lab { Finding }
import ./main { play }
import ./orders
import ./samples { Sample }
import ./teams { new_team }
import ./wells { member_of, new_well, specialist }

with scenarios

fn Site.depths(self) -> List<Depth> { @shown().samples.map(sample => sample.depth) }

fn Site.changes(self, depth: Depth) -> List<(Depth, Depth, Text)> {
  @sample(depth).depth_changes.map(it => (it.from, it.to, it.signed.name))
}

fn queued(sam: TestClient) -> List<Depth> { sam.send(Server.lab.queue()).map(it => it.depth) }

test "a sample in store changes its depth, and has no history" {
  play(() => {
    site = long_site(specialist("sam"), [("Pliocene", [100]), ("Miocene", [400])])
    expect site.next() == 250
    site.change_depth(250, 405)
    expect site.depths().size == 31 and not site.depths().has(250)
    expect site.sample(405) == Sample { depth: 405 } and site.next() == 240
  })
}

test "a result that moves to a depth in store becomes that sample, and its conflict ends" {
  play(() => {
    site = long_site(specialist("sam"), [
      ("Pliocene", [100, 320]),
      ("Miocene", [250]),
      ("Eocene", [400]),
    ])
    expect site.sample(320).status is :conflict
    expect site.sheet("boundaries")
      == ["North-1,Pliocene,Miocene,100,250,1,0", "North-1,Miocene,Eocene,250,400,1,0"]

    site.change_depth(320, 230)
    expect site.depths().size == 30 and not site.depths().has(320)
    expect site.sheet("samples")[13] == "North-1,230,Dated,Pliocene,"
    expect site.sheet("boundaries")
      == ["North-1,Pliocene,Miocene,230,250,0,0", "North-1,Miocene,Eocene,250,400,0,0"]
    expect site.shown().tally.conflicts == 0 and site.next() == 330 and site.used() == 4
    expect site.changes(230) == [(320, 230, "ann")]
  })
}

test "a sample in store that moves to an ordered one leaves that as it was" {
  play(() => {
    site = long_site(specialist("sam"), [("Pliocene", [230])])
    (examined, stored) = (site.sample(230), site.sample(240))
    site.change_depth(320, 230)
    site.change_depth(330, 240)
    expect site.depths().size == 29 and site.used() == 1
    expect site.sample(230) == examined and site.sample(240) == stored
  })
}

test "an order keeps its place in the queue, and whoever started on it" {
  play(() => {
    sam = specialist("sam")
    site = long_site(sam, [])
    for depth in [Depth(150), 250, 350] { site.order(depth) }
    sam.send(Server.lab.start(site.well, 250))
    site.change_depth(250, 95)
    expect sam.send(Server.lab.queue()).map(it => (it.depth, it.started?.name else ""))
      == [(150, ""), (95, "sam"), (350, "")]
    expect site.used() == 3

    finding = Finding { age: "Pliocene" }
    expect sam.send(Server.lab.report(site.well, 250, Seen.of(0), finding)) fails e
      and e.message.contains("changed its depth")
    sam.send(Server.lab.report(site.well, 95, Seen.of(0), finding))
    expect site.sample(95).age == 0 and site.used() == 3 and queued(sam) == [150, 350]
  })
}

test "a change that's refused says why, and changes nothing" {
  play(() => {
    (sam, tom) = (specialist("sam"), member_of(new_team("Tern", 5), "tom"))
    site = long_site(sam, [("Pliocene", [100, 200])])
    site.order(300)
    site.change_depth(110, 115)
    before = site.shown()

    site.change_depth(200, 200)
    for to in [Depth(110), 111, 200] {
      expect site.change_depth(110, to) fails e
        and e.message.starts_with("110 m is no longer listed.")
    }

    for (from, to) in [(Depth(200), Depth(100)), (200, 300), (300, 200)] {
      expect site.change_depth(from, to) fails e and e.message.contains("has been ordered too")
    }

    for (to, status) in [
      ("200", 200), ("-1", 400), ("50000.01", 400), ("12.345", 400), ("null", 400),
    ] {
      body = "\{\"well_id\": \"{site.well}\", \"from\": 200, \"to\": {to}}"
      expect site.ann.post("/_calls/samples/change_depth", body).status() == status
    }

    expect sam.send(Server.samples.change_depth(site.well, 200, 201)) fails e
      and e.message == "Only the well's team can change its samples."
    missing = tom.post_call(Server.samples.change_depth("no-such-well", 200, 201))
    hidden = tom.post_call(Server.samples.change_depth(site.well, 200, 201))
    expect hidden.status() == 404 and missing.status() == 404 and hidden.body == missing.body
    expect site.shown() == before
  })
}

test "of two teammates who change one depth at once, just one is accepted" {
  play(() => {
    site = long_site(specialist("sam"), [("Pliocene", [each(200, 100)])])
    (mates, targets) = ([copy site.ann, member_of(site.team, "bo")], [Depth(201), 202])
    simulate(only: [], () => {
      statuses = tasks.map_index(
        2,
        i => mates[i].post_call(Server.samples.change_depth(site.well, 200, targets[i])).status(),
      )
      expect statuses.sorted() == [200, 400] and site.used() == 1
      expect site.depths().filter(it => 200 <= it < 210) == [targets[statuses.find(200) else never]]
    })
  })
}

test "a result that's sent as its depth is changed goes with the sample, or is refused" {
  play(() => {
    sam = specialist("sam")
    site = long_site(sam, [])
    site.order(200)
    racing = [
      (copy site.ann, Server.samples.change_depth(site.well, 200, 210)),
      (copy sam, Server.lab.report(site.well, 200, Seen.of(0), Finding { age: "Eocene" })),
    ]
    simulate(only: [], () => {
      statuses = tasks.map_index(2, i => racing[i].0.post_call(racing[i].1).status())
      expect statuses[0] == 200 and statuses[1] is 200 | 400 and site.used() == 1
      expect site.sample(210).reports.size == if statuses[1] == 200 { 1 } else { 0 }
    })
  })
}

test "a change is saved once and whole, even if the server crashes or its disk fails" {
  play(() => {
    site = long_site(specialist("sam"), [("Pliocene", [320])])
    changing = Server.samples.change_depth(site.well, 320, 230)
    same_call = site.ann.with_header("idempotency-key", "the-change")
    _ = simulate(() => same_call.post_call(changing))
    same_call.send(changing)
    kill()
    start([])
    expect site.changes(230) == [(320, 230, "ann")] and site.depths().size == 30
  })
}

test "a request keeps its place among those that were made in the same press" with test_tabs {
  play(() => {
    sam = specialist("sam")
    site = long_site(sam, [("Miocene", [320, 330, 340]), ("Oligocene", [250])])
    site.change_depth(250, 255)
    site.change_depth(340, 250)
    _ = site.ask([250, 255, 320, 330])
    site.change_depth(330, 230)
    site.change_depth(250, 345)
    site.change_depth(230, 240)
    for _ in 0..2 {
      expect queued(sam) == [345, 255, 320, 240]
      expect sam.open_tab("/queue").texts(css("tbody td:nth-child(2)"))
        == ["345 m", "255 m", "320 m", "240 m"]
      kill()
      start([])
    }
  })
}
