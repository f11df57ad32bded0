// Asking for a second look, and withdrawing it. The answers were worked out by hand.
import tasks
import test_tabs { BrowserTab, css }
import server/scenarios { TestClient, becomes_true, kill, start, wait }
import ../share/shown_samples { Verdict }
import ./helpers {
  Site, long_site, member_of, new_site, new_team, original, queue_of, signers, site_on_hold,
  specialist,
}
import ./lab { Finding }
import ./main { play }
import ./orders

with scenarios

fn site_with_a_result(sam: TestClient) -> Site {
  site = new_site(budget: 9)
  site.examine(sam, 100, "Miocene")
  site
}

test "requests join the queue among the orders, and any answer closes one and keeps it" {
  play(() => {
    sam = specialist("sam")
    site = site_with_a_result(sam)
    site.order(150)
    wait(1m)
    expect site.ask([100, 100, 150], "Caved?") == 1
    wait(1m)
    site.order(110)
    expect queue_of(sam) == [:order(150), :second_look(100, "Caved?"), :order(110)]

    if each(none, some(Verdict.confirmed), some(Verdict.caved)) is some(verdict) {
      site.judge(sam, 100, verdict)
    } else {
      site.correct(sam, 100, "Miocene")
    }

    expect queue_of(sam) == [:order(150), :order(110)] and site.used() == 3
    expect site.sample(100).request is none
    expect site.sample(100).reports.map(it => it.request?.note) == [none, some("Caved?")]
    expect site.withdraw(100) fails e and e.message.contains("no open request")
  })
}

test "a request that's refused changes nothing" {
  play(() => {
    (sam, tom) = (specialist("sam"), member_of(new_team("Tern", 5), "tom"))
    site = long_site(sam, [("Miocene", [100, 110, 120, 130, 140])])
    site.judge(sam, 110, :confirmed)
    site.judge(sam, 120, :caved)
    site.examine(sam, 150, none)
    site.order(160)
    _ = site.ask([130])
    before = site.shown()

    for depth in [110, 120, 130, 150, 160, 170, 175] {
      expect site.ask([Depth.units(depth * 100)], "Again?") fails e and e.kind is :invalid
    }

    expect site.ask([]) fails e and e.kind is :invalid
    expect site.member.send(Server.orders.cancel(site.well, site.at(130))) fails e
      and e.kind is :invalid
    expect sam.send(Server.second_looks.ask(site.well, [site.at(100)], "")) fails e
      and e.kind is :forbidden
    expect sam.send(Server.second_looks.withdraw(site.well, site.at(130))) fails e
      and e.kind is :forbidden
    missing = tom.post_call(Server.second_looks.ask("no-such-well", [original(100)], ""))
    for reply in [
      tom.post_call(Server.second_looks.ask(site.well, [site.at(100)], "")),
      tom.post_call(Server.second_looks.withdraw(site.well, site.at(130))),
    ] {
      expect reply.status() == 404 and missing.status() == 404 and reply.body == missing.body
    }

    expect site.shown() == before
  })
}

test "teammates who ask at once open one request for each sample" {
  play(() => {
    sam = specialist("sam")
    site = site_on_hold(sam)
    mates = ["bo", "cy", "di"].map(name => member_of(site.team, name))
    asked: List<List<Depth>> = [[250, 320, 330], [250, 320, 330], [240, 250]]
    simulate(only: [], () => {
      opened = tasks.map_index(
        3,
        i => mates[i].send(Server.second_looks.ask(site.well, asked[i].map(original), "")) catch _ {
          0
        },
      )
      queue = queue_of(sam)
      expect opened.sum() == 4 and queue.size == 4
      for depth in [Depth(240), 250, 320, 330] { expect queue.has(:second_look(depth, "")) }
    })
  })
}

test "of two specialists who answer one request at once, just one is accepted" {
  play(() => {
    lab = [specialist("sam"), specialist("sue")]
    site = site_with_a_result(lab[0])
    _ = site.ask([100])
    answers = [
      Server.lab.judge(site.well, site.viewed(100, reports: 1), :confirmed, ""),
      each(
        Server.lab.judge(site.well, site.viewed(100, reports: 1), :caved, "Loose."),
        Server.lab.report(site.well, site.viewed(100, reports: 1), Finding {
          age: "Eocene",
          note: "Older.",
        }),
      ),
    ]
    simulate(only: [], () => {
      statuses = tasks.map_index(2, i => lab[i].post_call(answers[i]).status())
      expect statuses.count(it => it == 200) == 1 and site.sample(100).reports.size == 2
      expect site.sample(100).is_confirmed == (statuses[0] == 200) and queue_of(lab[0]).is_empty()
    })
  })
}

test "a request that's withdrawn as it's started is one or the other" {
  play(() => {
    sam = specialist("sam")
    site = site_with_a_result(sam)
    _ = site.ask([100])
    racing = [
      (copy site.member, Server.second_looks.withdraw(site.well, site.at(100))),
      (copy sam, Server.lab.start(site.well, site.at(100))),
    ]
    simulate(only: [], () => {
      statuses = tasks.map_index(2, i => racing[i].0.post_call(racing[i].1).status())
      expect statuses.sorted() == [200, 400]
      expect (site.sample(100).request is none) == (statuses[0] == 200)
    })
  })
}

test "a hold's requests are saved once and together, even if the server crashes or its disk fails" {
  play(() => {
    sam = specialist("sam")
    site = long_site(sam, [("Oligocene", [100]), ("Miocene", [390, 400])])
    asking = Server.second_looks.ask(site.well, [site.at(100), site.at(390), site.at(400)], "")
    same_call = site.member.with_header("idempotency-key", "the-hold")
    _ = simulate(() => same_call.post_call(asking))
    expect same_call.send(asking) == 3
    kill()
    start([])
    expect queue_of(sam) == [:second_look(100, ""), :second_look(390, ""), :second_look(400, "")]
      and site.used() == 3
  })
}

// ## Through the page

test "the queue marks a second look, with its note and the time that it was asked for"
    with test_tabs {
  play(() => {
    sam = specialist("sam")
    site = site_with_a_result(sam)
    wait(10m)
    site.order(150)
    wait(5m)
    _ = site.ask([100], "Caved?")

    bench = sam.open_tab("/queue")
    bench.click("Start on North-1 100 m")
    cells = bench.texts(css("tbody td"))
    expect cells[..6] == ["North-1", "150 m", "Skua", "5 minutes ago", "", ""]
    expect cells[7..13] == ["North-1", "100 m", "Skua", "now", "sam", "Second look Caved?"]
  })
}

test "a team asks with a note from a sample's page, and the history has all but what was withdrawn"
    with test_tabs {
  play(() => {
    sam = specialist("sam")
    site = site_with_a_result(sam)
    path: Text = "/wells/{site.well}/100"
    (team, bench) = (site.member.open_tab(path), sam.open_tab(path))
    expect not bench.is_visible("Ask for a second look")
    team.type("Note for the lab (optional)", "Never mind.")
    team.click("Ask for a second look")
    expect not team.is_visible("Ask for a second look") and team.is_visible("Never mind.")
    team.click("Withdraw the request")
    expect team.texts(css(".what")) == ["Ordered", "Reported as Miocene"]
    expect team.value("Note for the lab (optional)") == ""

    team.type("Note for the lab (optional)", "Caved?")
    team.click("Ask for a second look")
    expect becomes_true(15s, () => bench.is_visible("Caved?"))
    expect not bench.is_visible("Withdraw the request")
      and not bench.is_visible("Put back in the queue")
    expect site.member.open_tab("/wells/{site.well}?tab=samples").texts(css("td.state"))[0]
      == "Dated Second look"

    sam.send(Server.lab.start(site.well, site.at(100)))
    expect becomes_true(15s, () => team.is_visible("sam has started the second look."))
    expect not team.is_visible("Withdraw the request")
    bench.reload()
    bench.click("Put back in the queue")
    expect becomes_true(15s, () => team.is_visible("Withdraw the request"))

    sam.send(Server.lab.start(site.well, site.at(100)))
    bench.click("Confirm it")
    bench.click("Send the confirmation")
    expect bench.is_visible("0 samples are waiting for a result.")
    team.reload()
    expect team.texts(css(".what"))[2..]
      == ["Second look asked for", "Second look started", "Confirmed as Miocene"]
    expect signers(team) == ["ann", "sam", "ann", "sam", "sam"]
    expect team.is_visible("Caved?") and not team.is_visible("Ask for a second look")
  })
}

test "a sample's page names every result that it conflicts with, above or below" with test_tabs {
  play(() => {
    sam = specialist("sam")
    site = long_site(sam, [
      ("Eocene", [100]),
      ("Oligocene", [110, 120]),
      ("Miocene", [130, 150]),
      ("Pliocene", [140, 160]),
    ])
    site.judge(sam, 120, :reworked)
    site.examine(sam, 170, "Eocene")
    expect site.member.open_tab("/wells/{site.well}/130").texts(css(".opponents")) == [
      "It conflicts with the older results above it, at 100 m and 110 m.",
      "It conflicts with the younger results below it, at 140 m and 160 m.",
    ]
    expect site.member.open_tab("/wells/{site.well}/110").texts(css(".alert p")) == [
      "110 m is Oligocene, but lies below Eocene at 100 m. It isn't used to narrow any boundary.",
      "It conflicts with the younger results below it, at 130 m, 140 m, 150 m and 160 m.",
    ]
    for depth in [120, 170] {
      expect site.member.open_tab("/wells/{site.well}/{depth}").count(css(".alert")) == 0
    }
  })
}

// Searches a table, and returns the depths that are left in it.
fn depths_found(tab: BrowserTab, words: Str) -> List<Text> {
  tab.type(css("input[type=search]"), words)
  wait(1s)
  tab.texts(css("tbody td:nth-child(2)"))
}

test "the queue is searched by its notes and marks, and the samples by depth and age"
    with test_tabs {
  play(() => {
    sam = specialist("sam")
    site = long_site(sam, [("Pliocene", [100]), ("Miocene", [400])])
    site.change_depth(400, 250)
    _ = site.ask([250])
    _ = site.ask([100], "Caved?")
    site.order(300)

    bench = sam.open_tab("/queue")
    expect bench.texts(css("nav a[href='/queue'] .badge")) == ["3"]
    expect depths_found(bench, "caved") == ["100 m"]
    expect depths_found(bench, "first examined") == ["250 m"]
    expect depths_found(bench, "second look") == ["250 m", "100 m"]

    list = site.member.open_tab("/wells/{site.well}?tab=samples")
    expect depths_found(list, each("250", "miocene")) == ["250 m"]
  })
}
