import tasks
import test_tabs { css }
import server/scenarios { becomes_true, wait }
import ./helpers { long_site, member_of, new_site, new_team, new_well, original, specialist }
import ./main { play }
import ./orders
import ./people { invited }
import ./samples

with scenarios

test "the queue has the orders that are waiting, the oldest first" {
  play(() => {
    (site, sam) = (new_site(budget: 5), specialist("sam"))
    for depth in [150, 100, 120, 110] {
      site.order(Depth.units(depth * 100))
      wait(1m)
    }

    site.member.send(Server.orders.cancel(site.well, site.at(120)))
    sam.send(Server.lab.start(site.well, site.at(110)))
    site.examine(sam, 200, "Eocene")
    expect sam.send(Server.lab.queue()).map(it => (it.chosen.depth, it.started?.name else ""))
      == [(150, ""), (100, ""), (110, "sam")]
  })
}

test "a team can't see the queue, or do the lab's work on its own sample" {
  play(() => {
    site = new_site(budget: 5)
    site.order(100)
    expect site.member.send(Server.lab.queue()) fails e and e.kind is :forbidden
    for call in [
      Server.lab.start(site.well, site.at(100)),
      Server.lab.put_back(site.well, site.at(100)),
      Server.lab.report(site.well, site.viewed(100), Finding { age: "Eocene" }),
    ] {
      expect site.member.send(call) fails e and e.message == "Only the lab examines samples."
    }
  })
}

test "an order can't be canceled once it's started, unless the lab puts it back" {
  play(() => {
    (site, sam, sue) = (new_site(budget: 5), specialist("sam"), specialist("sue"))
    site.order(100)
    sam.send(Server.lab.start(site.well, site.at(100)))
    expect sue.send(Server.lab.start(site.well, site.at(100))) fails e
      and e.message == "sam has already started on that sample."

    cancel = Server.orders.cancel(site.well, site.at(100))
    expect site.member.send(cancel) fails e and e.message.contains("has started")
    sue.send(Server.lab.put_back(site.well, site.at(100)))
    site.member.send(cancel)
    expect site.used() == 0
  })
}

test "a result is never free, even if the order is canceled as it's reported" {
  play(() => {
    (site, sam) = (new_site(budget: 5), specialist("sam"))
    site.order(100)
    racing = [
      (copy site.member, Server.orders.cancel(site.well, site.at(100))),
      (copy sam, Server.lab.report(site.well, site.viewed(100), Finding { age: "Eocene" })),
    ]
    simulate(only: [], () => {
      statuses = tasks.map_index(2, i => racing[i].0.post_call(racing[i].1).status())
      expect statuses.sorted() == [200, 400]
      expect site.used() == site.sample(100).reports.size
    })
  })
}

test "a result needs an order, and an age from the well's list" {
  play(() => {
    (site, sam) = (new_site(budget: 5), specialist("sam"))
    reporting = Server.lab.report(site.well, site.viewed(100), Finding { age: "Jurassic" })
    expect sam.send(reporting) fails e and e.message.contains("There's no order")
    site.order(100)
    expect sam.send(reporting) fails e and e.message == "Jurassic isn't one of this well's ages."
  })
}

test "a correction needs a reason, keeps the first result, and costs the team nothing" {
  play(() => {
    (site, sam, sue) = (new_site(budget: 1), specialist("sam"), specialist("sue"))
    site.examine(sam, 100, "Eocene")
    second_look = Finding { age: "Miocene", note: "The Eocene forms are reworked." }
    expect sue.send(Server.lab.report(site.well, site.viewed(100), second_look)) fails e
      and e.message.contains("Read their result first")
    expect sue.send(Server.lab.report(site.well, site.viewed(100, reports: 1), Finding {
      age: none,
    })) fails e and e.field == "note"

    expect sue.send(Server.lab.put_back(site.well, site.at(100))) fails e and e.kind is :invalid

    sue.send(Server.lab.report(site.well, site.viewed(100, reports: 1), second_look))
    expect site.sample(100).age == 1 and site.used() == 1
    expect site.sample(100).reports.map(it => it.signed.name) == ["sam", "sue"]
  })
}

test "the younger, deeper result is the conflict, whichever came first" {
  play(() => {
    (site, sam) = (new_site(budget: 5), specialist("sam"))
    results: List<(Depth, Name)> = [(120, "Eocene"), (160, "Miocene")]
    for (depth, age) in each(results, results.reversed()) { site.examine(sam, depth, age) }
    site.examine(sam, 180, none)
    expect site.sample(120).status is :dated and site.sample(180).status is :no_age
    expect site.sample(160).status is :conflict and site.sample(160).older_above?.depth == 120
  })
}

// ## Through the page

test "a specialist takes a sample from the queue and reports it, and the team sees that"
    with test_tabs {
  play(() => {
    site = new_site(budget: 5)
    site.order(150)
    (team, bench) =
      (site.member.open_tab("/wells/{site.well}/150"), specialist("sam").open_tab("/queue"))
    expect bench.is_visible("1 sample is waiting for a result.")
    bench.click("Start on North-1 150 m")
    expect becomes_true(15s, () => team.is_visible("Being examined"))
    expect not team.is_visible("Cancel the order for 150 m") and team.count(css("form")) == 0

    bench.click("Report on North-1 150 m")
    bench.click("Send the result")
    expect bench.is_visible("Choose an age first.")
    bench.click("Oligocene")
    bench.type("Note for the team", "Common S. ciperoensis.")
    bench.click("Send the result")
    expect bench.is_visible("0 samples are waiting for a result.")

    expect becomes_true(15s, () => team.is_visible("Common S. ciperoensis."))
    expect team.texts(css(".what")) == ["Ordered", "Started", "Reported as Oligocene"]
  })
}

test "a specialist is warned of a conflict either way, and a correction clears one" with test_tabs {
  play(() => {
    (site, sam) = (new_site(budget: 5), specialist("sam"))
    site.examine(sam, 120, "Miocene")
    site.examine(sam, 180, "Oligocene")
    site.examine(sam, 150, "Pliocene")
    bench = sam.open_tab("/wells/{site.well}/150")
    expect bench.has_text(css(".alert"), "150 m is Pliocene, but lies below Miocene at 120 m.")

    bench.click("Pliocene")
    expect bench.has_text(css("form .alert"), "younger than the Miocene at 120 m")
    bench.click("Eocene")
    expect bench.has_text(css("form .alert"), "older than what was found at 180 m,")
    bench.click("Miocene")
    bench.type("Why it has changed", "The Pliocene forms had caved.")
    bench.click("Send the correction")
    expect bench.count(css(".alert")) == 0
    expect bench.texts(css(".what")) == ["Ordered", "Reported as Pliocene", "Corrected to Miocene"]
  })
}

test "a result doesn't replace one that a colleague has just sent" with test_tabs {
  play(() => {
    (site, sam) = (new_site(budget: 5), specialist("sam"))
    site.order(150)
    slow = specialist("sue").open_tab("/wells/{site.well}/150")
    slow.click("Miocene")
    slow.type("Note for the team", "Sparse.")
    slow.set_network(:late_request(2s))
    slow.click("Send the result")
    sam.send(Server.lab.report(site.well, site.viewed(150), Finding { age: "Eocene" }))
    expect becomes_true(15s, () => slow.has_text(css("body"), "Read their result first."))
    expect site.sample(150).reports.map(report => report.age) == ["Eocene"]
  })
}

test "the queue and the well's table show where each sample has got to" with test_tabs {
  play(() => {
    (site, sam) = (new_site(budget: 5), specialist("sam"))
    site.examine(sam, 100, "Eocene")
    corrected = Finding { age: "Miocene", note: "Reworked." }
    sam.send(Server.lab.report(site.well, site.viewed(100, reports: 1), corrected))
    site.order(120)
    wait(5m)
    site.order(110)
    sam.send(Server.lab.start(site.well, site.at(110)))

    bench = sam.open_tab("/queue")
    cells = bench.texts(css("tbody td"))
    expect cells[..6] == ["North-1", "120 m", "Skua", "5 minutes ago", "", ""]
    expect cells[7..13] == ["North-1", "110 m", "Skua", "now", "sam", ""]

    bench.visit("/wells/{site.well}?tab=samples")
    expect bench.texts(css(".summary")) == ["Skua · 11 samples · 1 examined · 2 at the lab"]
    expect bench.texts(css("td.state"))[..4] == ["Dated", "Being examined", "Ordered", "In store"]
    expect bench.texts(css("td .age-chip")) == ["Miocene"] and bench.is_visible("Reworked.")
    expect bench.count(css("tbody button, tbody input")) == 0
  })
}

test "the history keeps an age that has left the well's list, without its color" with test_tabs {
  play(() => {
    sam = specialist("sam")
    site = long_site(sam, [("Eocene", [100])])
    site.correct(sam, 100, "Miocene")
    site.set_ages(sam, ["Pliocene", "Miocene", "Oligocene"])
    tab = site.member.open_tab("/wells/{site.well}/100")
    expect tab.texts(css(".what")) == ["Ordered", "Reported as Eocene", "Corrected to Miocene"]
    expect tab.texts(css(".history .age-chip")) == ["Miocene"]
  })
}

test "a specialist who is on a team has the rights of both, but can't act for another team"
    with test_tabs {
  play(() => {
    site = long_site(specialist("sam"), [])
    (cy, _) = invited("cy", :staff, site.team)
    tab = cy.open_tab("/")
    presses: List<List<Str>> = [
      ["Order 150 m"],
      ["Miocene", "Send the result"],
      ["Ask for a second look"],
      ["Confirm it", "Send the confirmation"],
    ]
    for labels in presses {
      tab.visit("/wells/{site.well}/150")  // An answer leads back to the queue.
      for label in labels { tab.click(label) }
    }

    tab.visit("/wells/{site.well}/150")
    expect tab.texts(css("hgroup p")) == ["Dated Confirmed"] and site.used() == 1

    tom = member_of(new_team("Tern", 5), "tom")
    other = new_well(tom, "East-2")
    _ = tom.send(Server.samples.add(other, [150]))
    tab.visit("/wells/{other}/150")
    expect tab.texts(css("hgroup p")) == ["In store"]
    expect not tab.is_visible("Order 150 m") and not tab.is_visible("Change depth")
    expect cy.send(Server.orders.place(other, original(150))) fails e
      and e.message == "Only the well's team can spend its budget."
  })
}
