import calls { Edit }
import tasks
import test_tabs { css }
import server/scenarios { becomes_true, kill, start, wait }
import ./account { signed_in }
import ./helpers { member_of, new_site, new_team, new_well, original, specialist }
import ./main { play }
import ./teams { Terms }
import ./samples

with scenarios

test "a member orders until the budget is used up, and a canceled order frees it" with test_tabs {
  play(() => {
    site = new_site(budget: 2)
    tab = site.member.open_tab("/wells/{site.well}?tab=samples")
    tab.click("Order 100 m")
    expect tab.texts(css(".funds p")) == ["1 of 2 examinations left"]
    tab.click("Order 120 m")
    expect tab.texts(css("td.state"))[..3] == ["Ordered", "In store", "Ordered"]
    expect tab.is_disabled("Order 110 m")
    expect site.order(110) fails e and e.message.contains("no examinations left")

    tab.click("Cancel the order for 100 m")
    tab.click("Order 110 m")
    expect tab.texts(css("td.state"))[..3] == ["In store", "Ordered", "Ordered"]
    expect tab.texts(css(".funds p")) == ["0 of 2 examinations left"]
  })
}

test "five teammates order at once from two wells, and only the budget's three succeed" {
  play(() => {
    site = new_site(budget: 3)
    second = new_well(site.member, "North-2")
    _ = site.member.send(Server.samples.add(second, [100, 110]))
    orders = [
      Server.orders.place(site.well, site.at(100)),
      Server.orders.place(second, original(100)),
      Server.orders.place(site.well, site.at(110)),
      Server.orders.place(second, original(110)),
      Server.orders.place(site.well, site.at(120)),
    ]
    mates = ["bo", "cy", "di", "ed", "flo"].map(name => member_of(site.team, name))
    simulate(only: [], () => {
      statuses = tasks.map_index(mates.size, i => mates[i].post_call(orders[i]).status())
      expect statuses.sorted() == [200, 200, 200, 400, 400] and site.used() == 3
    })
  })
}

test "a teammate whose order is overtaken is told, and the sample is paid for once" with test_tabs {
  play(() => {
    site = new_site(budget: 5)
    slow = member_of(site.team, "bo").open_tab("/wells/{site.well}?tab=samples")
    slow.set_network(:late_request(2s))
    slow.click("Order 150 m")
    site.order(150)
    told = "ann has already ordered that sample, so you weren't charged again."
    expect becomes_true(10s, () => slow.is_visible(told)) and site.used() == 1
  })
}

test "an order is placed once, whatever the network does" with test_tabs {
  play(() => {
    site = new_site(budget: 5)
    tab = site.member.open_tab("/wells/{site.well}?tab=samples")
    tab.set_network(each(:lost_request(1), :lost_reply(1), :repeat(5s)))
    tab.click("Order 150 m")
    wait(45s)
    expect site.used() == 1 and not tab.has_text(css("body"), "already ordered")
  })
}

test "the last examination is spent once, even if the server crashes or its disk fails" {
  play(() => {
    site = new_site(budget: 1)
    same_call = site.member.with_header("idempotency-key", "last-order")
    ordering = Server.orders.place(site.well, site.at(150))
    _ = simulate(() => same_call.post_call(ordering))
    same_call.send(ordering)
    kill()
    start([])
    expect site.used() == 1
    expect site.order(160) fails e and e.message.contains("no examinations left")
  })
}

test "neither another team nor the lab can place or cancel a team's order" {
  play(() => {
    (site, tom, sam) =
      (new_site(budget: 5), member_of(new_team("Tern", 5), "tom"), specialist("sam"))
    site.order(100)
    for call in [
      Server.orders.place(site.well, site.at(150)),
      site.following(site.suggestion()),
      Server.orders.cancel(site.well, site.at(100)),
    ] {
      expect tom.send(call) fails e and e.kind is :not_found
      expect sam.send(call) fails e and e.kind is :forbidden
    }

    expect site.used() == 1
  })
}

test "only a listed sample is ordered, and one that's ordered stays listed" {
  play(() => {
    site = new_site(budget: 5)
    expect site.order(105) fails e
      and e.message
        == "105 m is no longer listed. The team has removed that sample, or changed its depth."
    site.order(110)
    expect site.member.send(Server.samples.remove(site.well, [site.at(100), site.at(110)])) fails e
      and e.message == "110 m has been ordered, so it can't be removed."
    expect site.shown().samples.size == 11
  })
}

test "the manager changes a budget, but not to less than has been ordered" with test_tabs {
  play(() => {
    site = new_site(budget: 3)
    tab = signed_in("admin").open_tab("/teams")
    tab.click("Edit Skua")
    tab.type("Budget", "1")
    for depth in [100, 110] { site.order(Depth.units(depth * 100)) }
    tab.click("Save")
    expect tab.is_visible("The team has already ordered 2, so its budget can't be less.")
    tab.type("Budget", "7")
    tab.click("Save")
    expect tab.texts(css(".funds p")) == ["5 of 7 examinations left"]

    raising = Edit.of(Terms { name: "Skua", budget: 7 }, Terms { name: "Skua", budget: 70 })
    for outsider in [copy site.member, specialist("sam")] {
      expect outsider.send(Server.teams.update(site.team, raising)) fails e and e.kind is :forbidden
    }
  })
}

test "a suggestion isn't ordered once a result has changed its range, or with no budget left" {
  play(() => {
    (site, sam) = (new_site(budget: 4), specialist("sam"))
    site.examine(sam, 100, "Pliocene")
    site.examine(sam, 200, "Miocene")
    stale = site.suggestion()
    site.examine(sam, 120, "Miocene")
    expect stale.depth == 150 and site.suggestion().depth == 110
    expect site.member.send(site.following(stale)) fails e
      and e.message.contains("nothing was ordered")

    site.order(190)
    expect site.member.send(site.following(site.suggestion())) fails e
      and e.message.contains("no examinations left")
  })
}
