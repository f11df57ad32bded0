// A press acts only on the sample that the person chose, or is refused with a reason.
import tasks
import test_tabs { BrowserTab, css }
import server/scenarios { TestClient, becomes_true, kill, move_clock, start, wait }
import ../share/depths { Depth }
import ./helpers { Site, Stage, chosen_in, long_site, new_site, specialist, viewed }
import ./lab { Finding }
import ./main { play }
import ./orders
import ./samples
import ./second_looks
import ./wells { ShownWell }

with scenarios, test_tabs

const replaced = "isn't the one that you were looking at"

fn Site.count(self) -> Int { @shown().samples.size }

// ## Any press, after any changes

// Every press on a sample, with a stage at which it's allowed.
table Press   | stage: Stage | is_by_lab: Bool | is_on_two: Bool {
  order       | :stored      | false           | false
  follow      | :stored      | false           | false
  remove      | :stored      | false           | true
  move_stored | :stored      | false           | false
  move_result | :dated       | false           | false
  cancel      | :ordered     | false           | false
  start       | :ordered     | true            | false
  put_back    | :started     | true            | false
  report      | :ordered     | true            | false
  judge       | :dated       | true            | false
  ask         | :dated       | false           | true
  withdraw    | :asked_about | false           | false
}

// A press is on the first of these, or the first two. The third is at the same stage as they are,
// the fourth is in store, and the last isn't listed.
const spots: List<Depth> = [100, 110, 120, 130, 135]

type Spot = Int where 0 <= it <= 4
type Change = change_depth(from: Spot, to: Spot) | unlist(Spot) | list(Spot) | restart
type Changes = List<Change> where it.size <= 4

// Returns the depths that a sample has left, or that one has taken.
fn Site.make(self, change: Change) -> List<Depth> {
  match change {
    :change_depth(from, to) => {
      @change_depth(spots[from], spots[to]) catch _ { return [] }
      if from == to { [] } else { [spots[from], spots[to]] }
    }
    :unlist(at) => {
      @remove([spots[at]]) catch _ { return [] }
      [spots[at]]
    }
    :list(at) => if @member.send(Server.samples.add(@well, [spots[at]])) == 0 {
      []
    } else {
      [spots[at]]
    }
    :restart => {
      kill()
      start([])
      []
    }
  }
}

// Sends the press for what `seen` showed. Returns why it's refused, if it is.
fn Site.refusal_of(self, person: TestClient, press: Press, seen: ShownWell) -> Text? {
  (first, second, id) = (chosen_in(seen, spots[0]), chosen_in(seen, spots[1]), @well)
  ordered_at = seen.samples[0].ordered?.at
  reply = match press {
    :order => person.post_call(Server.orders.place(id, first))
    :follow => person.post_call(Server.orders.follow(id, first, :date_top))
    :remove => person.post_call(Server.samples.remove(id, [first, second]))
    :move_stored | :move_result => person.post_call(Server.samples.change_depth(id, first, 5))
    :cancel => person.post_call(Server.orders.cancel(id, first))
    :start => person.post_call(Server.lab.start(id, first))
    :put_back => person.post_call(Server.lab.put_back(id, first))
    :report => person.post_call(
      Server.lab.report(id, viewed(first, ordered_at: ordered_at), Finding { age: "Eocene" })
    )
    :judge => person.post_call(
      Server.lab.judge(id, viewed(first, reports: 1, ordered_at: ordered_at), :confirmed, "")
    )
    :ask => person.post_call(Server.second_looks.ask(id, [first, second], ""))
    :withdraw => person.post_call(Server.second_looks.withdraw(id, first))
  }

  if reply.status() == 200 { return none }
  expect reply.status() == 400
  reply.body
}

fn press_late(press: Press, earlier: [Change], meanwhile: [Change]) {
  play(() => {
    (site, sam) = (new_site(budget: 9), specialist("sam"))
    for change in earlier { _ = site.make(change) }
    _ = site.member.send(Server.samples.add(site.well, spots[..4]))
    for depth in spots[..3] { site.bring_to(sam, depth, press.stage) }

    seen = site.shown()
    chosen = spots[..if press.is_on_two { 2 } else { 1 }]
    var disturbed = List<Depth>()
    for change in meanwhile { disturbed += site.make(change) }
    before = site.shown()
    refusal = site.refusal_of(if press.is_by_lab { sam } else { site.member }, press, seen)
    if chosen.any(depth => disturbed.has(depth)) {
      expect refusal is some(why) and (why.contains(replaced) or why.contains("no longer listed"))
      expect site.shown() == before
    } else {
      expect refusal is none and site.shown() != before
    }
  })
}

test "a press is refused exactly when its sample has left its depth, or another has taken it" (
  press: Press,
  earlier: Changes,
  meanwhile: Changes,
) {
  set_time_limit(2m)
  press_late(press, earlier, meanwhile)
}

test "each press is refused after a swap, a return or a join, and not after other changes" {
  set_time_limit(2m)
  meanwhile: List<Change> = each(
    [:change_depth(0, 4), :change_depth(2, 0), :restart],
    [:change_depth(0, 4), :change_depth(4, 0)],
    [:change_depth(3, 0)],
    [:change_depth(2, 4), :unlist(3), :list(0), :change_depth(0, 0)],
  )
  press_late(Press.all[each(0..Press.all.size)], [], meanwhile)
}

// ## Through the page

test "an open dialog doesn't move a result that has taken its sample's depth" {
  play(() => {
    site = long_site(specialist("sam"), [("Pliocene", [100, 190]), ("Miocene", [400])])
    (bo, tab) = (site.as_teammate(), site.start_changing("200", "205"))
    bo.change_depth(200, 205)
    bo.change_depth(190, 200)
    expect becomes_true(15s, () => tab.screen().contains("Depth changed from 190 m to 200 m"))
    for _ in 0..2 {
      wait(1s)
      tab.click("Save")
      expect site.count() == 31 and site.ranges() == [(200, 400)] and site.next() == 300
      expect tab.has_text(css("dialog"), replaced)
    }

    tab.click("Cancel")
    tab.click("Change depth")
    tab.type("New depth in metres", "202")
    tab.click("Save")
    expect site.ranges() == [(202, 400)]
  })
}

test "an open dialog doesn't move a sample that has been listed at its depth since" {
  play(() => {
    site = long_site(specialist("sam"), [
      ("Pliocene", [100, 320]),
      ("Miocene", [250]),
      ("Eocene", [400]),
    ])
    (bo, tab) = (site.as_teammate(), site.start_changing("320", "230"))
    bo.change_depth(320, 230)
    _ = bo.member.send(Server.samples.add(site.well, [320]))
    wait(5s)
    tab.click("Save")
    expect site.count() == 31 and site.sample(320).status is :stored and site.next() == 320
    expect tab.has_text(css("dialog"), replaced)
  })
}

fn Site.tick_110_and_250(self) -> BrowserTab {
  tab = @member.open_tab("/wells/{@well}?tab=samples")
  for row in [2, 16] { tab.click(css("tbody tr:nth-child({row}) input")) }
  tab
}

test "an open question removes the samples that were ticked, or none" {
  play(() => {
    (changes, refusal): (List<(Depth, Depth)>, Str?) = each(
      ([(250, 255), (240, 250)], replaced),
      ([(250, 255)], "250 m is no longer listed."),
      ([(300, 305)], none),
    )
    site = long_site(specialist("sam"), [])
    (bo, tab) = (site.as_teammate(), site.tick_110_and_250())
    tab.click("Remove 2 samples")
    for (from, to) in changes { bo.change_depth(from, to) }
    wait(5s)
    tab.click("Remove")
    expect site.count() == if refusal is none { 29 } else { 31 }
    if refusal is some(why) { expect tab.has_text(css("body"), why) }
  })
}

test "a tick doesn't pass to another sample that takes its depth" {
  play(() => {
    site = long_site(specialist("sam"), [])
    (bo, tab) = (site.as_teammate(), site.tick_110_and_250())
    tab.set_network(:offline)
    bo.change_depth(250, 255)
    bo.change_depth(240, 250)
    tab.set_network(:ok)
    expect becomes_true(1m, () => tab.is_visible("255 m"))
    wait(1s)
    tab.click("Remove 1 sample")
    tab.click("Remove")
    expect site.count() == 30 and site.sample(250).status is :stored
  })
}

test "a late cancellation is refused, and both orders stand" {
  play(() => {
    (site, is_replaced) = (long_site(specialist("sam"), []), each(true, false))
    for depth in [Depth(150), 160] { site.order(depth) }
    (bo, slow) = (site.as_teammate(), site.member.open_tab("/wells/{site.well}/150"))
    slow.set_network(:late_request(2s))
    slow.click("Cancel the order for 150 m")
    bo.change_depth(150, 155)
    if is_replaced { bo.change_depth(160, 150) }
    wait(15s)
    expect site.used() == 2
    expect slow.has_text(css("body"), if is_replaced { replaced } else { "no longer listed" })
  })
}

test "two teammates who both cancel an order see no error, and get one examination back" {
  play(() => {
    site = long_site(specialist("sam"), [])
    for depth in [Depth(150), 160] { site.order(depth) }
    tabs = [copy site, site.as_teammate()].map(it => it.member.open_tab("/wells/{site.well}/150"))
    tabs[0].set_network(:late_request(2s))
    for tab in tabs { tab.click("Cancel the order for 150 m") }
    wait(15s)
    expect site.used() == 1
    expect tabs.all(tab => tab.is_visible("Order 150 m") and tab.count(css("#notices")) == 0)
  })
}

test "every other late press is refused too, though both samples would allow it" {
  play(() => {
    (stage, path, button): (Stage, Str, Str) = each(
      (:stored, "/150", "Order 150 m"),
      (:ordered, "queue", "Start on North-1 150 m"),
      (:started, "/150", "Put back in the queue"),
      (:dated, "/150", "Ask for a second look"),
      (:dated, "", "Ask for a second look at 100 m and 150 m"),
      (:asked_about, "/150", "Withdraw the request"),
    )
    sam = specialist("sam")
    site = long_site(sam, [("Pliocene", [100])])
    for depth in [Depth(150), 160] { site.bring_to(sam, depth, stage) }

    person = if stage is :ordered | :started { copy sam } else { copy site.member }
    slow = person.open_tab(if path == "queue" { "/queue" } else { "/wells/{site.well}{path}" })
    slow.set_network(:late_request(2s))
    slow.click(button)
    site.change_depth(150, 155)
    site.change_depth(160, 150)
    before = site.shown()
    wait(15s)
    expect site.shown() == before and slow.has_text(css("body"), replaced)
  })
}

test "a late order isn't placed on another sample that's suggested at the same depth" {
  play(() => {
    site = long_site(specialist("sam"), [("Pliocene", [100]), ("Miocene", [200])])
    slow = site.member.open_tab("/wells/{site.well}")
    slow.set_network(:late_request(2s))
    slow.click("Order this sample")
    site.change_depth(150, 155)
    site.change_depth(160, 150)
    wait(15s)
    expect site.next() == 150 and site.used() == 2 and slow.has_text(css("body"), replaced)
  })
}

test "a note that was begun for one sample isn't sent about another without a word" {
  play(() => {
    site = long_site(specialist("sam"), [("Miocene", [150, 160])])
    tab = site.member.open_tab("/wells/{site.well}/150")
    tab.type("Note for the lab (optional)", "Caved?")
    tab.set_network(:offline)
    site.change_depth(150, 155)
    site.change_depth(160, 150)
    tab.set_network(:ok)
    expect becomes_true(1m, () => tab.is_visible("Depth changed from 160 m to 150 m"))
    wait(1s)
    tab.click("Ask for a second look")
    expect site.shown().tally.second_looks == 0 and tab.has_text(css("form"), replaced)

    wait(1s)
    tab.click("Ask for a second look")
    expect site.sample(150).request?.note == "Caved?"
  })
}

// ## The lab's answers

test "a result that's sent as its depth is changed goes with the sample, or is refused" {
  play(() => {
    sam = specialist("sam")
    site = long_site(sam, [])
    site.order(200)
    changing = Server.samples.change_depth(site.well, site.at(200), 210)
    reporting = Server.lab.report(site.well, site.viewed(200), Finding { age: "Eocene" })
    simulate(only: [], () => {
      statuses = tasks.map_index(2, i => {
        if i == 0 {
          site.member.post_call(changing).status()
        } else {
          sam.post_call(reporting).status()
        }
      })

      expect statuses[0] == 200 and statuses[1] is 200 | 400 and site.used() == 1
      expect site.sample(210).reports.size == if statuses[1] == 200 { 1 } else { 0 }
    })
  })
}

fn Site.swap_200_and_210(self) {
  @change_depth(200, 999)
  @change_depth(210, 200)
  @change_depth(999, 210)
}

test "an answer that's on its way doesn't land on another sample that takes its depth" {
  play(() => {
    (choice, button, stage) = each(
      ("Eocene", "Send the result", Stage.ordered),
      ("Confirm it", "Send the confirmation", Stage.dated),
    )
    sam = specialist("sam")
    site = long_site(sam, [])
    for depth in [Depth(200), 210] { site.bring_to(sam, depth, stage) }
    slow = sam.open_tab("/wells/{site.well}/200")
    slow.click(choice)
    slow.set_network(:late_request(2s))
    slow.click(button)
    site.swap_200_and_210()
    before = site.shown()
    wait(15s)
    expect site.shown() == before and slow.has_text(css("body"), "isn't the one that you were")
  })
}

test "an age that's chosen for one sample isn't left ready to send for another" {
  play(() => {
    sam = specialist("sam")
    site = long_site(sam, [])
    for depth in [Depth(200), 210] { site.order(depth) }
    bench = sam.open_tab("/wells/{site.well}/200")
    bench.click("Eocene")
    bench.set_network(:offline)
    site.swap_200_and_210()
    bench.set_network(:ok)
    expect becomes_true(1m, () => bench.is_visible("Depth changed from 210 m to 200 m"))
    expect not bench.is_checked("Eocene")

    bench.click("Miocene")
    bench.click("Send the result")
    expect site.sample(200).age == 1 and site.sample(210).reports.is_empty()
  })
}

test "an answer doesn't land on another order from the same millisecond" {
  play(() => {
    sam = specialist("sam")
    site = long_site(sam, [])
    (bo, began) = (site.as_teammate(), Clock.now())
    site.order(200)
    move_clock(began - Clock.now())
    bo.order(210)
    expect site.sample(200).ordered?.at == site.sample(210).ordered?.at

    slow = sam.open_tab("/wells/{site.well}/200")
    slow.click("Eocene")
    slow.set_network(:late_request(2s))
    slow.click("Send the result")
    site.swap_200_and_210()
    wait(15s)
    expect sam.send(Server.lab.queue()).size == 2 and slow.has_text(css("body"), replaced)
    expect not slow.is_checked("Eocene")
  })
}

test "an answer is refused if its order has been canceled and placed again" {
  play(() => {
    sam = specialist("sam")
    site = long_site(sam, [])
    site.order(150)
    slow = sam.open_tab("/wells/{site.well}/150")
    slow.click("Eocene")
    slow.set_network(:late_request(2s))
    slow.click("Send the result")
    site.member.send(Server.orders.cancel(site.well, site.at(150)))
    wait(1s)
    site.order(150)

    wait(15s)
    expect slow.has_text(css("body"), "The order at this depth {replaced}. Read its history first.")
    expect not slow.is_checked("Eocene")
    expect site.sample(150).status is :ordered and site.used() == 1
  })
}
