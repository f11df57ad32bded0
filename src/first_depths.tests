// The lab is told whenever a second look's sample isn't at the depth where it was first examined.
import test_tabs { css }
import server/scenarios { TestClient, kill, move_clock, start }
import ../share/depths { Depth }
import ./helpers { Site, long_site, new_site, specialist }
import ./main { play }

with scenarios, test_tabs

// Returns what the queue's row and the specialist's form each say of where it was first examined.
fn Site.warnings(self, sam: TestClient, depth: Str) -> List<Text> {
  tab = sam.open_tab("/queue")
  in_row = tab.texts(css("tbody .first-examined"))
  tab.click("Report on North-1 {depth} m")
  in_form = tab.texts(css("form .first-examined"))
  tab.close()
  in_row + in_form
}

test "the lab is told where a sample was first examined, however often its depth is changed" {
  play(() => {
    sam = specialist("sam")
    site = long_site(sam, [("Pliocene", [100]), ("Miocene", [400])])
    site.set_budget(2)
    told: List<Text> = ["First examined as 400 m", "First examined as 400 m"]

    site.change_depth(400, 250)
    _ = site.ask([250])
    expect site.warnings(sam, "250") == told and site.used() == 2

    site.correct(sam, 250, "Pliocene")
    site.change_depth(250, 320)
    _ = site.ask([320])
    expect site.warnings(sam, "320") == told and site.used() == 2

    site.change_depth(320, 400)
    expect site.warnings(sam, "400").is_empty() and site.used() == 2
  })
}

test "a depth that was changed before the first result needs no warning" {
  play(() => {
    sam = specialist("sam")
    site = long_site(sam, [])
    site.order(150)
    site.change_depth(150, 155)
    site.correct(sam, 155, "Miocene")
    _ = site.ask([155])
    expect site.warnings(sam, "155").is_empty()
  })
}

// Two of these are in store, and the last isn't listed.
const spots: List<Depth> = [100, 110, 120, 125]

type Spot = Int where 0 <= it <= 3
type Event = move_to(Spot) | report(has_age: Bool) | ask | confirm | put_clock_back | restart
type Events = List<Event> where it.size <= 6

// One sample is ordered, goes through these events, and then has a second look asked for.
fn expect_true_warning(events: [Event]) {
  play(() => {
    (site, sam) = (new_site(budget: 1), specialist("sam"))
    site.order(spots[0])
    var depth = spots[0], first_examined: Depth? = none
    for event in events + [Event.report(true), Event.ask] {
      match event {
        :move_to(at) => {
          site.change_depth(depth, spots[at])
          depth = spots[at]
        }
        :report(has_age) => {
          site.correct(sam, depth, if has_age { "Eocene" } else { none })
          first_examined = first_examined else depth
        }
        :ask => if site.sample(depth).can_be_asked_about { _ = site.ask([depth]) }
        :confirm => if site.sample(depth).age is not none { site.judge(sam, depth, :confirmed) }
        :put_clock_back => move_clock(-1m)
        :restart => {
          kill()
          start([])
        }
      }
    }

    first = first_examined else never
    expect site.warnings(sam, depths.number(depth)) == List.filled(
      if first == depth { 0 } else { 2 },
      "First examined as {depths.number(first)} m",
    )
  })
}

test "the lab is warned exactly when the sample isn't where it got its first result" (
  before_result: Events,
  after_result: Events,
) {
  set_time_limit(2m)
  expect_true_warning(before_result + [Event.report(true)] + after_result)
}

test "the warning counts a first result with no age, and doesn't go by the clock" {
  events: List<Event> = each(
    [:report(false), :move_to(1), :restart],
    [:report(true), :put_clock_back, :move_to(1)],
    [:move_to(1), :put_clock_back, :report(true)],
  )
  expect_true_warning(events)
}
