// Two conflicts put a range, or the well's bottom, on hold. The answers were worked out by hand.
import test_tabs
import server/scenarios
import ../share/depths { Depth }
import ./helpers { Site, long_site }
import ./main { play }
import ./wells { specialist }

with scenarios, test_tabs

fn next_in(site: Site) -> Depth? {
  site.ann.send(Server.wells.one(site.well)).survey.next?.depth
}

test "a top result that's too old doesn't use up the budget" {
  play(() => {
    sam = specialist("sam")
    site = long_site(sam, [("Oligocene", [100])])
    while next_in(site) is some(depth) { site.examine(sam, depth, "Miocene") }
    expect site.used() == 3
  })
}

test "a result that's too old doesn't have the team order all of the range below it" {
  play(() => {
    sam = specialist("sam")
    site = long_site(sam, [("Miocene", [100, 240]), ("Oligocene", [250]), ("Eocene", [400])])
    while next_in(site) is some(depth) { site.examine(sam, depth, "Miocene") }
    expect site.used() == 4 + 2
  })
}
