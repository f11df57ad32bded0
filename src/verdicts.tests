// A specialist confirms a result, or sets it aside. The answers were worked out by hand.
import calls { Edit }
import test_tabs { css }
import server/scenarios { becomes_true }
import ../share/depths { Depth }
import ../share/shown_samples { Verdict }
import ./helpers { long_site, new_site, site_on_hold, specialist }
import ./lab
import ./main { play }
import ./wells { Details }

with scenarios

test "setting the top result aside ends the bottom's hold, and the sample below it comes next" {
  play(() => {
    sam = specialist("sam")
    site = long_site(sam, [("Oligocene", [100]), ("Miocene", [390, 400])])
    site.correct(sam, 400, "Miocene")
    expect site.shown().survey.bottom_hold is not none and not site.sample(400).is_confirmed

    (verdict, title) = each((Verdict.caved, "Caved"), (Verdict.reworked, "Reworked"))
    site.judge(sam, 100, verdict, "Out of place.")
    expect not site.shown().is_on_hold and site.shown().tally.conflicts == 0
    expect site.ranges().is_empty() and site.next() == 110 and site.used() == 3
    expect site.sheet("samples")[0] == "North-1,100,{title},,Out of place."
    expect site.sample(100).reports.map(it => it.age) == [some("Oligocene"), none]

    site.correct(sam, 100, "Oligocene")
    expect site.sample(100).status is :dated and site.shown().is_on_hold
  })
}

test "confirming ends no conflict or hold, and a correction to the same age ends the confirmation" {
  play(() => {
    sam = specialist("sam")
    site = site_on_hold(sam)
    for depth in [250, 320, 330] { site.judge(sam, Depth.units(depth * 100), :confirmed, "") }
    expect site.sample(320).is_confirmed and site.sample(320).status is :conflict
    expect site.shown().is_on_hold and site.ranges() == [(190, 200), (240, 250), (250, 400)]

    site.correct(sam, 320, "Miocene")
    expect not site.sample(320).is_confirmed and site.sample(330).is_confirmed
  })
}

test "a confirmation's note takes the place of the result's, unless it's blank" {
  play(() => {
    (site, sam) = (new_site(budget: 1), specialist("sam"))
    site.examine(sam, 100, "Eocene")
    site.judge(sam, 100, :confirmed, "Well preserved.")
    site.judge(sam, 100, :confirmed, " ")
    expect site.sheet("samples")[0] == "North-1,100,Dated,Eocene,Well preserved."
  })
}

test "only the lab gives a verdict, on a result that has an age, and says why it's set aside" {
  play(() => {
    (site, sam) = (new_site(budget: 5), specialist("sam"))
    site.examine(sam, 100, "Pliocene")
    site.examine(sam, 110, none)
    site.examine(sam, 120, "Miocene")
    site.judge(sam, 120, :caved)
    site.order(130)
    before = site.shown()

    for verdict in Verdict.all {
      expect site.judge(site.member, 100, verdict) fails e and e.kind is :forbidden
      for depth in [110, 120, 130, 140] {
        expect site.judge(sam, Depth.units(depth * 100), verdict) fails e and e.kind is :invalid
      }

      expect sam.send(Server.lab.judge(site.well, site.viewed(100), verdict, "Late.")) fails e
        and e.message.contains("Read their result first")
      if verdict is not :confirmed {
        expect site.judge(sam, 100, verdict, " ") fails e and e.field == "note"
      }
    }

    expect site.shown() == before
  })
}

test "an age can leave the well's list once its result is set aside, but not once it's confirmed" {
  play(() => {
    (site, sam) = (new_site(budget: 1), specialist("sam"))
    site.examine(sam, 100, "Eocene")
    details = site.shown().details
    shorter = Details { ..details, ages: ["Pliocene", "Miocene"] }
    dropping = Server.wells.update(site.well, Edit.of(details, shorter))
    site.judge(sam, 100, :confirmed)
    expect sam.send(dropping) fails e and e.message.contains("Eocene has to stay on the list")
    site.judge(sam, 100, :reworked)
    expect sam.send(dropping) == shorter and site.sample(100).reports[0].age == "Eocene"
  })
}

// ## Through the page

test "a specialist confirms a result, sets it aside and brings it back, and the history has it all"
    with test_tabs {
  play(() => {
    (site, sam) = (new_site(budget: 1), specialist("sam"))
    site.examine(sam, 100, "Miocene")
    site.correct(sam, 100, "Eocene")
    (bench, list) = (
      sam.open_tab("/wells/{site.well}/100"),
      site.member.open_tab("/wells/{site.well}?tab=samples"),
    )
    bench.click("Send the answer")
    expect bench.is_visible("Choose an answer first.")
    bench.click("Confirm it")
    bench.click("Send the confirmation")
    expect bench.texts(css("hgroup p")) == ["Dated Confirmed"]
    expect becomes_true(15s, () => list.texts(css("td.state"))[0] == "Dated Confirmed")
    expect list.is_visible("Looked again.")

    bench.click("Set it aside as caved")
    bench.click("Set the result aside")
    expect bench.is_visible("Tell the team why the result is set aside.")
    bench.type("Why it's set aside", "Fell from above.")
    bench.click("Set the result aside")
    expect not bench.is_visible("Confirm it")
    expect becomes_true(15s, () => list.texts(css("td.state"))[0] == "Caved")
    expect list.count(css("td .age-chip")) == 0 and list.is_visible("Fell from above.")

    bench.click("Eocene")
    bench.type("Why it has changed", "In place after all.")
    bench.click("Send the correction")
    expect bench.texts(css("hgroup p")) == ["Dated"]
    expect bench.texts(css(".what")) == [
      "Ordered", "Reported as Miocene", "Corrected to Eocene", "Confirmed as Eocene",
      "Set aside as caved", "Corrected to Eocene",
    ]
  })
}

test "a confirmation doesn't follow a correction that the specialist may not have noticed"
    with test_tabs {
  play(() => {
    (site, sam) = (new_site(budget: 1), specialist("sam"))
    site.examine(sam, 100, "Miocene")
    slow = specialist("sue").open_tab("/wells/{site.well}/100")
    slow.click("Confirm it")
    site.correct(sam, 100, "Eocene")
    expect becomes_true(15s, () => slow.is_visible("The result is Eocene"))
    slow.click("Send the confirmation")
    expect not site.sample(100).is_confirmed and site.sample(100).reports.size == 2
  })
}
