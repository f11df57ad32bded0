// The lab is told whenever a second look's sample isn't at the depth where it was first examined.
import calls { Edit }
import test_tabs { css }
import server/scenarios { TestClient }
import ./account { signed_in }
import ./helpers { Site, long_site }
import ./main { play }
import ./teams { Terms }
import ./wells { specialist }

with scenarios, test_tabs

// Returns what the queue's row and the specialist's form each say of where it was first examined.
fn Site.warnings(self, sam: TestClient, depth: Str) -> List<Text> {
  tab = sam.open_tab("/queue")
  in_row = tab.texts(css("tbody .first-examined"))
  tab.click("Report on North-1 {depth} m")
  in_form = tab.texts(css("form .first-examined"))
  tab.close()
  in_row + in_form
}

test "the lab is told where a sample was first examined, however often its depth is changed" {
  play(() => {
    sam = specialist("sam")
    site = long_site(sam, [("Pliocene", [100]), ("Miocene", [400])])
    lowering = Edit.of(Terms { name: "Skua", budget: 31 }, Terms { name: "Skua", budget: 2 })
    _ = signed_in("admin").send(Server.teams.update(site.team, lowering))
    told: List<Text> = ["First examined as 400 m", "First examined as 400 m"]

    site.change_depth(400, 250)
    _ = site.ask([250])
    expect site.warnings(sam, "250") == told and site.used() == 2

    site.correct(sam, 250, "Pliocene")
    site.change_depth(250, 320)
    _ = site.ask([320])
    expect site.warnings(sam, "320") == told and site.used() == 2

    site.change_depth(320, 400)
    expect site.warnings(sam, "400").is_empty() and site.used() == 2
  })
}

test "a depth that was changed before the first result needs no warning" {
  play(() => {
    sam = specialist("sam")
    site = long_site(sam, [])
    site.order(150)
    site.change_depth(150, 155)
    site.correct(sam, 155, "Miocene")
    _ = site.ask([155])
    expect site.warnings(sam, "155").is_empty()
  })
}
