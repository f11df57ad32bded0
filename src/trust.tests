// When a range is "In doubt" or "Confirmed". The answers were worked out by hand.
import test_tabs { css }
import server/scenarios
import ./helpers { long_site, site_on_hold, specialist }
import ./main { play }

with scenarios, test_tabs

test "a range that two results contradict is in doubt, and isn't called pinned" {
  play(() => {
    site = site_on_hold(specialist("sam"))
    expect site.trust_shown() == ["", "In doubt: 2 conflicts", "In doubt: 2 conflicts"]
    expect site.member.open_tab("/wells/{site.well}").texts(css(".advice p"))[..2] == [
      "Pinned. There's no stored sample left inside this range.",
      "There's no stored sample left inside this range.",
    ]
  })
}

test "a range is confirmed only while both its ends are, and nothing contradicts them" {
  play(() => {
    sam = specialist("sam")
    site = long_site(sam, [("Pliocene", [100, 190]), ("Miocene", [200, 400])])
    site.judge(sam, 190, :confirmed, "")
    expect site.trust_shown() == [""] and site.sheet("boundaries")[0].ends_with(",190,200,0,1")
    site.judge(sam, 200, :confirmed)
    expect site.trust_shown() == ["Confirmed"]

    site.examine(sam, 300, "Pliocene")
    expect site.trust_shown() == ["In doubt: 1 conflict"]
    expect site.sheet("boundaries") == ["North-1,Pliocene,Miocene,190,200,1,2"]
    tab = site.member.open_tab("/wells/{site.well}")
    expect site.next() is none and not tab.screen().lower_ascii().contains("pinned")
    expect tab.has_text(css(".next"), "a conflict puts at least one in doubt")

    site.judge(sam, 300, :caved)
    tab.reload()
    expect site.trust_shown() == ["Confirmed"]
      and tab.has_text(css(".next"), "Every boundary is pinned")
  })
}
