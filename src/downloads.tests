import server/scenarios { anonymous }
import ./helpers { long_site, site_on_hold, site_with_results }
import ./main { play }
import ./teams { new_team }
import ./wells { member_of, specialist }

with scenarios

data BoundaryRow { above: Text, below: Text, top: Int, base: Int }

BoundaryRow is csv.Csv {
  above as "Age above", below as "Age below", top as "Top (m)", base as "Base (m)"
}

data SampleRow { depth: Int, status: Text, age: Text }
SampleRow is csv.Csv { depth as "Depth (m)", status as "Status", age as "Age" }

test "a team downloads its ranges, and its samples with any conflict marked" {
  play(() => {
    site = site_with_results()
    expect csv.decode<BoundaryRow>(site.ann.get("/sheets/{site.well}/boundaries.csv").body, ',')
      == [
        BoundaryRow { above: "Pliocene", below: "Miocene", top: 100, base: 130 },
        BoundaryRow { above: "Miocene", below: "Eocene", top: 130, base: 200 },
      ]

    rows = csv.decode<SampleRow>(site.ann.get("/sheets/{site.well}/samples.csv").body, ',')
    expect rows.size == 11
      and rows[6] == SampleRow { depth: 160, status: "Conflict", age: "Pliocene" }
  })
}

data DoubtRow { top: Int, base: Int, conflicts: Int }

DoubtRow is csv.Csv {
  top as "Top (m)", base as "Base (m)", conflicts as "Conflicts"
}

fn doubts_in(sheet: Str) -> List<(Int, Int, Int)> {
  csv.decode<DoubtRow>(sheet, ',').map(row => (row.top, row.base, row.conflicts))
}

test "the last column counts the conflicts that put each range in doubt" {
  play(() => {
    sam = specialist("sam")
    site = site_on_hold(sam)
    path: Text = "/sheets/{site.well}/boundaries.csv"
    expect site.ann.get(path).body.lines()[0].ends_with("Top (m),Base (m),Conflicts")
    expect doubts_in(site.ann.get(path).body) == [(190, 200, 0), (240, 250, 2), (250, 400, 2)]

    site.correct(sam, 330, none)
    expect doubts_in(site.ann.get(path).body) == [(190, 200, 0), (240, 250, 1), (250, 400, 1)]
  })
}

test "a conflict with a range's top and another with its base both count" {
  play(() => {
    site = long_site(specialist("sam"), [
      ("Miocene", [100, 400]),
      ("Pliocene", [150]),
      ("Oligocene", [250]),
    ])
    expect doubts_in(site.ann.get("/sheets/{site.well}/boundaries.csv").body) == [(100, 250, 2)]
  })
}

test "nobody else downloads them" {
  play(() => {
    (site, tom) = (site_with_results(), member_of(new_team("Tern", 5), "tom"))
    for path in ["/sheets/{site.well}/boundaries.csv", "/sheets/{site.well}/samples.csv"] {
      expect tom.get(path).status() == 404 and anonymous().get(path).status() == 401
    }
  })
}
