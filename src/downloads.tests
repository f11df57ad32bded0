import server/scenarios { anonymous }
import ./helpers { site_with_results }
import ./main { play }
import ./teams { new_team }
import ./wells { member_of }

with scenarios

data BoundaryRow { above: Text, below: Text, top: Int, base: Int }

BoundaryRow is csv.Csv {
  above as "Age above", below as "Age below", top as "Top (m)", base as "Base (m)"
}

data SampleRow { depth: Int, status: Text, age: Text }
SampleRow is csv.Csv { depth as "Depth (m)", status as "Status", age as "Age" }

test "a team downloads its ranges, and its samples with any conflict marked" {
  play(() => {
    site = site_with_results()
    expect csv.decode<BoundaryRow>(site.ann.get("/sheets/{site.well}/boundaries.csv").body, ',')
      == [
        BoundaryRow { above: "Pliocene", below: "Miocene", top: 100, base: 130 },
        BoundaryRow { above: "Miocene", below: "Eocene", top: 130, base: 200 },
      ]

    rows = csv.decode<SampleRow>(site.ann.get("/sheets/{site.well}/samples.csv").body, ',')
    expect rows.size == 11
      and rows[6] == SampleRow { depth: 160, status: "Conflict", age: "Pliocene" }
  })
}

test "nobody else downloads them" {
  play(() => {
    (site, tom) = (site_with_results(), member_of(new_team("Tern", 5), "tom"))
    for path in ["/sheets/{site.well}/boundaries.csv", "/sheets/{site.well}/samples.csv"] {
      expect tom.get(path).status() == 404 and anonymous().get(path).status() == 401
    }
  })
}
