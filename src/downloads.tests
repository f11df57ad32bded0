import server/scenarios { anonymous }
import ../share/depths { Depth }
import ../share/shown_samples { Sample }
import ./describing { Tally }
import ./helpers {
  epochs, long_site, member_of, new_team, site_on_hold, site_with_results, specialist,
}
import ./lab { Finding }
import ./main { play }
import ./plain { Age }
import ./survey { Survey }
import ./teams { Funds }
import ./wells { Details }

with scenarios

data BoundaryRow { above: Text, below: Text, top: Int, base: Int }

BoundaryRow is csv.Csv {
  above as "Age above", below as "Age below", top as "Top (m)", base as "Base (m)"
}

data SampleRow { depth: Int, status: Text, age: Text }
SampleRow is csv.Csv { depth as "Depth (m)", status as "Status", age as "Age" }

test "a team downloads its ranges, and its samples with any conflict marked" {
  play(() => {
    site = site_with_results()
    expect csv.decode<BoundaryRow>(site.member.get("/sheets/{site.well}/boundaries.csv").body, ',')
      == [
        BoundaryRow { above: "Pliocene", below: "Miocene", top: 100, base: 130 },
        BoundaryRow { above: "Miocene", below: "Eocene", top: 130, base: 200 },
      ]

    rows = csv.decode<SampleRow>(site.member.get("/sheets/{site.well}/samples.csv").body, ',')
    expect rows.size == 11
      and rows[6] == SampleRow { depth: 160, status: "Conflict", age: "Pliocene" }
  })
}

data NoteRow { depth: Int, note: Text }
NoteRow is csv.Csv { depth as "Depth (m)", note as "Note" }

test "a note reads back as one cell, and is never taken for a formula" {
  play(() => {
    sam = specialist("sam")
    site = long_site(sam, [])
    for (depth, finding) in [
      (Depth(150), Finding { age: "Miocene", note: `Rare, "worn" forms` }),
      (Depth(200), Finding { age: none, note: "=barren" }),
    ] {
      site.order(depth)
      sam.send(Server.lab.report(site.well, site.viewed(depth), finding))
    }

    rows = csv.decode<NoteRow>(site.member.get("/sheets/{site.well}/samples.csv").body, ',')
    expect rows[5] == NoteRow { depth: 150, note: `Rare, "worn" forms` }
    expect rows[10] == NoteRow { depth: 200, note: "'=barren" }
  })
}

data DoubtRow { top: Int, base: Int, conflicts: Int }

DoubtRow is csv.Csv {
  top as "Top (m)", base as "Base (m)", conflicts as "Conflicts"
}

fn doubts_in(sheet: Str) -> List<(Int, Int, Int)> {
  csv.decode<DoubtRow>(sheet, ',').map(row => (row.top, row.base, row.conflicts))
}

test "a column counts the conflicts that put each range in doubt" {
  play(() => {
    sam = specialist("sam")
    site = site_on_hold(sam)
    path: Text = "/sheets/{site.well}/boundaries.csv"
    expect site.member.get(path).body
      .lines()[0]
      .ends_with("Top (m),Base (m),Conflicts,Confirmed ends")
    expect doubts_in(site.member.get(path).body) == [(190, 200, 0), (240, 250, 2), (250, 400, 2)]

    site.correct(sam, 330, none)
    expect doubts_in(site.member.get(path).body) == [(190, 200, 0), (240, 250, 1), (250, 400, 1)]
  })
}

test "a conflict with a range's top and another with its base both count" {
  play(() => {
    site = long_site(specialist("sam"), [
      ("Miocene", [100, 400]),
      ("Pliocene", [150]),
      ("Oligocene", [250]),
    ])
    expect doubts_in(site.member.get("/sheets/{site.well}/boundaries.csv").body) == [(100, 250, 2)]
  })
}

// A well with a sample every metre from 0, which is in store if it has no result.
fn well_with(results: [Age?]) -> ShownWell {
  var all_samples = List.filled_by(results.size, i => Sample {
    depth: Depth(Depth.units(i * 100)),
    status: if results[i] is none { :stored } else { :dated },
    age: results[i].map(age => Int(age)),
  })

  describing.flag_conflicts(edit all_samples)
  well_survey = Survey(all_samples, epochs.size)
  ShownWell {
    id: "north",
    details: Details { name: "North-1", ages: epochs },
    unit: :metres,
    team: "Skua",
    funds: Funds { budget: 0, used: 0, left: 0 },
    is_own: true,
    may_examine: false,
    may_change_ages: false,
    may_delete: false,
    samples: all_samples,
    tally: Tally(all_samples),
    survey: well_survey,
    is_on_hold: well_survey.has_hold(),
  }
}

test "in any well, each result that contradicts an end of a range is counted once" (
  results: List<Age?>,
) {
  well = well_with(results)
  var sheet = boundaries_sheet(well)
  rows = doubts_in(sheet.take_text())
  expect rows.size == well.survey.boundaries.size
  for (top, base, conflicts) in rows {
    var doubters = Set<Int>()
    for end in [top, base] {
      for below in end + 1..results.size {
        if results[below] is some(age) and age < (results[end] else never) { doubters.add(below) }
      }
    }

    expect conflicts == doubters.size
  }
}

test "nobody else downloads them" {
  play(() => {
    (site, tom) = (site_with_results(), member_of(new_team("Tern", 5), "tom"))
    for path in ["/sheets/{site.well}/boundaries.csv", "/sheets/{site.well}/samples.csv"] {
      expect tom.get(path).status() == 404 and anonymous().get(path).status() == 401
    }
  })
}
