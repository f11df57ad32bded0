// A well's boundaries and samples as spreadsheets, for the team's own reports.
import csv
import error
import server/backend { User }
import server/http { Request }
import server/sheets
import server/verbs { Verbs }
import ../share/depths
import ./state { database }
import ./wells { ShownWell }

pub fn add_sheets(edit router: backend.Router) {
  router.read("GET /sheets/:id/boundaries.csv", (user: User, request: Request, id: Str) => {
    sheets.download("boundaries.csv", boundaries_sheet(read_well(user, request, id)))
  })

  router.read("GET /sheets/:id/samples.csv", (user: User, request: Request, id: Str) => {
    sheets.download("samples.csv", samples_sheet(read_well(user, request, id)))
  })
}

// The only reason to refuse a well is that this user can't see it, or that it doesn't exist.
fn read_well(user: User, request: Request, id: Str) -> ShownWell {
  database.read(request, db => ShownWell(db, user, id) catch _ { fail error.not_found() })
}

fn boundaries_sheet(well: ShownWell) -> csv.Writer {
  (ages, unit) = (well.details.ages, well.unit.symbol)
  var sheet =
    csv.Writer.for_people(',', [:words, :words, :words, :general, :general, :general, :general])
  sheet.write_row([
    "Well",
    "Age above",
    "Age below",
    "Top ({unit})",
    "Base ({unit})",
    "Conflicts",
    "Confirmed ends",
  ])
  for boundary in well.survey.boundaries {
    (top, base) = (boundary.range.top, boundary.range.base)
    sheet.write_row([
      well.details.name,
      ages[top.age],
      ages[base.age],
      depths.number(top.depth),
      depths.number(base.depth),
      "{boundary.trust.conflicts}",
      "{boundary.trust.confirmed_ends}",
    ])
  }

  sheet
}

fn samples_sheet(well: ShownWell) -> csv.Writer {
  var sheet = csv.Writer.for_people(',', [:words, :general, :words, :words, :words])
  sheet.write_row(["Well", "Depth ({well.unit.symbol})", "Status", "Age", "Note"])
  for sample in well.samples {
    sheet.write_row([
      well.details.name,
      depths.number(sample.depth),
      sample.status.title,
      sample.reports.last()?.age else "",
      sample.note(),
    ])
  }

  sheet
}
