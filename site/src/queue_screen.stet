// The orders and second looks that are waiting for the lab.
import fields
import extra/data_table { DataTable }
import widgets/relative_time { RelativeTime }
import ../../share/depths { Depth, Unit }
import ../../share/shown_samples { Chosen }
import ../../src/lab { QueuedSample }
import ./layout { Shell }
import ./sample_parts { first_examined_text, sample_address }

data Row {
  well_id: Text,
  well: Text,
  depth: Depth,
  chosen: Chosen,
  unit: Unit,
  team: Text,
  queued_at: Moment,
  started_by: Text,
  request: Text,
  first_examined: Text,
  note: Text,
}

Row is fields.Fields

fn Row.new(queued: QueuedSample) -> Row {
  unit = queued.unit
  Row {
    well_id: queued.well_id,
    well: queued.well,
    depth: queued.chosen.depth,
    chosen: queued.chosen,
    unit,
    team: queued.team,
    queued_at: queued.queued_by.at,
    started_by: queued.started?.name else "",
    request: if queued.is_second_look { "Second look" } else { "" },
    first_examined: queued.first_examined_as.map(first => first_examined_text(unit, first)) else "",
    note: queued.note,
  }
}

view QueueScreen() at "/queue" in Shell {
  live queue = await Server.lab.queue()
  live rows = @queue.map(queued => Row(queued))
  live columns = [
    data_table.column("well", "Well", filter: true),
    data_table.column("depth", "Depth"),
    data_table.column("team", "Team", filter: true),
    data_table.column("queued_at", "Ordered"),
    data_table.column("started_by", "Started by"),
    data_table.column("request", "Request", cell_class: "wrap", also_shows: [
      "first_examined", "note",
    ]),
    data_table.actions_column("Actions", width: 180),
  ]
  live table =
    data_table.table(@rows, row => "{row.well_id} {row.depth}", @columns, default_sort: "queued_at")

  <title>"Queue"</title>
  <header>
    <hgroup>
      <h1>"Queue"</h1>
      <p>{summary(@queue)}</p>
    </hgroup>
  </header>
  <DataTable
    table={@table}
    label="Queue"
    empty="Nothing is waiting. New orders and second looks appear here."
  >
    view cell(row, field) {
      match field {
        "well" => <a href="/wells/{row.well_id}">{row.well}</a>
        "depth" => "{row.unit.text(row.depth)}"
        "queued_at" => <RelativeTime at={row.queued_at} is_past={true}/>
        "request" => if not row.request.is_empty() {
          <span class="badge warning">{row.request}</span>
          if not row.first_examined.is_empty() {
            <div class="first-examined"><strong>{row.first_examined}</strong></div>
          }
          if not row.note.is_blank() { <div class="note">{row.note}</div> }
        }
        "actions" => <RowActions row={row}/>
        else => "{@table.cell_text(row, field)}"
      }
    }
  </DataTable>
}

fn summary(queue: [QueuedSample]) -> Text {
  second_looks = queue.count(queued => queued.is_second_look)
  orders =
    "{(queue.size - second_looks).with_noun("sample is", "samples are")} waiting for a result"
  if second_looks == 0 { "{orders}." } else { "{orders}, and {second_looks} for a second look." }
}

view RowActions(row: Row) {
  name = "{row.well} {row.unit.text(row.depth)}"

  if row.started_by.is_empty() {
    <button
      class="small ghost"
      aria-label="Start on {name}"
      on.click={await Server.lab.start(row.well_id, row.chosen)}
    >
      "Start"
    </button>
  }
  <a
    class="button small"
    aria-label="Report on {name}"
    href={sample_address(row.well_id, row.depth)}
  >
    "Report"
  </a>
}
