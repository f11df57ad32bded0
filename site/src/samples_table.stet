// Every sample in a well, and what has become of it.
import fields
import extra/data_table { DataTable }
import widgets/dialog
import ../../share/depths { Depth }
import ../../share/shown_samples { Chosen, Sample, Status }
import ../../src/samples
import ../../src/wells { ShownWell }
import ./ages { AgeChip }
import ./sample_parts { Marks, OrderButton, SampleLink, StatusLabel }

data Row {
  depth: Depth,
  chosen: Chosen,
  state: Text,
  age: Text,
  age_position: Int?,
  note: Text,
  ordered_by: Text,
  status: Status,
  is_confirmed: Bool,
  is_asked_about: Bool,
}

Row is fields.Fields

fn Row.new(sample: Sample) -> Row {
  Row {
    depth: sample.depth,
    chosen: sample.chosen(),
    state: sample.status.title,
    age: sample.reports.last()?.age else "",
    age_position: sample.age,
    note: sample.note(),
    ordered_by: sample.ordered?.name else "",
    status: sample.status,
    is_confirmed: sample.is_confirmed,
    is_asked_about: sample.request is not none,
  }
}

pub view SamplesTable(well: ShownWell) {
  live columns = [
    data_table.column("depth", "Depth", width: 120, cell_class: "depth"),
    data_table.column("state", "Status", filter: true, cell_class: "state"),
    data_table.column("age", "Age", sortable: false, cell_class: "age"),
    data_table.column("note", "Lab's note", sortable: false, cell_class: "wrap"),
    data_table.column("ordered_by", "Ordered by"),
    data_table.actions_column("Actions", width: 130),
  ]
  live rows = well.samples.map(sample => Row(sample))
  live table = data_table.table(
    @rows,
    row => "{row.depth} {row.chosen.turnover}",  // so that a tick never passes to another sample
    @columns,
    default_sort: "depth",
    selectable: well.is_own,
  )

  fn remove_selected() {
    chosen = @table.rows_when_selected().map(row => row.chosen)
    question = "Remove {chosen.size.with_noun("sample", "samples")} from the list?"
    if not await dialog.confirm(question, accept: "Remove", is_destructive: true) { return }
    await Server.samples.remove(well.id, chosen)
    @table.clear_selection()
  }

  <DataTable table={@table} label="Samples" empty="No samples have been listed yet.">
    view cell(row, field) {
      match field {
        "depth" => <SampleLink well={well} depth={row.depth}/>
        "state" => {
          <StatusLabel status={row.status}/>
          <Marks is_confirmed={row.is_confirmed} is_asked_about={row.is_asked_about}/>
        }
        "age" => if row.age_position is some(position) {
          <AgeChip name={row.age} position={position}/>
        }
        "actions" => <OrderButton well={well} chosen={row.chosen} status={row.status}/>
        else => "{@table.cell_text(row, field)}"
      }
    }
    view buttons() {
      if not @table.selected.is_empty() {
        <button class="danger" on.click={await remove_selected()}>
          "Remove {@table.selected.size.with_noun("sample", "samples")}"
        </button>
      }
    }
  </DataTable>
}
