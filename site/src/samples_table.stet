// Every sample in a well, and what has become of it.
import fields
import extra/data_table { DataTable }
import widgets/dialog
import ../../share/depths { Depth }
import ../../src/orders
import ../../src/samples { Sample, Status }
import ../../src/wells { ShownWell }

data Row { depth: Depth, state: Text, ordered_by: Text, status: Status }

Row is fields.Fields

fn Row.new(sample: Sample) -> Row {
  Row {
    depth: sample.depth,
    state: sample.status.title,
    ordered_by: sample.ordered?.name else "",
    status: sample.status,
  }
}

pub view SamplesTable(well: ShownWell) {
  live columns = [
    data_table.column("depth", "Depth", width: 120, cell_class: "depth"),
    data_table.column("state", "Status", filter: true, cell_class: "state"),
    data_table.column("ordered_by", "Ordered by"),
    data_table.actions_column("Actions", width: 130),
  ]
  live rows = well.samples.map(sample => Row(sample))
  live table = data_table.table(
    @rows,
    row => "{row.depth}",
    @columns,
    default_sort: "depth",
    selectable: well.is_own,
  )

  fn remove_selected() {
    chosen = @table.rows_when_selected().map(row => row.depth)
    question = "Remove {chosen.size.with_noun("sample", "samples")} from the list?"
    if not await dialog.confirm(question, accept: "Remove", is_destructive: true) { return }
    await Server.samples.remove(well.id, chosen)
    @table.clear_selection()
  }

  <DataTable table={@table} label="Samples" empty="No samples have been listed yet.">
    view cell(row, field) {
      match field {
        "depth" => "{well.unit.text(row.depth)}"
        "state" => <span class="status {tone(row.status)}">{row.state}</span>
        "actions" => <RowActions well={well} row={row}/>
        else => "{@table.cell_text(row, field)}"
      }
    }
    view buttons() {
      if not @table.selected.is_empty() {
        <button class="danger" on.click={await remove_selected()}>
          "Remove {@table.selected.size.with_noun("sample", "samples")}"
        </button>
      }
    }
  </DataTable>
}

table tone(status: Status) -> Literal {
  :stored              => "muted"
  :ordered or :started => "warning"
  :dated               => "success"
  :no_age              => "muted"
  :conflict            => "danger"
}

view RowActions(well: ShownWell, row: Row) {
  depth = well.unit.text(row.depth)

  if well.is_own and row.status is :stored {
    <button
      class="small"
      aria-label="Order {depth}"
      disabled={well.funds.left == 0}
      on.click={await Server.orders.place(well.id, row.depth)}
    >
      "Order"
    </button>
  } else if well.is_own and row.status is :ordered {
    <button
      class="small ghost"
      aria-label="Cancel the order for {depth}"
      on.click={await Server.orders.cancel(well.id, row.depth)}
    >
      "Cancel order"
    </button>
  }
}
