// Every sample in a well.
import fields
import extra/data_table { DataTable }
import widgets/dialog
import ../../share/depths { Depth }
import ../../src/samples
import ../../src/wells { ShownWell }

data Row { depth: Depth }

Row is fields.Fields

pub view SamplesTable(well: ShownWell) {
  live columns = [data_table.column("depth", "Depth", cell_class: "depth")]
  live rows = well.samples.map(sample => Row { depth: sample.depth })
  live table = data_table.table(
    @rows,
    row => "{row.depth}",
    @columns,
    default_sort: "depth",
    selectable: well.is_own,
  )

  fn remove_selected() {
    chosen = @table.rows_when_selected().map(row => row.depth)
    question = "Remove {chosen.size.with_noun("sample", "samples")} from the list?"
    if not await dialog.confirm(question, accept: "Remove", is_destructive: true) { return }
    await Server.samples.remove(well.id, chosen)
    @table.clear_selection()
  }

  <DataTable table={@table} label="Samples" empty="No samples have been listed yet.">
    view cell(row, _) { {well.unit.text(row.depth)} }
    view buttons() {
      if not @table.selected.is_empty() {
        <button class="danger" on.click={await remove_selected()}>
          "Remove {@table.selected.size.with_noun("sample", "samples")}"
        </button>
      }
    }
  </DataTable>
}
