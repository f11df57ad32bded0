// The dialog in which a team lists its samples.
import calls
import widgets/dialog
import widgets/tabs
import widgets/toasts
import ../../share/depths { Entry, Unit, read_depth }
import ../../src/samples
import ./layout { Field }

table Method | title: Str {
  list       | "From a list"
  series     | "At a regular spacing"
}

pub view AddSamplesDialog(well_id: Text, unit: Unit, on.close) {
  var method = Method.list
  var pasted = ""
  var first = ""
  var last = ""
  var spacing = ""
  live entry = match @method {
    :list => depths.read_list(@pasted)
    :series => read_series(@first, @last, @spacing)
  }

  <dialog.Dialog aria-label="New samples" on.close={on.close()}>
    <h2>"New samples"</h2>
    <tabs.Tabs
      id="method"
      aria-label="How to enter them"
      items={Method.all}
      selected={@method}
      on.select={@method = value}
    >
      view label(tab) { {tab.title} }
    </tabs.Tabs>
    <form
      on.submit={
        await save(well_id, @entry)
        (@pasted, @first, @last, @spacing) = ("", "", "", "")
        on.close()
      }
    >
      <tabs.Panel id="method">
        if @method is :list {
          <label>
            "Depths in {unit.name}"
            <textarea
              rows="6"
              placeholder="Paste a column from a spreadsheet, or type one depth on each line."
              value={edit @pasted}
              autofocus
            ></textarea>
          </label>
        } else {
          <div class="series">
            <Field label="From" inputmode="decimal" placeholder={unit.symbol} value={edit @first}/>
            <Field
              label="Down to"
              inputmode="decimal"
              placeholder={unit.symbol}
              value={edit @last}
            />
            <Field
              label="Every"
              inputmode="decimal"
              placeholder={unit.symbol}
              value={edit @spacing}
            />
          </div>
        }
      </tabs.Panel>
      <p class="muted" role="status">{preview(@entry, unit)}</p>
      <footer>
        <button type="button" on.click={on.close()}>"Cancel"</button>
        <button class="primary">"Add these samples"</button>
      </footer>
    </form>
  </dialog.Dialog>
}

fn read_series(first: Str, last: Str, spacing: Str) -> Entry {
  match (read_depth(first.trim()), read_depth(last.trim()), read_depth(spacing.trim())) {
    (some(top), some(base), some(step)) => depths.series(top, base, step)
    else => :problem("Enter three numbers, like 1200 or 1200.25.")
  }
}

fn preview(entry: Entry, unit: Unit) -> Text {
  :depths(listed) = entry else return ""
  (top, base) = (listed.min() else return "", listed.max() else return "")
  "{listed.size.with_noun("depth", "depths")}, from {unit.text(top)} to {unit.text(base)}"
}

fn save(well_id: Text, entry: Entry) {
  match entry {
    :problem(why) => fail calls.invalid(why)
    :depths(listed) => {
      added = await Server.samples.add(well_id, listed)
      rest = if added < listed.size { " The rest were already listed." } else { "" }
      toasts.show("Added {added.with_noun("sample", "samples")}.{rest}", kind: :success)
    }
  }
}
