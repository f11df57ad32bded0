// The dialog in which a team puts right a sample's depth.
import calls
import router
import widgets/dialog
import widgets/toasts
import ../../share/depths { read_depth }
import ../../share/shown_samples { Chosen }
import ../../src/samples
import ../../src/wells { ShownWell }
import ./layout { Field }
import ./sample_parts { sample_address, sample_at }

pub view ChangeDepthDialog(well: ShownWell, chosen: Chosen, on.close) {
  var entered = ""

  // It's read as a pasted depth is, so a point is always a decimal point.
  fn save(typed: Text) {
    to = read_depth(typed.trim()) else fail calls.invalid(
      "Enter one depth from 0 to 50000, with up to two decimals, like 1200 or 1200.25.",
      field: "typed",
    )
    is_joined = await Server.samples.change_depth(well.id, chosen, to)
    if to == chosen.depth { return }
    what = if is_joined {
      "The two samples were joined, and are now one"
    } else {
      "The sample is now"
    }

    toasts.show("{what} at {well.unit.text(to)}.", kind: :success)
    router.replace(sample_address(well.id, to))
  }

  <dialog.Dialog aria-label="Change the sample's depth" on.close={on.close()}>
    <h2>"Change the depth from {well.unit.text(chosen.depth)}"</h2>
    // allow(unchecked-edit): the change is refused unless the chosen sample is still there.
    <form
      on.submit={
        await save(form)
        form.reset()
        on.close()
      }
    >
      <Field
        label="New depth in {well.unit.name}"
        name="typed"
        inputmode="decimal"
        autocomplete="off"
        autofocus
        on.input={@entered = value}
      />
      <div role="status">
        if join_warning(well, chosen, @entered) is some(text) {
          <p class="alert warning join">{text}</p>
        }
      </div>
      <p class="muted">"It's free, and the sample keeps any order and results."</p>
      <footer>
        <button type="button" on.click={on.close()}>"Cancel"</button>
        <button class="primary">"Save"</button>
      </footer>
    </form>
  </dialog.Dialog>
}

// Says what Save would do, if that's another sample's depth. It says nothing once the chosen sample
// has gone, since Save is then refused for that.
fn join_warning(well: ShownWell, chosen: Chosen, typed: Str) -> Text? {
  (sample, other) =
    (try sample_at(well, chosen.depth), try sample_at(well, try read_depth(typed.trim())))
  if sample.chosen() != chosen or other.depth == chosen.depth { return none }
  listed = "{well.unit.text(other.depth)} is listed already"
  if sample.ordered is not none and other.ordered is not none {
    "{listed}, and has been ordered too."
  } else {
    "{listed}. The two samples will become one, and changing back won't separate them."
  }
}
