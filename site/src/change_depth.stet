// The dialog in which a team puts right a sample's depth.
import calls
import router
import widgets/dialog
import widgets/toasts
import ../../share/depths { read_depth }
import ../../src/samples
import ../../src/state { Chosen }
import ../../src/wells { ShownWell }
import ./layout { Field }

pub view ChangeDepthDialog(well: ShownWell, chosen: Chosen, on.close) {
  // It's read as a pasted depth is, so a point is always a decimal point.
  fn save(typed: Text) {
    to = read_depth(typed.trim()) else fail calls.invalid(
      "Enter one depth from 0 to 50000, with up to two decimals, like 1200 or 1200.25.",
      field: "typed",
    )
    await Server.samples.change_depth(well.id, chosen, to)
    if to == chosen.depth { return }
    toasts.show("The sample is now at {well.unit.text(to)}.", kind: :success)
    router.replace("/wells/{well.id}/{depths.number(to)}")
  }

  <dialog.Dialog aria-label="Change the sample's depth" on.close={on.close()}>
    <h2>"Change the depth from {well.unit.text(chosen.depth)}"</h2>
    // allow(unchecked-edit): the change is refused unless the chosen sample is still there.
    <form
      on.submit={
        await save(form)
        form.reset()
        on.close()
      }
    >
      <Field
        label="New depth in {well.unit.name}"
        name="typed"
        inputmode="decimal"
        autocomplete="off"
        autofocus
      />
      <p class="muted">
        "It's free, and the sample keeps any order and results. If the new depth is listed already, the two become one sample."
      </p>
      <footer>
        <button type="button" on.click={on.close()}>"Cancel"</button>
        <button class="primary">"Save"</button>
      </footer>
    </form>
  </dialog.Dialog>
}
