// The forms that add a well and edit one.
import calls
import editing { Draft }
import router
import widgets/dialog
import ../../share/depths { Unit }
import ../../src/wells { Details, Outline, ShownWell }
import ./ages_field { AgesField }
import ./layout { Field, Shell }

view NewWellScreen() at "/wells/new" in Shell {
  var draft = Draft<Details>.blank()

  <title>"New well"</title>
  <h1>"New well"</h1>
  <form
    class="card form-card"
    edits={edit @draft}
    key={1}
    on.submit={
      id = await Server.wells.add(form)
      router.push("/wells/{id}")
    }
  >
    <Field label="Well name" value={edit @draft.name} required autocomplete="off"/>
    <label>
      "Depths are in"
      <select name="unit" value="metres">
        for unit in Unit.all { <option value={unit}>{unit.name}</option> }
      </select>
    </label>
    <AgesField list={edit @draft.ages}/>
    <footer>
      <button type="button" on.click={router.push("/")}>"Cancel"</button>
      <button class="primary">"Add well"</button>
    </footer>
  </form>
}

view EditWellScreen(id: Text) at "/wells/{id}/edit" in Shell {
  live well = await Server.wells.one(id)
  var draft = Draft.of(@well.details)

  <title>"Edit {@well.details.name}"</title>
  <h1>"Edit {@well.details.name}"</h1>
  <form
    class="card form-card"
    edits={edit @draft}
    key={id}
    on.submit={
      await Server.wells.update(id, form)
      router.push("/wells/{id}")
    }
  >
    <Field label="Well name" value={edit @draft.name} required autocomplete="off"/>
    if @well.may_change_ages {
      <AgesField list={edit @draft.ages}/>
    } else {
      <p>"Ages: {@well.details.ages.join(", ")}"</p>
      <p class="muted">"Samples have been ordered, so only the lab can change the ages now."</p>
    }
    <footer>
      if @well.may_delete { <DeleteButton well={@well}/> }
      <button type="button" on.click={router.push("/wells/{id}")}>"Cancel"</button>
      <button class="primary">"Save"</button>
    </footer>
  </form>
}

view DeleteButton(well: ShownWell) {
  live decision = calls.deciding_on(Outline {
    id: well.id,
    name: well.details.name,
    sample_count: well.samples.size,
  })

  <button
    type="button"
    class="danger ghost delete"
    on.click={
      detail = "Its list of {well.samples.size.with_noun("sample", "samples")} goes with it."
      if await dialog.confirm(
        "Delete {well.details.name}?",
        detail: detail,
        accept: "Delete",
        is_destructive: true,
      ) {
        await Server.wells.delete(@decision.seen)
        router.replace("/")
      }
    }
  >
    "Delete well"
  </button>
}
