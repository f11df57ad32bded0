// The forms that add a well and edit one.
import calls { Edit }
import drafts
import editing { Draft }
import form_state
import router
import widgets/dialog
import ../../share/depths { Unit }
import ../../share/naming { Name }
import ../../src/state { Ages }
import ../../src/wells { Details, Outline, ShownWell }
import ./ages_field { AgesField, check_is_added }
import ./layout { Field, Shell }

// The unit is in the draft so that it's kept with the rest. It can't be changed afterward.
data NewWell { name: Name, ages: Ages, unit: Unit = :metres }

fn add_well(well: NewWell, another_age: Text) -> Text {
  check_is_added(another_age, well.ages)
  await Server.wells.add(Details { name: well.name, ages: well.ages }, well.unit)
}

view NewWellScreen() at "/wells/new" in Shell {
  var draft = Draft<NewWell>.blank()

  <title>"New well"</title>
  <h1>"New well"</h1>
  <form
    class="card form-card"
    edits={edit @draft}
    key={1}
    on.submit={
      id = await add_well(form)
      form.reset()
      router.push("/wells/{id}")
    }
  >
    <Field label="Well name" value={edit @draft.name} required autocomplete="off"/>
    <label>
      "Depths are in"
      <select value={edit @draft.unit}>
        for unit in Unit.all { <option value={unit}>{unit.name}</option> }
      </select>
    </label>
    <AgesField list={edit @draft.ages}/>
    <drafts.Autosave name="new well"/>
    <footer>
      <button
        type="button"
        on.click={
          form.reset()
          router.push("/")
        }
      >
        "Cancel"
      </button>
      <button class="primary">"Add well"</button>
    </footer>
  </form>
}

fn update_well(id: Text, change: Edit<Details>, another_age: Text = "") {
  check_is_added(another_age, form_state.typed(change).ages)
  _ = await Server.wells.update(id, change)
}

view EditWellScreen(id: Text) at "/wells/{id}/edit" in Shell {
  live well = await Server.wells.one(id)
  var draft = Draft.of(@well.details)

  // A teammate's order locks the ages. An edit that's left in them would have every save refused.
  task drop_locked_edit {
    run while not @well.may_change_ages and @draft.ages.value() != @well.details.ages

    @draft.ages.set(@well.details.ages)
  }

  <title>"Edit {@well.details.name}"</title>
  <h1>"Edit {@well.details.name}"</h1>
  <form
    class="card form-card"
    edits={edit @draft}
    key={id}
    on.submit={
      await update_well(id, form)
      router.push("/wells/{id}")
    }
  >
    <Field label="Well name" value={edit @draft.name} required autocomplete="off"/>
    if @well.may_change_ages {
      <AgesField list={edit @draft.ages}/>
    } else {
      <p>"Ages: {@well.details.ages.join(", ")}"</p>
      <p class="muted">"Samples have been ordered, so only the lab can change the ages now."</p>
    }
    <drafts.Autosave name="well"/>
    <footer>
      if @well.may_delete { <DeleteButton well={@well}/> }
      <button
        type="button"
        on.click={
          form.reset()
          router.push("/wells/{id}")
        }
      >
        "Cancel"
      </button>
      <button class="primary">"Save"</button>
    </footer>
  </form>
}

view DeleteButton(well: ShownWell) {
  live decision = calls.deciding_on(Outline {
    id: well.id,
    name: well.details.name,
    sample_count: well.samples.size,
  })

  <button
    type="button"
    class="danger ghost delete"
    on.click={
      detail = "Its list of {well.samples.size.with_noun("sample", "samples")} goes with it."
      if await dialog.confirm(
        "Delete {well.details.name}?",
        detail: detail,
        accept: "Delete",
        is_destructive: true,
      ) {
        await Server.wells.delete(@decision.seen)
        router.replace("/")
      }
    }
  >
    "Delete well"
  </button>
}
