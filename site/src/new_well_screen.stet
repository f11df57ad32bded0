// The form that adds a well.
import editing { Draft }
import router
import ../../share/depths { Unit }
import ../../src/wells { Details }
import ./ages_field { AgesField }
import ./layout { Field, Shell }

view NewWellScreen() at "/new-well" in Shell {
  var draft = Draft<Details>.blank()

  <title>"New well"</title>
  <h1>"New well"</h1>
  <form
    class="card form-card"
    edits={edit @draft}
    key={1}
    on.submit={
      id = await Server.wells.add(form)
      router.push("/wells/{id}")
    }
  >
    <Field label="Well name" value={edit @draft.name} required autocomplete="off"/>
    <label>
      "Depths are in"
      <select name="unit" value="metres">
        for unit in Unit.all { <option value={unit}>{unit.name}</option> }
      </select>
    </label>
    <AgesField list={edit @draft.ages}/>
    <footer>
      <button type="button" on.click={router.push("/")}>"Cancel"</button>
      <button class="primary">"Add well"</button>
    </footer>
  </form>
}
