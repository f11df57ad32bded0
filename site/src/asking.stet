// How a team asks for a second look, and withdraws it.
import widgets/toasts
import ../../share/shown_samples { Chosen, Sample }
import ../../src/second_looks
import ../../src/state { Note }
import ../../src/wells { ShownWell }

// One press asks about each of these samples that can be asked about. If none can, it draws
// nothing.
pub view AskButton(well: ShownWell, about: [Sample]) {
  open = about.filter(sample => sample.can_be_asked_about).map(sample => sample.chosen())

  if not well.is_own or open.is_empty() { return }
  <button class="small ask" on.click={tell_asked(await Server.second_looks.ask(well.id, open, ""))}>
    "Ask for a second look at "
    if open.size > 2 {
      "{open.size} samples"
    } else {
      {open.map(chosen => well.unit.text(chosen.depth)).join(" and ")}
    }
  </button>
}

// Goes on a sample's page, while this person can ask about it.
pub view AskForm(well: ShownWell, sample: Sample) {
  // The sample that the note was begun for, until the server has refused it.
  var noted: Chosen? = none

  fn send(note: Note) {
    count = await Server.second_looks.ask(well.id, [@noted else sample.chosen()], note) catch e {
      if e.kind is :invalid { @noted = none }
      fail e
    }

    tell_asked(count)
  }

  // allow(unchecked-edit): it starts blank, and adds a request without replacing any.
  <form
    class="card"
    on.submit={
      await send(form)
      form.reset()
    }
  >
    <h2>"Question the result"</h2>
    <p class="muted">"A second look is free, and the result counts until the lab has answered."</p>
    <div>
      <label>
        "Note for the lab (optional)"
        <textarea
          name="note"
          rows="3"
          on.input={@noted = if value.is_empty() { none } else { @noted else sample.chosen() }}
        ></textarea>
      </label>
    </div>
    <footer><button>"Ask for a second look"</button></footer>
  </form>
}

// Draws nothing unless the sample has an open request.
pub view OpenRequest(well: ShownWell, sample: Sample) {
  request = sample.request else return

  <div class="row request">
    <p class="status warning">
      if request.started is some(signed) {
        "{signed.name} has started the second look."
      } else {
        "Waiting for a second look."
      }
    </p>
    if well.is_own and request.started is none {
      <button class="small" on.click={await Server.second_looks.withdraw(well.id, sample.chosen())}>
        "Withdraw the request"
      </button>
    }
  </div>
}

fn tell_asked(count: Int) {
  toasts.show(
    "The lab has been asked for {count.with_noun("second look", "second looks")}.",
    kind: :success,
  )
}
