// The form in which a specialist reports a sample's age, and later confirms it, sets it aside or
// corrects it.
import calls
import router
import widgets/toasts
import ../../share/naming { Name }
import ../../share/ranges { Dated }
import ../../share/shown_samples { Sample, Verdict, results_of }
import ../../src/lab { Finding, Viewed }
import ../../src/state { Note }
import ../../src/wells { ShownWell }
import ./ages { AgeChip }
import ./sample_parts { first_examined_text }

// Nothing is chosen at first, so that no result is sent by accident.
type Choice = undecided | age(Name) | no_age | verdict(Verdict)

table offer(verdict: Verdict) -> Str {
  :confirmed => "Confirm it"
  :caved     => "Set it aside as caved"
  :reworked  => "Set it aside as reworked"
}

// The labels of the note and the button.
table wording(choice: Choice, is_correction: Bool) -> (Str, Str) {
  :verdict(:confirmed) | _     => ("Note for the team", "Send the confirmation")
  :verdict(_)          | _     => ("Why it's set aside", "Set the result aside")
  :undecided           | true  => ("Note for the team", "Send the answer")
  _                    | true  => ("Why it has changed", "Send the correction")
  _                    | false => ("Note for the team", "Send the result")
}

pub view ReportForm(well: ShownWell, sample: Sample) {
  live decision = calls.deciding_on(Viewed {
    chosen: sample.chosen(),
    report_count: sample.reports.size,
    ordered_at: sample.ordered?.at,
  })

  live is_correction = not sample.reports.is_empty()
  var choice = Choice.undecided

  fn send(note: Note) {
    (was_queued, seen) = (not @is_correction or sample.request is not none, @decision.seen)
    match @choice {
      :undecided => fail calls.invalid(
        if sample.age is none { "Choose an age first." } else { "Choose an answer first." }
      )
      :age(name) => await Server.lab.report(well.id, seen, Finding { age: name, note })
      :no_age => await Server.lab.report(well.id, seen, Finding { age: none, note })
      :verdict(verdict) => await Server.lab.judge(well.id, seen, verdict, note)
    }

    @choice = :undecided
    toasts.show(
      "{well.team} can now see the result for {well.unit.text(sample.depth)}.",
      kind: :success,
    )
    if was_queued { router.push("/queue") }
  }

  (note_label, button_label) = wording(@choice, @is_correction)

  // allow(unchecked-edit): it starts blank, and adds a report without replacing any.
  <form
    class="card"
    on.submit={
      await send(form)
      form.reset()
    }
  >
    <h2>
      if sample.age is not none {
        "Review the result"
      } else if @is_correction {
        "Correct the result"
      } else {
        "Report the result"
      }
    </h2>
    if sample.request?.first_examined_as is some(first) {
      <p class="alert warning first-examined">{first_examined_text(well.unit, first)}</p>
    }
    if sample.age is some(position) {
      <fieldset class="choices">
        <legend>"The result is {well.details.ages[position]}"</legend>
        for verdict in Verdict.all {
          <label>
            <input
              type="radio"
              name="age"
              checked={@choice == :verdict(verdict)}
              on.change={@choice = :verdict(verdict)}
            />
            {offer(verdict)}
          </label>
        }
      </fieldset>
    }
    <fieldset class="choices">
      <legend>
        if sample.age is none { "Age, youngest first" } else { "Or correct it to" }
      </legend>
      for position, name in well.details.ages key name {
        <label>
          <input
            type="radio"
            name="age"
            checked={@choice == :age(name)}
            on.change={@choice = :age(name)}
          />
          <AgeChip name={name} position={position}/>
        </label>
      }
      <label>
        <input type="radio" name="age" checked={@choice is :no_age} on.change={@choice = :no_age}/>
        "No age (barren, or can't be told)"
      </label>
    </fieldset>
    if @choice is :age(name) and warning(well, sample, name) is some(text) {
      <p class="alert warning" role="status">{text}</p>
    }
    <div>
      <label>
        {note_label}
        <textarea
          name="note"
          rows="3"
          placeholder="Marker species, preservation, any sign of caving"
        ></textarea>
      </label>
    </div>
    <footer>
      <button class="primary">{button_label}</button>
    </footer>
  </form>
}

// Says what would conflict if the sample were given this age. It can still be sent.
fn warning(well: ShownWell, sample: Sample, age_name: Name) -> Text? {
  ages = well.details.ages
  proposed = Dated { depth: sample.depth, age: try ages.find(age_name) }
  others = results_of(well.samples).filter(other => other.depth != sample.depth)
  if ranges.older_above(others, proposed) is some(older) {
    return "That's younger than the {ages[older.age]} at {well.unit.text(older.depth)}, so it will be flagged as a conflict."
  }

  displaced = others.filter(other => {
    ranges.older_above([proposed], other) is not none and ranges.older_above(others, other) is none
  })

  if displaced.is_empty() { return none }
  listed = displaced.map(other => well.unit.text(other.depth)).join(", ")
  "That's older than what was found at {listed}, which will then be flagged as a conflict."
}
