// One sample: its history, and for the lab, the form that reports on it.
import icons { Icon }
import locale
import ../../share/depths { Depth, Unit }
import ../../share/shown_samples { Chosen, Sample, ShownReport, ShownRequest, Signature }
import ../../src/lab
import ../../src/wells { ShownWell }
import ./ages { AgeChip }
import ./asking { AskForm, OpenRequest }
import ./change_depth { ChangeDepthDialog }
import ./layout { Shell }
import ./report_form { ReportForm }
import ./sample_parts {
  ConflictText, Marks, OrderButton, SampleLink, SampleLinks, StatusLabel, sample_at,
}

view SampleScreen(id: Text, depth: Depth) at "/wells/{id}/{depth}" in Shell {
  live well = await Server.wells.one(id)
  var changing: Chosen? = none

  <title>"{@well.unit.text(depth)} in {@well.details.name}"</title>
  <a class="back" href="/wells/{id}">
    <Icon name={icons.arrow_left}/>"{@well.details.name} · {@well.team}"
  </a>
  if sample_at(@well, depth) is some(sample) {
    <SampleDetails well={@well} sample={sample} on.change_depth={@changing = sample.chosen()}/>
  } else {
    <NoSample well={@well} depth={depth}/>
  }

  // This stays open if a teammate gets there first, so that the refusal can be read.
  if @changing is some(chosen) {
    <ChangeDepthDialog well={@well} chosen={chosen} on.close={@changing = none}/>
  }
}

view NoSample(well: ShownWell, depth: Depth) {
  departures = well.samples.filter_map(sample => {
    change = try sample.depth_changes.last_where(it => it.from == depth)
    (change.signed.at, sample.depth)
  })

  <p class="empty">
    <span>
      "This well has no sample at {well.unit.text(depth)}."
      if departures.max() is some((_, now_at)) {
        " The one that was here is now at " <SampleLink well={well} depth={now_at}/> "."
      }
    </span>
  </p>
}

view SampleDetails(well: ShownWell, sample: Sample, on.change_depth) {
  <header>
    <hgroup>
      <h1>"Sample at {well.unit.text(sample.depth)}"</h1>
      <p><StatusLabel status={sample.status}/><Marks is_confirmed={sample.is_confirmed}/></p>
    </hgroup>
    <OrderButton well={well} chosen={sample.chosen()} status={sample.status}/>
    if well.is_own {
      <button class="small" on.click={on.change_depth()}>"Change depth"</button>
    }
    if well.may_examine and (sample.status is :started or sample.request?.started is not none) {
      <button on.click={await Server.lab.put_back(well.id, sample.chosen())}>
        "Put back in the queue"
      </button>
    }
  </header>
  <OpenRequest well={well} sample={sample}/>
  <SampleConflicts well={well} sample={sample}/>
  <div class="columns">
    if well.may_examine and sample.ordered is some(ordered) {
      // The form starts over if another sample takes this depth, or this one is ordered again.
      <ReportForm well={well} sample={sample} key="{sample.turnover} {ordered.at}"/>
    }
    if well.is_own and sample.can_be_asked_about { <AskForm well={well} sample={sample}/> }
    <History well={well} sample={sample}/>
  </div>
}

// Names every result that this one conflicts with.
view SampleConflicts(well: ShownWell, sample: Sample) {
  age = sample.age else return
  above =
    well.samples.filter(it => it.depth < sample.depth and it.age is some(other) and other > age)
  below =
    well.samples.filter(it => it.depth > sample.depth and it.age is some(other) and other < age)

  if above.is_empty() and below.is_empty() { return }
  <div class="alert {if above.is_empty() { "warning" } else { "danger" }}">
    <div>
      if not above.is_empty() { <p><ConflictText well={well} sample={sample}/></p> }
      // That has named one of those above.
      if above.size > 1 {
        <Opponents well={well} others={above} kind="older" side="above"/>
      }
      if not below.is_empty() {
        <Opponents well={well} others={below} kind="younger" side="below"/>
      }
    </div>
  </div>
}

view Opponents(well: ShownWell, others: [Sample], kind: Str, side: Str) {
  <p class="opponents">
    "It conflicts with the {kind} {if others.size == 1 { "result" } else { "results" }} {side} it, at "
    <SampleLinks well={well} listed={others.map(other => other.depth)}/>
    "."
  </p>
}

type Happening = step(Text) | report(ShownReport, is_first: Bool)

data Line { what: Happening, signed: Signature, note: Text = "" }

view History(well: ShownWell, sample: Sample) {
  <section class="history">
    <h2>"History"</h2>
    if sample.ordered is none { <p class="empty">"This sample hasn't been ordered."</p> }
    <ol>
      for i, line in history_of(sample, well.unit) key i {
        <Event signed={line.signed} note={line.note}>
          match line.what {
            :step(text) => "{text}"
            :report(report, is_first) => <ReportText
              well={well}
              report={report}
              is_first={is_first}
            />
          }
        </Event>
      }
    </ol>
  </section>
}

fn history_of(sample: Sample, unit: Unit) -> List<Line> {
  ordered = sample.ordered else return []
  var lines: List<Line> = [Line { what: :step("Ordered"), signed: ordered }]
  if sample.started is some(signed) and signed.at != sample.reports.first()?.signed.at {
    lines.push(Line { what: :step("Started"), signed })
  }

  for i, report in sample.reports {
    if report.request is some(request) { lines += request_lines(request) }
    lines.push(Line { what: :report(report, i == 0), signed: report.signed, note: report.note })
  }

  if sample.request is some(request) { lines += request_lines(request) }

  // The changes go in by their times. Sorting could reorder the rest, if the clock was put back.
  var at = 1
  for change in sample.depth_changes {
    while at < lines.size and lines[at].signed.at <= change.signed.at { at += 1 }
    text = "Depth changed from {unit.text(change.from)} to {unit.text(change.to)}"
    lines.insert(at, Line { what: :step(text), signed: change.signed })
    at += 1
  }

  lines
}

fn request_lines(request: ShownRequest) -> List<Line> {
  asked = Line { what: :step("Second look asked for"), signed: request.asked, note: request.note }
  signed = request.started else return [asked]
  [asked, Line { what: :step("Second look started"), signed }]
}

view ReportText(well: ShownWell, report: ShownReport, is_first: Bool) {
  if report.verdict is some(verdict) and verdict is not :confirmed {
    "Set aside as " <strong>{verdict.name}</strong>
    return
  }

  if is_first {
    "Reported as "
  } else if report.verdict is none {
    "Corrected to "
  } else {
    "Confirmed as "
  }
  if report.age is some(age) and well.details.ages.find(age) is some(position) {
    <AgeChip name={age} position={position}/>
  } else {
    // An earlier result's age may since have left the list.
    <strong>{report.age else "no age"}</strong>
  }
}

view Event(signed: Signature, note: Str = "", children: view()) {
  <li>
    <p class="what">children()</p>
    if not note.is_blank() { <blockquote>{note}</blockquote> }
    <small class="muted">"{signed.name} · {locale.date_time(signed.at)}"</small>
  </li>
}
