// One change of age: its range, the samples inside it, and what would narrow it.
import icons { Icon }
import ../../share/depths { Depth }
import ../../share/ranges { Trust }
import ../../src/survey { Boundary }
import ../../src/wells { ShownWell }
import ./ages { ChangeOfAge, shade }
import ./asking { AskButton }
import ./suggestions { FollowButton }

pub view BoundaryCard(well: ShownWell, boundary: Boundary) {
  (top, base, ages) = (boundary.range.top, boundary.range.base, well.details.ages)
  unseen = ages[top.age + 1..base.age]
  ends = well.samples.filter(sample => sample.depth == top.depth or sample.depth == base.depth)

  <article class="card boundary">
    <div class="heading">
      <h3><ChangeOfAge ages={ages} range={boundary.range}/></h3>
      <p class="range">
        <strong>{well.unit.range_text(top.depth, base.depth)}</strong>
        <span class="muted">" · {well.unit.text(base.depth - top.depth)} wide"</span>
      </p>
    </div>
    if boundary.suggestion is not none or not boundary.at_lab.is_empty() {
      <RangeBar well={well} boundary={boundary}/>
    }
    if not unseen.is_empty() {
      <p class="unseen">
        "Not found yet: {unseen.join(", ")}. That rock is inside this range, or missing from the well."
      </p>
    }
    <TrustLabel trust={boundary.trust}/>
    if boundary.hold is not none {
      <p class="status warning held">
        "On hold. Another sample here may only be another conflict."
      </p>
    }
    if not boundary.second_looks.is_empty() {
      <p class="status warning second-looks">
        "Waiting for a second look at {boundary.second_looks.map(depth => well.unit.text(depth)).join(", ")}."
      </p>
    }
    <Advice well={well} boundary={boundary}/>
    if has_estimate(boundary) and boundary.examinations_needed < boundary.stored_count {
      <small class="muted caveat">
        "It can take more if a sample has no age, or some other age."
      </small>
    }
    <AskButton well={well} about={ends}/>
  </article>
}

// Draws nothing for a range that's neither in doubt nor confirmed.
pub view TrustLabel(trust: Trust) {
  if trust.is_in_doubt() {
    <p class="status danger trust">
      "In doubt: {trust.conflicts.with_noun("conflict", "conflicts")}"
    </p>
  } else if trust.is_confirmed() {
    <p class="status success trust">"Confirmed"</p>
  }
}

view Advice(well: ShownWell, boundary: Boundary) {
  is_waiting = not boundary.at_lab.is_empty()

  <div class="advice">
    if is_waiting {
      <p class="status warning">
        "Waiting for the lab's result at {boundary.at_lab.map(depth => well.unit.text(depth)).join(", ")}."
      </p>
    } else if boundary.suggestion is some(suggestion) {
      <p>
        "Nearest the middle: "
        <strong>{well.unit.text(suggestion.depth)}</strong> ". "
        <span class="muted">{work_left(boundary)}</span>
      </p>
    } else if boundary.trust.is_in_doubt() {
      <p>"There's no stored sample left inside this range."</p>
    } else {
      <p class="success pinned">
        <Icon name={icons.check}/>"Pinned. There's no stored sample left inside this range."
      </p>
    }
    if boundary.suggestion is some(suggestion) {
      <FollowButton
        well={well}
        suggestion={suggestion}
        key={suggestion.depth}
        class={if is_waiting { "small ghost" } else { "small" }}
      >
        "Order {well.unit.text(suggestion.depth)}"
        if is_waiting { " too" }
      </FollowButton>
    }
  </div>
}

// Whether the card says how many examinations the range may take.
fn has_estimate(boundary: Boundary) -> Bool {
  boundary.at_lab.is_empty()
    and boundary.hold is none
    and boundary.stored_count > 1
    and boundary.range.base.age == boundary.range.top.age + 1
}

fn work_left(boundary: Boundary) -> Text {
  if boundary.stored_count == 1 { return "It's the only one left here." }
  stored = "{boundary.stored_count} in store here"
  if not has_estimate(boundary) { return "{stored}." }
  "{stored}, and up to {boundary.examinations_needed} to examine."
}

// The range laid on its side, with a tick for each sample, so that a narrow one can be read too.
view RangeBar(well: ShownWell, boundary: Boundary) {
  (top, base) = (boundary.range.top, boundary.range.base)
  inside = well.samples.filter(sample => top.depth < sample.depth < base.depth)
  stored = inside.filter(sample => sample.status is :stored)

  <div class="bar" aria-hidden="true">
    <span class="known age-{shade(top.age)}">{depths.number(top.depth)}</span>
    <div class="inside">
      <svg viewBox="0 0 100 1" preserveAspectRatio="none">
        <path d={stored.map(sample => "M{percent(boundary, sample.depth)} 0v1").join("")}/>
      </svg>
      for depth in boundary.at_lab key depth {
        <span class="mark at-lab" style.left="{percent(boundary, depth)}%"></span>
      }
      if boundary.suggestion is some(suggestion) {
        <span class="mark suggested" style.left="{percent(boundary, suggestion.depth)}%"></span>
      }
    </div>
    <span class="known age-{shade(base.age)}">{depths.number(base.depth)}</span>
  </div>
}

fn percent(boundary: Boundary, depth: Depth) -> F64 {
  (top, base) = (boundary.range.top.depth, boundary.range.base.depth)
  F64((depth - top).units * 10_000 / (base - top).units) / 100.0
}
