// The panel that answers "which sample next?", and the button that orders a suggestion.
import icons { Icon }
import widgets/toasts
import ../../share/ranges
import ../../src/orders
import ../../src/survey { Suggestion }
import ../../src/wells { ShownWell }
import ./sample_parts { sample_at }

pub view NextSample(well: ShownWell) {
  <div class="card next" class.has-answer={well.survey.next is not none}>
    <div class="answer">
      <h2><Icon name={icons.crosshair}/>"Next sample"</h2>
      if well.survey.next is some(next) {
        <p class="depth">{well.unit.text(next.depth)}</p>
        <p class="reason">{reason(well, next)}</p>
        if well.funds.left == 0 {
          <p class="danger">"The budget is used up. The lab's manager can raise it."</p>
        }
      } else {
        <p class="reason">{why_none(well)}</p>
      }
    </div>
    if well.survey.next is some(next) {
      <FollowButton well={well} suggestion={next} key={next.depth} class="primary">
        "Order this sample"
      </FollowButton>
    }
  </div>
}

pub view FollowButton(well: ShownWell, suggestion: Suggestion, children: view(), ...button) {
  if not well.is_own { return }
  <button
    disabled={well.funds.left == 0}
    on.click={
      ordered = well.unit.text(suggestion.depth)
      sample = sample_at(well, suggestion.depth) else panic("a suggested sample is listed")
      await Server.orders.follow(well.id, sample.chosen(), suggestion.aim)
      toasts.show("The sample at {ordered} has been ordered.", kind: :success)
    }
    ...
  >
    children()
  </button>
}

pub fn reason(well: ShownWell, suggestion: Suggestion) -> Text {
  match suggestion.aim {
    :date_top =>
      "It's the shallowest sample that could be dated, so it shows the age that the well starts in."
    :date_bottom =>
      "It's the deepest sample that could be dated, so it shows the age that the well reaches."
    :narrow(range) => {
      (top, base, ages) = (range.top.depth, range.base.depth, well.details.ages)
      left = well.unit.text(ranges.left_after(top, base, suggestion.depth))
      "It should narrow the {ages[range.top.age]}–{ages[range.base.age]} range from {well.unit.text(base - top)} to {left} or less."
    }
  }
}

fn why_none(well: ShownWell) -> Text {
  if well.tally.at_lab > 0 {
    "Wait for the lab, which has {well.tally.at_lab.with_noun("sample", "samples")} from this well."
  } else if well.is_on_hold {
    "There's no next sample while part of this well is on hold."
  } else if well.survey.boundaries.is_empty() {
    "No change of age has been found, and no stored sample is likely to show one."
  } else if well.tally.second_looks > 0 {
    "Wait for the lab, which has been asked for {well.tally.second_looks.with_noun("second look", "second looks")}."
  } else if well.survey.boundaries.any(boundary => boundary.trust.is_in_doubt()) {
    "No stored sample would narrow a range, but a conflict puts at least one in doubt."
  } else {
    "Every boundary is pinned as tightly as the stored samples allow."
  }
}
