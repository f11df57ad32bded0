// The ways of showing a sample that several screens share.
import ../../share/depths { Depth, Unit }
import ../../share/shown_samples { Chosen, Sample, Status }
import ../../src/orders
import ../../src/wells { ShownWell }

pub fn sample_at(well: ShownWell, depth: Depth) -> read Sample? {
  well.samples.first_where(sample => sample.depth == depth)
}

pub fn sample_address(well_id: Str, depth: Depth) -> Href {
  "/wells/{well_id}/{depths.number(depth)}"
}

pub view SampleLink(well: ShownWell, depth: Depth) {
  <a href={sample_address(well.id, depth)}>{well.unit.text(depth)}</a>
}

pub view SampleLinks(well: ShownWell, listed: [Depth]) {
  for i, depth in listed key depth {
    if i > 0 {
      if i == listed.size - 1 { " and " } else { ", " }
    }
    <SampleLink well={well} depth={depth}/>
  }
}

// Tells the lab that a second look's sample has had its depth changed since its first result.
pub fn first_examined_text(unit: Unit, first: Depth) -> Text {
  "First examined as {unit.text(first)}"
}

pub fn open_requests_text(count: Int) -> Text {
  "{count.with_noun("second look", "second looks")} open"
}

pub view StatusLabel(status: Status) { <span class="status {tone(status)}">{status.title}</span> }

table tone(status: Status) -> Literal {
  :stored or :no_age or :caved or :reworked => "muted"
  :ordered or :started                      => "warning"
  :dated                                    => "success"
  :conflict                                 => "danger"
}

// Goes after a sample's status.
pub view Marks(is_confirmed: Bool, is_asked_about: Bool = false) {
  if is_confirmed { " " <span class="badge success">"Confirmed"</span> }
  if is_asked_about { " " <span class="badge warning">"Second look"</span> }
}

// Draws nothing unless the sample is a conflict.
pub view ConflictText(well: ShownWell, sample: Sample) {
  (age, older) = (sample.age else return, sample.older_above else return)

  <SampleLink well={well} depth={sample.depth}/>
  " is {well.details.ages[age]}, but lies below {well.details.ages[older.age]} at "
  <SampleLink well={well} depth={older.depth}/>
  ". It isn't used to narrow any boundary."
}

// Orders a sample or cancels its order, if this person can do either.
pub view OrderButton(well: ShownWell, chosen: Chosen, status: Status) {
  name = well.unit.text(chosen.depth)

  if well.is_own and status is :stored {
    <button
      class="small"
      aria-label="Order {name}"
      disabled={well.funds.left == 0}
      on.click={await Server.orders.place(well.id, chosen)}
    >
      "Order"
    </button>
  } else if well.is_own and status is :ordered {
    <button
      class="small ghost"
      aria-label="Cancel the order for {name}"
      on.click={await Server.orders.cancel(well.id, chosen)}
    >
      "Cancel order"
    </button>
  }
}
