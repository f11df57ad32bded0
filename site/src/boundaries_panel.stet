// What's known about a well's boundaries, and what to do about each.
import icons { Icon }
import ../../src/survey { Hold, Suggestion }
import ../../src/wells { ShownWell }
import ./asking { AskButton }
import ./boundary_card { BoundaryCard }
import ./sample_parts { ConflictText, SampleLink, SampleLinks }
import ./suggestions { FollowButton, NextSample }

pub view BoundariesPanel(well: ShownWell) {
  other_ends = well.survey.ends.filter(end => end != well.survey.next)

  <div class="stack">
    <NextSample well={well}/>
    for boundary in well.survey.boundaries key boundary.range.top.age {
      hold = boundary.hold else continue
      range = well.unit.range_text(boundary.range.top.depth, boundary.range.base.depth)
      <HoldNotice well={well} what="The range {range}" hold={hold}/>
    }
    if well.survey.bottom_hold is some(hold) {
      <HoldNotice well={well} what="The bottom of the well" hold={hold}/>
    }
    <WellConflicts well={well}/>
    for end in other_ends if end.aim is :date_top key end.depth { <OpenEnd well={well} end={end}/> }
    for boundary in well.survey.boundaries key boundary.range.top.age {
      <BoundaryCard well={well} boundary={boundary}/>
    }
    for end in other_ends if end.aim is :date_bottom key end.depth {
      <OpenEnd well={well} end={end}/>
    }
    if well.survey.boundaries.is_empty() {
      <p class="empty">
        "A boundary appears here once the lab has found an older age below a younger one."
      </p>
    }
  </div>
}

view HoldNotice(well: ShownWell, what: Str, hold: Hold) {
  named_units = Set.of(([hold.older.depth] + hold.conflicts).map(depth => depth.units))
  named = well.samples.filter(sample => named_units.has(sample.depth.units))

  <div class="alert warning hold">
    <Icon name={icons.circle_pause}/>
    <div>
      <strong>"{what} is on hold."</strong>
      <p>
        "{well.details.ages[hold.older.age]} at "
        <SampleLink well={well} depth={hold.older.depth}/>
        " conflicts with the younger results at "
        <SampleLinks well={well} listed={hold.conflicts}/>
        if named.all(sample => sample.is_confirmed) {
          ". The lab has confirmed them all, so faulting may have repeated the rock."
        } else if named.all(sample => sample.is_confirmed or sample.request is not none) {
          ". The lab has been asked for a second look."
        } else {
          ". The lab should look at these samples again."
        }
      </p>
      <AskButton well={well} about={named}/>
    </div>
  </div>
}

view WellConflicts(well: ShownWell) {
  conflicts = well.samples.filter(sample => sample.status is :conflict)

  if conflicts.is_empty() { return }
  <div class="alert danger conflicts">
    <Icon name={icons.triangle_alert}/>
    <div>
      <strong>{conflicts.size.with_noun("conflict", "conflicts")}</strong>
      for sample in conflicts {
        <p class="conflict"><ConflictText well={well} sample={sample}/></p>
      }
      <p class="muted">
        "If it's the older result that's wrong, the ranges may be too. The lab can correct either."
      </p>
    </div>
  </div>
}

view OpenEnd(well: ShownWell, end: Suggestion) {
  depth = well.unit.text(end.depth)

  <div class="card row open-end">
    <p class="muted">
      if end.aim is :date_top {
        "The top of the well isn't dated. There may be younger rock up to {depth}."
      } else {
        "The bottom of the well isn't dated. There may be older rock down to {depth}."
      }
    </p>
    <FollowButton well={well} suggestion={end} class="small end">"Order {depth}"</FollowButton>
  </div>
}
