// These tests break each rule on purpose. The mutations never do, so nothing else would notice if a
// rule were weakened or removed.

fn sample_state() -> State {
  var sample = State {}
  sample.teams.insert("skua", Team { name: "Skua", budget: 3 })
  sample.teams.insert("tern", Team { name: "Tern", budget: 2 })
  sample.memberships.insert("ann", "skua")
  sample.memberships.insert("tom", "tern")
  sample.names.insert("cy", "Cy")
  sample.inviters.insert("cy", "max")
  sample.wells.insert("north", well_of("skua"))
  sample.wells.insert("spare", well_of("skua", "Spare-1"))  // This one has no orders.
  sample.examinations.insert(("north", 100), order_of("skua"))
  sample.examinations.insert(("north", 400), reported(["Eocene"]))
  sample
}

const stamp = Stamp { user_id: "ann", at: Moment.epoch() }

fn reported(ages: List<Name>) -> Private<Examination> {
  reports = ages.map(age => Report { age, note: "", stamp })
  Private("skua", Examination { ordered: stamp, started: stamp, reports })
}

fn order_of(team_id: Str) -> Private<Examination> {
  Private(team_id, Examination { ordered: stamp })
}

fn well_of(
  team_id: Str,
  name: Name = "North-1",
  unit: Unit = :metres,
  ages: Ages = ["Miocene", "Eocene"],
  depths: SampleDepths = [1, 2, 3, 4],
) -> Private<Well> {
  Private(team_id, Well { name, unit, ages, depths })
}

// Returns the name of the rule that stops this user from making this edit, or "" if none does.
fn broken_rule(
  user_id: Str,
  role: Role = :member,
  before: State = sample_state(),
  make_edit: fn(edit State),
) -> Text {
  var after = copy before, tx = saved_state.fake_tx(user_id, Moment.epoch(), role.rank())
  make_edit(edit after)
  saved_state.run_rules(before, after, edit tx)
  if tx.broken_rule is some(rule) { rule.text() } else { "" }
}

test "only staff can set someone else's name" {
  expect broken_rule("ann", db => db.names.put("ann", "Ann")) == ""
  expect broken_rule("bo", db => db.names.put("ann", "Ann")).contains("someone else's name")
  expect broken_rule("sam", :staff, db => db.names.put("ann", "Ann")) == ""
}

test "only the manager changes a budget" {
  richer = Team { name: "Skua", budget: 50 }
  expect broken_rule("max", :admin, db => db.teams.put("skua", richer)) == ""
  expect broken_rule("ann", each(:member, :staff), db => db.teams.put("skua", richer))
    .contains("only the lab's manager")
}

test "only the manager says who is on a team" {
  expect broken_rule("max", :admin, db => db.memberships.put("tom", "skua")) == ""
  expect broken_rule("tom", each(:member, :staff), db => db.memberships.put("tom", "skua"))
    .contains("who is on a team")
  expect broken_rule("tom", db => db.memberships.remove("ann")).contains("who is on a team")
}

test "an invitation is kept under whoever last sent it" {
  expect broken_rule("sam", :staff, db => db.inviters.put(each("cy", "di"), "sam")) == ""
  expect "" == broken_rule("sam", :staff, db => {
    db.names.remove("cy")
    db.inviters.remove("cy")
  })

  rule = "an invitation is kept under whoever last sent it"
  expect broken_rule("max", :admin, db => db.inviters.put(each("cy", "di"), "sam")) == rule
  expect broken_rule("max", :admin, db => db.inviters.remove("cy")) == rule
}

test "only its team or the lab changes a well" {
  renamed = well_of("skua", "South-1")
  expect broken_rule("ann", db => db.wells.put(each("north", "south"), renamed)) == ""
  expect broken_rule("sam", :staff, db => db.wells.put("north", renamed)) == ""

  rule = "only its team or the lab changes a well"
  expect broken_rule("tom", db => db.wells.put(each("north", "south"), renamed)) == rule
  expect broken_rule(each("ann", "tom"), db => db.wells.put("north", well_of("tern"))) == rule
}

test "a well's team and unit never change" {
  (rule, in_feet) = ("a well's team and unit never change", well_of("skua", unit: :feet))
  expect broken_rule("ann", db => db.wells.put("south", well_of("skua", "South-1", :feet))) == ""
  expect broken_rule("ann", each(:member, :admin), db => db.wells.put("spare", in_feet)) == rule

  // Someone from the lab who is on a team can't take a well for it.
  expect broken_rule("tom", :admin, db => db.wells.put("spare", well_of("tern"))) == rule
}

test "only its team lists a well's samples or deletes it" {
  relisted = well_of("skua", depths: each([1, 4], [1, 2, 3, 4, 5]))
  expect "" == broken_rule("ann", db => {
    db.wells.put("north", relisted)
    for units in [200, 300] { db.turnovers.put(("north", units), 1) }
  })

  expect broken_rule("ann", db => db.wells.remove("spare")) == ""

  (rule, outsider) = ("only its team lists a well's samples or deletes it", each("max", "tom"))
  expect broken_rule(outsider, :admin, db => db.wells.put("north", relisted)) == rule
  expect broken_rule(outsider, :admin, db => db.wells.remove("spare")) == rule
}

test "once a well has orders, only the lab changes its ages" {
  ages: Ages = each(["Eocene", "Miocene"], ["Miocene", "Eocene", "Albian"])
  changed = well_of("skua", ages: ages)
  expect broken_rule("ann", db => db.wells.put("spare", well_of("skua", "Spare-1", ages: ages)))
    == ""
  expect broken_rule("sam", :staff, db => db.wells.put("north", changed)) == ""
  expect broken_rule("ann", db => db.wells.put("north", changed))
    == "once a well has orders, only the lab changes its ages"
}

test "no well is given an age twice, in any case or spacing" {
  repeating = each("eocene", " Eocene", "PALÉOCÈNE", "Late\u{a0} Miocene")
  changed = well_of("skua", ages: ["Eocene", "Paléocène", "Late Miocene", repeating])
  expect broken_rule("ann", db => db.wells.put(each("spare", "south"), changed))
    == "no well is given an age twice, in any case or spacing"
}

test "no team is given another's name" {
  twin = Team { name: each("Skua", "SKUA\u{a0}"), budget: 2 }
  expect broken_rule("max", :admin, db => db.teams.put(each("tern", "gull"), twin))
    == "no team is given another's name"
}

test "no well is given the name of another of its team's" {
  name = each("North-1", "north-1\t")
  expect broken_rule("tom", db => db.wells.put("south", well_of("tern", name))) == ""
  expect broken_rule("ann", db => db.wells.put(each("spare", "south"), well_of("skua", name)))
    == "no well is given the name of another of its team's"
}

test "twins that are already saved may stay, but get no more" {
  twins: Ages = ["Late Miocene", "Late  Miocene"]
  var before = sample_state()
  before.teams.put("tern", Team { name: "Skua ", budget: 2 })
  before.wells.put("spare", well_of("skua", "North-1 ", ages: twins))
  expect "" == broken_rule("ann", :admin, before: before, db => {
    db.teams.put("tern", Team { name: "Skua ", budget: 9 })
    db.wells.put("spare", well_of("skua", "North-1 ", ages: Ages(twins + ["Eocene"])))
  })

  triplets = well_of("skua", "North-1 ", ages: Ages(twins + ["late miocene"]))
  expect broken_rule("ann", before: before, db => db.wells.put("spare", triplets))
    .contains("an age twice")
}

test "only a team places or cancels its orders" {
  expect broken_rule("ann", db => db.examinations.put(("north", 200), order_of("skua"))) == ""
  expect broken_rule("ann", db => db.examinations.remove(("north", 100))) == ""

  (rule, role) = ("only a team places or cancels its orders", each(Role.member, Role.admin))
  expect broken_rule("tom", role, db => db.examinations.put(("north", 200), order_of("skua")))
    == rule
  expect broken_rule("tom", role, db => db.examinations.remove(("north", 100))) == rule
}

test "a team's orders never exceed its budget" {
  rule = "a team's orders never exceed its budget"
  expect rule == broken_rule("ann", db => {
    for units in [200, 300] { db.examinations.put(("north", units), order_of("skua")) }
  })

  expect rule
    == broken_rule("max", :admin, db => db.teams.put("skua", Team { name: "Skua", budget: 0 }))
  expect rule == broken_rule("max", :admin, db => db.teams.remove("skua"))
}

test "an examination has a sample and an age from its team's well" {
  rule = "an examination has a sample and an age from its team's well"
  expect broken_rule("ann", db => db.examinations.put(("north", 150), order_of("skua"))) == rule
  expect broken_rule("tom", db => db.examinations.put(("north", 200), order_of("tern"))) == rule
  expect broken_rule("ann", db => db.wells.remove("north")) == rule
  expect broken_rule("sam", :staff, db => db.examinations.put(("north", 100), reported(["Albian"])))
    == rule

  lacking = each(well_of("skua", depths: [2, 3, 4]), well_of("skua", ages: ["Miocene", "Albian"]))
  expect rule == broken_rule("ann", :staff, db => {
    db.wells.put("north", lacking)
    db.turnovers.put(("north", 100), 1)
  })
}

test "only the lab starts on a sample or reports on it" {
  expect broken_rule("sam", :staff, db => db.examinations.put(("north", 100), reported(["Eocene"])))
    == ""
  key = ("north", each(100, 200))
  work = each(reported([]), reported(["Eocene"]))
  expect broken_rule("ann", db => db.examinations.put(key, work)).starts_with("only the lab starts")
}

test "no report is erased, and no started order is canceled" {
  key = ("north", 400)
  rule = "no report is erased, and no started order is canceled"
  expect broken_rule("sam", :staff, db => db.examinations.put(key, reported(["Eocene", "Miocene"])))
    == ""
  rewritten = each(reported([]), reported(["Miocene"]), reported(["Miocene", "Eocene"]))
  expect broken_rule("sam", :staff, db => db.examinations.put(key, rewritten)) == rule
  expect broken_rule("ann", db => db.examinations.remove(key)) == rule
}

const request = Request { asked: stamp, note: "Caved?" }
const begun = Request { ..request, started: stamp }

// A result, with any open request, and then any answer that closed one.
fn questioned(open: Request?, closed: List<Request?> = []) -> Private<Examination> {
  reports = ([none] + closed).map(it => Report { age: "Eocene", note: "", stamp, request: it })
  Private("skua", Examination { ordered: stamp, started: stamp, reports, request: open })
}

// As `broken_rule`, for a change to a result that has this request open.
fn rule_broken_from(
  open: Request?,
  user_id: Str,
  role: Role,
  changed: Private<Examination>,
) -> Text {
  var before = sample_state()
  before.examinations.put(("north", 400), questioned(open))
  broken_rule(user_id, role, before: before, db => db.examinations.put(("north", 400), changed))
}

test "only the lab starts on a request, puts it back or answers it" {
  (open, changed) = each(
    (request, questioned(begun)),
    (begun, questioned(request)),
    (request, questioned(none, [request])),
  )
  expect rule_broken_from(open, "sam", :staff, changed) == ""
  expect rule_broken_from(open, "ann", :member, changed).starts_with("only the lab starts")
}

test "only its team asks or withdraws, and an answer keeps the request that it closes" {
  rule = "only its team asks or withdraws, and an answer keeps the request that it closes"
  for open in [some(request), none] {
    changed = questioned(if open is none { request } else { none })
    expect rule_broken_from(open, "ann", :member, changed) == ""
    expect rule_broken_from(open, "tom", each(:member, :admin), changed) == rule
  }

  // Not even someone who is both on the team and in the lab can do these.
  expect rule_broken_from(begun, "ann", :staff, questioned(none)) == rule
  for changed in [
    questioned(Request { ..request, note: "" }),
    questioned(none, [none]),
    questioned(request, [request]),
  ] {
    expect rule_broken_from(request, "ann", :staff, changed) == rule
  }
}

// The result at 4 m, after this person has changed its depth.
fn moved(user_id: Str, from: Depth = 4, to: Depth = 3) -> Examination {
  change = DepthChange { from, to, stamp: Stamp { ..stamp, user_id } }
  inside(reported(["Eocene"])).with_change(change)
}

fn move_result(edit db: State, order: Examination) {
  db.examinations.remove(("north", 400))
  db.examinations.put(("north", 300), Private("skua", order))
  db.turnovers.put(("north", 300), 1)
}

test "only its team changes an order's depth" {
  expect broken_rule("ann", db => move_result(edit db, moved("ann"))) == ""
  expect broken_rule("tom", each(:member, :admin), db => move_result(edit db, moved("tom")))
    == "only a team places or cancels its orders"
}

test "an order changes its depth whole, and its history says so" {
  (rule, right) = ("an order changes its depth whole, and its history says so", moved("ann"))
  for wrong in [
    moved("bo"),
    moved("ann", from: 1),
    moved("ann", from: 2),
    moved("ann", to: 2),
    Examination { ..right, reports: [] },
    Examination { ..right, request },
    Examination { ..right, depth_changes: right.depth_changes + right.depth_changes },
  ] {
    expect broken_rule("ann", :staff, db => move_result(edit db, wrong)) == rule
  }

  expect broken_rule("ann", db => move_result(edit db, Examination { ..right, depth_changes: [] }))
    .starts_with("only the lab starts")

  // It can't stay where it was as well, go to two depths, or take another order's place.
  expect rule
    == broken_rule("ann", db => db.examinations.put(("north", 300), Private("skua", right)))
  for (units, to) in [(200, Depth(2)), (100, Depth(1))] {
    expect rule == broken_rule("ann", db => {
      if units == 200 {
        move_result(edit db, right)
      } else {
        db.examinations.remove(("north", 400))
      }

      db.examinations.put(("north", units), Private("skua", moved("ann", to: to)))
    })
  }

  // Nor can its line be erased later.
  var before = sample_state()
  move_result(edit before, right)
  expect rule
    == broken_rule("ann", before: before, db => db.examinations.put(("north", 300), reported([
      "Eocene",
    ])))
}

test "a depth's turnover rises when its sample leaves or an order is moved there, and never falls" {
  rule =
    "a depth's turnover rises when its sample leaves or an order is moved there, and never falls"
  var before = sample_state()
  before.turnovers.put(("spare", 200), 2)
  expect rule
    == broken_rule(
      "ann",
      before: before,
      db => db.wells.put("spare", well_of("skua", "Spare-1", depths: [1, 3, 4])),
    )
  expect rule == broken_rule("ann", db => {
    move_result(edit db, moved("ann"))
    db.turnovers.remove(("north", 300))
  })

  expect broken_rule("ann", before: before, db => db.turnovers.put(("spare", 200), 1)) == rule
  expect broken_rule("ann", before: before, db => db.turnovers.remove(("spare", 200))) == rule
  expect "" == broken_rule("ann", before: before, db => {
    db.wells.remove("spare")
    db.turnovers.remove(("spare", 200))
  })
}
