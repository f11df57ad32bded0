// The rules run after every change, whichever mutation made it. If one is broken, nothing is saved.
// Each rule is a function, which ends with the sentence that the log and rules.tests know it by.
// Its `proved require` also shows that no mutation can break it.
part of state

pub State is saved_state.Stored {
  keeps_members = true
  keeps_jobs = true
  staff_role = Role.staff.rank()  // The lowest rank for an export that takes `Staff`.

  // Who may change what.
  fn rules(before: State, after: State, edit tx: Tx) {
    // A new table won't compile until it's listed here, as a reminder to give it rules.
    State {
      names: _,
      teams: _,
      memberships: _,
      inviters: _,
      wells: _,
      examinations: _,
      turnovers: _,
    } = after

    // Accounts and teams
    only_staff_set_anothers_name(before, after, edit tx)
    only_the_manager_changes_a_team(before, after, edit tx)
    only_the_manager_says_who_is_on_a_team(before, after, edit tx)
    an_invitation_is_kept_under_its_sender(before, after, edit tx)

    // Wells
    only_its_team_or_the_lab_changes_a_well(before, after, edit tx)
    a_wells_team_and_unit_never_change(before, after, edit tx)
    only_its_team_lists_samples_or_deletes_a_well(before, after, edit tx)
    only_the_lab_changes_ages_after_an_order(before, after, edit tx)

    // Names
    no_well_is_given_an_age_twice(before, after, edit tx)
    no_team_is_given_anothers_name(before, after, edit tx)
    no_well_is_given_anothers_name(before, after, edit tx)

    // Samples and orders
    only_a_team_places_or_cancels_its_orders(before, after, edit tx)
    an_order_changes_its_depth_whole(before, after, edit tx)
    only_the_lab_starts_or_reports(before, after, edit tx)
    no_report_or_started_order_is_erased(before, after, edit tx)
    only_its_team_asks_or_withdraws(before, after, edit tx)
    a_depths_turnover_rises(before, after, edit tx)

    // No change parts an order from its sample, or a result from its age. `invariants` tests that
    // of the rows that a release starts with. Only a test that breaks a rule on purpose skips this.
    if not tx.skips_proof {
      proved require if before.is_valid() { after.is_valid() }
    }
  }

  // How rows agree with one another. A new release tests these on all the rows it starts with, too.
  fn invariants(before: State, after: State, edit checks: saved_state.Checks) {
    State { teams, wells, examinations, .. } = after

    orders_fit = examinations.all_new_values(
      before.examinations,
      it => it.owner,
      team => after.is_within_budget(team),
    )
    budgets_cover = teams.all_changes(before.teams, (team, was, now) => {
      (now?.budget else 0) >= (was?.budget else 0) or after.is_within_budget(team)
    })

    kept_budget =
      checks.keeps_rule("a team's orders never exceed its budget", orders_fit and budgets_cover)
    proved require kept_budget

    examinations_fit =
      examinations.all_changes(before.examinations, (key, _, _) => after.fits_its_well(key))
    wells_fit = wells.all_changes(before.wells, (id, _, _) => {
      examinations.all().under(id).keys().all(key => after.fits_its_well(key))
    })

    checks.guard_rule(
      "an examination has a sample and an age from its team's well",
      examinations_fit and wells_fit,
    )
  }
}

// ## Accounts and teams

// This one is checked, and not proved.
fn only_staff_set_anothers_name(before: State, after: State, edit tx: Tx) {
  holds = after.names.all_changes(before.names, (id, _, _) => is_by_lab(tx) or id == tx.user_id)
  tx.guard_rule("only staff can set someone else's name", holds)
}

fn only_the_manager_changes_a_team(before: State, after: State, edit tx: Tx) {
  holds = after.teams.all_changes(before.teams, (_, _, _) => is_by_manager(tx))
  kept = tx.keeps_rule("only the lab's manager adds a team or changes its budget", holds)
  proved require kept
}

fn only_the_manager_says_who_is_on_a_team(before: State, after: State, edit tx: Tx) {
  holds = after.memberships.all_changes(before.memberships, (_, _, _) => is_by_manager(tx))
  kept = tx.keeps_rule("only the lab's manager says who is on a team", holds)
  proved require kept
}

// Otherwise someone could keep an invitation from being withdrawn when they leave.
fn an_invitation_is_kept_under_its_sender(before: State, after: State, edit tx: Tx) {
  holds = after.inviters.all_changes(before.inviters, (id, _, now) => {
    if now is some(sender) { sender == tx.user_id } else { not after.names.has(id) }
  })

  kept = tx.keeps_rule("an invitation is kept under whoever last sent it", holds)
  proved require kept
}

// ## Wells

fn only_its_team_or_the_lab_changes_a_well(before: State, after: State, edit tx: Tx) {
  own_team = before.memberships.get(tx.user_id)
  holds = after.wells.all_old_rows(before.wells, well => is_by_lab(tx) or well.owner == own_team)
    and after.wells.all_new_values(before.wells, well => well.owner, team => team == own_team)
  kept = tx.keeps_rule("only its team or the lab changes a well", holds)
  proved require kept
}

fn a_wells_team_and_unit_never_change(before: State, after: State, edit tx: Tx) {
  holds = after.wells.all_changes(before.wells, (_, was, now) => {
    (earlier, later) = (was else return true, now else return true)
    later.owner == earlier.owner and inside(later).unit == inside(earlier).unit
  })

  kept = tx.keeps_rule("a well's team and unit never change", holds)
  proved require kept
}

fn only_its_team_lists_samples_or_deletes_a_well(before: State, after: State, edit tx: Tx) {
  own_team = before.memberships.get(tx.user_id)
  holds = after.wells.all_changes(before.wells, (_, was, now) => {
    earlier = was else return true
    earlier.owner == own_team
      or (now is some(later) and inside(later).depths == inside(earlier).depths)
  })

  kept = tx.keeps_rule("only its team lists a well's samples or deletes it", holds)
  proved require kept
}

// Otherwise a team could clear its own conflicts, by putting the ages in another order.
fn only_the_lab_changes_ages_after_an_order(before: State, after: State, edit tx: Tx) {
  holds = after.wells.all_changes(before.wells, (id, was, now) => {
    (earlier, later) = (was else return true, now else return true)
    is_by_lab(tx)
      or inside(later).ages == inside(earlier).ages
      or before.examinations.count_under(id) == 0
  })

  kept = tx.keeps_rule("once a well has orders, only the lab changes its ages", holds)
  proved require kept
}

// ## Names
// These are about changes, so that twins that are already saved can still be used.

// Two spellings of one age would show a boundary that isn't there. This isn't part of `Ages`, so
// that a well that was saved with both still loads, and can be put right.
fn no_well_is_given_an_age_twice(before: State, after: State, edit tx: Tx) {
  holds = after.wells.all_changes(before.wells, (_, was, now) => {
    ages = inside(now else return true).ages
    earlier = inside(was else return repeated_age(ages, []) is none).ages
    ages == earlier or repeated_age(ages, earlier) is none
  })

  kept = tx.keeps_rule("no well is given an age twice, in any case or spacing", holds)
  proved require kept
}

fn no_team_is_given_anothers_name(before: State, after: State, edit tx: Tx) {
  holds = after.teams.all_changes(before.teams, (id, was, now) => {
    name = (now else return true).name
    if was?.name == name { return true }
    key = naming.key(name)
    after.teams.all().keys().all(other => other == id or naming.key(after.team(other).name) != key)
  })

  kept = tx.keeps_rule("no team is given another's name", holds)
  proved require kept
}

fn no_well_is_given_anothers_name(before: State, after: State, edit tx: Tx) {
  holds = after.wells.all_changes(before.wells, (id, was, now) => {
    named = now else return true
    if was is some(earlier) and inside(earlier).name == inside(named).name { return true }
    not after.has_namesake(id, named)
  })

  kept = tx.keeps_rule("no well is given the name of another of its team's", holds)
  proved require kept
}

// One of the team's wells, other than `id`, has that name.
pub spec fn State.is_well_name_taken(self, team_id: Str, id: Str, name: Str) -> Bool {
  any other: Text {
    other != id
      and @wells.row(other) is some(stored)
      and stored.owner == team_id
      and naming.key(held(stored).name) == naming.key(name)
  }
}

fn State.has_namesake(self, id: Str, well: Private<Well>) -> Bool {
  claim result == @is_well_name_taken(well.owner, id, held(well).name)

  key = naming.key(inside(well).name)
  @wells.all_with_key(it => it.team, well.owner).keys().any(other => {
    other != id and @wells.get(other) is some(stored) and naming.key(inside(stored).name) == key
  })
}

// ## Samples and orders

fn only_a_team_places_or_cancels_its_orders(before: State, after: State, edit tx: Tx) {
  own_team = before.memberships.get(tx.user_id)
  holds = after.examinations.all_changes(before.examinations, (_, was, now) => {
    match (was?.owner, now?.owner) {
      (some(team), some(new_team)) => new_team == team
      (some(team), none) | (none, some(team)) => team == own_team
      (none, none) => true
    }
  })

  kept = tx.keeps_rule("only a team places or cancels its orders", holds)
  proved require kept
}

// An order that changes its depth is removed under one key, and added under another. The rules
// below let such a pair through, since this one checks it.
fn an_order_changes_its_depth_whole(before: State, after: State, edit tx: Tx) {
  holds = after.examinations.all_changes(before.examinations, (key, was, now) => {
    later = inside(now else return true)
    if was is some(earlier) { return later.depth_changes == inside(earlier).depth_changes }
    change = later.depth_changes.last() else return true
    former = (key.0, change.from.units)
    earlier = before.examinations.get(former) else return false
    change.to.units == key.1
      and change.stamp.user_id == tx.user_id
      and later == inside(earlier).with_change(change)
      and not after.examinations.has(former)
      and after.examinations.all_changes(
        before.examinations,
        (it, _, _) => it == key or it == former,
      )
  })

  kept = tx.keeps_rule("an order changes its depth whole, and its history says so", holds)
  proved require kept
}

// Where an order was before its last change of depth.
fn former_key(key: SampleKey, stored: Private<Examination>) -> SampleKey? {
  (key.0, (try inside(stored).depth_changes.last()).from.units)
}

fn only_the_lab_starts_or_reports(before: State, after: State, edit tx: Tx) {
  holds = after.examinations.all_changes(before.examinations, (key, was, now) => {
    changed = now else return true
    earlier =
      was else return inside(changed).started is none or former_key(key, changed) is not none
    is_by_lab(tx) or has_same_lab_work(inside(changed), inside(earlier))
  })

  kept = tx.keeps_rule("only the lab starts on a sample or reports on it", holds)
  proved require kept
}

// They may differ only by a request that hasn't been started.
fn has_same_lab_work(later: Examination, earlier: Examination) -> Bool {
  later.started == earlier.started
    and later.reports == earlier.reports
    and later.request?.started == earlier.request?.started
}

fn no_report_or_started_order_is_erased(before: State, after: State, edit tx: Tx) {
  holds = after.examinations.all_changes(before.examinations, (key, was, now) => {
    earlier = was else return true
    later = now else return inside(earlier).started is none or has_moved(before, after, key)
    goes_on_from(inside(later), inside(earlier))
  })

  kept = tx.keeps_rule("no report is erased, and no started order is canceled", holds)
  proved require kept
}

// Whether some row that's new has come from this key.
fn has_moved(before: State, after: State, from: SampleKey) -> Bool {
  claim result == any key: SampleKey {
    key.0 == from.0
      and before.examinations.row(key) is none
      and after.examinations.row(key) is some(stored)
      and held(stored).depth_changes.last()?.from.units == from.1
  }

  after.examinations.all().under(from.0).keys().any(key => {
    not before.examinations.has(key)
      and after.examinations.get(key) is some(stored)
      and former_key(key, stored) == from
  })
}

fn goes_on_from(later: Examination, earlier: Examination) -> Bool {
  count = earlier.reports.size
  later.ordered == earlier.ordered
    and later.reports.size >= count
    and later.reports[..count] == earlier.reports
}

fn only_its_team_asks_or_withdraws(before: State, after: State, edit tx: Tx) {
  own_team = before.memberships.get(tx.user_id)
  holds = after.examinations.all_changes(before.examinations, (_, was, now) => {
    (earlier, later) = (was else return true, now else return true)
    keeps_request(inside(later), inside(earlier), is_by_team: earlier.owner == own_team)
  })

  kept = tx.keeps_rule(
    "only its team asks or withdraws, and an answer keeps the request that it closes",
    holds,
  )
  proved require kept
}

fn keeps_request(later: Examination, earlier: Examination, is_by_team: Bool) -> Bool {
  if later.reports.get(earlier.reports.size) is some(answer) {
    return answer.request == earlier.request and later.request is none
  }

  match (earlier.request, later.request) {
    (some(was), some(now)) => now.asked == was.asked and now.note == was.note
    (some(request), none) | (none, some(request)) => is_by_team and request.started is none
    (none, none) => true
  }
}

// Otherwise a press that was meant for one sample could act on the next to have its depth.
fn a_depths_turnover_rises(before: State, after: State, edit tx: Tx) {
  counts_departures = after.wells.all_changes(before.wells, (id, was, now) => {
    (earlier, later) = (was else return true, now else return true)
    still_listed = Set.of(inside(later).depths.map(depth => depth.units))
    inside(earlier).depths.all(depth => {
      still_listed.has(depth.units) or has_turned_over(before, after, (id, depth.units))
    })
  })

  counts_arrivals = after.examinations.all_changes(before.examinations, (key, was, now) => {
    later = now else return true
    was is not none or former_key(key, later) is none or has_turned_over(before, after, key)
  })

  never_goes_back = after.turnovers.all_changes(before.turnovers, (key, _, _) => {
    has_turned_over(before, after, key) or not after.wells.has(key.0)
  })

  kept = tx.keeps_rule(
    "a depth's turnover rises when its sample leaves or an order is moved there, and never falls",
    counts_departures and counts_arrivals and never_goes_back,
  )
  proved require kept
}

fn has_turned_over(before: State, after: State, key: SampleKey) -> Bool {
  after.turnover(key) > before.turnover(key)
}

// ## What `invariants` tests

fn State.is_within_budget(self, team_id: Str) -> Bool {
  claim result == (@orders_of(team_id) <= @budget_of(team_id))

  @used_by(team_id) <= (@teams.get(team_id)?.budget else 0)
}

fn State.fits_its_well(self, key: SampleKey) -> Bool {
  claim result == (if @examinations.row(key) is some(order) { @has_its_sample(key, order) })

  (well_id, units) = key
  stored = @examinations.get(key) else return true
  stored_well = @wells.get(well_id) else return false
  well = inside(stored_well)
  stored_well.owner == stored.owner
    and well.depths.any(depth => depth.units == units)
    and (inside(stored).age().map(age => well.ages.has(age)) else true)
}

// Every order is for a listed sample in a well of its team, and any result is on that well's list.
pub spec fn State.is_valid(self) -> Bool {
  every key: SampleKey {
    if @examinations.row(key) is some(order) { @has_its_sample(key, order) }
  }
}

spec fn State.has_its_sample(self, key: SampleKey, order: Private<Examination>) -> Bool {
  stored = @wells.row(key.0) else return false
  stored.owner == order.owner
    and (any depth in held(stored).depths { depth.units == key.1 })
    and (if held(order).reports.last()?.age is some(age) { held(stored).ages.has(age) })
}

pub proof fn new_state_is_valid() { claim State {}.is_valid() }

// ## What several rules use

fn is_by_lab(tx: Tx) -> Bool { tx.role >= Role.staff.rank() }
fn is_by_manager(tx: Tx) -> Bool { tx.role >= Role.admin.rank() }

// The rules look at every team's rows. main.stet's claim keeps any other code from calling this.
fn inside<T>(stored: Private<T>) -> read T {
  from stored

  stored.read(private_rows.read_as(stored.owner)) else never
}
