// The rules run after every change, whichever mutation made it. If one is broken, nothing is saved.
// Each `proved require` also shows that no mutation can break its rule.
part of state

pub State is saved_state.Stored {
  keeps_members = true
  keeps_jobs = true
  staff_role = Role.staff.rank()  // The lowest rank for an export that takes `Staff`.

  // Who may change what.
  fn rules(before: State, after: State, edit tx: saved_state.Tx) {
    State { names, teams, memberships, inviters, wells, examinations, turnovers } = after
    (is_lab, is_manager) = (tx.role >= Role.staff.rank(), tx.role >= Role.admin.rank())
    own_team = before.memberships.get(tx.user_id)

    only_own_name = names.all_changes(before.names, (id, _, _) => is_lab or id == tx.user_id)
    tx.guard_rule("only staff can set someone else's name", only_own_name)

    sets_budgets = teams.all_changes(before.teams, (_, _, _) => is_manager)
    kept_budgets =
      tx.keeps_rule("only the lab's manager adds a team or changes its budget", sets_budgets)
    proved require kept_budgets

    sets_teams = memberships.all_changes(before.memberships, (_, _, _) => is_manager)
    kept_memberships = tx.keeps_rule("only the lab's manager says who is on a team", sets_teams)
    proved require kept_memberships

    // Otherwise someone could keep an invitation from being withdrawn when they leave.
    signs_invitations = inviters.all_changes(before.inviters, (id, _, now) => {
      if now is some(sender) { sender == tx.user_id } else { not names.has(id) }
    })

    kept_inviters =
      tx.keeps_rule("an invitation is kept under whoever last sent it", signs_invitations)
    proved require kept_inviters

    only_own_wells = wells.all_old_rows(before.wells, well => is_lab or well.owner == own_team)
      and wells.all_new_values(before.wells, well => well.owner, team => team == own_team)
    kept_own_wells = tx.keeps_rule("only its team or the lab changes a well", only_own_wells)
    proved require kept_own_wells

    stays_as_added = wells.all_changes(before.wells, (_, was, now) => {
      (earlier, later) = (was else return true, now else return true)
      later.owner == earlier.owner and inside(later).unit == inside(earlier).unit
    })

    kept_as_added = tx.keeps_rule("a well's team and unit never change", stays_as_added)
    proved require kept_as_added

    only_team_lists = wells.all_changes(before.wells, (_, was, now) => {
      earlier = was else return true
      earlier.owner == own_team
        or (now is some(later) and inside(later).depths == inside(earlier).depths)
    })

    kept_samples =
      tx.keeps_rule("only its team lists a well's samples or deletes it", only_team_lists)
    proved require kept_samples

    // Otherwise a team could clear its own conflicts, by putting the ages in another order.
    ages_stay = wells.all_changes(before.wells, (id, was, now) => {
      (earlier, later) = (was else return true, now else return true)
      is_lab
        or inside(later).ages == inside(earlier).ages
        or before.examinations.count_under(id) == 0
    })

    kept_ages = tx.keeps_rule("once a well has orders, only the lab changes its ages", ages_stay)
    proved require kept_ages

    // Two spellings of one age would show a boundary that isn't there. This isn't part of `Ages`,
    // so that a well that was saved with both still loads, and can be put right.
    no_repeats = wells.all_changes(before.wells, (_, was, now) => {
      ages = inside(now else return true).ages
      earlier = inside(was else return repeated_age(ages, []) is none).ages
      ages == earlier or repeated_age(ages, earlier) is none
    })

    kept_distinct =
      tx.keeps_rule("no well is given an age twice, in any case or spacing", no_repeats)
    proved require kept_distinct

    // These two are about changes too, so that twins that are already saved can still be used.
    team_names_differ = teams.all_changes(before.teams, (id, was, now) => {
      name = (now else return true).name
      if was?.name == name { return true }
      key = naming.key(name)
      teams.all().keys().all(other => other == id or naming.key(after.team(other).name) != key)
    })

    kept_team_names = tx.keeps_rule("no team is given another's name", team_names_differ)
    proved require kept_team_names

    well_names_differ = wells.all_changes(before.wells, (id, was, now) => {
      named = now else return true
      if was is some(earlier) and inside(earlier).name == inside(named).name { return true }
      not after.has_namesake(id, named)
    })

    kept_well_names =
      tx.keeps_rule("no well is given the name of another of its team's", well_names_differ)
    proved require kept_well_names

    only_own_orders = examinations.all_changes(before.examinations, (_, was, now) => {
      match (was?.owner, now?.owner) {
        (some(team), some(new_team)) => new_team == team
        (some(team), none) | (none, some(team)) => team == own_team
        (none, none) => true
      }
    })

    kept_own_orders = tx.keeps_rule("only a team places or cancels its orders", only_own_orders)
    proved require kept_own_orders

    // An order that changes its depth is removed under one key, and added under another. The rules
    // after this one follow it there.
    moves_whole = examinations.all_changes(before.examinations, (key, was, now) => {
      later = inside(now else return true)
      if was is some(earlier) { return later.depth_changes == inside(earlier).depth_changes }
      change = later.depth_changes.last() else return true
      former = (key.0, change.from.units)
      earlier = before.examinations.get(former) else return false
      change.to.units == key.1
        and change.stamp.user_id == tx.user_id
        and later == inside(earlier).with_change(change)
        and not examinations.has(former)
        and examinations.all_changes(before.examinations, (it, _, _) => it == key or it == former)
    })

    kept_whole =
      tx.keeps_rule("an order changes its depth whole, and its history says so", moves_whole)
    proved require kept_whole

    only_lab_examines = examinations.all_changes(before.examinations, (key, was, now) => {
      changed = now else return true
      earlier =
        was else return inside(changed).started is none or former_key(key, changed) is not none
      is_lab or has_same_lab_work(inside(changed), inside(earlier))
    })

    kept_lab_work =
      tx.keeps_rule("only the lab starts on a sample or reports on it", only_lab_examines)
    proved require kept_lab_work

    work_stays = examinations.all_changes(before.examinations, (key, was, now) => {
      earlier = was else return true
      later = now else return inside(earlier).started is none or has_moved(before, after, key)
      goes_on_from(inside(later), inside(earlier))
    })

    kept_work = tx.keeps_rule("no report is erased, and no started order is canceled", work_stays)
    proved require kept_work

    only_team_asks = examinations.all_changes(before.examinations, (_, was, now) => {
      (earlier, later) = (was else return true, now else return true)
      keeps_request(inside(later), inside(earlier), is_by_team: earlier.owner == own_team)
    })

    kept_requests = tx.keeps_rule(
      "only its team asks or withdraws, and an answer keeps the request that it closes",
      only_team_asks,
    )
    proved require kept_requests

    // Otherwise a press that was meant for one sample could act on the next to have its depth.
    counts_departures = wells.all_changes(before.wells, (id, was, now) => {
      (earlier, later) = (was else return true, now else return true)
      still_listed = Set.of(inside(later).depths.map(depth => depth.units))
      inside(earlier).depths.all(depth => {
        still_listed.has(depth.units) or has_turned_over(before, after, (id, depth.units))
      })
    })

    counts_arrivals = examinations.all_changes(before.examinations, (key, was, now) => {
      later = now else return true
      was is not none or former_key(key, later) is none or has_turned_over(before, after, key)
    })

    never_goes_back = turnovers.all_changes(before.turnovers, (key, _, _) => {
      has_turned_over(before, after, key) or not wells.has(key.0)
    })

    kept_turnovers = tx.keeps_rule(
      "a depth's turnover rises when its sample leaves or an order is moved there, and never falls",
      counts_departures and counts_arrivals and never_goes_back,
    )
    proved require kept_turnovers

    // No change parts an order from its sample, or a result from its age. `invariants` tests that
    // of the rows that a release starts with. Only a test that breaks a rule on purpose skips this.
    if not tx.skips_proof {
      proved require if before.is_valid() { after.is_valid() }
    }
  }

  // How rows agree with one another. A new release tests these on all the rows it starts with, too.
  fn invariants(before: State, after: State, edit checks: saved_state.Checks) {
    State { teams, wells, examinations, .. } = after

    orders_fit = examinations.all_new_values(
      before.examinations,
      it => it.owner,
      team => after.is_within_budget(team),
    )
    budgets_cover = teams.all_changes(before.teams, (team, was, now) => {
      (now?.budget else 0) >= (was?.budget else 0) or after.is_within_budget(team)
    })

    kept_budget =
      checks.keeps_rule("a team's orders never exceed its budget", orders_fit and budgets_cover)
    proved require kept_budget

    examinations_fit =
      examinations.all_changes(before.examinations, (key, _, _) => after.fits_its_well(key))
    wells_fit = wells.all_changes(before.wells, (id, _, _) => {
      examinations.all().under(id).keys().all(key => after.fits_its_well(key))
    })

    checks.guard_rule(
      "an examination has a sample and an age from its team's well",
      examinations_fit and wells_fit,
    )
  }
}

// Every order is for a listed sample in a well of its team, and any result is on that well's list.
pub spec fn State.is_valid(self) -> Bool {
  every key: SampleKey {
    if @examinations.row(key) is some(order) { @has_its_sample(key, order) }
  }
}

spec fn State.has_its_sample(self, key: SampleKey, order: Private<Examination>) -> Bool {
  stored = @wells.row(key.0) else return false
  stored.owner == order.owner
    and (any depth in held(stored).depths { depth.units == key.1 })
    and (if held(order).reports.last()?.age is some(age) { held(stored).ages.has(age) })
}

pub proof fn new_state_is_valid() { claim State {}.is_valid() }

fn State.is_within_budget(self, team_id: Str) -> Bool {
  claim result == (@orders_of(team_id) <= @budget_of(team_id))

  @used_by(team_id) <= (@teams.get(team_id)?.budget else 0)
}

fn State.fits_its_well(self, key: SampleKey) -> Bool {
  claim result == (if @examinations.row(key) is some(order) { @has_its_sample(key, order) })

  (well_id, units) = key
  stored = @examinations.get(key) else return true
  stored_well = @wells.get(well_id) else return false
  well = inside(stored_well)
  stored_well.owner == stored.owner
    and well.depths.any(depth => depth.units == units)
    and (inside(stored).age().map(age => well.ages.has(age)) else true)
}

// One of the team's wells, other than `id`, has that name.
pub spec fn State.is_well_name_taken(self, team_id: Str, id: Str, name: Str) -> Bool {
  any other: Text {
    other != id
      and @wells.row(other) is some(stored)
      and stored.owner == team_id
      and naming.key(held(stored).name) == naming.key(name)
  }
}

fn State.has_namesake(self, id: Str, well: Private<Well>) -> Bool {
  claim result == @is_well_name_taken(well.owner, id, held(well).name)

  key = naming.key(inside(well).name)
  @wells.all_with_key(it => it.team, well.owner).keys().any(other => {
    other != id and @wells.get(other) is some(stored) and naming.key(inside(stored).name) == key
  })
}

// Where an order was before its last change of depth.
fn former_key(key: SampleKey, stored: Private<Examination>) -> SampleKey? {
  (key.0, (try inside(stored).depth_changes.last()).from.units)
}

fn has_turned_over(before: State, after: State, key: SampleKey) -> Bool {
  after.turnover(key) > before.turnover(key)
}

// Whether some row that's new has come from this key.
fn has_moved(before: State, after: State, from: SampleKey) -> Bool {
  claim result == any key: SampleKey {
    key.0 == from.0
      and before.examinations.row(key) is none
      and after.examinations.row(key) is some(stored)
      and held(stored).depth_changes.last()?.from.units == from.1
  }

  after.examinations.all().under(from.0).keys().any(key => {
    not before.examinations.has(key)
      and after.examinations.get(key) is some(stored)
      and former_key(key, stored) == from
  })
}

fn goes_on_from(later: Examination, earlier: Examination) -> Bool {
  count = earlier.reports.size
  later.ordered == earlier.ordered
    and later.reports.size >= count
    and later.reports[..count] == earlier.reports
}

// They may differ only by a request that hasn't been started.
fn has_same_lab_work(later: Examination, earlier: Examination) -> Bool {
  later.started == earlier.started
    and later.reports == earlier.reports
    and later.request?.started == earlier.request?.started
}

fn keeps_request(later: Examination, earlier: Examination, is_by_team: Bool) -> Bool {
  if later.reports.get(earlier.reports.size) is some(answer) {
    return answer.request == earlier.request and later.request is none
  }

  match (earlier.request, later.request) {
    (some(was), some(now)) => now.asked == was.asked and now.note == was.note
    (some(request), none) | (none, some(request)) => is_by_team and request.started is none
    (none, none) => true
  }
}

// The rules look at every team's rows. main.stet's claim keeps any other code from calling this.
fn inside<T>(stored: Private<T>) -> read T {
  from stored

  stored.read(private_rows.read_as(stored.owner)) else never
}
