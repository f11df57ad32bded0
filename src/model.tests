// Takes generated steps on the real server and on a plain list, and compares all that the team and
// the lab are told after each one.
import calls { Edit, Seen }
import server/scenarios { TestClient, kill, start, wait }
import ../share/depths { Depth }
import ../share/naming { Name }
import ../share/shown_samples { Chosen, Verdict }
import ./account { signed_in }
import ./describing { Tally }
import ./helpers { chosen_in, epochs, member_of, new_team, new_well, original, specialist, viewed }
import ./lab { Finding }
import ./main { play }
import ./orders
import ./plain { Age, Progress, Slot }
import ./samples
import ./second_looks
import ./state { Ages, Budget }
import ./teams { Funds, Terms }
import ./wells { Details }

// The gaps are uneven, and 130 and 160 are equally far from the middle.
const all_depths: List<Depth> = [100, 105, 130, 160, 161.5, 180, 190]

type Position = Int where 0 <= it <= 6
type SmallBudget = Int where 0 <= it <= 9

type Step =
  | order(Position)
  | order_next
  | cancel(Position)
  | start(Position)
  | put_back(Position)
  | report(Position, Age?)   // a correction, if the sample has a result
  | examine(Position, Age?)  // an order and then a report
  | ask(Position, Position)
  | withdraw(Position)
  | judge(Position, Verdict)
  | list(Position)
  | unlist(Position)
  | change_depth(from: Position, to: Position)
  | set_budget(SmallBudget)
  | team_reverses_ages
  | lab_reverses_ages
  | crash

type Steps = List<Step> where it.size <= 24

data Entry {
  depth: Depth,
  is_listed: Bool = true,
  is_ordered: Bool = false,
  is_started: Bool = false,
  reports: List<Name?> = [],
  verdict: Verdict? = none,
  is_asked: Bool = false,
  is_being_looked_at: Bool = false,
  answered_requests: Int = 0,
  changes: List<(Depth, Depth)> = [],
}

data Model {
  entries: List<Entry>,
  ages: Ages = epochs,
  budget: Budget = 6,
  queue: List<Depth> = [],
}

// The team has one more order, in another well.
fn Model.used(self) -> Int { 1 + @entries.count(entry => entry.is_ordered) }

fn Model.slots(self) -> List<Slot> {
  @entries.filter(entry => entry.is_listed).map(entry => Slot {
    depth: entry.depth,
    progress: @progress_of(entry),
    is_confirmed: entry.verdict == :confirmed,
    is_asked: entry.is_asked,
  })
}

fn Model.progress_of(self, entry: Entry) -> Progress {
  if not entry.is_ordered { return :stored }
  if not entry.is_started { return :ordered }
  last = entry.reports.last() else return :started
  if entry.verdict == :caved { return :caved }
  if entry.verdict == :reworked { return :reworked }
  name = last else return :no_age
  :found(Age(@ages.find(name) else never))
}

fn Entry.age(self) -> Name? { @reports.last() else none }

fn Entry.can_be_asked_about(self) -> Bool {
  @age() is not none and @verdict is none and not @is_asked
}

fn Model.answer(edit self, at: Position, age: Name?, verdict: Verdict?) {
  edit entry = @entries[at]
  entry.reports.push(age)
  if entry.is_asked { entry.answered_requests += 1 }
  (entry.is_started, entry.verdict) = (true, verdict)
  (entry.is_asked, entry.is_being_looked_at) = (false, false)
  @queue.retain(depth => depth != all_depths[at])
}

// Returns whether the step is allowed.
fn Model.take_step(edit self, step: Step) -> Bool {
  match step {
    :order(at) => {
      entry = copy @entries[at]
      if not entry.is_listed or entry.is_ordered or @used() >= @budget { return false }
      @entries[at].is_ordered = true
      @queue.push(entry.depth)
    }
    :cancel(at) => {
      if not @entries[at].is_listed or @entries[at].is_started { return false }
      (@entries[at].is_ordered, @entries[at].changes) = (false, [])
      @queue.retain(depth => depth != all_depths[at])
    }
    :start(at) if @entries[at].is_asked => {
      if @entries[at].is_being_looked_at { return false }
      @entries[at].is_being_looked_at = true
    }
    :put_back(at) if @entries[at].is_asked => @entries[at].is_being_looked_at = false
    :start(at) => {
      if not @entries[at].is_ordered or @entries[at].is_started { return false }
      @entries[at].is_started = true
    }
    :put_back(at) => {
      if not @entries[at].is_ordered or not @entries[at].reports.is_empty() { return false }
      @entries[at].is_started = false
    }
    :report(at, age) => {
      if not @entries[at].is_ordered { return false }
      @answer(at, age.map(it => epochs[it]), none)
    }
    :judge(at, verdict) => {
      age = copy (@entries[at].age() else return false)
      @answer(at, if verdict is :confirmed { age } else { none }, verdict)
    }
    :ask(first, second) => {
      if not @entries[first].is_listed or not @entries[second].is_listed { return false }
      waiting = @queue.size
      for at in [first, second].sorted() {
        if not @entries[at].can_be_asked_about() { continue }
        @entries[at].is_asked = true
        @queue.push(all_depths[at])
      }

      return @queue.size > waiting
    }
    :withdraw(at) => {
      if not @entries[at].is_asked or @entries[at].is_being_looked_at { return false }
      @entries[at].is_asked = false
      @queue.retain(depth => depth != all_depths[at])
    }
    :list(at) => @entries[at].is_listed = true
    :unlist(at) => {
      if not @entries[at].is_listed or @entries[at].is_ordered { return false }
      @entries[at].is_listed = false
    }
    :change_depth(from, to) => {
      var entry = copy @entries[from]
      if not entry.is_listed { return false }
      if from == to { return true }
      if entry.is_ordered and @entries[to].is_ordered { return false }
      @entries[from] = Entry { depth: entry.depth, is_listed: false }
      @entries[to].is_listed = true
      if not entry.is_ordered { return true }
      @queue = @queue.map(depth => if depth == entry.depth { all_depths[to] } else { depth })
      entry.changes.push((entry.depth, all_depths[to]))
      @entries[to] = Entry { ..entry, depth: all_depths[to] }
    }
    :set_budget(budget) => {
      if budget < @used() { return false }
      @budget = budget
    }
    :team_reverses_ages | :lab_reverses_ages => {
      if step is :team_reverses_ages and @entries.any(entry => entry.is_ordered) { return false }
      @ages = Ages(@ages.reversed())
    }
    :order_next => {
      next = plain.survey_of(@slots()).next else return false
      return @take_step(:order(Position(all_depths.find(next.depth) else never)))
    }
    :examine(at, age) => {
      _ = @take_step(:order(at))
      return @take_step(:report(at, age))
    }
    :crash => {}
  }

  true
}

data Portal { team: Text, well: Text, ann: TestClient, sam: TestClient, admin: TestClient }

// The team's other well, and another team, each have a sample with a result.
fn new_portal() -> Portal {
  (team, sam) = (new_team("Skua", 6), specialist("sam"))
  (ann, tom) = (member_of(team, "ann"), member_of(new_team("Tern", 6), "tom"))
  for member in [copy ann, tom] {
    other = new_well(member, "South-2")
    _ = member.send(Server.samples.add(other, [100]))
    member.send(Server.orders.place(other, original(100)))
    sam.send(Server.lab.report(other, viewed(original(100)), Finding { age: "Eocene" }))
  }

  well = new_well(ann, "North-1")
  _ = ann.send(Server.samples.add(well, all_depths))
  Portal { team, well, ann, sam, admin: signed_in("admin") }
}

fn Portal.choose(self, at: Position) -> Chosen {
  chosen_in(@ann.send(Server.wells.one(@well)), all_depths[at])
}

// Fails if the step is refused. `model` is as it was before the step.
fn Portal.take_step(self, step: Step, model: Model) {
  match step {
    :order(at) => @ann.send(Server.orders.place(@well, @choose(at)))
    :order_next => {
      shown = @ann.send(Server.wells.one(@well))
      next = shown.survey.next else fail calls.invalid("There's no suggestion.")
      @ann.send(Server.orders.follow(@well, chosen_in(shown, next.depth), next.aim))
    }
    :cancel(at) => @ann.send(Server.orders.cancel(@well, @choose(at)))
    :start(at) => @sam.send(Server.lab.start(@well, @choose(at)))
    :put_back(at) => @sam.send(Server.lab.put_back(@well, @choose(at)))
    :report(at, age) => {
      finding = Finding { age: age.map(it => epochs[it]), note: "Seen." }
      @sam.send(
        Server.lab.report(
          @well,
          viewed(@choose(at), reports: model.entries[at].reports.size),
          finding,
        )
      )
    }
    :examine(at, age) => {
      _ = @ann.post_call(Server.orders.place(@well, @choose(at)))
      @take_step(:report(at, age), model)
    }
    :ask(first, second) =>
      _ = @ann.send(Server.second_looks.ask(@well, [@choose(first), @choose(second)], ""))
    :withdraw(at) => @ann.send(Server.second_looks.withdraw(@well, @choose(at)))
    :judge(at, verdict) => {
      seen = viewed(@choose(at), reports: model.entries[at].reports.size)
      @sam.send(Server.lab.judge(@well, seen, verdict, "Seen."))
    }
    :list(at) => _ = @ann.send(Server.samples.add(@well, [all_depths[at]]))
    :unlist(at) => @ann.send(Server.samples.remove(@well, [@choose(at)]))
    :change_depth(from, to) => {
      is_joined = @ann.send(Server.samples.change_depth(@well, @choose(from), all_depths[to]))
      expect is_joined == (from != to and model.entries[to].is_listed)
    }
    :set_budget(budget) => {
      terms = Terms { name: "Skua", budget: model.budget }
      _ = @admin.send(Server.teams.update(@team, Edit.of(terms, Terms { ..terms, budget })))
    }
    :team_reverses_ages => _ = @ann.send(@reversing(model.ages))
    :lab_reverses_ages => _ = @sam.send(@reversing(model.ages))
    :crash => {
      kill()
      start([])
    }
  }
}

fn Portal.reversing(self, ages: Ages) -> calls.ExportCall<Details> {
  details = Details { name: "North-1", ages }
  Server.wells.update(@well, Edit.of(details, Details { ..details, ages: Ages(ages.reversed()) }))
}

fn Portal.expect_to_show(self, model: Model) {
  (shown, slots) = (@ann.send(Server.wells.one(@well)), model.slots())
  (listed, statuses, survey) =
    (model.entries.filter(entry => entry.is_listed), plain.statuses(slots), plain.survey_of(slots))
  expect shown.samples.map(it => it.depth) == listed.map(it => it.depth)
  expect shown.samples.map(it => it.status) == statuses
  expect shown.samples.map(it => it.reports.map(report => report.age))
    == listed.map(it => it.reports)
  for i, sample in shown.samples {
    expect sample.is_confirmed == slots[i].is_confirmed
    expect sample.can_be_asked_about == listed[i].can_be_asked_about()
    expect (sample.request is not none) == listed[i].is_asked
    expect (sample.request?.started is not none) == listed[i].is_being_looked_at
    expect sample.reports.count(it => it.request is not none) == listed[i].answered_requests
    expect sample.depth_changes.map(it => (it.from, it.to)) == listed[i].changes
  }

  expect shown.survey == survey
  expect shown.funds
    == Funds { budget: model.budget, used: model.used(), left: model.budget - model.used() }
  expect shown.tally == Tally {
    samples: listed.size,
    examined: listed.count(entry => not entry.reports.is_empty()),
    at_lab: listed.count(entry => entry.is_ordered and entry.reports.is_empty()),
    conflicts: statuses.count(status => status is :conflict),
    second_looks: listed.count(entry => entry.is_asked),
  }

  summary = @ann.send(Server.wells.list())[0]
  expect summary.ranges.map(it => (it.range, it.trust))
      == survey.boundaries.map(it => (it.range, it.trust))
    and summary.next == survey.next?.depth
  expect summary.is_on_hold
    == (survey.bottom_hold is not none or survey.boundaries.any(it => it.hold is not none))
  expect summary.ages == model.ages and summary.tally == shown.tally
  expect @sam.send(Server.lab.queue()).map(it => it.chosen.depth) == model.queue
}

fn follow_steps(steps: [Step]) {
  play(() => {
    portal = new_portal()
    var model = Model { entries: all_depths.map(depth => Entry { depth }) }
    for step in steps {
      wait(1s)  // so that no two orders are placed at the same time
      before = copy model
      if model.take_step(step) {
        portal.take_step(step, before)
      } else {
        expect portal.take_step(step, before) fails e and e.kind is :invalid | :forbidden
      }

      portal.expect_to_show(model)
    }
  })
}

test "the server agrees with a plain list of samples" (steps: Steps) with scenarios {
  set_time_limit(2m)
  follow_steps(steps)
}

// A run from an empty well seldom gets as far as a second look.
test "it agrees from a well that has a conflict and two open requests" (steps: Steps)
    with scenarios {
  set_time_limit(2m)
  opening: List<Step> = [
    :set_budget(9), :examine(0, 0), :examine(2, 2), :examine(4, 1), :examine(6, 3), :ask(2, 4),
  ]
  follow_steps(opening + steps)
}

test "it agrees as requests are started, put back, withdrawn and answered" with scenarios {
  follow_steps([
    :examine(0, 0), :examine(3, 1), :examine(6, 3), :ask(6, 1), :order_next, :ask(3, 6), :start(6),
    :start(6), :withdraw(6), :cancel(6), :crash, :put_back(6), :cancel(6), :withdraw(6), :start(6),
    :judge(3, :confirmed), :ask(3, 3), :judge(0, :confirmed), :judge(3, :caved),
    :judge(3, :reworked), :report(3, 1), :ask(0, 3), :start(3), :report(3, none),
    :lab_reverses_ages,
  ])
}

test "it agrees through a conflict, a barren sample, a waiting order and two corrections"
    with scenarios {
  follow_steps([
    :set_budget(8), :examine(0, 0), :examine(6, 3), :order_next, :report(2, 2), :examine(4, 1),
    :examine(5, none), :order(3), :start(3), :cancel(3), :crash, :team_reverses_ages,
    :report(2, 1), :report(0, none), :order_next, :order(1), :lab_reverses_ages, :set_budget(7),
  ])
}

test "it agrees as holds begin and end" with scenarios {
  follow_steps([
    :set_budget(8), :examine(0, 2), :examine(6, 1), :examine(5, 1), :order_next, :order(4),
    :cancel(4), :crash, :examine(4, 3), :examine(1, 0), :examine(2, 1), :order_next,
    :report(1, none), :report(1, 1), :lab_reverses_ages,
  ])
}

test "it agrees as depths are changed, joined and swapped" with scenarios {
  follow_steps([
    :set_budget(9), :examine(0, 0), :examine(2, 2), :examine(4, 1), :order(5), :ask(2, 4),
    :start(4), :change_depth(4, 1), :change_depth(4, 3), :change_depth(2, 1), :change_depth(2, 4),
    :change_depth(1, 2), :crash, :change_depth(3, 0), :change_depth(5, 6), :cancel(6), :order(6),
    :judge(2, :confirmed), :change_depth(2, 3), :judge(4, :caved), :change_depth(4, 1),
    :change_depth(0, 0),
  ])
}
