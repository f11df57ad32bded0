// What the server saves. Rows are held in memory, and each change is synced to a log on disk before
// the reply is sent. rules.stet says what every change has to keep true.
part rules

import server/members
import server/private_rows { Private }
import server/saved_state { Tx }
import server/store
import ../share/depths { Depth, Unit, max_samples }
import ../share/naming { Name }
import ../share/shown_samples { Verdict }
import ./roles { Role }

// A form shows the message that follows each `where`.
pub type UserName = Text
  where not it.is_blank() and it.char_count() <= 100, "Enter a name of up to 100 characters."

// How many examinations a team may order in all.
pub type Budget = Int where 0 <= it <= 100_000, "Enter a whole number from 0 to 100,000."

pub data Team { name: Name, budget: Budget }

// The youngest comes first.
pub type Ages = List<Name>
  where 2 <= it.size <= 60 and it.all(age => it.count(other => other == age) == 1),
    "List 2 to 60 ages, each of them once."

// Returns an age that's listed twice, ignoring case and spacing. Twins that were both on the
// earlier list may stay, since both may be results.
pub fn repeated_age(ages: [Name], earlier: [Name]) -> Name? {
  keys = ages.map(age => naming.key(age))
  added = ages.filter(age => not earlier.has(age)).map(age => naming.key(age))
  ages.first_where(age => {
    key = naming.key(age)
    added.has(key) and keys.count(other => other == key) > 1
  })
}

pub type SampleDepths = List<Depth> where it.size <= max_samples and goes_down(it)

fn goes_down(depths: [Depth]) -> Bool {
  claim result == every j in 0..depths.size {
    every i in 0..j { depths[i] < depths[j] }
  }

  for i in 1..depths.size {
    if depths[i - 1] >= depths[i] { return false }
  }

  true
}

pub data Well { name: Name, unit: Unit, ages: Ages, depths: SampleDepths = [] }

pub data WellIndexes { team: store.Index<Text> }

pub WellIndexes is store.Indexes<Text, Private<Well>> {
  fn add_keys(edit self, _id: Text, stored: Private<Well>) { @team.add(stored.owner) }
}

// Who did something, and when.
pub data Stamp { user_id: Text, at: Moment }

pub type Note = Text where it.char_count() <= 1_000, "Keep the note to 1,000 characters."

// A team's request for a second look at a result.
pub data Request { asked: Stamp, note: Note, started: Stamp? = none }

// One of the lab's answers. `age` is none if the sample couldn't be dated, or is set aside. A first
// result and a correction have no verdict. `request` is the one that this answer closed. `depth` is
// where the sample was at the time, and is none in an answer from before that was kept.
pub data Report {
  age: Name?,
  note: Note,
  stamp: Stamp,
  verdict: Verdict? = none,
  request: Request? = none,
  depth: Depth? = none,
} where verdict is none or (verdict is some(:confirmed)) == (age is not none)

// A team's correction of an ordered sample's depth.
pub data DepthChange { from: Depth, to: Depth, stamp: Stamp }

// A sample that has been ordered. Each one counts against its team's budget. Its last report is
// its result, and any before that are only history. `request` is the open one, so there can't be
// two.
pub data Examination {
  ordered: Stamp,
  started: Stamp? = none,
  reports: List<Report> = [],
  request: Request? = none,
  depth_changes: List<DepthChange> = [],  // the earliest first
}
  where (started is not none or reports.is_empty())
    and (request is none
      or (reports.last() is some(last) and last.age is not none and last.verdict is none))

pub fn Examination.age(self) -> Name? { @reports.last()?.age }
pub fn Examination.verdict(self) -> Verdict? { @reports.last()?.verdict }

pub fn Examination.can_be_asked_about(self) -> Bool {
  @age() is not none and @verdict() != :confirmed and @request is none
}

// Where the sample got its first result, unless that's its present depth.
pub fn Examination.first_examined_as(self, present: Depth) -> Depth? {
  first = try @reports.first()

  // For an older answer, that has to be worked out from the times.
  then = first.depth else try @depth_changes.first_where(it => it.stamp.at >= first.stamp.at)?.from
  if then == present { none } else { then }
}

pub fn Examination.with_change(self, change: DepthChange) -> Examination {
  Examination { ..self, depth_changes: @depth_changes + [change] }
}

// A well's id, and a depth in hundredths. A key can be used once, so no sample is paid for twice.
pub type SampleKey = (Text, Int)

// When a sample joined the queue, and its key at the time. The requests from one press share a
// time, so their present depths would let a change of depth reorder them.
pub type QueuePlace = (Moment, Text, Int)

fn Examination.place_in_queue(self, key: SampleKey, joined: Moment) -> QueuePlace {
  next_change = @depth_changes.first_where(change => change.stamp.at >= joined)
  (joined, key.0, next_change?.from.units else key.1)
}

pub data ExaminationIndexes { team: store.Index<Text>, waiting_since: store.Index<QueuePlace> }

pub ExaminationIndexes is store.Indexes<SampleKey, Private<Examination>> {
  fn add_keys(edit self, key: SampleKey, stored: Private<Examination>) {
    @team.add(stored.owner)
    examination = stored.read_for_index(@waiting_since)
    if examination.reports.is_empty() {
      @waiting_since.add(examination.place_in_queue(key, examination.ordered.at))
    }

    if examination.request is some(request) {
      @waiting_since.add(examination.place_in_queue(key, request.asked.at))
    }
  }
}

// A private row's owner is the id of its team.
pub type State {
  // By user id. Show these to others, and not email addresses.
  pub names: store.Table<Text, UserName> = store.Table(),
  pub teams: store.Table<Text, Team> = store.Table(),
  pub memberships: store.Table<Text, Text> = store.Table(),  // each person's team, by user id
  // Who last invited each person, by user id. It stays once they've accepted. An invitation from
  // before this table was added has no row.
  pub inviters: store.Table<Text, Text> = store.Table(),
  pub wells: store.Table<Text, Private<Well>, store.InMemory, WellIndexes> = store.Table(),
  pub examinations: store.Table<SampleKey, Private<Examination>, store.InMemory, ExaminationIndexes> =
    store.Table(),
  // How many times a sample has left each depth, or been moved to it. There's no row for 0.
  pub turnovers: store.Table<SampleKey, Int> = store.Table(),
}

pub State is store.Tables

// What's inside a team's row. Only claims can call this, so it gives a query no way to look.
pub spec fn held<T>(stored: Private<T>) -> T {
  stored.read(private_rows.read_as(stored.owner)) else never
}

pub fn State.team(self, id: Str) -> Team { @teams.get(id) else panic("teams are never removed") }

pub fn State.turnover(self, key: SampleKey) -> Int { @turnovers.get(key) else 0 }

// How many examinations a team has ordered. This counts the rows themselves, and reads no index.
pub spec fn State.orders_of(self, team_id: Str) -> Int {
  @examinations.contents().filter((_, stored) => stored.owner == team_id).size()
}

// A team that doesn't exist has none.
pub spec fn State.budget_of(self, team_id: Str) -> Int { @teams.row(team_id)?.budget else 0 }

pub fn State.used_by(self, team_id: Str) -> Int {
  // The store stops counting at 2^50, which is far beyond any budget.
  claim result == min(@orders_of(team_id), 1 << 50)

  @examinations.count_by(it => it.team, team_id)
}

pub const database = saved_state.Database<State>.new()

// Users sign in with an email address that they've shown is theirs. Their session is in a cookie.
pub const store_options: saved_state.Options = saved_state.Options {
  members: members.Options {
    token_transport: :cookie,
    names: :confirmed_emails,
    // So that an admin who leaves can be removed by another. Any admin can then demote or disable
    // the rest.
    top_role: Role.admin.rank(),
  },
}
