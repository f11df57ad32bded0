// What the scenes share: a team and its well, what it and the lab do, and what they're then shown.
// Accounts come from account.tests and people.tests, and `play` from main.tests.
import calls { Edit, ExportCall, Seen }
import test_tabs { BrowserTab, css }
import server/scenarios { TestClient }
import ../share/depths { Depth }
import ../share/naming { Name }
import ../share/shown_samples { Chosen, Sample, Verdict }
import ./account { signed_in }
import ./lab { Finding, Viewed }
import ./orders
import ./people { invited }
import ./samples
import ./second_looks
import ./state { Ages, Budget, Note }
import ./survey { Suggestion }
import ./teams { Terms }
import ./wells { Details, ShownWell }

// ## Teams and people

// Has the manager add a team, and returns its id.
pub fn new_team(name: Name, budget: Budget) -> Text {
  signed_in("admin").send(Server.teams.add(Terms { name, budget }))
}

pub fn member_of(team_id: Str, name: Str) -> TestClient { invited(name, :member, team_id).0 }
pub fn specialist(name: Str) -> TestClient { invited(name, :staff).0 }

// ## Wells to start from

pub const epochs: Ages = ["Pliocene", "Miocene", "Oligocene", "Eocene"]

pub fn new_well(member: TestClient, name: Name) -> Text {
  member.send(Server.wells.add(Details { name, ages: epochs }, :metres))
}

// A team's well, and the member who acts for the team. That's Ann, except after `as_teammate`.
pub data Site { team: Text, well: Text, member: TestClient }

// The well has a sample every 10 m from 100 to 200.
pub fn new_site(budget: Int) -> Site {
  team = new_team("Skua", budget)
  member = member_of(team, "ann")
  well = new_well(member, "North-1")
  _ = member.send(Server.samples.add(well, [100, 110, 120, 130, 140, 150, 160, 170, 180, 190, 200]))
  Site { team, well, member }
}

// The same well, with Bo acting for the team.
pub fn Site.as_teammate(self) -> Site { Site { ..self, member: member_of(@team, "bo") } }

// The Pliocene result at 160 m is a conflict, and the sample at 170 m has no age.
pub fn site_with_results() -> Site {
  (site, sam) = (new_site(budget: 9), specialist("sam"))
  site.examine(sam, 100, "Pliocene")
  site.examine(sam, 130, "Miocene")
  site.examine(sam, 160, "Pliocene")
  site.examine(sam, 170, none)
  site.examine(sam, 200, "Eocene")
  site
}

// A well with a sample every 10 m from 100 to 400, and a budget for them all. `results` gives the
// depths at which Sam has found each age.
pub fn long_site(sam: TestClient, results: [(Name, List<Depth>)]) -> Site {
  site = new_site(budget: 31)
  deeper = List.filled_by(20, i => Depth(Depth.units((210 + 10 * i) * 100)))
  _ = site.member.send(Server.samples.add(site.well, deeper))
  for (age, found_at) in results {
    for depth in found_at { site.examine(sam, depth, age) }
  }

  site
}

// The Oligocene result at 250 m makes conflicts of the two below it. The other ranges are pinned.
pub fn site_on_hold(sam: TestClient) -> Site {
  long_site(sam, [
    ("Pliocene", [100, 170, 190]),
    ("Miocene", [200, 210, 230, 240, 320, 330]),
    ("Oligocene", [250]),
    ("Eocene", [400]),
  ])
}

// ## What the team does

// Chooses a sample whose depth no other has had.
pub fn original(depth: Depth) -> Chosen { Chosen { depth, turnover: 0 } }

// Chooses whichever sample the page showed at that depth.
pub fn chosen_in(shown: ShownWell, depth: Depth) -> Chosen {
  Chosen { depth, turnover: shown.samples.first_where(it => it.depth == depth)?.turnover else 0 }
}

pub fn Site.at(self, depth: Depth) -> Chosen { chosen_in(@shown(), depth) }

pub fn Site.order(self, depth: Depth) { @member.send(Server.orders.place(@well, @at(depth))) }

pub fn Site.ask(self, depths: List<Depth>, note: Note = "") -> Int {
  @member.send(Server.second_looks.ask(@well, depths.map(depth => @at(depth)), note))
}

pub fn Site.withdraw(self, depth: Depth) {
  @member.send(Server.second_looks.withdraw(@well, @at(depth)))
}

pub fn Site.change_depth(self, from: Depth, to: Depth) {
  _ = @member.send(Server.samples.change_depth(@well, @at(from), to))
}

pub fn Site.remove(self, depths: List<Depth>) {
  @member.send(Server.samples.remove(@well, depths.map(depth => @at(depth))))
}

pub fn Site.following(self, suggestion: Suggestion) -> ExportCall<()> {
  Server.orders.follow(@well, @at(suggestion.depth), suggestion.aim)
}

// ## What the lab does

// Has the manager change the team's budget.
pub fn Site.set_budget(self, budget: Budget) {
  terms = (@member.send(Server.teams.mine()) else panic("the member has left the team")).terms
  _ = signed_in("admin").send(Server.teams.update(@team, Edit.of(terms, Terms { ..terms, budget })))
}

pub fn Site.set_ages(self, person: TestClient, ages: Ages) {
  before = person.send(Server.wells.one(@well)).details
  _ = person.send(Server.wells.update(@well, Edit.of(before, Details { ..before, ages })))
}

// What a specialist saw of a sample that had this many reports.
pub fn viewed(chosen: Chosen, reports: Int = 0, ordered_at: Moment? = none) -> Seen<Viewed> {
  Seen.of(Viewed { chosen, report_count: reports, ordered_at })
}

pub fn Site.viewed(self, depth: Depth, reports: Int = 0) -> Seen<Viewed> {
  viewed(@at(depth), reports: reports)
}

// Has a specialist correct a sample's result.
pub fn Site.correct(self, sam: TestClient, depth: Depth, age: Name?) {
  seen = @viewed(depth, reports: @sample(depth).reports.size)
  sam.send(Server.lab.report(@well, seen, Finding { age, note: "Looked again." }))
}

// Has a specialist confirm a sample's result, or set it aside.
pub fn Site.judge(
  self,
  sam: TestClient,
  depth: Depth,
  verdict: Verdict,
  note: Note = "Looked again.",
) {
  sam.send(
    Server.lab.judge(@well, @viewed(depth, reports: @sample(depth).reports.size), verdict, note)
  )
}

// Has the team order a sample, and a specialist report its age.
pub fn Site.examine(self, sam: TestClient, depth: Depth, age: Name?) {
  @order(depth)
  sam.send(Server.lab.report(@well, @viewed(depth), Finding { age }))
}

pub type Stage = unlisted | stored | ordered | started | dated | asked_about

// Takes a stored sample to that stage. Any result is Miocene.
pub fn Site.bring_to(self, sam: TestClient, depth: Depth, stage: Stage) {
  if stage is :unlisted { @remove([depth]) }
  if stage is :ordered | :started { @order(depth) }
  if stage is :started { sam.send(Server.lab.start(@well, @at(depth))) }
  if stage is :dated | :asked_about { @examine(sam, depth, "Miocene") }
  if stage is :asked_about { _ = @ask([depth]) }
}

// ## What the server says

pub fn Site.shown(self) -> ShownWell { @member.send(Server.wells.one(@well)) }
pub fn Site.used(self) -> Int { @shown().funds.used }
pub fn Site.next(self) -> Depth? { @shown().survey.next?.depth }

pub fn Site.ranges(self) -> List<(Depth, Depth)> {
  @shown().survey.boundaries.map(it => (it.range.top.depth, it.range.base.depth))
}

// The rows of "boundaries" or "samples", without the headings.
pub fn Site.sheet(self, name: Str) -> List<Text> {
  @member.get("/sheets/{@well}/{name}.csv").body.lines()[1..].map(line => Text(line))
}

pub fn Site.suggestion(self) -> Suggestion {
  @shown().survey.next else panic("nothing is suggested")
}

pub fn Site.sample(self, depth: Depth) -> Sample {
  @shown().samples.first_where(sample => sample.depth == depth) else panic("it isn't listed")
}

pub type QueueRow = order(Depth) | second_look(depth: Depth, note: Text)

pub fn queue_of(sam: TestClient) -> List<QueueRow> {
  sam.send(Server.lab.queue()).map(queued => {
    if queued.is_second_look {
      return QueueRow.second_look(queued.chosen.depth, queued.note)
    }

    expect queued.note.is_empty()
    QueueRow.order(queued.chosen.depth)
  })
}

// ## What the page shows

// Opens a sample's "Change depth" dialog, and types in it without saving.
pub fn Site.start_changing(self, from: Str, typed: Str = "") -> BrowserTab {
  tab = @member.open_tab("/wells/{@well}/{from}")
  tab.click("Change depth")
  tab.type("New depth in metres", typed)
  tab
}

// The lines under "Next sample". The first is its depth, or else why there's none.
pub fn next_sample(tab: BrowserTab) -> List<Text> { tab.texts(css(".next p")) }

// Whose name is on each line of a sample's history.
pub fn signers(tab: BrowserTab) -> List<Text> {
  tab.texts(css(".history small")).map(it => Text(it.cut(' ').0))
}

// What each range says of itself, which has to be the same on its card and on the first screen.
pub fn Site.trust_shown(self) -> List<Text> {
  (well, home) = (@member.open_tab("/wells/{@well}"), @member.open_tab("/"))
  labels = List.filled_by(@ranges().size, i => {
    on_card = well.texts(css("article.boundary:nth-of-type({i + 1}) .trust")).join("")
    expect home.texts(css(".well li:nth-child({i + 1}) .trust")).join("") == on_card
    on_card
  })

  well.close()
  home.close()
  labels
}
