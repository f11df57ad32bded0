// The well that most scenes start from.
import calls { ExportCall, Seen }
import server/scenarios { TestClient }
import ../share/depths { Depth }
import ./lab { Finding }
import ./orders
import ./samples { Sample }
import ./second_looks
import ./state { Chosen, Name, Note, Verdict }
import ./survey { Suggestion }
import ./teams { new_team }
import ./wells { ShownWell, member_of, new_well, specialist }

// Ann and the well of her team, which has a sample every 10 m from 100 to 200.
pub data Site { team: Text, well: Text, ann: TestClient }

pub fn new_site(budget: Int) -> Site {
  team = new_team("Skua", budget)
  ann = member_of(team, "ann")
  well = new_well(ann, "North-1")
  _ = ann.send(Server.samples.add(well, [100, 110, 120, 130, 140, 150, 160, 170, 180, 190, 200]))
  Site { team, well, ann }
}

// Chooses a sample whose depth no other has had.
pub fn original(depth: Depth) -> Chosen { Chosen { depth, turnover: 0 } }

// Chooses whichever sample the page showed at that depth.
pub fn chosen_in(shown: ShownWell, depth: Depth) -> Chosen {
  Chosen { depth, turnover: shown.samples.first_where(it => it.depth == depth)?.turnover else 0 }
}

pub fn Site.at(self, depth: Depth) -> Chosen { chosen_in(@shown(), depth) }

pub fn Site.order(self, depth: Depth) { @ann.send(Server.orders.place(@well, @at(depth))) }

pub fn Site.ask(self, depths: List<Depth>, note: Note = "") -> Int {
  @ann.send(Server.second_looks.ask(@well, depths.map(depth => @at(depth)), note))
}

pub fn Site.withdraw(self, depth: Depth) {
  @ann.send(Server.second_looks.withdraw(@well, @at(depth)))
}

pub fn Site.change_depth(self, from: Depth, to: Depth) {
  _ = @ann.send(Server.samples.change_depth(@well, @at(from), to))
}

pub fn Site.remove(self, depths: List<Depth>) {
  @ann.send(Server.samples.remove(@well, depths.map(depth => @at(depth))))
}

pub fn Site.following(self, suggestion: Suggestion) -> ExportCall<()> {
  Server.orders.follow(@well, @at(suggestion.depth), suggestion.aim)
}

pub fn Site.shown(self) -> ShownWell { @ann.send(Server.wells.one(@well)) }
pub fn Site.used(self) -> Int { @shown().funds.used }
pub fn Site.next(self) -> Depth? { @shown().survey.next?.depth }

pub fn Site.ranges(self) -> List<(Depth, Depth)> {
  @shown().survey.boundaries.map(it => (it.range.top.depth, it.range.base.depth))
}

// The rows of "boundaries" or "samples", without the headings.
pub fn Site.sheet(self, name: Str) -> List<Text> {
  @ann.get("/sheets/{@well}/{name}.csv").body.lines()[1..].map(line => Text(line))
}

pub fn Site.suggestion(self) -> Suggestion {
  @ann.send(Server.wells.one(@well)).survey.next else panic("nothing is suggested")
}

pub fn Site.sample(self, depth: Depth) -> Sample {
  all_samples = @ann.send(Server.wells.one(@well)).samples
  all_samples.first_where(sample => sample.depth == depth) else panic("it isn't listed")
}

// Has a specialist correct a sample's result.
pub fn Site.correct(self, sam: TestClient, depth: Depth, age: Name?) {
  seen = Seen.of(@sample(depth).reports.size)
  sam.send(Server.lab.report(@well, @at(depth), seen, Finding { age, note: "Looked again." }))
}

// Has a specialist confirm a sample's result, or set it aside.
pub fn Site.judge(
  self,
  sam: TestClient,
  depth: Depth,
  verdict: Verdict,
  note: Note = "Looked again.",
) {
  sam.send(Server.lab.judge(@well, @at(depth), Seen.of(@sample(depth).reports.size), verdict, note))
}

// Has Ann order a sample, and a specialist report its age.
pub fn Site.examine(self, sam: TestClient, depth: Depth, age: Name?) {
  @order(depth)
  sam.send(Server.lab.report(@well, @at(depth), Seen.of(0), Finding { age }))
}

// The Pliocene result at 160 m is a conflict, and the sample at 170 m has no age.
pub fn site_with_results() -> Site {
  (site, sam) = (new_site(budget: 9), specialist("sam"))
  site.examine(sam, 100, "Pliocene")
  site.examine(sam, 130, "Miocene")
  site.examine(sam, 160, "Pliocene")
  site.examine(sam, 170, none)
  site.examine(sam, 200, "Eocene")
  site
}

// A well with a sample every 10 m from 100 to 400, and a budget for them all. `results` gives the
// depths at which Sam has found each age.
pub fn long_site(sam: TestClient, results: [(Name, List<Depth>)]) -> Site {
  site = new_site(budget: 31)
  deeper = List.filled_by(20, i => Depth(Depth.units((210 + 10 * i) * 100)))
  _ = site.ann.send(Server.samples.add(site.well, deeper))
  for (age, found_at) in results {
    for depth in found_at { site.examine(sam, depth, age) }
  }

  site
}

// The Oligocene result at 250 m makes conflicts of the two below it. The other ranges are pinned.
pub fn site_on_hold(sam: TestClient) -> Site {
  long_site(sam, [
    ("Pliocene", [100, 170, 190]),
    ("Miocene", [200, 210, 230, 240, 320, 330]),
    ("Oligocene", [250]),
    ("Eocene", [400]),
  ])
}
