// The first screen has a card for each well that this person may see.
import icons { Icon }
import text_search
import ../../src/account
import ../../src/teams
import ../../src/wells { ListedWell }
import ./ages { ChangeOfAge }
import ./boundary_card { TrustLabel }
import ./funds { FundsMeter }
import ./layout { Shell }
import ./sample_parts { open_requests_text }

view HomeScreen(edit search: Text = "") at "/" in Shell {
  live all_wells = await Server.wells.list()
  live team = await Server.teams.mine()
  live is_lab = await Server.account.is_staff()
  live shown = @all_wells.filter(well => text_search.contains("{well.name} {well.team}", @search))

  <title>"Wells"</title>
  <header>
    <hgroup>
      <h1>
        if not @is_lab and @team is some(own) { "{own.terms.name}'s wells" } else { "Wells" }
      </h1>
      if @team is some(own) { <p class="members">{own.members.join(", ")}</p> }
    </hgroup>
    if @team is some(own) {
      <FundsMeter funds={own.funds}/>
      <a class="button primary" href="/wells/new"><Icon name={icons.plus}/>"Add a well"</a>
    }
  </header>
  if @all_wells.is_empty() {
    <p class="empty">{no_wells_text(is_on_team: @team is not none, is_lab: @is_lab)}</p>
  } else if @is_lab or @all_wells.size > 6 or not @search.is_empty() {
    <input
      type="search"
      aria-label="Find a well"
      placeholder="Find a well or a team"
      value={edit @search}
    />
    if @shown.is_empty() { <p class="empty">"No well matches that."</p> }
  }
  <div class="cards">
    for well in @shown { <WellCard well={well} shows_team={@is_lab}/> }
  </div>
}

table no_wells_text(is_on_team: Bool, is_lab: Bool) -> Str {
  true | _    => "Add your first well, and then list the depths of its samples."
  _    | true => "No team has added a well yet. Teams are set up under Teams, and their members under People."
  _    | _    => "You aren't on a team yet. Ask the lab's manager to put you on yours."
}

view WellCard(well: ListedWell, shows_team: Bool) {
  <article class="card well">
    <div>
      <h2><a href="/wells/{well.id}">{well.name}</a></h2>
      <small class="muted">
        if shows_team { "{well.team} · " }
        if well.tally.samples == 0 {
          "No samples yet"
        } else {
          "{well.tally.examined} of {well.tally.samples.with_noun("sample", "samples")} examined"
        }
      </small>
    </div>
    if well.ranges.is_empty() { <p class="muted">"No boundary has been found yet."</p> }
    <ul>
      for listed in well.ranges key listed.range.top.age {
        range = listed.range
        <li>
          <span><ChangeOfAge ages={well.ages} range={range}/></span>
          <span class="number">{well.unit.range_text(range.top.depth, range.base.depth)}</span>
          <TrustLabel trust={listed.trust}/>
        </li>
      }
    </ul>
    <div class="row badges">
      if well.next is some(depth) {
        <span class="badge primary">"Next: {well.unit.text(depth)}"</span>
      }
      if well.is_on_hold { <span class="badge warning">"On hold"</span> }
      if well.tally.at_lab > 0 {
        <span class="badge warning">"{well.tally.at_lab} at the lab"</span>
      }
      if well.tally.second_looks > 0 {
        <span class="badge warning">{open_requests_text(well.tally.second_looks)}</span>
      }
      if well.tally.conflicts > 0 {
        <span class="badge danger">{well.tally.conflicts.with_noun("conflict", "conflicts")}</span>
      }
    </div>
  </article>
}
