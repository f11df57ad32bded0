// The first screen lists the wells that this person may see.
import icons { Icon }
import ../../src/teams
import ../../src/wells
import ./layout { Shell }

view HomeScreen() at "/" in Shell {
  live all_wells = await Server.wells.list()
  live team = await Server.teams.mine()

  <title>"Wells"</title>
  <header>
    <h1>"Wells"</h1>
    if @team is not none {
      <a class="button primary" href="/wells/new"><Icon name={icons.plus}/>"Add a well"</a>
    }
  </header>
  if @all_wells.is_empty() { <p class="empty">"There are no wells yet."</p> }
  <div class="cards">
    for well in @all_wells {
      <article class="card"><h2><a href="/wells/{well.id}">{well.name}</a></h2></article>
    }
  </div>
}
