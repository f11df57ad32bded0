// The first screen.
import ./layout { Shell }

view HomeScreen() at "/" in Shell {
  <h1>"Wells"</h1>
  <p class="empty">"You aren't on a team yet. Ask the lab's manager to put you on yours."</p>
}
