// The lab's list of drilling teams.
import icons { Icon }
import widgets/dialog
import ../../src/account
import ../../src/teams { ListedTeam }
import ./layout { Field, Shell }

view TeamsScreen() at "/teams" in Shell {
  live everyone = await Server.teams.list()
  live is_manager = await Server.account.is_admin()
  var is_adding = false

  <title>"Teams"</title>
  <header>
    <hgroup>
      <h1>"Teams"</h1>
      <p>
        "A team's budget is the number of examinations that it may order, across all its wells."
      </p>
    </hgroup>
    if @is_manager {
      <button class="primary" on.click={@is_adding = true}>
        <Icon name={icons.plus}/>"Add a team"
      </button>
    }
  </header>
  if @everyone.is_empty() {
    <p class="empty">"There are no teams yet. The lab's manager adds them."</p>
  }
  <div class="cards">
    for listed in @everyone { <TeamCard listed={listed}/> }
  </div>
  if @is_adding { <NewTeamDialog on.close={@is_adding = false}/> }
}

view TeamCard(listed: ListedTeam) {
  <article class="card stack team">
    <h2>{listed.terms.name}</h2>
    <p>{listed.terms.budget.with_noun("examination", "examinations")}</p>
  </article>
}

view NewTeamDialog(on.close) {
  <dialog.Dialog aria-label="New team" on.close={on.close()}>
    <h2>"New team"</h2>
    <form
      on.submit={
        _ = await Server.teams.add(form)
        on.close()
      }
    >
      <Field label="Team name" name="name" required autocomplete="off"/>
      <Field label="Budget" name="budget" inputmode="numeric" required/>
      <footer>
        <button type="button" on.click={on.close()}>"Cancel"</button>
        <button class="primary">"Add team"</button>
      </footer>
    </form>
  </dialog.Dialog>
}
