// The lab's list of drilling teams.
import editing { Draft }
import icons { Icon }
import widgets/dialog
import ../../src/account
import ../../src/teams { ListedTeam }
import ./funds { FundsMeter }
import ./layout { Field, Shell }

view TeamsScreen() at "/teams" in Shell {
  live everyone = await Server.teams.list()
  live is_manager = await Server.account.is_admin()
  var is_adding = false

  <title>"Teams"</title>
  <header>
    <hgroup>
      <h1>"Teams"</h1>
      <p>
        "A team's budget is the number of examinations that it may order, across all its wells."
      </p>
    </hgroup>
    if @is_manager {
      <button class="primary" on.click={@is_adding = true}>
        <Icon name={icons.plus}/>"Add a team"
      </button>
    }
  </header>
  if @everyone.is_empty() {
    <p class="empty">"There are no teams yet. The lab's manager adds them."</p>
  }
  <div class="cards">
    for listed in @everyone { <TeamCard listed={listed} may_edit={@is_manager}/> }
  </div>
  if @is_adding { <NewTeamDialog on.close={@is_adding = false}/> }
}

view TeamCard(listed: ListedTeam, may_edit: Bool) {
  var is_editing = false

  <article class="card stack team">
    <div class="row">
      <h2>{listed.terms.name}</h2>
      if may_edit {
        <button
          class="small end"
          aria-label="Edit {listed.terms.name}"
          on.click={@is_editing = true}
        >
          "Edit"
        </button>
      }
    </div>
    <FundsMeter funds={listed.funds}/>
    <p class="muted">
      if listed.members.is_empty() {
        "Nobody is on this team yet. Add them under " <a href="/people">"People"</a> "."
      } else {
        {listed.members.join(", ")}
      }
    </p>
    if @is_editing {
      <EditTeamDialog listed={listed} on.close={@is_editing = false}/>
    }
  </article>
}

view EditTeamDialog(listed: ListedTeam, on.close) {
  var draft = Draft.of(listed.terms)

  <dialog.Dialog aria-label="Edit team" on.close={on.close()}>
    <h2>"Edit team"</h2>
    <form
      edits={edit @draft}
      key={listed.id}
      on.submit={
        await Server.teams.update(listed.id, form)
        on.close()
      }
    >
      <Field label="Team name" value={edit @draft.name} required autocomplete="off"/>
      <Field label="Budget" value={edit @draft.budget} inputmode="numeric" required/>
      <p class="muted">"That's the total, including the {listed.funds.used} already ordered."</p>
      <footer>
        <button type="button" on.click={on.close()}>"Cancel"</button>
        <button class="primary">"Save"</button>
      </footer>
    </form>
  </dialog.Dialog>
}

view NewTeamDialog(on.close) {
  <dialog.Dialog aria-label="New team" on.close={on.close()}>
    <h2>"New team"</h2>
    <form
      on.submit={
        _ = await Server.teams.add(form)
        on.close()
      }
    >
      <Field label="Team name" name="name" required autocomplete="off"/>
      <Field label="Budget" name="budget" inputmode="numeric" required/>
      <footer>
        <button type="button" on.click={on.close()}>"Cancel"</button>
        <button class="primary">"Add team"</button>
      </footer>
    </form>
  </dialog.Dialog>
}
