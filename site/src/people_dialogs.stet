// Inviting someone, and putting them on a team.
import editing { Draft }
import widgets/dialog
import ../../src/people { Person }
import ../../src/roles { Role }
import ../../src/teams { ListedTeam }
import ./layout { Field }

pub view InviteDialog(all_teams: [ListedTeam], is_manager: Bool, on.close) {
  <dialog.Dialog aria-label="Invitation" on.close={on.close()}>
    <h2>"Invitation"</h2>
    <form
      on.submit={
        await Server.people.invite(form)
        on.close()
      }
    >
      <Field label="Their name" name="name" required autocomplete="off"/>
      <Field label="Their email" name="email" type="email" required autocomplete="off"/>
      <label>
        "Their role"
        <select name="role">
          for role in Role.all if is_manager or role is :member {
            <option value={role}>{role.title}</option>
          }
        </select>
      </label>
      <label>
        "Their team"
        <select name="team_id">
          <TeamOptions all_teams={if is_manager { all_teams } else { [] }}/>
        </select>
      </label>
      if is_manager {
        <p class="muted">"A lab manager can demote or disable any other, including you."</p>
      }
      <footer>
        <button type="button" on.click={on.close()}>"Cancel"</button>
        <button class="primary">"Invite"</button>
      </footer>
    </form>
  </dialog.Dialog>
}

pub view TeamDialog(person: Person, all_teams: [ListedTeam], on.close) {
  var draft = Draft.of(person.team_id)

  <dialog.Dialog aria-label="Change team" on.close={on.close()}>
    <h2>"{person.name}'s team"</h2>
    <form
      edits={edit @draft}
      key={person.id}
      on.submit={
        await Server.people.set_team(person.id, form)
        on.close()
      }
    >
      <label>
        "Their team" <select value={edit @draft}><TeamOptions all_teams={all_teams}/></select>
      </label>
      <p class="muted">"{person.email} will see that team's wells, and can spend its budget."</p>
      <footer>
        <button type="button" on.click={on.close()}>"Cancel"</button>
        <button class="primary">"Save"</button>
      </footer>
    </form>
  </dialog.Dialog>
}

view TeamOptions(all_teams: [ListedTeam]) {
  <option value="">"No team"</option>
  for listed in all_teams { <option value={listed.id}>{listed.terms.name}</option> }
}
