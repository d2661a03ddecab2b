// The dialogs in which a scheduler sets up a team.
import editing { Draft }
import widgets/dialog
import ../../share/league { Color }
import ../../src/teams { TeamDetails }
import ./layout { Field }

pub view NewTeamDialog(on.close) {
  var draft = Draft<TeamDetails>.blank()

  <dialog.Dialog aria-label="New team" on.close={on.close()}>
    <form
      edits={edit @draft}
      key={1}
      on.submit={
        _ = await Server.teams.add(form)
        on.close()
      }
    >
      <h2>"New team"</h2>
      <TeamFields team={edit @draft}/>
      <footer>
        <button type="button" on.click={on.close()}>"Cancel"</button>
        <button class="primary">"Save"</button>
      </footer>
    </form>
  </dialog.Dialog>
}

view TeamFields(edit team: Draft<TeamDetails>) {
  <Field label="Name" value={edit @team.name} placeholder="U11 Novice" required/>
  <Field label="Hours a week" type="number" value={edit @team.allowance} required/>
  <fieldset class="choices">
    <legend>"Color"</legend>
    for color in Color.all {
      <label class="swatch color-{color.name}">
        <input type="radio" aria-label={color.name} value={color.name} checked={edit @team.color}/>
      </label>
    }
  </fieldset>
}
