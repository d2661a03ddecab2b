// The dialogs that add a child and edit one.
import editing { Draft }
import widgets/dialog
import ../../share/league { ChildName }
import ../../share/list_edit { ListEdit }
import ../../src/children { ChildDetails, ListedChild }
import ../../src/teams { ListedTeam }
import ./layout { Field, SaveOrCancel }

pub view NewChildDialog(all_teams: List<ListedTeam>, on.close) {
  var draft = Draft<ChildDetails>.blank()

  <dialog.Dialog aria-label="New child" on.close={on.close()}>
    <form
      edits={edit @draft}
      key={1}
      on.submit={
        await Server.children.add(form)
        on.close()
      }
    >
      <h2>"Who's playing?"</h2>
      <ChildFields
        name={edit @draft.name}
        offered={all_teams.filter(team => team.details.is_playing)}
        team_ids={@draft.team_ids.value() else []}
        on.pick_teams={@draft.team_ids.set(value)}
      />
      <SaveOrCancel on.cancel={on.close()}/>
    </form>
  </dialog.Dialog>
}

pub view EditChildDialog(child: ListedChild, all_teams: List<ListedTeam>, on.close) {
  var draft = Draft.of(child.details.name)
  var teams = ListEdit {}

  // A child's own teams are offered even if they've stopped playing, so that they can be unticked.
  live offered = all_teams.filter(team => team.details.is_playing or child.teams.has(team.tag))

  <dialog.Dialog aria-label="Edit child" on.close={on.close()}>
    <form
      edits={edit @draft}
      key={child.id}
      on.submit={
        await Server.children.update(child.id, @teams, form)
        on.close()
      }
    >
      <h2>{child.details.name}</h2>
      <ChildFields
        name={edit @draft}
        offered={@offered}
        team_ids={@teams.over(child.details.team_ids)}
        on.pick_teams={@teams = @teams.revised(child.details.team_ids, value)}
      />
      <SaveOrCancel on.cancel={on.close()}/>
    </form>
  </dialog.Dialog>
}

view ChildFields(
  edit name: Draft<ChildName>,
  offered: List<ListedTeam>,
  team_ids: List<Text>,
  on.pick_teams: List<Text>,
) {
  <Field label="Name" value={edit @name} required autocomplete="off"/>
  <fieldset class="choices">
    <legend>"Teams"</legend>
    if offered.is_empty() {
      <p class="muted">"The league hasn't set up its teams yet."</p>
    }
    for team in offered key team.tag.id {
      others = team_ids.filter(id => id != team.tag.id)
      <label class="choice color-{team.tag.color.name}">
        <input
          type="checkbox"
          checked={team_ids.has(team.tag.id)}
          on.change={on.pick_teams(if checked { others + [team.tag.id] } else { others })}
        />
        {team.tag.name}
      </label>
    }
  </fieldset>
  <small class="muted">
    "These teams' coaches will see this name, your household's name, and the hours when your children practice."
  </small>
}
