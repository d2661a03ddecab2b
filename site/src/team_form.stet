// The dialogs in which a scheduler sets up a team.
import editing { Draft }
import text_search
import widgets/combobox
import widgets/dialog
import ../../share/league { Color }
import ../../share/list_edit { ListEdit }
import ../../src/people
import ../../src/teams { ListedTeam, TeamDetails }
import ./layout { Field, SaveOrCancel }

pub view NewTeamDialog(on.close) {
  var draft = Draft<TeamDetails>.blank()
  var coach_ids = List<Text>()

  <dialog.Dialog aria-label="New team" on.close={on.close()}>
    <form
      edits={edit @draft}
      key={1}
      on.submit={
        _ = await Server.teams.add(@coach_ids, form)
        on.close()
      }
    >
      <h2>"New team"</h2>
      <TeamFields team={edit @draft} coach_ids={@coach_ids} on.pick_coaches={@coach_ids = value}/>
      <SaveOrCancel on.cancel={on.close()}/>
    </form>
  </dialog.Dialog>
}

pub view EditTeamDialog(team: ListedTeam, on.close) {
  var draft = Draft.of(team.details)
  var coaches = ListEdit {}

  <dialog.Dialog aria-label="Edit team" on.close={on.close()}>
    <form
      edits={edit @draft}
      key={team.tag.id}
      on.submit={
        await Server.teams.update(team.tag.id, @coaches, form)
        on.close()
      }
    >
      <h2>{team.tag.name}</h2>
      <TeamFields
        team={edit @draft}
        coach_ids={@coaches.over(team.coach_ids)}
        on.pick_coaches={@coaches = @coaches.revised(team.coach_ids, value)}
      />
      <label>
        <input type="checkbox" role="switch" checked={edit @draft.is_playing}/>"Playing this season"
      </label>
      <SaveOrCancel on.cancel={on.close()}/>
    </form>
  </dialog.Dialog>
}

view TeamFields(edit team: Draft<TeamDetails>, coach_ids: List<Text>, on.pick_coaches: List<Text>) {
  <Field label="Name" value={edit @team.name} placeholder="U11 Novice" required/>
  <Field label="Hours a week" type="number" value={edit @team.allowance} required/>
  <CoachPicker ids={coach_ids} on.change={on.pick_coaches(value)}/>
  <fieldset class="choices">
    <legend>"Color"</legend>
    for color in Color.all {
      <label class="swatch color-{color.name}">
        <input type="radio" aria-label={color.name} value={color.name} checked={edit @team.color}/>
      </label>
    }
  </fieldset>
}

view CoachPicker(ids: List<Text>, on.change: List<Text>) {
  var search = ""
  live everyone = Server.people.list()

  // The address tells apart two people who have the same name.
  live options = (@everyone else []).map(person => combobox.Option {
    value: person.id,
    label: "{person.name} ({person.email})",
  })

  <div class="labeled">
    <label for="coaches">"Coached by"</label>
    <combobox.MultiSelect
      id="coaches"
      chosen={ids.map(id => @options.first_where(it => it.value == id)
        else combobox.Option { value: id, label: "…" })}
      options={@options.filter(it => text_search.contains(it.label, @search)).first_items(50)}
      on.search={@search = value}
      on.change={on.change(value.map(it => it.value))}
    />
    <small class="muted">"To add someone who has no account, invite them from People first."</small>
  </div>
}
