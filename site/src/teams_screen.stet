// The league's teams, where a scheduler sets them up.
import fields
import icons { Icon }
import extra/data_table
import ../../src/account
import ../../src/teams { ListedTeam }
import ./layout { Shell }
import ./team_badge { TeamBadge }
import ./team_form { EditTeamDialog, NewTeamDialog }

// A team as the table sorts it.
data TeamRow { id: Text, name: Text, coaches: Text, allowance: Int }

TeamRow is fields.Fields

fn TeamRow.new(team: ListedTeam) -> TeamRow {
  TeamRow {
    id: team.tag.id,
    name: team.tag.name,
    coaches: team.coaches.join(", "),
    allowance: team.details.allowance,
  }
}

view TeamsScreen() at "/teams" in Shell {
  live listed = await Server.teams.list()
  live profile = await Server.account.profile()
  var is_adding = false
  var editing_id: Text? = none

  <title>"Teams"</title>
  <header>
    <hgroup>
      <h1>"Teams"</h1><p>"Who coaches each team, and how much floor time it gets."</p>
    </hgroup>
    if @profile.is_scheduler {
      <button class="primary" on.click={@is_adding = true}>
        <Icon name={icons.plus}/>"Add a team"
      </button>
    }
  </header>
  <TeamTable listed={@listed} may_edit={@profile.is_scheduler} on.open={@editing_id = value}/>
  if @listed.first_where(it => it.tag.id == @editing_id) is some(team) {
    <EditTeamDialog team={team} on.close={@editing_id = none}/>
  }
  if @is_adding { <NewTeamDialog on.close={@is_adding = false}/> }
}

view TeamTable(listed: List<ListedTeam>, may_edit: Bool, on.open: Text) {
  live columns = [
    data_table.column("name", "Team"),
    data_table.column("coaches", "Coaches"),
    data_table.column("allowance", "Allowance", numeric: true),
    data_table.actions_column("Edit", width: 80),
  ]
  live table =
    data_table.table(listed.map(team => TeamRow(team)), row => row.id, @columns, is_paged: false)

  <data_table.Table table={@table} label="Teams" empty="There are no teams yet.">
    view cell(row, field) {
      team = listed.first_where(it => it.tag.id == row.id) else return
      match field {
        "name" => <TeamBadge team={team.tag}/>
        "coaches" if team.coaches.is_empty() => <span class="muted">"No coach yet"</span>
        "allowance" if not team.details.is_playing => <span class="muted">"Not playing"</span>
        "allowance" => "{row.allowance.with_noun("hour", "hours")} a week"
        "actions" => if may_edit {
          <button class="small" aria-label="Edit {row.name}" on.click={on.open(row.id)}>
            "Edit"
          </button>
        }
        else => "{@table.cell_text(row, field)}"
      }
    }
  </data_table.Table>
}
