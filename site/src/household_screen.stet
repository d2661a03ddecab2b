// Where a parent lists their children and their teams.
import avatar { Avatar }
import calls
import icons { Icon }
import widgets/dialog
import ../../src/children { ListedChild }
import ../../src/households { OwnHousehold }
import ../../src/teams { ListedTeam }
import ./adults_section { AdultsSection }
import ./child_forms { EditChildDialog, NewChildDialog }
import ./household_forms { NoHousehold, RenameDialog }
import ./layout { Shell }
import ./team_badge { TeamBadge }

view HouseholdScreen() at "/household" in Shell {
  live mine = await Server.households.mine()
  live all_teams = await Server.teams.list()

  <title>"Your household"</title>
  if @mine is some(household) {
    <HouseholdDetails household={household} all_teams={@all_teams}/>
  } else {
    <NoHousehold/>
  }
}

view HouseholdDetails(household: OwnHousehold, all_teams: List<ListedTeam>) {
  var is_renaming = false
  var is_adding = false

  <header>
    <hgroup>
      <h1>{household.name}</h1>
      <p>
        "List every team that your children are on, so that their coaches can plan around the others."
      </p>
    </hgroup>
    <button class="ghost" on.click={@is_renaming = true}>"Rename"</button>
    <button class="primary" on.click={@is_adding = true}>
      <Icon name={icons.plus}/>"Add a child"
    </button>
  </header>
  <div class="columns">
    <section class="wide">
      <h2>"Children"</h2>
      if household.children.is_empty() {
        <p class="empty">"You haven't added any children yet."</p>
      }
      <ul class="list children">
        for child in household.children { <ChildRow child={child} all_teams={all_teams}/> }
      </ul>
    </section>
    <AdultsSection household={household}/>
  </div>
  if @is_renaming {
    <RenameDialog name={household.name} on.close={@is_renaming = false}/>
  }
  if @is_adding {
    <NewChildDialog all_teams={all_teams} on.close={@is_adding = false}/>
  }
}

view ChildRow(child: ListedChild, all_teams: List<ListedTeam>) {
  live name = child.details.name
  live decision = calls.deciding_on(child)
  var is_editing = false

  <li>
    <Avatar name={@name}/>
    <div>
      <strong>{@name}</strong>
      <div class="badges">
        for team in child.teams { <TeamBadge team={team}/> }
        if child.teams.is_empty() { <span class="muted">"Not on a team"</span> }
      </div>
    </div>
    <button class="small" aria-label="Edit {@name}" on.click={@is_editing = true}>"Edit"</button>
    <button
      class="small ghost"
      aria-label="Remove {@name}"
      on.click={
        if await dialog.confirm(
          "Remove {@name} from your household?",
          accept: "Yes, remove",
          is_destructive: true,
        ) {
          await Server.children.remove(@decision.seen)
        }
      }
    >
      "Remove"
    </button>
    if @is_editing {
      <EditChildDialog child={child} all_teams={all_teams} on.close={@is_editing = false}/>
    }
  </li>
}
