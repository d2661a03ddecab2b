// The children whom parents have listed on a team.
import widgets/dialog
import ../../share/league { TeamTag }
import ../../share/team_plan { Plan, Player }
import ../../src/coaching

pub view Roster(plan: Plan) {
  if plan.families.is_empty() { return }
  <section>
    <hgroup>
      <h2>"Players"</h2>
      <p>
        "Parents list their own children. Take off anyone who isn't on your team, so that the figures are right."
      </p>
    </hgroup>
    <ul class="roster">
      for family in plan.families {
        for player in family.players {
          <PlayerRow player={player} household={family.name} team={plan.team}/>
        }
      }
    </ul>
  </section>
}

view PlayerRow(player: Player, household: Str, team: TeamTag) {
  <li>
    <div><strong>{player.name}</strong><small class="muted">{household}</small></div>
    <button
      class="small ghost screen-only"
      aria-label="Take off {player.name} ({household})"
      on.click={
        if await dialog.confirm(
          "Take {player.name} off {team.name}?",
          detail: "Their family will be told, and will stop seeing this team's practices in their week.",
          accept: "Take them off",
          is_destructive: true,
        ) {
          await Server.coaching.remove_player(team.id, player.id)
        }
      }
    >
      "Take off"
    </button>
  </li>
}
