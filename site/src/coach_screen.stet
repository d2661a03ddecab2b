// Where a coach compares the open hours, and reserves, moves and releases their team's.
import router
import time { Date }
import widgets/tabs
import ../../share/team_plan { Plan }
import ../../src/account
import ../../src/coaching
import ./calendar { WeekPicker }
import ./layout { Shell }
import ./planner { Planner }
import ./roster { Roster }

view CoachScreen(team_id: Text, edit week: Date? = none) at "/coach/{team_id}" in Shell {
  live plan = await Server.coaching.plan(team_id, @week)
  live profile = await Server.account.profile()
  live monday = @plan.schedule.week.monday

  <title>{@plan.team.name}</title>
  <header>
    <hgroup><h1>{@plan.team.name}</h1><p>{head_count(@plan)}</p></hgroup>
    <WeekPicker week={@plan.schedule.week} on.pick={@week = value}/>
  </header>
  if @profile.coached.size > 1 {
    <tabs.Tabs
      id="teams"
      aria-label="Your teams"
      items={@profile.coached}
      selected={@plan.team}
      on.select={router.push("/coach/{value.id}?week={@monday}")}
    >
      view label(team) { {team.name} }
    </tabs.Tabs>
    <tabs.Panel id="teams"><Planner plan={@plan}/></tabs.Panel>
  } else {
    <Planner plan={@plan}/>
  }
  <Roster plan={@plan}/>
}

fn head_count(plan: Plan) -> Text {
  if plan.families.is_empty() { return "No parent has listed a child on this team yet." }
  players = plan.families.sum(family => family.players.size)
  "{players.with_noun("player", "players")} from {plan.families.size.with_noun("family", "families")}"
}
