import ../../share/league { TeamTag }

pub view TeamBadge(team: TeamTag) {
  <span class="team color-{team.color.name}">{team.name}</span>
}
