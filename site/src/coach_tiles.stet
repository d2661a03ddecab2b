// The three kinds of hour in a coach's week.
import icons { Icon }
import ../../share/floor_week { FloorHour }
import ../../share/impact { Impact, Rated }
import ../../share/league { TeamTag }
import ../../share/words
import ./length { Length }

pub view OpenTile(option: Rated, has_families: Bool, on.open) {
  live hour = option.choice.hour
  live figures_id: HtmlName = "figures-{@hour.date.weekday()}-{@hour.start}"

  <li>
    <button
      class="plain tile open"
      class.best={option.is_best}
      aria-label={words.day_and_time(@hour)}
      aria-describedby={@figures_id}
      on.click={on.open()}
    >
      <time>{words.clock(@hour.start)}</time>
      <span class="figures" id={@figures_id}>
        if option.is_best { <span class="badge success">"Best fit"</span> }
        <HourFigures
          impact={option.impact}
          is_second={option.is_second}
          has_families={has_families}
        />
      </span>
    </button>
  </li>
}

// What an open hour would mean, on its tile and in a list of weeks.
pub view HourFigures(impact: Impact, is_second: Bool, has_families: Bool) {
  if is_second { <span class="badge">"2nd hour"</span> }
  if has_families { <Figures impact={impact}/> } else { <span class="muted">"Open"</span> }
}

view Figures(impact: Impact) {
  if impact.saved > 0 {
    <span class="success">
      <Icon name={icons.check}/>"Saves {impact.saved.with_noun("trip", "trips")}"
    </span>
  }
  if impact.added > 0 {
    <span class="muted">
      <Icon name={icons.car}/>"Adds {impact.added.with_noun("trip", "trips")}"
    </span>
  }
  if impact.saved == 0 and impact.added == 0 {
    <span class="muted"><Icon name={icons.car}/>"Same trips"</span>
  }
  if impact.longest_wait > 0 {
    <span class="warning">
      <Icon name={icons.hourglass}/>
      <span>"Wait up to " <Length minutes={impact.longest_wait}/></span>
    </span>
  } else {
    <span class="muted"><Icon name={icons.hourglass}/>"No waiting"</span>
  }
}

pub view OwnTile(slot: FloorHour, team: TeamTag, on.repeat, on.release) {
  live when = words.day_and_time(slot.hour)

  <li class="tile held own color-{team.color.name}" class.past={slot.has_started}>
    <time>{words.clock(slot.hour.start)}</time>
    <strong>"Your practice"</strong>
    if not slot.has_started {
      <div class="actions">
        <button class="small" aria-label="Repeat {@when}" on.click={on.repeat()}>"Repeat"</button>
        <button class="small" aria-label="Release {@when}" on.click={on.release()}>
          "Release"
        </button>
      </div>
    }
  </li>
}

// An hour that another team has, or that has gone by.
pub view TakenTile(slot: FloorHour) {
  <li class="tile taken">
    <time>{words.clock(slot.hour.start)}</time><span>{slot.team?.name else "Unused"}</span>
  </li>
}
