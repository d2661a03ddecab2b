// The whole league's week at the box. A scheduler posts hours here.
import calls { Seen }
import icons { Icon }
import time { Date }
import ../../share/floor_week { FloorHour }
import ../../share/words
import ../../src/account
import ../../src/floor
import ../../src/posting
import ./calendar { WeekGrid, WeekPicker }
import ./closure_dialog { ClosureDialog }
import ./layout { Shell }
import ./posting_forms { CancelDialog, ClearDialog, PostDialog }

view FloorScreen(edit week: Date? = none) at "/floor" in Shell {
  live schedule = await Server.floor.schedule(@week)
  live profile = await Server.account.profile()
  live reserved = @schedule.hours.count(it => it.team is not none)
  var is_posting = false
  var is_clearing = false
  var is_closing = false

  <title>"The floor"</title>
  <header>
    <hgroup>
      <h1>"The floor"</h1>
      <p>"{@reserved} of {@schedule.hours.size.with_noun("hour", "hours")} reserved"</p>
    </hgroup>
    <WeekPicker week={@schedule.week} on.pick={@week = value}/>
  </header>
  if @profile.is_scheduler {
    <div class="row screen-only">
      <button class="primary" on.click={@is_posting = true}>
        <Icon name={icons.plus}/>"Post hours"
      </button>
      <button class="ghost" on.click={@is_clearing = true}>"Clear open hours"</button>
      <button class="ghost" on.click={@is_closing = true}>"Close the box"</button>
    </div>
  }
  if @schedule.hours.is_empty() {
    <p class="empty">"No hours have been posted for this week."</p>
  } else {
    <WeekGrid week={@schedule.week} open_days={@schedule.hours.map(it => it.hour.date)}>
      view tiles(date) {
        for posted in @schedule.hours.filter(it => it.hour.date == date) key posted.hour.start {
          <FloorTile posted={posted} is_scheduler={@profile.is_scheduler}/>
        }
      }
    </WeekGrid>
  }
  if @is_clearing {
    <ClearDialog week={@schedule.week} on.close={@is_clearing = false}/>
  }
  if @is_closing {
    <ClosureDialog week={@schedule.week} on.close={@is_closing = false}/>
  }
  if @is_posting {
    <PostDialog week={@schedule.week} on.close={@is_posting = false}/>
  }
}

view FloorTile(posted: FloorHour, is_scheduler: Bool) {
  var is_asking = false

  <li
    class="tile color-{posted.team?.color.name else "gray"}"
    class.held={posted.team is not none}
    class.past={posted.has_started}
  >
    <time>{words.clock(posted.hour.start)}</time>
    if posted.team is some(team) {
      <strong>{team.name}</strong>
    } else {
      <span class="muted">
        if posted.has_started { "Unused" } else { "Open" }
      </span>
    }
    if is_scheduler and not posted.has_started {
      <button
        class="icon ghost small corner screen-only"
        aria-label="Take down {words.day_and_time(posted.hour)}"
        data-tip="Take down"
        on.click={
          if posted.team is none {
            // allow(unchecked-edit): this cancels nothing, and is refused if a team has the hour.
            await Server.posting.take_down(Seen.of(posted), "")
          } else {
            @is_asking = true
          }
        }
      >
        <Icon name={icons.x}/>
      </button>
    }
    if @is_asking {
      <CancelDialog posted={posted} on.close={@is_asking = false}/>
    }
  </li>
}
