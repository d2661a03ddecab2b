// The parts that every screen about a week has.
import icons { Icon }
import time { Date }
import ../../share/hours { Week }
import ../../share/words

// `on.pick` is given a day of the week to show, or none for this week.
pub view WeekPicker(week: Week, on.pick: Date?) {
  <div class="week-picker" role="group" aria-label="Week">
    if not week.is_current() {
      <button class="ghost" on.click={on.pick(none)}>"This week"</button>
    }
    <button class="icon" aria-label="Previous week" on.click={on.pick(week.monday.plus_days(-7))}>
      <Icon name={icons.chevron_left}/>
    </button>
    <strong aria-live="polite">{words.week_span(week)}</strong>
    <button class="icon" aria-label="Next week" on.click={on.pick(week.monday.plus_days(7))}>
      <Icon name={icons.chevron_right}/>
    </button>
  </div>
}

// A column for each day. `tiles` draws the list items of a day that's among `open_days`.
pub view WeekGrid(week: Week, open_days: List<Date>, tiles: view(Date)) {
  <div class="week-grid">
    for date in week.days() key date.day_number() {
      <div class="day" class.today={date == week.today} class.closed={not open_days.has(date)}>
        <h3>"{words.weekday(date)} " <small>{words.month_day(date)}</small></h3>
        if open_days.has(date) { <ul>tiles(date)</ul> } else { <p>"No floor time"</p> }
      </div>
    }
  </div>
}
