// Draws each trip as a strip of practices and waits. A week's strips are all to one scale, as
// far as their words allow.
import icons { Icon }
import time { Date }
import ../../share/hours { hour_length }
import ../../share/words
import ../../src/family_week { Outing, Practice }
import ./length { Length }

const shortest_scale = 4 * hour_length

pub view TripList(outings: List<Outing>, today: Date) {
  live longest = outings.map(outing => outing.trip.leave - outing.trip.arrive).max() else 0

  <ul class="trips">
    for outing in outings key "{outing.trip.date} {outing.trip.arrive}" {
      trip = outing.trip
      <li class="trip card" class.over={trip.date < today}>
        <div class="when">
          <h2>"{words.weekday(trip.date)} " <small>{words.month_day(trip.date)}</small></h2>
          <p><Icon name={icons.car}/>"{words.clock(trip.arrive)} to {words.clock(trip.leave)}"</p>
          if trip.date == today { <span class="badge primary">"Today"</span> }
        </div>
        <Strip practices={outing.practices} scale={max(@longest, shortest_scale)}/>
      </li>
    }
  </ul>
}

// `scale` is how many minutes the full width stands for.
view Strip(practices: List<Practice>, scale: Int) {
  <ol class="strip">
    for i, practice in practices key practice.hour.start {
      gap = if i == 0 { 0 } else { practice.hour.start - practices[i - 1].hour.end() }
      if gap > 0 {
        <li class="gap" style.flex-grow="{gap}" style.--share="{gap * 100 / scale}%">
          <span><Length minutes={gap}/>" wait"</span>
        </li>
      }
      <li
        class="practice color-{practice.team.color.name}"
        style.flex-grow="{hour_length}"
        style.--share="{hour_length * 100 / scale}%"
      >
        <time>{words.clock(practice.hour.start)}</time>
        <strong>{practice.players.join(" & ")}</strong>
        <span>{practice.team.name}</span>
      </li>
    }
  </ol>
}
