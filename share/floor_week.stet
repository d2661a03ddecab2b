// A week at the box, as the page is sent it.
import ./hours { Hour, Week }
import ./league { TeamTag }

// `team` is none while the hour is open.
pub data FloorHour { hour: Hour, team: TeamTag?, has_started: Bool }
pub data FloorWeek { week: Week, hours: List<FloorHour> }

pub data PracticeNote { hour: Hour, team: TeamTag, outcome: Outcome }

// What a note's reader is told. It has the cases of the server's `SavedOutcome`, but isn't always
// the one that's saved (src/practice_notes.stet), and it can change while the saved data doesn't.
pub type Outcome = released | moved(to: Hour) | canceled(reason: Text)
