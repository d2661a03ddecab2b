// What the server saves, and the rules that it follows. Rows are held in memory, and each change is
// synced to a log on disk before the reply is sent.
import time { Date }
import server/members
import server/saved_state
import server/store
import ../share/hours { Hour, Start, Week }
import ../share/league { Allowance, Color, TeamName }
import ./arena_clock { has_started }
import ./roles { Role }

// A form shows the message that follows each `where`.
pub type UserName = Text
  where not it.is_blank() and it.char_count() <= 100, "Enter a name of up to 100 characters."

pub data Team {
  name: TeamName,
  color: Color,
  allowance: Allowance,
  coach_ids: List<Text> = [],
  is_playing: Bool = true,
}

// An hour that's on the schedule. It has room for just one team.
pub data Posting { team_id: Text? = none }

// By the team's id and the week's Monday.
pub data FloorIndexes { team_week: store.Index<(Text, Date)> }

pub FloorIndexes is store.Indexes<Hour, Posting> {
  fn add_keys(edit self, hour: Hour, posting: Posting) {
    if posting.team_id is some(team_id) { @team_week.add((team_id, hour.date.monday())) }
  }
}

pub type State {
  // By user id. Show these to others, and not email addresses.
  pub names: store.Table<Text, UserName> = store.Table(),
  pub teams: store.Table<Text, Team> = store.Table(),  // by id
  pub floor: store.Table<Hour, Posting, store.InMemory, FloorIndexes> = store.Table(),
}

pub State is store.Tables

pub const database = saved_state.Database<State>.new()

// Users sign in with an email address that they've shown is theirs. Their session is in a cookie.
pub const store_options: saved_state.Options = saved_state.Options {
  members: members.Options {
    token_transport: :cookie,
    names: :confirmed_emails,
    // So that an admin who leaves can be removed by another. Any admin can then demote or disable
    // the rest, so say that in your README.
    top_role: Role.admin.rank(),
  },
}

pub State is saved_state.Stored {
  keeps_members = true
  keeps_jobs = true
  staff_role = Role.scheduler.rank()  // The lowest rank for an export that takes `Staff`.

  // This runs after every change, whichever mutation, job or sign-up made it. If a rule is broken,
  // nothing is saved. Each `proved require` has `stet prove` show that no mutation can break it.
  fn rules(before: State, after: State, edit tx: saved_state.Tx) {
    // A new table won't compile until it's listed here.
    State { names, teams, floor } = after
    is_scheduler = tx.role >= Role.scheduler.rank()

    only_own_name = names.all_changes(before.names, (member_id, _, _) => member_id == tx.user_id)
    tx.guard_rule("only a scheduler can set someone else's name", only_own_name or is_scheduler)

    kept_teams = tx.keeps_rule(
      "only a scheduler sets up a team, and none is ever removed",
      teams.all_changes(before.teams, (_, _, team) => is_scheduler and team is not none),
    )
    proved require kept_teams

    kept_postings = tx.keeps_rule(
      "only a scheduler posts an hour or takes one down",
      floor.all_changes(
        before.floor,
        (_, was, now) => is_scheduler or (was is not none and now is not none),
      ),
    )
    proved require kept_postings

    kept_past = tx.keeps_rule(
      "an hour that has started never changes",
      floor.all_changes(before.floor, (hour, _, _) => not has_started(hour, tx.now)),
    )
    proved require kept_past

    kept_reserving = tx.keeps_rule(
      "an hour goes to a team only if it's open, and only by that team's coach",
      floor.all_changes(before.floor, (_, was, now) => {
        team_id = now?.team_id else return true
        was == Posting { team_id: none } and before.is_coach(tx.user_id, team_id)
      }),
    )
    proved require kept_reserving

    kept_releasing = tx.keeps_rule(
      "only a team's own coach releases its hour",
      floor.all_changes(before.floor, (_, was, now) => {
        team_id = was?.team_id else return true
        now is none or before.is_coach(tx.user_id, team_id)
      }),
    )
    proved require kept_releasing

    // A team that's over an allowance which was lowered may still trade one hour for another.
    kept_allowance = tx.keeps_rule(
      "no team reserves more than its allowance in a week",
      floor.all_changes(before.floor, (hour, _, now) => {
        team_id = now?.team_id else return true
        team = teams.get(team_id) else return false
        after.hours_held(team_id, hour.date)
          <= max(team.allowance, before.hours_held(team_id, hour.date))
      }),
    )
    proved require kept_allowance
  }

  // These are also tested on all the saved rows when a new release starts.
  fn invariants(before: State, after: State, edit checks: saved_state.Checks) {
    kept_apart = checks.keeps_rule(
      "no two posted hours overlap",
      after.floor.all_changes(
        before.floor,
        (hour, was, _) => was is not none or not after.overlaps_another(hour),
      ),
    )
    proved require kept_apart
  }
}

pub fn State.is_coach(self, user_id: Str, team_id: Str) -> Bool {
  @teams.get(team_id) is some(team) and team.coach_ids.has(user_id)
}

// How many hours the team has in the week of `date`.
pub fn State.hours_held(self, team_id: Str, date: Date) -> Int {
  @floor.count_by(it => it.team_week, (team_id, date.monday()))
}

pub spec fn State.is_posted(self, hour: Hour) -> Bool { @floor.row(hour) is not none }

// Whether a posted hour other than this one shares any of its minutes.
pub fn State.overlaps_another(self, hour: Hour) -> Bool {
  claim result == any other: Hour { @is_posted(other) and hour.clashes_with(other) }

  [-45, -30, -15, 15, 30, 45].any(offset => {
    Start.of(hour.start + offset) is some(start) and @floor.has(Hour { date: hour.date, start })
  })
}

// The week's posted hours, in order.
pub fn State.postings_in(self, week: Week) -> List<(Hour, Posting)> {
  @floor.all().from(week.first_hour()).through(week.last_hour()).to_list()
}
