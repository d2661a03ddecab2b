// What the server saves, and the rules that it follows. Rows are held in memory, and each change is
// synced to a log on disk before the reply is sent.
import time { Date }
import server/members
import server/private_rows { Private }
import server/saved_state
import server/store
import ../share/hours { Hour, Start, Week, share_a_week }
import ../share/league { Allowance, ChildName, Color, HouseholdName, TeamName }
import ./arena_clock { has_started }
import ./roles { Role }
import ./rules

// A form shows the message that follows each `where`.
pub type UserName = Text
  where not it.is_blank() and it.char_count() <= 100, "Enter a name of up to 100 characters."

pub data Team {
  name: TeamName,
  color: Color,
  allowance: Allowance,
  coach_ids: List<Text> = [],
  is_playing: Bool = true,
}

// An hour that's on the schedule. It has room for just one team. `reservation_id` is new each time
// that a team takes it, and is none if it's open or was taken before those were recorded.
pub data Posting { team_id: Text? = none, reservation_id: Text? = none }
  where team_id is not none or reservation_id is none

// By the team's id and the week's Monday.
pub data FloorIndexes { team_week: store.Index<(Text, Date)> }

pub FloorIndexes is store.Indexes<Hour, Posting> {
  fn add_keys(edit self, hour: Hour, posting: Posting) {
    if posting.team_id is some(team_id) { @team_week.add((team_id, hour.date.monday())) }
  }
}

// What a practice note saves: why its team no longer has an hour that it once had.
pub type SavedOutcome = released | moved(to: Hour) | canceled(reason: Text)

// Lets one more adult into a household. A legacy one was saved by a release in which disabling an
// adult didn't end it.
pub data Invitation { code: Text, expires: Moment, is_legacy: Bool = true }

// `founder_id` is the adult who started it. It's none once they've left, and in a household that
// was saved before founders were recorded.
pub data Household { name: HouseholdName, invitation: Invitation? = none, founder_id: Text? = none }

pub data HouseholdIndexes { code: store.Index<Text> }

pub HouseholdIndexes is store.Indexes<Text, Household> {
  fn add_keys(edit self, _id: Text, household: Household) {
    if household.invitation is some(invitation) { @code.add_unique(invitation.code) }
  }
}

pub data AdultIndexes { household: store.Index<Text> }

pub AdultIndexes is store.Indexes<Text, Text> {
  fn add_keys(edit self, _user_id: Text, household_id: Text) { @household.add(household_id) }
}

// Only `access.child_name` can read the name. The household has a removal note for each team in
// `removed_from`, whose coach took the child off.
pub data Child {
  household_id: Text,
  name: Private<ChildName>,
  team_ids: List<Text>,
  removed_from: List<Text> = [],
}

// The child as they are once the team's coach has taken them off it.
pub fn Child.taken_off(self, team_id: Str) -> Child {
  Child {
    ..self,
    team_ids: @team_ids.filter(id => id != team_id),
    removed_from: @removed_from + [Text(team_id)],
  }
}

pub data ChildIndexes { household: store.Index<Text>, team: store.Index<Text> }

pub ChildIndexes is store.Indexes<Text, Child> {
  fn add_keys(edit self, _id: Text, child: Child) {
    claim every id: Text {
      @household.has(id) == ((old @household).has(id) or id == child.household_id)
    }

    claim every id: Text {
      @team.has(id) == ((old @team).has(id) or child.team_ids.has(id))
    }

    @household.add(child.household_id)
    for team_id in child.team_ids { @team.add(team_id) }
  }
}

pub type State {
  // By user id. Show these to others, and not email addresses.
  pub names: store.Table<Text, UserName> = store.Table(),
  pub teams: store.Table<Text, Team> = store.Table(),  // by id
  pub floor: store.Table<Hour, Posting, store.InMemory, FloorIndexes> = store.Table(),
  // By the team's id and the hour that it lost.
  pub practice_notes: store.Table<(Text, Hour), SavedOutcome> = store.Table(),
  pub households: store.Table<Text, Household, store.InMemory, HouseholdIndexes> = store.Table(),
  // The id of each adult's household, by user id.
  pub adults: store.Table<Text, Text, store.InMemory, AdultIndexes> = store.Table(),
  pub children: store.Table<Text, Child, store.InMemory, ChildIndexes> = store.Table(),  // by id
}

// "dropped" is the name that the first release saved that table under.
pub State is store.Tables { practice_notes as "dropped" }

pub const database = saved_state.Database<State>.new()

// Users sign in with an email address that they've shown is theirs. Their session is in a cookie.
pub const store_options: saved_state.Options = saved_state.Options {
  members: members.Options {
    token_transport: :cookie,
    names: :confirmed_emails,
    // So that an admin who leaves can be removed by another. Any admin can then demote or disable
    // the rest, so say that in your README.
    top_role: Role.admin.rank(),
  },
}

pub State is saved_state.Stored {
  keeps_members = true
  keeps_jobs = true
  staff_role = Role.scheduler.rank()  // The lowest rank for an export that takes `Staff`.

  // This runs after every change, whichever mutation, job or sign-up made it. If a rule is broken,
  // nothing is saved. Each `proved require` has `stet prove` show that no mutation can break it.
  fn rules(before: State, after: State, edit tx: saved_state.Tx) {
    // A new table won't compile until it's listed here.
    State { names, teams, floor: _, practice_notes: _, households: _, adults: _, children: _ } =
      after
    is_scheduler = tx.role >= Role.scheduler.rank()

    only_own_name = names.all_changes(before.names, (member_id, _, _) => member_id == tx.user_id)
    tx.guard_rule("only a scheduler can set someone else's name", only_own_name or is_scheduler)

    kept_teams = tx.keeps_rule(
      "only a scheduler sets up a team, and none is ever removed",
      teams.all_changes(before.teams, (_, _, team) => is_scheduler and team is not none),
    )
    proved require kept_teams

    rules.for_postings(before, after, edit tx)
    rules.for_reservations(before, after, edit tx)
    rules.for_practice_notes(before, after, edit tx)
    rules.for_stopped_teams(before, after, edit tx)
    rules.for_households(before, after, edit tx)
    rules.for_founders(before, after, edit tx)
    rules.for_removal_notes(before, after, edit tx)
  }

  // These are also tested on all the saved rows when a new release starts.
  fn invariants(before: State, after: State, edit checks: saved_state.Checks) {
    kept_apart = checks.keeps_rule(
      "no two posted hours overlap",
      after.floor.all_changes(
        before.floor,
        (hour, was, _) => was is not none or not after.overlaps_another(hour),
      ),
    )
    proved require kept_apart
  }
}

pub fn State.is_coach(self, user_id: Str, team_id: Str) -> Bool {
  // The rules and the code both call this, so only this claim would notice a mistake in it.
  claim result
    == (@teams.row(team_id) is some(saved) and any id in saved.coach_ids { id == user_id })

  @teams.get(team_id) is some(team) and team.coach_ids.has(user_id)
}

pub fn State.has_disabled_adult(self, household_id: Str, accounts: members.Members) -> Bool {
  ids = @adults.all_with_key(it => it.household, household_id).keys()
  ids.any(id => accounts.get(id)?.disabled == true)
}

// How many hours the team has in the week of `date`.
pub fn State.hours_held(self, team_id: Str, date: Date) -> Int {
  // The allowance rule and `reserve` both count by this, so here it's tied to the schedule itself.
  // The store counts no higher than 2^50.
  claim result == min(@held_in_week(team_id, date).size(), 1 << 50)

  prove every other: Date {
    (other.monday() == date.monday()) == share_a_week(other, date)
  } by {
    hours.mondays_tell_weeks_apart(other, date)
  }

  @floor.count_by(it => it.team_week, (team_id, date.monday()))
}

// The same count with no limit, in the form that a proof can follow from one edit to the next.
pub spec fn State.indexed_hours(self, team_id: Text, date: Date) -> Int {
  @floor.rows_with(it => it.team_week, (team_id, date.monday())).size()
}

// The hours that the team has from the Monday to the Sunday around `date`.
spec fn State.held_in_week(self, team_id: Str, date: Date) -> SpecMap<Hour, Posting> {
  @floor.contents()
    .filter((hour, posting) => posting.team_id == team_id and share_a_week(hour.date, date))
}

pub spec fn State.is_posted(self, hour: Hour) -> Bool { @floor.row(hour) is not none }

pub spec fn State.holds(self, team_id: Str, hour: Hour) -> Bool {
  @floor.row(hour)?.team_id == team_id
}

// Whether one of the household's children is on the team that has the hour.
pub spec fn State.attends(self, household_id: Str, hour: Hour) -> Bool {
  @floor.row(hour)?.team_id is some(team_id) and @has_child_on(household_id, team_id)
}

pub spec fn State.has_child_on(self, household_id: Str, team_id: Str) -> Bool {
  any id: Text {
    @children.row(id) is some(child)
      and child.household_id == household_id
      and child.team_ids.has(team_id)
  }
}

pub fn State.has_hours_ahead(self, team_id: Str, now: Moment) -> Bool {
  claim result == any hour: Hour { @holds(team_id, hour) and not has_started(hour, now) }

  @floor.all()
    .to_list()
    .any(((hour, posting)) => posting.team_id == team_id and not has_started(hour, now))
}

// Whether a posted hour other than this one shares any of its minutes.
pub fn State.overlaps_another(self, hour: Hour) -> Bool {
  claim result == any other: Hour { @is_posted(other) and hour.clashes_with(other) }

  [-45, -30, -15, 15, 30, 45].any(offset => {
    Start.of(hour.start + offset) is some(start) and @floor.has(Hour { date: hour.date, start })
  })
}

// The week's posted hours, in order.
pub fn State.postings_in(self, week: Week) -> List<(Hour, Posting)> {
  claim every (hour, posting) in result { @floor.row(hour) == posting }

  // The prover doesn't know how the store orders keys that are records, so this is left to tests.
  tested claim result == @floor.all().to_list().filter(row => week.has(row.0.date))

  @floor.all().from(week.first_hour()).through(week.last_hour()).to_list()
}
