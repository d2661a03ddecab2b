// The rules that every change has to follow, which `State.rules` runs. Each compares the rows
// before a change with those after it. A row is none before it's added, and after it's removed.
import server/saved_state { Tx }
import ./arena_clock { has_started }
import ./roles { Role }
import ./state { Household, Posting, State }

pub fn for_postings(before: State, after: State, edit tx: Tx) {
  is_scheduler = tx.role >= Role.scheduler.rank()
  kept_postings = tx.keeps_rule(
    "only a scheduler posts an hour or takes one down",
    after.floor.all_changes(
      before.floor,
      (_, was, now) => is_scheduler or (was is not none and now is not none),
    ),
  )
  proved require kept_postings

  kept_past = tx.keeps_rule(
    "an hour that has started never changes",
    after.floor.all_changes(before.floor, (hour, _, _) => not has_started(hour, tx.now)),
  )
  proved require kept_past
}

pub fn for_reservations(before: State, after: State, edit tx: Tx) {
  kept_reserving = tx.keeps_rule(
    "an hour goes to a team only if it's open, and only by that team's coach",
    after.floor.all_changes(before.floor, (_, was, now) => {
      team_id = now?.team_id else return true
      was == Posting { team_id: none } and before.is_coach(tx.user_id, team_id)
    }),
  )
  proved require kept_reserving

  kept_releasing = tx.keeps_rule(
    "only a team's own coach releases its hour",
    after.floor.all_changes(before.floor, (_, was, now) => {
      team_id = was?.team_id else return true
      now is none or before.is_coach(tx.user_id, team_id)
    }),
  )
  proved require kept_releasing

  // A team that's over an allowance which was lowered may still trade one hour for another.
  kept_allowance = tx.keeps_rule(
    "no team reserves more than its allowance in a week",
    after.floor.all_changes(before.floor, (hour, _, now) => {
      team_id = now?.team_id else return true
      team = after.teams.get(team_id) else return false
      after.hours_held(team_id, hour.date)
        <= max(team.allowance, before.hours_held(team_id, hour.date))
    }),
  )
  proved require kept_allowance
}

// A practice note tells a team's families that one of its hours was released, moved or canceled.
pub fn for_practice_notes(before: State, after: State, edit tx: Tx) {
  kept_losses_told = tx.keeps_rule(
    "no team loses an hour without a practice note for its families",
    after.floor.all_changes(before.floor, (hour, was, _) => {
      team_id = was?.team_id else return true
      after.practice_notes.has((team_id, hour))
    }),
  )
  proved require kept_losses_told

  kept_until_regained = tx.keeps_rule(
    "a practice note is only removed when its team has the hour again",
    after.practice_notes.all_changes(
      before.practice_notes,
      (key, _, now) => now is not none or after.floor.get(key.1)?.team_id == key.0,
    ),
  )
  proved require kept_until_regained

  kept_authors = tx.keeps_rule(
    "only a team's coach or a scheduler changes its practice notes",
    after.practice_notes.all_changes(
      before.practice_notes,
      (key, _, _) => tx.role >= Role.scheduler.rank() or before.is_coach(tx.user_id, key.0),
    ),
  )
  proved require kept_authors

  kept_only_when_off = tx.keeps_rule(
    "no practice note says that a practice is off when it's on",
    after.floor.all_changes(before.floor, (hour, _, now) => {
      team_id = now?.team_id else return true
      not after.practice_notes.has((team_id, hour))
    })
      and after.practice_notes.all_changes(
        before.practice_notes,
        (key, was, _) => was is not none or after.floor.get(key.1)?.team_id != key.0,
      ),
  )
  proved require kept_only_when_off
}

// Together these keep a team that has stopped playing from having a practice ahead. That depends on
// the time, which `State.invariants` isn't given.
pub fn for_stopped_teams(before: State, after: State, edit tx: Tx) {
  kept_stopping = tx.keeps_rule(
    "a team stops playing only if it has no practice ahead",
    after.teams.all_changes(before.teams, (id, was, now) => {
      has_stopped = was?.is_playing == true and now?.is_playing == false
      not has_stopped or not after.has_hours_ahead(id, tx.now)
    }),
  )
  proved require kept_stopping

  kept_stopped = tx.keeps_rule(
    "an hour goes only to a team that's playing",
    after.floor.all_changes(before.floor, (_, _, now) => {
      team_id = now?.team_id else return true
      after.teams.get(team_id)?.is_playing == true
    }),
  )
  proved require kept_stopped
}

pub fn for_households(before: State, after: State, edit tx: Tx) {
  own_id = before.adults.get(tx.user_id)
  own_ids = [own_id, after.adults.get(tx.user_id)]

  // A change has no user when the server makes it, as it starts.
  may_end_invitation = tx.role >= Role.scheduler.rank() or tx.user_id == ""
  kept_households = tx.keeps_rule(
    "only a household's adults change it, but a scheduler or the server may end its invitation",
    after.households.all_changes(before.households, (id, was, now) => {
      own_ids.has(id)
        or (may_end_invitation
          and was is some(household)
          and now == Household { ..household, invitation: none })
    }),
  )
  proved require kept_households

  // The prover can't follow what happens to accounts, so this one is only checked.
  tx.guard_rule(
    "an outsider ends a household's invitation only if one of its adults is disabled",
    after.households.all_changes(
      before.households,
      (id, _, _) => own_ids.has(id) or after.has_disabled_adult(id, tx.members),
    ),
  )

  kept_adults = tx.keeps_rule(
    "an adult joins a household by using up its invitation, and only it can remove them",
    after.adults.all_changes(before.adults, (user_id, was, now) => {
      id = now else return was == own_id
      user_id == tx.user_id
        and (not before.households.has(id) or used_invitation(before, after, id, tx.now))
    }),
  )
  proved require kept_adults

  kept_lifetime = tx.keeps_rule(
    "an invitation lasts no more than a week",
    after.households.all_new_values(
      before.households,
      household => household.invitation?.expires,
      expires => (expires else tx.now) <= tx.now + 168h,
    ),
  )
  proved require kept_lifetime

  kept_closing = tx.keeps_rule(
    "a household's invitation ends when an adult leaves or is removed",
    after.adults.all_old_rows(before.adults, id => after.households.get(id)?.invitation is none),
  )
  proved require kept_closing

  kept_children = tx.keeps_rule(
    "only a household's adults change its children, but a coach may take one off their team",
    after.children.all_changes(before.children, (_, was, now) => {
      is_own = (was is none or was?.household_id == own_id)
        and (now is none or now?.household_id == own_id)
      is_own
        or (was is some(child)
          and child.team_ids.any(
            id => before.is_coach(tx.user_id, id) and now == child.taken_off(id)
          ))
    }),
  )
  proved require kept_children
}

// Together these keep whoever starts a household in it, until they choose to leave.
pub fn for_founders(before: State, after: State, edit tx: Tx) {
  kept_founding = tx.keeps_rule(
    "whoever starts a household is its founder until they leave, and nobody is after that",
    after.households.all_changes(before.households, (id, was, now) => {
      if was is none { return now?.founder_id == tx.user_id }
      founder_id = was?.founder_id else return now?.founder_id is none
      now?.founder_id == founder_id
        or (now?.founder_id is none and after.adults.get(founder_id) != id)
    }),
  )
  proved require kept_founding

  kept_founders = tx.keeps_rule(
    "a founder goes only by their own choice, and is then no longer the founder",
    after.adults.all_changes(before.adults, (user_id, was, _) => {
      id = was else return true
      before.households.get(id)?.founder_id != user_id
        or (user_id == tx.user_id and after.households.get(id)?.founder_id is none)
    }),
  )
  proved require kept_founders
}

// A removal note tells a household that a coach has taken its child off a team.
pub fn for_removal_notes(before: State, after: State, edit tx: Tx) {
  kept_removals_told = tx.keeps_rule(
    "no outsider takes a child off a team without a removal note, or takes one away",
    after.children.all_changes(before.children, (_, was, now) => {
      earlier = was else return true
      if before.adults.get(tx.user_id) == earlier.household_id { return true }
      child = now else return false
      earlier.team_ids.all(id => child.team_ids.has(id) or child.removed_from.has(id))
        and earlier.removed_from.all(id => child.removed_from.has(id))
    }),
  )
  proved require kept_removals_told

  kept_true_removals = tx.keeps_rule(
    "a removal note is only added as its coach takes the child off, and goes if they're back on",
    after.children.all_changes(before.children, (_, was, now) => {
      child = now else return true
      child.removed_from.all(id => {
        earlier = was else return false
        was_on = earlier.team_ids.has(id)
        if child.team_ids.has(id) { return was_on and earlier.removed_from.has(id) }
        earlier.removed_from.has(id) or (was_on and before.is_coach(tx.user_id, id))
      })
    }),
  )
  proved require kept_true_removals
}

fn used_invitation(before: State, after: State, household_id: Str, now: Moment) -> Bool {
  invitation = before.households.get(household_id)?.invitation else return false
  now < invitation.expires and after.households.get(household_id)?.invitation is none
}
