# Notes

## Rules that always hold
Who may do what:
- Everyone who is signed in sees the teams, their coaches' names and the floor schedule. A visitor sees none of that.
- Only a scheduler sets up teams, posts hours, takes them down, or previews or confirms a closure. An admin is a scheduler who also gives out roles.
- Saving a team never gives it a coach whom that scheduler didn't add and who doesn't coach it already.
- Only a team's own coaches reserve, move and release its hours. A scheduler can't do that for them, but can take an hour down, which cancels its practice.
- A child's name is seen only by their household and their teams' coaches. Outside a household, only those coaches see its name and the hours when its children practice.
- While a team isn't playing, its coaches see none of that. Nor can they take a child off it, or list or make a weekly change.

Households:
- Only a household's adults change it. The exceptions are that a coach can take a child off their own team, and that disabling an adult ends its link.
- Nobody gets into a household without a link from one of its adults. A link works once, for a week. It ends for good when any of those adults leaves, is removed or is disabled, and a scheduler who disables one learns nothing of the household.
- Nobody else can put someone out of a household that they started and have never left.
- A coach who takes a child off a team leaves a **removal note** for the household, even if it's their own. Nobody outside the household sees or dismisses it.

The floor:
- Only a posted hour can be reserved. No hour goes to two teams, and no two posted hours overlap.
- No team reserves more than its allowance in a week.
- A team that has stopped playing has no practice ahead. It can't stop while it has one, and can't take one afterward.
- Once an hour has started, nobody can reserve it, release it or take it down.
- A practice that's released, moved or canceled leaves a **practice note** in its families' week, whether it went alone, in a weekly change or in a closure. The note stays unless the team takes that hour again, and follows a practice that moves again.
- A confirmation does just what the person was shown, or nothing at all. "Take down" and a closure cancel no practice that the scheduler didn't see, and a closure changes no hour outside it. A weekly change does every ticked week, and touches no other.
- A weekly change never does what the coach couldn't have done one hour at a time, and each week's figures in its list are those of the week's own page.
- With allowance left, a coach's page turns to moving only when they choose that.

Trips:
- A family's practices on one evening count as one trip.
- Only the gaps between those practices count as waiting. Watching a brother's or a sister's practice doesn't.

## Other rules
Hours and teams:
- There's one floor, and its clock is on Eastern time. A week runs from Monday to Sunday.
- An hour is 60 minutes long, and starts on a quarter hour from 6 am to 11 pm.
- Hours are posted up to a year's worth at a time. Any that have started or would overlap others are left out, and the scheduler is told how many.
- An allowance is from 0 to 20 hours, and belongs to the team, however many coaches it has. A practice that's over still counts toward it, and one that was canceled doesn't.
- A practice can be moved only within its week. A team whose allowance is lowered keeps its hours, and can still move them.
- A coach's choice to move a practice ends for good once anyone moves, releases or cancels it, even if the team takes that hour again before their page hears of it. The page is then on "Add a practice", or offers only moves if the allowance is used. A dialog that's open for that one move stops offering it.
- A team that has stopped playing isn't offered to parents. No team is ever deleted.

Every week:
- Reserving, moving and releasing each offer "Every week", which is off at first. It means the same weekday and time on the arena's clock, from the week shown onward. "Repeat", on a practice that hasn't started, is a weekly reservation of its hour.
- A weekly change covers 2 to 52 weeks, counting the one shown. That starts at enough to reach the last of the 52 in which the hour (for a move, the new one) is posted, and 2 at least. A move's week is listed by its new date, with the old one under it.
- A week that can't be done is skipped, and isn't done later, with the first reason that applies: "No practice then", "Not posted", "Already started", "Already yours", "Taken by" a team, or "Allowance used". The rest start ticked, and a tick that's cleared stays clear until the dialog is closed.

Closing the box:
- A closure runs from a first day and time to a later one, on quarter hours from 6 am to midnight. It covers up to 14 dates, counting its first and last whatever their times. It starts as the whole of the week's Monday, or of today if that's later.
- It takes down each posted hour that shares a minute with it, just as "Take down" would, with one reason of up to 200 characters. An hour that has started is neither listed nor counted.

When something has changed meanwhile:
- The dialogs for a weekly change, a closure and "Take down" keep up with the schedule. If what they would do changes while they're open, the next confirmation does nothing, and the person is told and confirms again. These changes count:
  - For a weekly change, which weeks are ticked, or a ticked week that can no longer be done. The figures don't count.
  - For a closure, its practices, even one that has only started. Open hours don't count, nor does a team's name or color.
  - For "Take down", the hour or its team, even if it changes back. A change from before the dialog opened doesn't count.
- Only its button confirms a list, and Enter in a field doesn't.
- "Remove" on a child, and "Leave", may be stopped once by a change from before the press, even one that the page already shows. The person is told, and a second try works.
- Saving a team adds and removes just the coaches that the scheduler chose, and saving a child does the same with their teams. Someone else's changes to that list stand, with nothing asked, and the open dialog follows them. A change that both made is done once, and one that was undone before saving isn't made. Only the team's other settings, or the child's name, can clash.
- The question before raising someone's role has their name, their email address, the role and what it allows. Lowering a role or inviting someone asks nothing, and lowering is refused if someone else has lowered it further meanwhile.

Trips and figures:
- Two children on the same team make one practice.
- An evening begins at 4 pm. A practice that starts earlier shares a trip with the family's next one that day if the gap is two hours or less. So practices at 3:45 and 7 pm are two trips, while 4 and 11 pm are one.
- A new practice saves one trip for each family that's at the box then anyway, and adds one for each that isn't. It saves only one even if it joins two of a family's trips, though "Best fit" goes by the trips that families would really make.
- A move's figures compare the week after it with the week as it stands, so it can save or add two trips for one family.
- A family's own "Trips saved" is its practices less its trips.
- An open hour's wait is the longest that any one family would wait on the trip that has that hour in it. If a move leaves a gap in another of a family's trips, their waiting on that one counts too.
- "Best fit" marks the hours with the fewest trips and then the least waiting, if they do some good. A new practice does if it saves a trip, and a move if it beats staying put. A team's second hour in a day is never marked. The earliest three are also named above the grid.
- A length of time, such as "1 h 30 min", is never split across lines.
- A trip's practices and waits all stay inside its card, at any width from 360 px and in print. They're stacked on a phone. Elsewhere they're drawn to scale as far as their words allow, and go on to another row if they don't fit.

Households:
- An adult belongs to one household, which lists up to 20 children. A child who lives in two is listed by each, and each counts as a family.
- Any adult can remove another, except whoever started the household. That protection ends for good when they leave, and passes to nobody. A household that was saved before founders were recorded has none.
- When the last adult leaves, the household and its children are deleted. Disabling an adult doesn't count as leaving, even for a founder.
- A link from a release in which disabling didn't end it is ended when the server starts, if one of its household's adults is disabled then. That release kept no record of an adult who was disabled and enabled again, so such a link lasts out its week.
- "Our week" shows one removal note for each child and team, in every week, with their names as they are now. It goes, for the whole household, when an adult dismisses it, the child is on that team again, or the child is removed. After a team's name that ends in s or S, it has just an apostrophe, as in "Hawks' coach".

Size:
- A request whose body is over 64 KiB is refused as too large. That fits every form with its longest text, and a closure with the most practices that it can have. Three lists have no limit of their own, and with the longest names they fit about 200 teams for a child, 1,800 coaches added to a team or removed in one save, and 90 adults in a household that someone is leaving.
