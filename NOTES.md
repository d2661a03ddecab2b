# Notes

## Open questions
None.

## Rules that always hold
Who may do what:
- Anyone can make an account. Everyone who is signed in sees the teams, their coaches' names and the floor schedule. A visitor sees none of that.
- Only a scheduler posts hours, takes them down, and sets up teams with their coaches and allowances. An admin is a scheduler who also gives out roles.
- Saving a team never gives it a coach whom that scheduler didn't add and who doesn't coach it already.
- Coaches reserve and release hours only for their own team. A scheduler can't do either for them, but can take an hour off the schedule, which cancels its practice.
- Only a household's adults change it. The exceptions are that a coach can take a child off their own team, and that disabling an adult ends its link.
- Nobody else can put someone out of a household that they started and have never left.
- Nobody gets into a household without an invitation from one of its adults. A link works once, for a week, and ends when an adult leaves or is removed.
- A link that existed when one of a household's adults was disabled never lets anyone in, whoever made it, and even once they're enabled. The scheduler learns nothing of the household.
- No coach takes a child off a team without a note for their household, even a coach who belongs to it. Nobody outside the household sees or dismisses that note.
- A child's name is seen only by their household and by the coaches of their teams.
- A coach sees the name of each household on their team, and the hours when its children practice. Nobody else outside it does.
- While a team isn't playing, its coaches see none of that, and can't take a child off it.

The floor:
- No hour goes to two teams, and no two posted hours overlap.
- Only a posted hour can be reserved.
- No team reserves more than its allowance in a week.
- A team that has stopped playing has no practice ahead. It can't stop while it has one, and can't take one afterward.
- Taking down an hour never cancels a practice that the scheduler wasn't shown.
- Once an hour has started, nobody can reserve it, release it or take it down.
- With allowance left, a coach's page turns to moving only when they choose that.
- When a practice is released, moved or canceled, its families see a note in their week. It stays unless the team takes that hour again, and follows a practice that moves again.

Every week:
- A weekly change does every week that the coach ticked and touches no other, or it does nothing at all.
- It never does anything that the coach couldn't have done one hour at a time.
- Each week's figures in its list are the ones that the week's own page gives.
- Only a team's own coaches, while it's playing, see that list or make a weekly change.

Closing the box:
- It changes no hour outside the closure.
- It cancels just the practices that the scheduler was shown, each with its note, or it does nothing at all.
- Only a scheduler sees that list or closes the box.

Trips:
- A family's practices on one evening count as one trip.
- Only the gaps between those practices count as waiting. Watching a brother's or a sister's practice doesn't.

## Other rules
- There's one floor, and its clock is on Eastern time.
- A week runs from Monday to Sunday.
- An hour is 60 minutes long, and starts on a quarter hour from 6 am to 11 pm.
- Hours are posted up to a year's worth at a time. Any that have started or would overlap others are left out, and the scheduler is told how many.
- An allowance is the team's. Its coaches share it, and someone who coaches two teams has one for each.
- An allowance is from 0 to 20 hours. A practice that's over still counts toward it, and one that was canceled doesn't.
- A button that raises someone's role asks first, with their name, their email address, the role and what it allows. One that lowers a role doesn't ask, and is refused if someone else has lowered it further meanwhile. Inviting someone with a role doesn't ask.
- A scheduler may make themselves a team's coach, and then sees its children and acts for it like any other.
- Saving a team adds just the coaches that the scheduler added, and removes just those that they removed. Someone else's changes to its coaches stand, with nothing asked, and the open dialog follows them. A change that both made is done once, and one that was undone before saving isn't made. Only the team's other settings can clash.
- A parent may list a child on any team, with nobody's approval, even after its coach has taken them off.
- Saving a child changes their teams in the same way as saving a team changes its coaches, so only the child's name can clash.
- "Our week" shows a note for each child and team that a coach has taken them off, in every week, with their names as they are now. It goes, for the whole household, when an adult dismisses it, the child is on that team again, or the child is removed. Unticking a team makes no note.
- After a team's name that ends in s or S, that note has just an apostrophe, as in "Hawks' coach".
- A length of time, such as "1 h 30 min", is never split across lines.
- A trip's practices and waits all stay inside its card, at any width from 360 px and in print. They're stacked on a phone. Elsewhere they're drawn to scale as far as their words allow, and go on to another row if they don't fit.
- Two children on the same team make one practice.
- A team keeps the hours that it holds when its allowance is lowered.
- A practice can be moved within its week, even by a team that's over a lowered allowance.
- A coach's choice to move a practice ends for good once anyone moves, releases or cancels it, even if the team takes that hour again before their page hears of it. The page is then on "Add a practice", or offers only moves if the allowance is used. A dialog that's open for that one move stops offering it.
- Reserving, moving and releasing each offer "Every week", which is off at first. It means the same weekday and time on the arena's clock, from the week shown onward. "Repeat", on a practice that hasn't started, is a weekly reservation of its hour.
- A weekly change covers 2 to 52 weeks, counting the one shown. That starts at enough to reach the last of the 52 in which the hour (for a move, the new one) is posted, and 2 at least.
- A week that can't be done is skipped, with the first reason that applies: "No practice then", "Not posted", "Already started", "Already yours", "Taken by" a team, or "Allowance used". The rest start ticked, and a tick that's cleared stays clear until the dialog is closed.
- A move's week is listed by its new date, with the old one under it.
- The list keeps up with the schedule while it's open. If that changes which weeks are ticked, or a ticked week can no longer be done when the confirmation arrives, nothing changes, and the coach is told and confirms again. A change in the figures alone doesn't stop it.
- A weekly change leaves ordinary practices and ordinary notes. Nothing is reserved later by itself.
- "Take down" goes by the hour as it's shown at the press, however long the Floor has been open. If the hour or its team changes while the dialog is open, even to change back, the next confirmation changes nothing, and the scheduler is told and confirms again.
- A closure runs from a first day and time to a later one, on quarter hours from 6 am to midnight, which is the end of its day. It covers up to 14 dates, counting its first and last days whatever their times. It starts as the whole of the week's Monday, or of today if that's later.
- A closure takes down each posted hour that shares a minute with it, just as "Take down" would, with one reason of up to 200 characters. So an hour that has started stays, and is neither listed nor counted.
- A closure's list keeps up with the schedule while it's open. If its practices change, even because one has started, the next confirmation changes nothing, and the scheduler is told and confirms again. A change in the open hours, or in a team's name or color, doesn't stop it.
- Only its button confirms a closure, and Enter in a field doesn't.
- A closure isn't saved, so hours can be posted there afterward.
- A team that has stopped playing isn't offered to parents. No team is ever deleted.
- An evening begins at 4 pm. A practice that starts earlier shares a trip with the family's next one that day if the gap is two hours or less. So practices at 3:45 and 7 pm are two trips, while 4 and 11 pm are one.
- A new practice saves one trip for each family that's at the box then anyway, and adds one for each that isn't. It saves only one even if it joins two of a family's trips, though "Best fit" goes by the trips that families would really make.
- A move's figures compare the week after it with the week as it stands, so it can save or add two trips for one family.
- A family's own "Trips saved" is its practices less its trips.
- An open hour's wait is the longest that any one family would wait on the trip that has that hour in it. If a move leaves a gap in another of a family's trips, their waiting on that one counts too.
- "Best fit" marks the hours with the fewest trips and then the least waiting, if they do some good. A new practice does if it saves a trip, and a move if it beats staying put. A team's second hour in a day is never marked. The earliest three are also named above the grid.
- An adult belongs to one household. A child who lives in two is listed by each, and each counts as a family.
- Any adult can remove another, except whoever started the household. That protection ends for good when they leave, even if they come back, and passes to nobody. A household that was saved before founders were recorded has none.
- A disabled adult stays in their household, as its founder too, and its children stay on their teams. The other adults may make a new link.
- A link from a release in which disabling didn't end it is ended when the server starts, if one of its household's adults is disabled then. That release kept no record of an adult who was disabled and enabled again, so such a link lasts out its week.
- When the last adult leaves, the household and its children are deleted.
- A household lists up to 20 children.
- A request whose body is over 64 KiB is refused as too large. That fits every form with its longest text, and a closure with the most practices that it can have. Three lists have no limit of their own, and with the longest names they fit about 200 teams for a child, 1,800 coaches added to a team or removed in one save, and 90 adults in a household that someone is leaving.
