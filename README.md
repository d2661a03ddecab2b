# Family Nights at the Box

This web app schedules practices for a Haudenosaunee box lacrosse league. The box is the enclosed floor where the game is played. Many families have children on several teams, so the app shows a coach how each open hour would change their driving and waiting.

- **A scheduler** sets up the teams, with their coaches and weekly allowances, and posts hours at the box. They can close the box for up to 14 days, which takes down its hours and cancels their practices in one go.
- **Parents** list their children's teams, and see their week as trips to the arena, with a note of any practice that has moved or been called off, and of any child whom a coach has taken off a team. Several adults can share a household.
- **Coaches** see how many trips each open hour would save or add, and how long each family would wait. They reserve, move and release their own team's hours, one at a time or every week for up to 52 weeks.

NOTES.md has the rules.

## Starting it
It's written in Stet, and needs Node 22.15 or later.

    ADMIN_EMAIL=you@example.com ADMIN_PASSWORD=a-long-password stet run --watch

Open http://127.0.0.1:8081 and sign in with that address and password. You're the admin, who is a scheduler and also gives out roles. The server starts with no settings too, but nobody can schedule until there's an admin.

### An example
Start from an empty server, and play all three parts yourself.

1. **Add two teams.** Under Teams, press "Add a team" and name it Hawks. Type Admin in "Coached by", pick yourself, and save. Add the Otters in the same way.
2. **Post some hours.** Under Floor, press "Next week" and then "Post hours". Tick Tue and Thu, and press "Post". It says "Posted 8 hours.", which start at 5, 6, 7 and 8 pm.
3. **List a family.** Under Household, start one called Hill. Press "Add a child" for Ava, on the Hawks, and again for Ben, on the Otters.
4. **Reserve for the Otters.** Under Coach, press "Next week" and then Otters. Pick Tuesday at 5 pm, and press "Reserve this hour".
5. **Compare hours for the Hawks.** Press Hawks. The Hills are now coming on Tuesday anyway, so the open hours have these figures.

   | Hour | Trips | Waiting |
   |-|-|-|
   | Tuesday at 6 pm, marked "Best fit" | Saves 1 trip | No waiting |
   | Tuesday at 7 pm | Saves 1 trip | Wait up to 1 h |
   | Tuesday at 8 pm | Saves 1 trip | Wait up to 2 h |
   | Thursday at 5 pm | Adds 1 trip | No waiting |

6. **See the parent's trip.** Reserve Tuesday at 7 pm. Under "Our week", press "Next week". The Hills have one trip, on Tuesday from 5 pm to 8 pm. It has Ben's practice at 5 pm, a wait of 1 h, and Ava's practice at 7 pm.

### Adding people
In a real league, a scheduler invites the coaches from People, in the account menu, and an admin makes more schedulers there. Parents make their own accounts, with a code that's mailed to them. `stet run` prints each mail instead of sending it.

Choose schedulers with care. One can make anyone a team's coach, including themselves, and a coach sees that team's children. Any admin can demote or disable the others. People asks before it raises anyone's role.

## Who can join
Anyone with an email address can make an account, so a stranger can. They then see the teams, their coaches' names and the floor schedule, which says when each children's team is at the box. They see no child's name and no other household. Nobody approves a child, so a stranger can list a made-up one on any team, and list it again after the coach takes it off. That sways the coach's figures. It also lets the stranger read why that team's practices were canceled, even earlier ones, so keep private matters out of a reason. Someone who isn't signed in sees none of this.

To go by invitation only, set `anyone_may_join` to false in share/joining.stet, and release again. A scheduler then invites each parent and coach from People, and an adult needs that account before a household's link is of use. Accounts that were made earlier stay, so disable any that you don't know.

## Known limits
- On a slow connection, an hour that's opened just after "Next week" can wrongly read "no longer on offer".
- A closure leaves a practice that's under way, and its families get no note.
- In a closure, "Midnight" is the end of its day, even as the first time.
- Posting hours reopens a closed day, with no warning.
- Parents aren't told that a team has stopped playing.
- Nobody can change their name once they've joined.
- Changes to the schedule show only in the app, which sends no mail about them.
- "Best fit" puts fewer trips first, however long the wait.

## What's proved
`stet prove --thorough` proves what follows. The proofs say nothing of a call that panics, and they take Stet's word for how its store works and for who is signed in.

Many of the rules share three gaps, which are only tested:
- **The clock.** Working out what day it is at the arena, and whether an hour has started.
- **The page.** That it sends what was chosen, works out its figures from the right hours and families, and shows the answers.
- **Showing a practice's note.** A note says that a practice was released, moved or canceled. Saving it is proved. Which families see it, in which week, and what they read are not.

### What no change can break
These are in src/rules.stet and src/state.stet, and the server checks them at every change too.

The floor:
- Only a scheduler changes a team, or posts or takes down an hour.
- Only a team's own coach reserves or releases an hour for it.
- An hour goes to a team only if it's posted and open, and no two posted hours overlap.
- No reservation takes a team past its allowance, counting all the hours that it has from Monday to Sunday.
- A team stops playing only if it has no practice ahead, and gets no hour while it's stopped.
- An hour that has started never changes.
- A team that loses an hour gets a note, which stays until it has that hour again, and then goes. No note is added for a practice that's on, and only the team's coach or a scheduler changes one. That a note follows a practice which moves again is only tested.

Households:
- Only a household's adults change it or its children. The exceptions are that a coach can take a child off their own team, and that a scheduler or the server itself can end an invitation.
- No outsider takes a child off a team without a note for the household, or takes that note away. The note is only added as the team's coach takes the child off, and goes when the child is on that team again.
- Nobody else can remove whoever started a household, unless they have once left it. A household that was saved before founders were recorded has no such protection.
- Getting into someone's household uses up an invitation that hasn't expired. An invitation lasts at most a week, and ends when an adult leaves or is removed.

### What's sure to work
The rules above would all hold if every request were refused. So these four requests are also proved to work, and to change no other hour (src/reservations.stet and src/posting.stet).
- If a team is playing and has allowance left, its coach gets any open hour that hasn't started.
- A coach can release any of their team's hours that hasn't started.
- A playing team's coach can move a practice to any open hour in its week, if neither hour has started.
- A scheduler can take down any hour that hasn't started, if it's still as they saw it, and not otherwise.

Weekly changes and closures are proved to work too, as below. That any other change works is only tested.

### A weekly change
This is in src/weekly.stet and share/deeds.stet.
- **All or nothing.** It does every week that's ticked, and changes no other hour. If it's refused, nothing changes.
- **Notes.** Each hour that's given up gets a note, and the team's own note goes from each hour that it takes. A note that pointed to a moved practice may change too, and no other does.
- **Nothing new.** It's done only for a playing team's own coach, and only if they could have done each week alone. Each week has the same weekday and time as the first, and is within the number of weeks chosen.
- **It works** for any one or more of those weeks, so long as each can still be done.
- **The list** goes to just those coaches. It has all 52 weeks, and skips exactly those that couldn't be done alone.

Only tested: the reason that a skipped week gets, the number of weeks that the list starts at, and that each week's figures match its own page.

### Closing the box
This is in src/closing.stet.
- **Just the closure.** It takes down every posted hour that falls in the closure, even in part, and hasn't started. No other hour changes.
- **Just what was shown.** It cancels exactly the practices that the scheduler confirmed. Each gets a note with the reason, and no other note changes. If it's refused, nothing changes.
- **It works** for a scheduler exactly if the closure ends after it begins, covers no more than 14 dates, and still has the practices that they confirmed. Open hours make no difference.
- **The list** has just those practices, in order. Afterward, the scheduler is given the true numbers of hours and practices that went.

Only tested: the number of hours and the teams' names that are shown beforehand, and that only a scheduler gets the list.

### Only what was chosen
- **Saving a team** adds just the coaches that it's asked to add, and removes just those that it's asked to remove. Nobody else comes to coach any team by it (`teams.update`). Saving a child does the same with their teams (`children.update`). Only tested: that the form asks for what the person chose, and clashes over nothing but the other settings.
- **Giving a role.** The page sends `people.set_role` only after a yes to a question (site/src/app.stet). Only tested: what the question says, and that `people.lower_role`, which doesn't ask, never raises a role.

That a coach's choice to move a practice ends with that practice is only tested. So is which hour and team the Floor sends as the ones that a scheduler saw.

### Households and privacy
- **Accepting an invitation** works only with its code (`adults.accept`).
- **Disabling an adult** ends their household's invitation, and changes nothing else about any household or child. Enabling them doesn't bring it back, and there's no other way to disable an account (`people.set_disabled`). Only tested: that they're locked out, that the scheduler learns nothing by it, and ending the links that an earlier release left open.
- **A child taken off a team** gets a note even if the coach is their own parent. Every week that a parent opens has all of their household's notes of this kind, and no other's (`family_week.mine`). Only tested: the names in a note, that there's just one for each child and team, that it outlasts the household's other edits, and dismissing it.
- **A child's name** is read in one place, and only for their household or the coaches of their playing teams (`access.child_name`). A team's families and their practice hours go to just its own coaches, while it's playing (`coaching.plan`). That no other reply gives any of this away is only tested.

### Trips and the coach's figures
- **Finding practices** (`floor.practices_of`). A family's practices are just those hours on the week's schedule that its children's teams have. A parent's trips and their coaches' figures both start from these, and a coach is sent each of the team's families once. Only tested: that the schedule has all of the week's posted hours and no others, and the practices, teams and children that are listed under each of a parent's trips.
- **Trips** (`trips_for`). Each practice is in exactly one trip, and a day's practices from 4 pm on are all in the same one. After an earlier practice, a family stays for the next if the gap is two hours or less. A trip's waiting is just the gaps between its practices.
- **One family's figures** (`effect_on`). A new practice saves one trip if the family is at the box then anyway, and otherwise adds one. A move saves or adds as many trips as the family's week loses or gains. The waiting is that of the trip with the new hour, plus that of any other trip in which a move leaves a gap. That this covers all of a family's new waiting is only tested.
- **A team's figures** (`impact_on`). The totals add up its families' figures, and the wait is the longest of theirs.
- **"Best fit"** (`rate`) marks just the hours with the fewest trips, and then the least waiting in all. It leaves out a team's second hour in a day, and any hour that does no good. It counts the trips that families would really make, so it can prefer an hour whose "Saves" figure is no higher.

## What's only checked as it runs
- Only a scheduler can set someone else's name.
- An outsider ends a household's invitation only if one of its adults is disabled.
- The practices that trips are made from are in order and don't overlap, and the hour that a coach is weighing isn't already one of them.

## What's only tested
`stet test --thorough --scripts` covers the rest, including all that the page shows.
- The coach's figures and "Best fit" are compared with answers worked out by hand, and with a plain model in which each family lives through its days a quarter hour at a time.
- src/promises.tests has coaches take and move generated hours, and compares what they were told with what each parent's week then shows.
- src/changes.tests follows practices through generated moves, releases and cancellations, and checks that each note leads to the right hour.
- src/weekly_model.tests compares generated weekly changes with a plain model of the floor, and with doing one hour alone. src/weekly_page.tests compares the list with each week's own tile, and changes the schedule as the coach confirms.
- src/closing_model.tests compares generated closures with a plain model, and with taking down each hour alone. src/closing_page.tests changes the schedule as the scheduler confirms, and cancels 252 practices on a phone.
- src/teams_page.tests and src/children.tests have two people make every pair of changes to one coach or one team. src/move_choice.tests ends a practice in every way, while its coach's page is watching, hidden, offline or in another week. src/take_down.tests has an hour change hands before and after its dialog opens.
- src/long_trips.tests measures trips of 1 to 18 practices with the longest names, from 360 px up and with the print styles.
- Scenes open the real page as each kind of person. They also race coaches for an hour, lose replies, crash the server and let hours go by.
- src/access.tests and src/coaching.tests look for a child's name or teams, a household's name or invitation, or an email address reaching someone who shouldn't see it, in any reply or refusal. If they report a write that they can't make up, add it to src/every_write.tests. They can't make up every weekly list and change either, so that file sends one of each kind, and src/weekly.tests has outsiders try them all.
- src/routes.tests sends every route a request that's too large, and sends the forms with their longest text.
- src/state.tests breaks each rule about saved data on purpose, to see that it's refused.

## Finding your way
- share/ is what the server and the page both use. Start with trips.stet and impact.stet.
- src/ is the server. state.stet has what it saves, rules.stet how that may change, and access.stet who may see and do what.
- site/ is the page, which starts in site/src/app.stet.
- proofs/ has the proofs that took a long search. `stet prove` keeps it up to date.

The page uses Stet's look, data_table, dialog, toasts, tabs, menus, tooltips, avatar and icons, and combobox's MultiSelect for coaches. A child's teams are checkboxes and not a MultiSelect, since a league has few enough to show them all. The list of weeks is a data_table with ticks of its own, since a skipped week mustn't have one. A closure's practices are a data_table too. The week's grid isn't a data_table, since each day has its own hours and there are no rows to sort. People is the starter's list, with a search box.

## Putting it online
Stet's pages are experimental.

**Back up before you upgrade.** An earlier release may refuse data that a newer one has saved, so going back can take that backup.

For a hosting service, run `stet release --verify --target x86_64-linux-gnu` and then `stet deploy docker`, which adds a Dockerfile and out/backup. Ship everything in out/, and give it these settings. `stet doc DEPLOY BACKUPS` has the rest.
- HOST=0.0.0.0 serves other machines, and PORT is 8080 by default. HOSTS lists the names that people call it by, separated by commas, such as notes.example.com or a router's nas.lan or nas.fritz.box. The server refuses any other, apart from an address or a local name such as localhost.
- STET_BEHIND_PROXY=https says that a proxy in front of it handles TLS. With no proxy, as on a local network, set it to `none`. Passwords and cookies then travel unencrypted.
- DATA is the folder that it saves in, which has to be on a disk that lasts. After the first start, set DATA_THERE=1, so that it won't start empty if that disk is missing. Back it up with `out/backup --from FOLDER --to NEW_FOLDER`, and never with cp.
- ADMIN_EMAIL and ADMIN_PASSWORD add an admin. Use an address that's yours, since its mail can reset the password. If no admin can sign in, a new address adds another.
- SMTP is the mail relay's HOST:PORT, and SMTP_LOGIN is user:password@HOST if it needs a login. MAIL_FROM is the sender's address, and SITE_URL is where a mail's links lead.
