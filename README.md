# Family Nights at the Box

This web app schedules practices for a Haudenosaunee box lacrosse league. The box is the enclosed floor where the game is played. Many families have children on several teams, so the app shows a coach how each open hour would change their driving and waiting.

- **A scheduler** sets up the teams, with their coaches and weekly allowances, and posts hours at the box. They can close the box for up to 14 days, which takes down its hours and cancels their practices in one go.
- **Parents** list their children's teams, and see their week as trips to the arena, with a note of any practice that has moved or been called off, and of any child whom a coach has taken off a team. Several adults can share a household.
- **Coaches** see how many trips each open hour would save or add, and how long each family would wait. They reserve, move and release their own team's hours, one at a time or every week for up to 52 weeks.

NOTES.md has the rules in full.

## Starting it
It's written in Stet, and needs Node 22.15 or later.

    ADMIN_EMAIL=you@example.com ADMIN_PASSWORD=a-long-password stet run --watch

Open http://127.0.0.1:8081 and sign in with that address and password. You're the admin, who is a scheduler and also gives out roles. The server starts with no settings too, but nobody can schedule until there's an admin.

### An example
Start from an empty server, and play all three parts yourself.

1. **Add two teams.** Under Teams, press "Add a team" and name it Hawks. Type Admin in "Coached by", pick yourself, and save. Add the Otters in the same way.
2. **Post some hours.** Under Floor, press "Next week" and then "Post hours". Tick Tue and Thu, and press "Post". It says "Posted 8 hours.", which start at 5, 6, 7 and 8 pm.
3. **List a family.** Under Household, start one called Hill. Press "Add a child" for Ava, on the Hawks, and again for Ben, on the Otters.
4. **Reserve for the Otters.** Under Coach, press "Next week" and then Otters. Pick Tuesday at 5 pm, and press "Reserve this hour".
5. **Compare hours for the Hawks.** Press Hawks. The Hills are now coming on Tuesday anyway, so the open hours have these figures.

   | Hour | Trips | Waiting |
   |-|-|-|
   | Tuesday at 6 pm, marked "Best fit" | Saves 1 trip | No waiting |
   | Tuesday at 7 pm | Saves 1 trip | Wait up to 1 h |
   | Tuesday at 8 pm | Saves 1 trip | Wait up to 2 h |
   | Thursday at 5 pm | Adds 1 trip | No waiting |

6. **See the parent's trip.** Reserve Tuesday at 7 pm. Under "Our week", press "Next week". The Hills have one trip, on Tuesday from 5 pm to 8 pm. It has Ben's practice at 5 pm, a wait of 1 h, and Ava's practice at 7 pm.

### Adding people
In a real league, a scheduler invites the coaches from People, in the account menu, and an admin makes more schedulers there. Parents make their own accounts, with a code that's mailed to them. `stet run` prints each mail instead of sending it.

Choose schedulers with care. One can make anyone a team's coach, including themselves, and a coach sees that team's children. Any admin can demote or disable the others. People asks before it raises anyone's role.

## Who can join
Anyone with an email address can make an account, so a stranger can. They then see the teams, their coaches' names and the floor schedule, which says when each children's team is at the box. They see no child's name and no other household. Nobody approves a child, so a stranger can list a made-up one on any team, and list it again after the coach takes it off. That sways the coach's figures. It also lets the stranger read why that team's practices were canceled, even earlier ones, so keep private matters out of a reason. Someone who isn't signed in sees none of this.

To go by invitation only, set `anyone_may_join` to false in share/joining.stet, and release again. A scheduler then invites each parent and coach from People, and an adult needs that account before a household's link is of use. Accounts that were made earlier stay, so disable any that you don't know.

## Known limits
- On a slow connection, an hour that's opened just after "Next week" can wrongly read "no longer on offer".
- A closure leaves a practice that's under way, and its families get no note.
- In a closure, "Midnight" is the end of its day, even as the first time.
- Posting hours reopens a closed day, with no warning.
- Parents aren't told that a team has stopped playing.
- Nobody can change their name once they've joined.
- Changes to the schedule show only in the app, which sends no mail about them.
- "Best fit" puts fewer trips first, however long the wait.

## What's proved
`stet prove --thorough` proves these rules for every input. It takes Stet's word for how its store works and for who is signed in, and says nothing of a call that panics.

- **No hour goes to two teams,** and no two posted hours overlap. An hour that has started never changes.
- **Only a team's own coach reserves, moves or releases its hours,** and no reservation takes it past its allowance. While a team is playing and has allowance left, its coach gets any open hour that hasn't started.
- **Only a scheduler** sets up teams, and posts or takes down hours.
- **A family's practices on one evening are one trip,** and only the gaps between them count as waiting. A coach's figures and "Best fit" follow the rules in NOTES.md, for the hours and families that they're given.
- **A child's name is read only for their household and the coaches of their playing teams.** A team's plan, which lists its families, goes only to its own coaches while it's playing.
- **When a team loses an hour, a note is saved,** and it stays until the team has that hour again.
- **A weekly change does every ticked week or nothing,** and changes no other hour. A closure cancels exactly the practices that were confirmed, or does nothing.
- **Only a household's adults change it,** and joining one takes an invitation that hasn't expired. The exceptions are that a coach can take a child off their own team, which saves a note, and that a scheduler or the server can end an invitation.

src/rules.stet and the `claim` lines in the code have these rules exactly, and some smaller ones. The server also checks a few rules as it runs, with no proof, such as that an outsider ends an invitation only if one of the household's adults is disabled.

## What's only tested
`stet test --thorough --scripts` covers the rest. These parts matter most, and aren't proved:
- **The page.** Tests open it as each kind of person, to see that it sends what was chosen, and shows the right figures for the right hours and families.
- **The clock.** It works out the day at the arena, and whether an hour has started.
- **A week's schedule.** Trips and figures start from it, so it has to have all of the week's hours.
- **Showing a practice's note.** The right families have to read it in the right week, and it has to follow a practice that moves again.
- **Leaks.** Tests look for a child's name, a household's details or an email address in any reply to someone who shouldn't see it.

The figures, weekly changes and closures are also compared with slow, plain models. Other tests race coaches for an hour, lose replies and crash the server.

## Finding your way
- share/ is what the server and the page both use. Start with trips.stet and impact.stet.
- src/ is the server. state.stet has what it saves, rules.stet how that may change, and access.stet who may see and do what.
- site/ is the page, which starts in site/src/app.stet.
- The tests are in .tests files beside the code. Those in src/ share leagues.tests and helpers.tests. If a leak test reports a write that it can't make up, add that to src/every_write.tests.
- proofs/ has the proofs that took a long search. `stet prove` keeps it up to date.

The page uses Stet's look, data_table, dialog, toasts, tabs, menus, tooltips, avatar and icons, and combobox's MultiSelect for coaches. A child's teams are checkboxes and not a MultiSelect, since a league has few enough to show them all. The list of weeks is a data_table with ticks of its own, since a skipped week mustn't have one. A closure's practices are a data_table too. The week's grid isn't a data_table, since each day has its own hours and there are no rows to sort. People is the starter's list, with a search box.

## Putting it online
Stet's pages are experimental.

**Back up before you upgrade.** An earlier release may refuse data that a newer one has saved, so going back can take that backup.

For a hosting service, run `stet release --verify --target x86_64-linux-gnu` and then `stet deploy docker`, which adds a Dockerfile and out/backup. Ship everything in out/, and give it these settings. `stet doc DEPLOY BACKUPS` has the rest.
- HOST=0.0.0.0 serves other machines, and PORT is 8080 by default. HOSTS lists the names that people call it by, separated by commas, such as notes.example.com or a router's nas.lan or nas.fritz.box. The server refuses any other, apart from an address or a local name such as localhost.
- STET_BEHIND_PROXY=https says that a proxy in front of it handles TLS. With no proxy, as on a local network, set it to `none`. Passwords and cookies then travel unencrypted.
- DATA is the folder that it saves in, which has to be on a disk that lasts. After the first start, set DATA_THERE=1, so that it won't start empty if that disk is missing. Back it up with `out/backup --from FOLDER --to NEW_FOLDER`, and never with cp.
- ADMIN_EMAIL and ADMIN_PASSWORD add an admin. Use an address that's yours, since its mail can reset the password. If no admin can sign in, a new address adds another.
- SMTP is the mail relay's HOST:PORT, and SMTP_LOGIN is user:password@HOST if it needs a login. MAIL_FROM is the sender's address, and SITE_URL is where a mail's links lead.
