# Family Nights at the Box

A practice scheduler for a Haudenosaunee box lacrosse league, which shows how each floor time affects families with children on several teams.

- **A scheduler** sets up the teams, with their coaches and weekly allowances, and posts hours at the box. They can close the box for up to 14 days, which takes down its hours and cancels their practices in one go.
- **Parents** list their children's teams, and see their week as trips to the arena, with a note of any practice that has moved or been called off, and of any child whom a coach has taken off a team. Several adults can share a household.
- **Coaches** see how many trips each open hour would save or add, and how long each family would wait. They reserve, move and release their own team's hours, one at a time or every week for up to 52 weeks.

NOTES.md has the rules.

## Starting it
It's written in Stet, and needs Node 22.15 or later.

    ADMIN_EMAIL=you@example.com ADMIN_PASSWORD=a-long-password stet run --watch

Open http://127.0.0.1:8081 and sign in with those. Add teams under Teams and hours under Floor. People, in the account menu, invites coaches and makes more schedulers. Parents make their own accounts, with a code that's mailed to them, which `stet run` prints. The server also starts with no settings, but nobody can schedule until there's an admin.

Choose schedulers with care. One can make anyone a team's coach, including themselves, and a coach sees that team's children. Any admin can demote or disable the others.

## Who can join
Anyone with an email address can make an account, so a stranger can. They then see the teams, their coaches' names and the floor schedule, which says when each children's team is at the box. They see no child's name and no other household. They can also list a made-up child on any team, which sways its coach's figures, and list it again after the coach takes it off. Someone who isn't signed in sees none of this.

To go by invitation only, set `anyone_may_join` to false in share/joining.stet, and release again. A scheduler then invites each parent and coach from People, and an adult needs that account before a household's link is of use. Accounts that were made earlier stay, so disable any that you don't know.

## What's proved
`stet prove --thorough` proves what follows. The proofs say nothing of a call that panics, and they take Stet's word for how its store works.

No mutation can break these, and the server checks them at every change too (src/rules.stet and src/state.stet):
- Only a team's own coach reserves or releases an hour for it.
- An hour goes to a team only if it's posted and open, and no new hour overlaps another.
- No reservation takes a team past its allowance, counting all the hours that it has from Monday to Sunday.
- A team stops playing only if it has no practice ahead, and gets no hour while it's stopped.
- Only a scheduler changes a team, or posts or takes down an hour.
- An hour that has started never changes. Working out when it starts, on the arena's clock, is only tested, here and wherever else that matters.
- A note is saved whenever a team loses an hour, and is removed exactly when the team has that hour again. None is added for a practice that's on, and only the team's coach or a scheduler changes one. Following a practice that moves again, and showing the note to the right families, are only tested.
- Only a household's adults change it or its children, except that a coach can take a child off their own team, and its invitation can be ended by a scheduler, or by a change that has no user, as when the server starts.
- Nobody outside a household takes its child off a team without a note, or takes that note away. Such a note is only added as the team's coach takes the child off, and goes when the child is on that team again.
- Nobody else can remove whoever started a household, until they first leave it themselves. A household that was saved before founders were recorded has no such adult.
- Getting into someone's household uses up an invitation that hasn't expired, and `accept` is proved to need its code. An invitation lasts at most a week, and ends when an adult leaves or is removed.

Those would hold if every request were refused, so four requests are also proved to work, and to change no other hour (src/reservations.stet and src/posting.stet). Apart from a weekly change and a closure, below, that the rest work is only tested.
- If a team is playing and has allowance left, its coach gets any open hour that hasn't started.
- A coach can release any of their team's hours that hasn't started.
- A playing team's coach can move a practice to any open hour in its week, if neither hour has started.
- A scheduler can take down any hour that hasn't started, if it's still as they saw it.

A weekly change (src/weekly.stet and share/deeds.stet):
- **All or nothing.** It does every week that it's sent, and changes no other hour. Each hour that's given up gets its note, and each that's taken loses any that it had. The only other notes to change are those that led to a practice which it moves. If it's refused, nothing changes.
- **Nothing new.** It's done only for a playing team's own coach, and only if they could have done each of those weeks alone. They're all at the first one's weekdays and times, and within the number of weeks chosen.
- **It works** for any one or more of those weeks, in order, so long as each can still be done.
- **The list** goes to just those coaches. It has the 52 weeks, and skips exactly those that couldn't be done alone.

Which reason a skipped week gets, the number of weeks that the list starts at, its figures and totals, and that the page sends just the ticked weeks are only tested. The figures are worked out by the same code as the week's own page, from the same plan.

Closing the box (src/closing.stet):
- **Just the closure.** It takes down every posted hour that falls in the closure, even in part, and hasn't started. No other hour changes.
- **Just what was shown.** The practices that it cancels are exactly those that it's sent. Each gets a note with the reason, and no other note changes. If it's refused, nothing changes.
- **It works** for a scheduler exactly if the closure ends after it begins, covers no more than 14 dates, and is sent with the practices that it would cancel now, in order. Open hours make no difference to that.
- **The list** has just those practices, in order, each with its team's id. The numbers of hours and practices in the answer to a confirmation are those that went.

The number of hours and the teams' names that are shown beforehand, that only a scheduler gets the list, and that the page sends the closure and the list that it showed are only tested.

Disabling an adult ends their household's invitation, and changes nothing else about any household or child. Enabling them changes none of that, and no other code disables an account (`set_disabled`). That the scheduler learns nothing by it is only tested, and so is ending the links that an earlier release left open.

A coach who takes off their own child leaves a note too (`remove_player`). Each week that a parent is sent has all of their household's notes about children taken off, and no other's (`family_week.mine`). The names in a note, that there's just one for each child and team, that it outlasts the household's other edits, and dismissing it are only tested.

The trips and the coach's figures:
- **Finding practices** (`floor.practices_of`). A family's practices are just those hours on the week's schedule that its children's teams have. A coach's plan has each of the team's families once, with those practices, and a parent's week has the trips for the same ones. That the schedule has all of the week's posted hours and no others is only tested (`postings_in`).
- **Trips** (`trips_for`). Each practice is in exactly one trip, and those on one evening are in the same one. After a practice that starts before 4 pm, a family stays if the gap is two hours or less. A trip's waiting is just the gaps between its practices.
- **One family's figures** (`effect_on`). A new practice saves one trip if the family is at the box then anyway, and otherwise adds one. A move saves or adds as many as its week loses or gains. The waiting is that of the trip with the new hour, and of any other that a move leaves a gap in. That this covers all of a family's new waiting is only tested.
- **A team's figures** (`impact_on` and `rate`). The totals add up its families, and the wait is the longest of theirs. Leaving out a second hour in a day and any that does no good, "Best fit" marks just the hours with the fewest trips and then the least waiting. That the page passes these the right hours and families, and shows their answers, is only tested.

A child's saved name is read in one place, which gives it only for their household or the coaches of their playing teams (`child_name`). A team's plan goes to just its own coaches, while it's playing. That no other reply passes on any of this is only tested.

## What's only checked as it runs
- Only a scheduler can set someone else's name.
- An outsider ends a household's invitation only if one of its adults is disabled.
- The practices that trips are made from are in order and don't overlap, and the hour that a coach is weighing isn't already one of them.

## What's only tested
`stet test --thorough --scripts` covers the rest, including all that the page shows.
- The coach's figures and "Best fit" are compared with answers worked out by hand, and with a plain model in which each family lives through its days a quarter hour at a time.
- src/promises.tests has coaches take and move generated hours, and compares what they were told with what each parent's week then shows.
- src/changes.tests follows practices through generated moves, releases and cancellations, and checks that each note leads to the right hour.
- src/weekly_model.tests compares generated weekly changes with a plain model of the floor, and with doing one hour alone. src/weekly_page.tests compares the list with each week's own tile, and changes the schedule as the coach confirms.
- src/closing_model.tests compares generated closures with a plain model, and with taking down each hour alone. src/closing_page.tests changes the schedule as the scheduler confirms, and cancels 252 practices on a phone.
- Scenes open the real page as each kind of person. They also race coaches for an hour, lose replies, crash the server and let hours go by.
- src/access.tests and src/coaching.tests look for a child's name or teams, a household's name or invitation, or an email address reaching someone who shouldn't see it, in any reply or refusal. If they report a write that they can't make up, add it to src/every_write.tests. They can't make up every weekly list and change either, so that file sends one of each kind, and src/weekly.tests has outsiders try them all.
- src/routes.tests sends every route a request that's too large, and sends the forms with their longest text.
- src/state.tests breaks each rule about saved data on purpose, to see that it's refused.

## Finding your way
- share/ is what the server and the page both use. Start with trips.stet and impact.stet.
- src/ is the server. state.stet has what it saves, rules.stet how that may change, and access.stet who may see and do what.
- site/ is the page, which starts in site/src/app.stet.
- proofs/ has the proofs that took a long search. `stet prove` keeps it up to date.

The page uses Stet's look, data_table, dialog, toasts, tabs, menus, tooltips, avatar and icons, and combobox's MultiSelect for coaches. A child's teams are checkboxes and not a MultiSelect, since a league has few enough to show them all. The list of weeks is a data_table with ticks of its own, since a skipped week mustn't have one. A closure's practices are a data_table too. The week's grid isn't a data_table, since each day has its own hours and there are no rows to sort. People is the starter's list, with a search box.

## Putting it online
Stet's pages are experimental, and `stet doc KNOWN.pages` lists their known bugs.

For a hosting service, run `stet release --verify --target x86_64-linux-gnu` and then `stet deploy docker`, which adds a Dockerfile and out/backup. Ship everything in out/, and give it these settings. `stet doc DEPLOY BACKUPS` has the rest.
- HOST=0.0.0.0 serves other machines, and PORT is 8080 by default. HOSTS lists the names that people call it by, separated by commas, such as notes.example.com or a router's nas.lan or nas.fritz.box. The server refuses any other, apart from an address or a local name such as localhost.
- STET_BEHIND_PROXY=https says that a proxy in front of it handles TLS. With no proxy, as on a local network, set it to `none`. Passwords and cookies then travel unencrypted.
- DATA is the folder that it saves in, which has to be on a disk that lasts. After the first start, set DATA_THERE=1, so that it won't start empty if that disk is missing. Back it up with `out/backup --from FOLDER --to NEW_FOLDER`, and never with cp.
- ADMIN_EMAIL and ADMIN_PASSWORD add an admin. Use an address that's yours, since its mail can reset the password. If no admin can sign in, a new address adds another.
- SMTP is the mail relay's HOST:PORT, and SMTP_LOGIN is user:password@HOST if it needs a login. MAIL_FROM is the sender's address, and SITE_URL is where a mail's links lead.
