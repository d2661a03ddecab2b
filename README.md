# Family Nights at the Box

A practice scheduler for a Haudenosaunee box lacrosse league, which shows how each floor time affects families with children on several teams.

- **A scheduler** sets up the teams, with their coaches and weekly allowances, and posts hours at the box.
- **Parents** list their children's teams, and see their week as trips to the arena, with a note of any practice that has moved or been called off. Several adults can share a household.
- **Coaches** see how many trips each open hour would save or add, and how long each family would wait. They reserve, move and release their own team's hours.

NOTES.md has the rules, and the questions that SPEC.md left open.

## Starting it
It's written in Stet, and needs Node 22.15 or later.

    ADMIN_EMAIL=you@example.com ADMIN_PASSWORD=a-long-password stet run --watch

Open http://127.0.0.1:8081 and sign in with those. Add teams under Teams and hours under Floor. People, in the account menu, invites coaches and makes more schedulers. Parents make their own accounts, with a code that's mailed to them, which `stet run` prints. The server also starts with no settings, but nobody can schedule until there's an admin.

Choose schedulers with care. One can make anyone a team's coach, including themselves, and a coach sees that team's children. Any admin can demote or disable the others.

## What's proved
`stet prove --thorough` shows that no mutation can break these, and the server checks them at every change too (src/rules.stet and src/state.stet):
- Only a team's own coach reserves or releases an hour for it.
- An hour goes to a team only if it's posted and open, and no new hour overlaps another.
- No reservation takes a team past its allowance. Which hours count as one week's is only tested.
- Only a scheduler changes a team, or posts or takes down an hour.
- An hour that has started never changes. Working out when it starts, on the arena's clock, is only tested.
- A note is saved whenever a team loses an hour. Showing it to the right families is only tested.
- Only a household's adults change it or its children, except that a coach can take a child off their own team. Getting into someone's household uses up an invitation that hasn't expired.

These are proved of single functions:
- If a team is playing and has allowance left, its coach gets any open hour that they ask for before it starts, and no other hour changes (`reserve`).
- Given a family's practices, each is in exactly one trip, those on one evening are in the same trip, and a trip's waiting is just the gaps between its practices (`trips_for`). Finding a family's practices is only tested.
- A child's saved name is read in one place, which gives it only for their household or their own coaches (`child_name`). That no reply then passes it to someone else is only tested.

## What's only tested
`stet test --thorough --scripts` covers the rest, including all that the page shows.
- The coach's figures are compared with answers worked out by hand and, for evenings, with a plain model. Daytime trips have a model of their own.
- Scenes open the real page as each kind of person. They also race coaches for an hour, lose replies, crash the server and let hours go by.
- src/access.tests and src/coaching.tests look for one household's data reaching someone who shouldn't see it.

## Finding your way
- share/ is what the server and the page both use. Start with trips.stet and impact.stet.
- src/ is the server. state.stet has what it saves, rules.stet how that may change, and access.stet who may see and do what.
- site/ is the page, which starts in site/src/app.stet.

The page uses Stet's look, data_table, dialog, toasts, tabs, menus, tooltips, avatar and icons, and combobox's MultiSelect for coaches. A child's teams are checkboxes and not a MultiSelect, since a league has few enough to show them all. The week's grid isn't a data_table, since each day has its own hours and there are no rows to sort. People is the starter's list, with a search box.

## Putting it online
Stet's pages are experimental, and `stet doc KNOWN.pages` lists their known bugs.

For a hosting service, run `stet release --verify --target x86_64-linux-gnu` and then `stet deploy docker`, which adds a Dockerfile and out/backup. Ship everything in out/, and give it these settings. `stet doc DEPLOY BACKUPS` has the rest.
- HOST=0.0.0.0 serves other machines, and PORT is 8080 by default. HOSTS lists the names that people call it by, separated by commas, such as notes.example.com or a router's nas.lan or nas.fritz.box. The server refuses any other, apart from an address or a local name such as localhost.
- STET_BEHIND_PROXY=https says that a proxy in front of it handles TLS. With no proxy, as on a local network, set it to `none`. Passwords and cookies then travel unencrypted.
- DATA is the folder that it saves in, which has to be on a disk that lasts. After the first start, set DATA_THERE=1, so that it won't start empty if that disk is missing. Back it up with `out/backup --from FOLDER --to NEW_FOLDER`, and never with cp.
- ADMIN_EMAIL and ADMIN_PASSWORD add an admin. Use an address that's yours, since its mail can reset the password. If no admin can sign in, a new address adds another.
- SMTP is the mail relay's HOST:PORT, and SMTP_LOGIN is user:password@HOST if it needs a login. MAIL_FROM is the sender's address, and SITE_URL is where a mail's links lead.
