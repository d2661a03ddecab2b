# Reviews

## 2027-01-08, at 5448eff
Two small bugs, both on the page. I found no lost data, wrong figure, leak or panic.

### Bugs, worst first
**1. A long evening runs off the edge of "Our week" on a tablet.**
- Input: post five hours on Tuesday from 4 pm, with 15-minute breaks. Paperweight, Tyke, Novice, Peewee and Bantam reserve them in that order, and one household has a child on each. Open "Our week" at 768 px wide.
- Right answer: all five practices can be read inside the trip's card, as they can at 390 and 1024 px. This screen is how a parent learns who practices when.
- What it did: the card ends at 752 px, and the 9 pm practice is drawn from 753 to 822 px. Its time, child and team are off the screen until the page is scrolled sideways. It also overflows at 740, 820 and 844 px. Four practices are enough at 768 px if the teams are "Akwesasne U7", "Akwesasne U9" and so on. A day of five practices ran off the print view too, at 800 px. I didn't try paper.

**2. The coach's page switches from adding to moving by itself.**
- Input: Novice has an allowance of 3, and Tuesday at 5 pm. Its coach presses "Move Tuesday at 5 pm", and moves it to Thursday at 5 pm. The page goes back to "Add a practice", and they reserve Tuesday at 5 pm again.
- Right answer: it stays on "Add a practice", as after any other reservation that leaves some allowance. The team has 2 of 3 hours, and the move that the coach asked for is over.
- What it did: it selected "Move Tuesday at 5 pm". Thursday at 7 pm then offered "Move practice here", in place of "Reserve this hour". The dialog does say so, but a coach who is adding one hour after another could give up the one that they've just taken.

### For the owner to decide
Each of these keeps to the rules as they're written, but could hurt someone.
1. **Should a stranger be able to read why a practice was canceled?** The scheduler closed a day with "Funeral for Ava Hill's grandmother." Someone then made an account, listed a made-up child on Tyke, and read that. The form asks what *families* should be told, and README.md's list of what a stranger sees leaves it out.
2. **Should a closure cancel a practice that's under way?** At 5:10 pm, closing the whole day canceled the 6 pm practice and left the 5 pm one. Its families got no note, though they're the ones who have children to fetch. The dialog says that started hours stay, but doesn't name the team.
3. **Should "Midnight" be offered as a closure's first time?** It means the end of that day. So closing from March 2 at midnight to March 4 left both of March 2's practices on. Only the list shows that.
4. **Should posting warn that it reopens a closed day?** After March 2 was closed, posting Tuesdays and Thursdays from March 2 to April 29, to lengthen the season, put its four hours back. The answer has only the total that was posted.
5. **Should "Best fit" say when an hour joins two trips?** Novice has Saturday at 10 am and 2 pm, and Tyke's one family has a child on each team. For Tyke, 9 am reads "Saves 1 trip, No waiting", yet the best fit is 11 am, which reads "Saves 1 trip, Wait up to 2 h". It does spare the family one more trip, but the tile doesn't say so.
6. **Should the number of weeks last as long as the ticks do?** A coach chose 3 weeks and cleared one, and then switched "Every week" off and on, as they would to look at the families. The tick stayed clear, but the number went back to 6, with April 6 ticked.

### What I tried
- **The built server, at its largest:** a year of 18 hours a day, nearly all reserved, and 40 households with 20 children on seven teams each. The slowest request that I timed, a list of 52 weeks, took 0.2 s.
- **Callers:** seven teams racing for the same 52 weeks, and two schedulers confirming one closure. A visitor, a parent and a coach sending a closure. A scheduler inviting an admin or a member again, or deleting them. Killing the server and starting it again.
- **Odd input:** a closure's list with a practice missing, doubled or out of order. The years 0 and 9999, bad addresses, and names with markup, accents or only invisible characters.
- **The figures on the page:** 125 tiles for new practices and moves, by day and in the evening, against a model written from NOTES.md. All agreed, "Best fit" too.
- **Changes under an open dialog:** a closure and a weekly change through an outage, a restart, a hidden tab and lost replies. A practice that starts or changes teams, a child taken off while being edited, a coach disabled or replaced, and two adults leaving together.
- **The page:** double clicks, up to 400 random steps as each kind of person, and widths from 390 to 1024 px.
- **Not tried:** data saved by an earlier release, backups, a real mail relay, and any browser but Chromium.

## 2027-01-08, at 695413b
A second review, of what the first didn't try. Three small bugs, all on the page. I found no lost data, wrong figure, leak or panic. The code hasn't changed, so the two bugs above are still open.

### Bugs, worst first
**1. On a phone, a long team name runs under a child's buttons.**
- Input: list a child on "Six Nations Paperweight Girls", and open Household at 360 px wide.
- Right answer: the whole name can be read, clear of the buttons. A name may have 30 characters, and this is where a parent checks that they've ticked the right team.
- What it did: the badge ran 48 px past the start of "Edit", which covered part of the name. At 390 px it ran 18 px past. "Six Nations Paperweight" is enough at 360 px, and "Akwesasne Novice" at 320 px.

**2. On a slow connection, a coach is told that an open hour is no longer on offer.**
- Input: with 800 ms of latency, a coach in the week of January 11 presses "Next week", and then "Thursday at 6 pm" while the old week is still showing. Nobody changes the schedule.
- Right answer: the dialog offers that hour, which is still open, or it closes as the week turns.
- What it did: it opened for January 14, and then read "The schedule has changed, so this is no longer on offer", with only "Close".

**3. A team name with no spaces runs off the coach's screen.**
- Input: name a team "Akwesasne/Tyendinaga/Kahnawake", and open its Coach screen at 360 or 390 px wide.
- Right answer: the heading wraps, as that name does in the form for a child's teams.
- What it did: the heading was cut off at the edge, and the page scrolled sideways.

### For the owner to decide
1. **Should "Make admin" ask first?** One press made a self-made account an admin, and that account then disabled the first admin. Anyone can join under any name, and on a phone the button is next to "Disable".
2. **Should a clash over a team's coaches say what changed?** One scheduler was adding a coach to Tyke while another removed Cora. The first read "Coach ids: This changed while you were editing", with nothing about Cora. "Keep mine" and "Save" put her back, and she could see the children again.
3. **Should parents be told that a team has stopped playing?** After Tyke stopped, "Our week" read "No floor time this week for Tyke (Ava)", just as it does before a coach reserves. Household and the child's form show it like any other team, so a family could go on waiting for its practices.
4. **Should "Take down" work at the first try for a scheduler who leaves the Floor open?** Tyke reserved an hour, and three hours later the scheduler pressed "Take down" on it. The dialog named Tyke, yet confirming gave "this has changed since you opened it". A second try works. It's the same for an hour that has been released.
5. **Should anyone be able to correct a name?** The first admin is called "Admin", even as a team's coach. Nobody can change that, or anyone's name once they've joined.
6. **Should team names that look the same be refused?** "tyke" is refused beside "Tyke". But "Tyke A" with two spaces is accepted beside "Tyke A" with one, and parents then get two checkboxes that read alike.
7. **Is any data from the first release still in use?** That release said "Tuesday at 5 pm is off" of a practice that had moved twice, and an upgrade leaves that note as it is.

### What I tried
I ran the built server, with real clicks and keys in Chromium.
- **Upgrades:** data saved by 486f68f and by 1efd9ce, with their pages still open. Everything was kept, and a disabled adult's link ended. A page that was left open didn't get the note for a child taken off a team, which those releases lack. Going back to either release was refused, and did no harm.
- **The data folder:** a journal cut short or with a byte changed, a missing folder with DATA_THERE=1, and a second server on the same folder. Each refused to start, and said why.
- **Mail, by SMTP to a stand-in relay:** refusals, delays, and an outage across a restart. Odd addresses, a mistyped one, and an invited or existing member who uses "Create an account".
- **Settings:** a release by invitation only, HOSTS, STET_BEHIND_PROXY=https, and an ADMIN_EMAIL that a member already has.
- **A shared device:** a session that ends under an open dialog, another person signing in, Back after signing out, two tabs, and a changed password. No child's name was shown to the next person.
- **Editing:** two adults on one child, two schedulers on one team, dates typed a key at a time, and a dialog left open past Sunday midnight.
- **The page:** long names from 320 to 1200 px, other time zones, going offline, and printing to PDF in light and dark mode. An evening of five practices was cramped in the PDF, but all on the sheet.
- **Size:** 500 households with 1,500 children. A coach's plan, a parent's week and People each came back within 10 ms.
- **Not tried:** backups and Docker, since `stet deploy docker` needs a tool that this copy of Stet lacks. Mail over TLS or with a login, and any browser but Chromium.
