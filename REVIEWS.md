# Reviews

## 2027-01-08, at 5448eff
Two small bugs, both on the page. I found no lost data, wrong figure, leak or panic.

### Bugs, worst first
**1. A long evening runs off the edge of "Our week" on a tablet.**
- Input: post five hours on Tuesday from 4 pm, with 15-minute breaks. Paperweight, Tyke, Novice, Peewee and Bantam reserve them in that order, and one household has a child on each. Open "Our week" at 768 px wide.
- Right answer: all five practices can be read inside the trip's card, as they can at 390 and 1024 px. This screen is how a parent learns who practices when.
- What it did: the card ends at 752 px, and the 9 pm practice is drawn from 753 to 822 px. Its time, child and team are off the screen until the page is scrolled sideways. It also overflows at 740, 820 and 844 px. Four practices are enough at 768 px if the teams are "Akwesasne U7", "Akwesasne U9" and so on. A day of five practices ran off the print view too, at 800 px. I didn't try paper.

**2. The coach's page switches from adding to moving by itself.**
- Input: Novice has an allowance of 3, and Tuesday at 5 pm. Its coach presses "Move Tuesday at 5 pm", and moves it to Thursday at 5 pm. The page goes back to "Add a practice", and they reserve Tuesday at 5 pm again.
- Right answer: it stays on "Add a practice", as after any other reservation that leaves some allowance. The team has 2 of 3 hours, and the move that the coach asked for is over.
- What it did: it selected "Move Tuesday at 5 pm". Thursday at 7 pm then offered "Move practice here", in place of "Reserve this hour". The dialog does say so, but a coach who is adding one hour after another could give up the one that they've just taken.

### For the owner to decide
Each of these keeps to the rules as they're written, but could hurt someone.
1. **Should a stranger be able to read why a practice was canceled?** The scheduler closed a day with "Funeral for Ava Hill's grandmother." Someone then made an account, listed a made-up child on Tyke, and read that. The form asks what *families* should be told, and README.md's list of what a stranger sees leaves it out.
2. **Should a closure cancel a practice that's under way?** At 5:10 pm, closing the whole day canceled the 6 pm practice and left the 5 pm one. Its families got no note, though they're the ones who have children to fetch. The dialog says that started hours stay, but doesn't name the team.
3. **Should "Midnight" be offered as a closure's first time?** It means the end of that day. So closing from March 2 at midnight to March 4 left both of March 2's practices on. Only the list shows that.
4. **Should posting warn that it reopens a closed day?** After March 2 was closed, posting Tuesdays and Thursdays from March 2 to April 29, to lengthen the season, put its four hours back. The answer has only the total that was posted.
5. **Should "Best fit" say when an hour joins two trips?** Novice has Saturday at 10 am and 2 pm, and Tyke's one family has a child on each team. For Tyke, 9 am reads "Saves 1 trip, No waiting", yet the best fit is 11 am, which reads "Saves 1 trip, Wait up to 2 h". It does spare the family one more trip, but the tile doesn't say so.
6. **Should the number of weeks last as long as the ticks do?** A coach chose 3 weeks and cleared one, and then switched "Every week" off and on, as they would to look at the families. The tick stayed clear, but the number went back to 6, with April 6 ticked.

### What I tried
- **The built server, at its largest:** a year of 18 hours a day, nearly all reserved, and 40 households with 20 children on seven teams each. The slowest request that I timed, a list of 52 weeks, took 0.2 s.
- **Callers:** seven teams racing for the same 52 weeks, and two schedulers confirming one closure. A visitor, a parent and a coach sending a closure. A scheduler inviting an admin or a member again, or deleting them. Killing the server and starting it again.
- **Odd input:** a closure's list with a practice missing, doubled or out of order. The years 0 and 9999, bad addresses, and names with markup, accents or only invisible characters.
- **The figures on the page:** 125 tiles for new practices and moves, by day and in the evening, against a model written from NOTES.md. All agreed, "Best fit" too.
- **Changes under an open dialog:** a closure and a weekly change through an outage, a restart, a hidden tab and lost replies. A practice that starts or changes teams, a child taken off while being edited, a coach disabled or replaced, and two adults leaving together.
- **The page:** double clicks, up to 400 random steps as each kind of person, and widths from 390 to 1024 px.
- **Not tried:** data saved by an earlier release, backups, a real mail relay, and any browser but Chromium.
