// However long a trip is, all of it can be read in its card on "Our week".
import test_tabs { BoundingBox, BrowserTab, css }
import server/scenarios { TestClient, wait }
import ../share/hours { Hour, hour_on }
import ../share/league { ChildName, TeamName }
import ./account { signed_in }
import ./floor
import ./main { play }
import ./people { invited }
import ./posting { Pattern, run_of }
import ./reservations
import ./small_league { parent_of }
import ./teams { TeamDetails, change_team }

with scenarios, test_tabs

// Posts the hours, and gives each in turn to a new team. Returns the teams' ids.
fn fill_floor(pattern: Pattern, names: [TeamName]) -> List<Text> {
  (admin, (coach, coach_id)) = (signed_in("admin"), invited("cora"))
  _ = admin.send(Server.posting.post(pattern))
  team_ids = names.map(name => admin.send(Server.teams.add([copy coach_id], TeamDetails { name })))
  for i, posted in admin.send(Server.floor.schedule(none)).hours {
    coach.send(Server.reservations.reserve(team_ids[i], posted.hour))
  }

  team_ids
}

// A box's edges may fall between pixels.
fn is_inside(inner: BoundingBox, outer: BoundingBox) -> Bool {
  inner.x >= outer.x - 0.5
    and inner.y >= outer.y - 0.5
    and inner.x + inner.width <= outer.x + outer.width + 0.5
    and inner.y + inner.height <= outer.y + outer.height + 0.5
}

// For a week that has one trip.
fn expect_readable(tab: BrowserTab) {
  card = tab.bounding_box(css(".trip"))
  pieces = tab.bounding_boxes(css(".practice > *, .gap > *"))
  expect pieces.all(piece => is_inside(piece, card))
  expect not tab.overflows_horizontally(css("html, .trip, .strip, .strip > *, .practice > *"))
}

test "an evening of five practices fits its card on a phone and a tablet" {
  set_time_limit(2m)
  play(() => {
    names: List<TeamName> = ["Paperweight", "Tyke", "Novice", "Peewee", "Bantam"]
    ids = fill_floor(Pattern { ..run_of(5, hour_on(2, 16)), changeover: 15 }, names)
    children: List<ChildName> = ["Ava", "Ben", "Cy", "Dee", "Eli"]
    tab = parent_of("Hill", List.filled_by(5, i => (copy children[i], copy ids[i]))).open_tab("/")
    if each(false, true) {
      admin = signed_in("admin")
      change_team(admin, ids[1], team => team.name = "Six Nations Paperweight Girls")
      change_team(admin, ids[2], team => team.name = "Akwesasne/Tyendinaga/Kahnawake")
      wait(5s)
      expect tab.is_visible("Akwesasne/Tyendinaga/Kahnawake")
    }

    for width in [360, 390, 740, 768, 844, 1024] {
      tab.resize(width, 800)
      expect tab.texts(css(".when p")) == ["4 pm to 10 pm"]
      expect tab.texts(css(".stats dd")) == ["1", "5", "4", "1 h"]
      expect tab.count(css(".practice")) == 5 and tab.count(css(".gap", text: "15 min wait")) == 4
      expect_readable(tab)
    }
  })
}
