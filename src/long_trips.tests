// However long a trip is, all of it can be read in its card on "Our week".
import test_tabs { BoundingBox, BrowserTab, css }
import server/scenarios { TestClient, wait }
import ../share/hours { Hour, hour_on }
import ../share/league { ChildName, TeamName }
import ./account { signed_in }
import ./floor
import ./helpers { change_team, parent_of, run_of }
import ./leagues { League }
import ./main { play }
import ./people { invited }
import ./posting { Pattern }
import ./reservations
import ./teams { TeamDetails }

with scenarios, test_tabs

// Posts the hours, and gives each in turn to a new team. Returns the teams' ids.
fn fill_floor(pattern: Pattern, names: [TeamName]) -> List<Text> {
  (admin, (coach, coach_id)) = (signed_in("admin"), invited("cora"))
  _ = admin.send(Server.posting.post(pattern))
  team_ids = names.map(name => admin.send(Server.teams.add([copy coach_id], TeamDetails { name })))
  for i, posted in admin.send(Server.floor.schedule(none)).hours {
    coach.send(Server.reservations.reserve(team_ids[i], posted.hour))
  }

  team_ids
}

// A box's edges may fall between pixels.
fn is_inside(inner: BoundingBox, outer: BoundingBox) -> Bool {
  inner.x >= outer.x - 0.5
    and inner.y >= outer.y - 0.5
    and inner.x + inner.width <= outer.x + outer.width + 0.5
    and inner.y + inner.height <= outer.y + outer.height + 0.5
}

// For a week that has one trip.
fn expect_readable(tab: BrowserTab) {
  card = tab.bounding_box(css(".trip"))
  pieces = tab.bounding_boxes(css(".practice > *, .gap > *"))
  expect pieces.all(piece => is_inside(piece, card))
  expect not tab.overflows_horizontally(css("html, .trip, .strip, .strip > *, .practice > *"))
  tiles = tab.bounding_boxes(css(".strip > *"))
  for i in 1..tiles.size {
    (before, tile) = (tiles[i - 1], tiles[i])
    expect tile.x >= before.x + before.width or tile.y >= before.y + before.height
  }
}

test "an evening of five practices fits its card on a phone and a tablet" {
  set_time_limit(2m)
  play(() => {
    names: List<TeamName> = ["Paperweight", "Tyke", "Novice", "Peewee", "Bantam"]
    ids = fill_floor(Pattern { ..run_of(5, hour_on(2, 16)), changeover: 15 }, names)
    children: List<ChildName> = ["Ava", "Ben", "Cy", "Dee", "Eli"]
    tab = parent_of("Hill", List.filled_by(5, i => (copy children[i], copy ids[i]))).open_tab("/")
    if each(false, true) {
      admin = signed_in("admin")
      change_team(admin, ids[1], team => team.name = "Six Nations Paperweight Girls")
      change_team(admin, ids[2], team => team.name = "Akwesasne/Tyendinaga/Kahnawake")
      wait(5s)
      expect tab.is_visible("Akwesasne/Tyendinaga/Kahnawake")
    }

    for width in [360, 390, 740, 768, 844, 1024] {
      tab.resize(width, 800)
      expect tab.texts(css(".when p")) == ["4 pm to 10 pm"]
      expect tab.texts(css(".stats dd")) == ["1", "5", "4", "1 h"]
      expect tab.count(css(".practice")) == 5 and tab.count(css(".gap", text: "15 min wait")) == 4
      expect_readable(tab)
    }
  })
}

type Naming = short | spaced | unbroken

// W is the widest letter. The number makes each name different.
fn name_for(naming: Naming, number: Int, limit: Int) -> Text {
  match naming {
    :short => "Katsi{number}"
    :spaced => "{number} {"Six Nations ".repeat(5)}".first_bytes(limit)
    :unbroken => "{number}".pad_end(limit, fill: 'W')
  }
}

test "a trip of any length, with names of any length, can be read at any width and in print" {
  set_time_limit(5m)

  // The last three fill the whole day.
  (count, changeover) = each((1, 0), (4, 30), (12, 30), (14, 15), (18, 0))
  naming = each(Naming.all)
  play(() => {
    names = List.filled_by(count + 1, i => TeamName(name_for(naming, i, 30)))
    ids = fill_floor(Pattern { ..run_of(count, hour_on(6, 6)), changeover }, names)

    // The first team has two of the children, and the last has no floor time.
    players = (ids + [ids[0]]).map(id => (ChildName(name_for(naming, 1, 60)), copy id))
    tab = parent_of("Hill", players).open_tab("/")
    expect tab.count(css(".trip")) == 1 and tab.count(css(".practice")) == count
    for is_printing in [false, true] {
      tab.set_printing(is_printing)
      for width in [360, 600, 735, 736, 800, 1024, 1920] {
        tab.resize(width, 800)
        expect_readable(tab)

        // A tile that was squeezed to a sliver would fit too, with a letter on each line.
        lines = tab.bounding_boxes(css(".practice time"))
        expect lines.all(line => line.height < 24.0)
        if naming is :short {
          expect tab.bounding_boxes(css(".practice span")).all(line => line.height < 24.0)
          expect tab.bounding_boxes(css(".practice strong"))[1..].all(line => line.height < 24.0)
        }
      }
    }
  })
}

test "a trip that has room is one row, drawn to scale" {
  play(() => {
    league = League()
    league.reserve(league.hawks, hour_on(2, 17))
    league.reserve(league.otters, hour_on(2, 20))
    tab = parent_of("Hill", [("Ava", league.hawks), ("Ben", league.otters)]).open_tab("/")
    for width in [768, 1280] {
      tab.resize(width, 800)
      (strip, tiles) = (tab.bounding_box(css(".strip")), tab.bounding_boxes(css(".strip > *")))

      // The tiles give up 6 px in all, for the two spaces between them.
      for i, share in [0.25, 0.5, 0.25] {
        expect tiles[i].y == strip.y and (tiles[i].width - share * strip.width).abs() <= 6.0
      }
    }
  })
}

test "on a phone, the longest team name stays clear of a child's buttons, and on its coach's screen" {
  naming = each(Naming.spaced, :unbroken)
  play(() => {
    league = League()
    change_team(league.admin, league.hawks, team => team.name = name_for(naming, 1, 30))
    home = parent_of("Hill", [("Ava", league.hawks)]).open_tab("/household")
    for tab in [home, league.cora.open_tab("/coach/{league.hawks}")] {
      tab.resize(360, 800)
      expect not tab.overflows_horizontally(css("html, h1, .badges"))
    }

    expect not home.bounding_box(css(".children .team")).overlaps(home.bounding_box("Edit Ava"))
  })
}
