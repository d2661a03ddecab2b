import calls { Edit, Seen }
import server/scenarios { Call, anonymous, served_routes }
import ../share/hours { hour_on }
import ../share/list_edit { ListEdit }
import ./account { joined, signed_in }
import ./children { ChildDetails }
import ./floor
import ./helpers { change_team, household_of, parent_of, run_of }
import ./households
import ./main { play }
import ./posting
import ./teams { TeamDetails }

with scenarios

// JSON may end in any amount of space, so this changes nothing but the size.
fn padded(call: Call, size: Int) -> Call {
  Call { ..call, body: call.body + " ".repeat(size - call.body.size) }
}

test "a request to add a child is refused if it's over 64 KiB, and adds nobody" {
  play(() => {
    mia = parent_of("Hill", [])
    adding = mia.new_call(Server.children.add(ChildDetails { name: "Ava" }))
    expect padded(adding, each(70_000, 65_537, 1_900_000)).send().status() == 413
    expect household_of(mia).children.is_empty()
    expect padded(adding, 65_536).send().status() == 200
  })
}

test "every route refuses a request that's over 64 KiB" {
  play(() => {
    (admin, body) = (signed_in("admin"), "\{\}".pad_end(65_537))
    for (method, path) in served_routes() {
      expect (path, admin.call(method, path, body).status()) == (path, 413)
    }

    expect anonymous().post("/_calls/account/join", body).status() == 413
  })
}

// No character takes more room in a request than a control character, which JSON spells out.
fn longest(characters: Int) -> Text { "\u{1}".repeat(characters) }

test "each form works with the longest text that it allows, and a child on each of 30 teams" {
  play(() => {
    (admin, mia) = (signed_in("admin"), joined("mia"))
    admin.send(Server.people.invite(longest(100), "{"a".repeat(64)}@example.com", :member))
    coach_ids = admin.send(Server.people.list()).map(person => person.id)
    team_ids = List.filled_by(30, i => {
      admin.send(Server.teams.add(coach_ids, TeamDetails { name: "{longest(28)}{10 + i}" }))
    })

    change_team(admin, team_ids[0], team => team.name = longest(30))
    _ = admin.send(Server.posting.post(run_of(18, hour_on(2, 6))))
    posted = admin.send(Server.floor.schedule(none)).hours[0]
    admin.send(Server.posting.take_down(Seen.of(posted), longest(200)))

    mia.send(Server.households.start(longest(60)))
    _ = mia.send(Server.households.rename(Edit.of(longest(60), "{longest(59)}!")))
    details = ChildDetails { name: longest(60), team_ids }
    mia.send(Server.children.add(details))
    child = household_of(mia).children[0]
    expect child.details == details
    renaming = Edit.of(details.name, details.name)
    _ = mia.send(Server.children.update(child.id, ListEdit { added: team_ids }, renaming))
    mia.send(Server.children.remove(Seen.of(child)))
  })
}

test "the longest password can be changed for another" {
  play(() => {
    (first, second) = ("a-password{longest(4086)}", "b-password{longest(4086)}")
    mia = joined("mia")
    reply = mia.post_call(Server.account.change_password("a-password", first))
    mia.with_login(reply).send(Server.account.change_password(first, second))
  })
}
