import server/scenarios { Call }
import ./adults { household_of }
import ./children { ChildDetails }
import ./main { play }
import ./small_league { parent_of }

with scenarios

// JSON may end in any amount of space, so this changes nothing but the size.
fn padded(call: Call, size: Int) -> Call {
  Call { ..call, body: call.body + " ".repeat(size - call.body.size) }
}

test "a request to add a child is refused if it's over 64 KiB, and adds nobody" {
  play(() => {
    mia = parent_of("Hill", [])
    adding = mia.new_call(Server.children.add(ChildDetails { name: "Ava" }))
    expect padded(adding, each(70_000, 65_537, 1_900_000)).send().status() == 413
    expect household_of(mia).children.is_empty()
    expect padded(adding, 65_536).send().status() == 200
  })
}
