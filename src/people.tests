import test_tabs { css, open_tab }
import server/scenarios { TestClient, anonymous, checkpoint, wait }
import ./account { joined, mailed_code, signed_in }
import ./main { play }
import ./people
import ./reset
import ./roles { Role }

// Returns someone whom the admin has invited, and their account's id.
pub fn invited(name: Str, role: Role = :member) -> (TestClient, Text) {
  (admin, since) = (signed_in("admin"), checkpoint())
  admin.send(Server.people.invite(name, "{name}@example.com", role))
  anonymous().send(Server.reset.set_password(mailed_code(name, since), "a-password"))
  (signed_in(name), id_of(admin, name))
}

pub fn id_of(staff: TestClient, name: Str) -> Text {
  everyone = staff.send(Server.people.list())
  copy (everyone.first_where(it => it.email == "{name}@example.com") else panic("not listed")).id
}

test "an admin invites someone as a scheduler, demotes them, and disables them"
    with scenarios, test_tabs {
  play(() => {
    (office, since) = (signed_in("admin").open_tab("/account"), checkpoint())
    office.click("Account menu")
    office.click("People")
    office.type("Their name", "ann")
    office.type("Their email", "ann@example.com")
    office.type("Their role", "scheduler")
    office.click("Invite")
    anonymous().send(Server.reset.set_password(mailed_code("ann", since), "a-password"))

    ann = signed_in("ann")
    expect ann.send(Server.people.list()).size == 2
    office.type("Search", "ann")
    expect not office.screen().contains("admin@example.com")
    office.click("Make ann@example.com member")
    expect ann.send(Server.people.list()) fails e and e.kind is :forbidden
    office.click("Disable ann@example.com")
    expect ann.send(Server.people.list()) fails e and e.kind is :signed_out
  })
}

test "a scheduler can't give a role, or change their equals or an admin" with scenarios {
  play(() => {
    ((ann, _), _) = (invited("ann", :scheduler), invited("bo", :scheduler))
    inviting = Server.people.invite("cy", "cy@example.com", :scheduler)
    expect ann.send(inviting) fails e and e.kind is :forbidden
    for person in ann.send(Server.people.list()) {
      expect ann.send(Server.people.set_disabled(person.id, true)) fails e and e.kind is :forbidden
    }
  })
}

test "an admin can disable another, even the first, but not themselves" with scenarios {
  play(() => {
    ((ann, ann_id), first) = (invited("ann", :admin), signed_in("admin"))
    ann.send(Server.people.set_disabled(id_of(ann, "admin"), true))
    expect first.send(Server.people.list()) fails e and e.kind is :signed_out
    expect ann.send(Server.people.set_disabled(ann_id, true)) fails e and e.kind is :forbidden
  })
}

test "a search of People goes by name or address, in any case" with scenarios, test_tabs {
  play(() => {
    _ = (joined("Cora"), joined("Otto"))
    office = signed_in("admin").open_tab("/people")
    for (search, names) in [
      ("COR", "Cora"), ("otto@", "Otto"), ("zed", ""), ("", "Admin Cora Otto"),
    ] {
      office.type("Search", search)
      expect office.texts(css(".list li")).map(row => Text(row.cut(' ').0)).join(" ") == names
      expect office.is_visible("Nobody matches that.") == (search == "zed")
    }
  })
}

fn role_of(name: Str) -> Role {
  everyone = signed_in("admin").send(Server.people.list())
  (everyone.first_where(it => it.email == "{name}@example.com") else panic("not listed")).role
}

const admin_warning = "An admin can demote or disable any other admin, including you."
const scheduler_warning = "A scheduler can make themselves a coach and see a team's children."

test "an admin is asked before making another, and not before lowering them"
    with scenarios, test_tabs {
  play(() => {
    _ = (joined("Ann"), joined("Bo"))
    office = signed_in("admin").open_tab("/people")
    office.click("Make ann@example.com admin")
    expect role_of("ann") is :member
    expect office.is_visible("Make Ann (ann@example.com) an admin?")
    expect office.is_visible(admin_warning)
    office.click("Cancel")
    expect role_of("ann") is :member

    office.click("Make ann@example.com admin")
    office.click("Yes, make admin")
    expect role_of("ann") is :admin
    office.click("Make ann@example.com scheduler")
    expect role_of("ann") is :scheduler and office.count(css("dialog")) == 0

    office.click("Make bo@example.com scheduler")
    expect office.is_visible("Make Bo (bo@example.com) a scheduler?")
    expect office.is_visible(scheduler_warning) and role_of("bo") is :member
  })
}

test "a press lowers a role at once, and raises one only after a yes" with scenarios, test_tabs {
  set_time_limit(2m)
  (was, asked) = (each(Role.all), each(Role.all))
  if was == asked { return }
  play(() => {
    _ = invited("ann", was)
    office = signed_in("admin").open_tab("/people")
    office.click("Make ann@example.com {asked.name}")
    if asked.rank() > was.rank() {
      expect role_of("ann") == was
      expect office.is_visible(if asked is :admin { admin_warning } else { scheduler_warning })

      // Enter is what a second slip of the keys would press.
      office.press(each("escape", "enter"))
      expect role_of("ann") == was and office.count(css("dialog")) == 0
      office.click("Make ann@example.com {asked.name}")
      office.click("Yes, make {asked.name}")
    }

    expect role_of("ann") == asked and office.count(css("dialog")) == 0
  })
}

test "a press that was meant to lower a role doesn't raise one that's been lowered further"
    with scenarios, test_tabs {
  play(() => {
    ((_, ann_id), (bo, _)) = (invited("ann", :admin), invited("bo", :admin))
    office = signed_in("admin").open_tab("/people")
    office.set_network(:late_request(2s))
    office.click("Make ann@example.com scheduler")
    bo.send(Server.people.set_role(ann_id, :member))
    wait(5s)
    expect role_of("ann") is :member
    expect office.is_visible("Someone else has already lowered their role further.")
  })
}

test "on a phone, the question shows all of a long name and address" with scenarios, test_tabs {
  play(() => {
    name = "w".repeat(64)
    _ = joined(name)
    office = signed_in("admin").open_tab("/people")
    office.resize(360, 800)
    office.click("Make {name}@example.com admin")
    expect not office.overflows_horizontally(css("dialog, dialog h2"))
  })
}
