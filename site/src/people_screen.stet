// The schedulers' list of accounts. For anyone else the query is refused, and they get the error
// page.
import text_search
import widgets/dialog
import ../../src/account
import ../../src/people { Person }
import ../../src/roles { Role }
import ./layout { Field, Shell }

view PeopleScreen() at "/people" in Shell {
  live everyone = await Server.people.list()
  live profile = await Server.account.profile()
  live is_admin = @profile.is_admin
  var search = ""
  live found =
    @everyone.filter(person => text_search.contains("{person.name} {person.email}", @search))

  <title>"People"</title>
  <hgroup>
    <h1>"People"</h1>
    <p>
      "To make someone a coach, add them to a team on the " <a href="/teams">"Teams screen"</a> "."
    </p>
  </hgroup>
  <div class="columns">
    <section class="wide">
      <h2>"Accounts"</h2>
      <input
        type="search"
        aria-label="Search"
        placeholder="Search by name or email"
        value={edit @search}
      />
      if @found.is_empty() { <p class="empty">"Nobody matches that."</p> }
      <ul class="list">
        for person in @found { <PersonRow person={person} is_admin={@is_admin}/> }
      </ul>
    </section>
    <section><h2>"Invite someone"</h2><InviteForm is_admin={@is_admin}/></section>
  </div>
}

view InviteForm(is_admin: Bool) {
  <form
    on.submit={
      await Server.people.invite(form)
      form.reset()
    }
  >
    <Field label="Their name" name="name" required autocomplete="off"/>
    <Field label="Their email" name="email" type="email" required autocomplete="off"/>
    <label>
      "Their role"
      <select name="role">
        for role in Role.all.filter(it => is_admin or it is :member) key role {
          <option value={role}>{role.name}</option>
        }
      </select>
    </label>
    if is_admin {
      <p class="muted">{warning_for(:admin)}</p>
    }
    <button class="primary">"Invite"</button>
  </form>
}

view PersonRow(person: Person, is_admin: Bool) {
  <li tabindex="-1">
    <div>
      "{person.name} ({person.email})"
      <small>
        {person.role.name}
        if person.is_invited { ", invited" }
      </small>
    </div>
    if person.may_change {
      for role in Role.all.filter(it => is_admin and it != person.role) key role {
        <button
          aria-label="Make {person.email} {role.name}"
          on.click={await change_role(person, role)}
        >
          "Make {role.name}"
        </button>
      }
      verb = if person.is_disabled { "Enable" } else { "Disable" }
      <button
        aria-label="{verb} {person.email}"
        on.click={await Server.people.set_disabled(person.id, not person.is_disabled)}
      >
        {verb}
      </button>
      if person.is_invited {
        <button
          aria-label="Delete {person.email}"
          on.click={await Server.people.withdraw(person.id)}
        >
          "Delete"
        </button>
      }
    }
  </li>
}

// Anyone can join under any name, so the question has their address too.
fn change_role(person: Person, role: Role) {
  if Int(role) < Int(person.role) {
    await Server.people.lower_role(person.id, role)
  } else if await dialog.confirm(
    "Make {person.name} ({person.email}) {if role is :admin { "an" } else { "a" }} {role.name}?",
    detail: warning_for(role),
    accept: "Yes, make {role.name}",
    is_destructive: true,
  ) {
    await Server.people.set_role(person.id, role)
  }
}

table warning_for(role: Role) -> Str {
  :member    => ""
  :scheduler => "A scheduler can make themselves a coach and see a team's children."
  :admin     => "An admin can demote or disable any other admin, including you."
}
