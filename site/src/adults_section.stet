// The adults who share a household, and the link that invites another.
import avatar { Avatar }
import browser { window }
import calls
import icons { Icon }
import widgets/dialog
import widgets/toasts
import ../../src/adults { Adult }
import ../../src/households { OwnHousehold }

pub view AdultsSection(household: OwnHousehold) {
  <section>
    <h2>"Adults"</h2>
    <ul class="list adults">
      for adult in household.adults {
        <li>
          <Avatar name={adult.name}/>
          <div><strong>{adult.name}</strong></div>
          if adult.is_you {
            <LeaveButton everyone={household.adults}/>
          } else if adult.is_founder {
            <span class="muted">"Started this household"</span>
          } else {
            <RemoveButton adult={adult}/>
          }
        </li>
      }
    </ul>
    if household.invitation_code is some(code) {
      <InvitationLink code={code} key={code}/>
    } else {
      <p class="muted">
        "Does a partner, an auntie or a grandparent drive too? They can share your week."
      </p>
      <div>
        <button on.click={await Server.adults.invite()}>
          <Icon name={icons.user_plus}/>"Invite an adult"
        </button>
      </div>
    }
  </section>
}

view LeaveButton(everyone: List<Adult>) {
  live decision = calls.deciding_on(everyone)
  live detail = if everyone.size == 1 {
    "You're its only adult, so it will be deleted, and its children taken off their teams."
  } else {
    "You'll need an invitation to come back."
  }

  <button
    class="small ghost"
    on.click={
      if await dialog.confirm(
        "Leave this household?",
        detail: @detail,
        accept: "Yes, leave",
        is_destructive: true,
      ) {
        await Server.adults.leave(@decision.seen)
      }
    }
  >
    "Leave"
  </button>
}

view RemoveButton(adult: Adult) {
  <button
    class="small ghost"
    aria-label="Remove {adult.name}"
    on.click={
      if await dialog.confirm(
        "Remove {adult.name} from your household?",
        accept: "Yes, remove",
        is_destructive: true,
      ) {
        await Server.adults.remove(adult.id)
      }
    }
  >
    "Remove"
  </button>
}

// A browser doesn't send what follows the # to any server, so the code stays out of access logs.
view InvitationLink(code: Str) {
  var link = ""

  task find_origin { @link = "{window.origin}/join#{code}" }

  <div class="card stack">
    <label>
      "Invitation link"
      <input readonly value={@link} data-never-store=""/>
    </label>
    <small class="muted">
      "It works once, within a week. Whoever uses it can see and change your household."
    </small>
    <div class="row">
      <button
        on.click={
          is_copied = await Clipboard.write(@link)
          toasts.show(if is_copied { "Copied." } else { "Select the link, and copy it by hand." })
        }
      >
        <Icon name={icons.link}/>"Copy link"
      </button>
      <button class="ghost" on.click={await Server.adults.withdraw_invitation()}>"Withdraw"</button>
    </div>
  </div>
}
