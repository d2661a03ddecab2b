// The forms that start a household and rename one.
import editing { Draft }
import router
import widgets/dialog
import ../../share/league { HouseholdName }
import ../../src/households
import ./layout { Field, SaveOrCancel }

pub view NoHousehold() {
  <hgroup>
    <h1>"Who do you bring to the box?"</h1>
    <p>"List your children's teams, and see your week as trips to the arena."</p>
  </hgroup>
  <div class="columns">
    <form
      class="card"
      on.submit={
        await Server.households.start(form)
        router.push("/household")
      }
    >
      <h2>"Start a household"</h2>
      <Field
        label="Household name"
        name="name"
        placeholder="The Hill family"
        required
        autocomplete="off"
      />
      <button class="primary">"Start"</button>
    </form>
    <div class="card stack">
      <h2>"Has someone at home already started one?"</h2>
      <p class="muted">
        "Ask them for an invitation link, from their Household screen. You'll then share one week, and coaches won't count your family twice."
      </p>
    </div>
  </div>
}

pub view RenameDialog(name: HouseholdName, on.close) {
  var draft = Draft.of(name)

  <dialog.Dialog aria-label="Rename your household" on.close={on.close()}>
    <form
      edits={edit @draft}
      key={1}
      on.submit={
        await Server.households.rename(form)
        on.close()
      }
    >
      <h2>"Rename your household"</h2>
      <Field label="Household name" value={edit @draft} required/>
      <SaveOrCancel on.cancel={on.close()}/>
    </form>
  </dialog.Dialog>
}
