// The less common things to do to a whole rotor.
import calls
import editing { Draft }
import icons { Icon }
import router
import widgets/dialog
import widgets/menus
import ../../src/fitting
import ../../src/rotor_set_up { Settings }
import ../../src/rotors { ShownRotor }
import ../../src/state { Action }
import ./layout { Field, FormButtons }
import ./part_list_field { PartListField }

pub view RotorMenu(rotor: ShownRotor, allowed: [Action]) {
  live decision = calls.deciding_on(rotor.revision)
  live is_empty = rotor.layout.fitted().is_empty()
  var is_editing = false

  action strip() {
    skip if running

    question: Text = "Remove every blade from {rotor.name}?"
    detail = "They all go back to the stock, and any approval is cancelled."
    if await dialog.confirm(question, detail, accept: "Remove them", is_destructive: true) {
      await Server.fitting.strip(@decision.seen)
    }
  }

  action delete() {
    skip if running

    detail = "Its entries stay in the history."
    if await dialog.confirm(
      "Delete {rotor.name}?",
      detail,
      accept: "Delete",
      is_destructive: true,
    ) {
      await Server.rotor_set_up.delete(@decision.seen)
      router.replace("/")
    }
  }

  <menus.Menu aria-label="More for this rotor" class="icon">
    view label() { <Icon name={icons.ellipsis}/> }
    if allowed.has(:set_up) {
      <menus.MenuItem on.click={@is_editing = true}>
        "Edit name, tolerance or part numbers"
      </menus.MenuItem>
    }
    <menus.MenuItem on.click={Window.print()}>"Print build sheet"</menus.MenuItem>
    if allowed.has(:fit) and not @is_empty {
      <menus.MenuItem on.click={strip()}>"Remove all blades"</menus.MenuItem>
    }
    if allowed.has(:set_up) and @is_empty {
      <menus.MenuItem on.click={delete()}>"Delete rotor"</menus.MenuItem>
    }
  </menus.Menu>
  if @is_editing {
    <SettingsDialog rotor={rotor} on.close={@is_editing = false}/>
  }
}

view SettingsDialog(rotor: ShownRotor, on.close) {
  var draft = Draft.of(Settings {
    name: rotor.name,
    tolerance: rotor.layout.tolerance,
    takes: rotor.layout.takes,
  })

  <dialog.Dialog aria-label="Rotor settings" on.close={on.close()}>
    <h2>"Edit {rotor.name}"</h2>
    <form
      edits={edit @draft}
      key={rotor.id}
      on.submit={
        await Server.rotor_set_up.update(rotor.id, form)
        await on.close()
      }
    >
      <Field label="Name" value={edit @draft.name} required autocomplete="off"/>
      <Field
        label="Tolerance in grams"
        hint="Changing this or the part numbers cancels the rotor's approval."
        value={edit @draft.tolerance}
        inputmode="decimal"
        required
      />
      <PartListField takes={edit @draft.takes}/>
      <FormButtons submit="Save" on.cancel={on.close()}/>
    </form>
  </dialog.Dialog>
}
