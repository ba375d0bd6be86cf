// Adding blades to the register, one at a time or as a pasted list.
import widgets/dialog
import widgets/tabs
import widgets/toasts
import ../../src/blades
import ./layout { Field, FormButtons }

table Method | label: Str {
  one_by_one | "One at a time"
  pasted     | "Paste a list"
}

pub view RegisterDialog(on.close) {
  var method = Method.one_by_one

  <dialog.Dialog aria-label="New blades" on.close={on.close()}>
    <div class="stack">
      <h2>"Register blades"</h2>
      <tabs.Tabs
        id="method"
        aria-label="Method"
        items={Method.all}
        selected={@method}
        on.select={@method = value}
      >
        view label(choice) { {choice.label} }
      </tabs.Tabs>
      <tabs.Panel id="method">
        match @method {
          :one_by_one => <OneBladeForm on.close={on.close()}/>
          :pasted => <PasteForm on.close={on.close()}/>
        }
      </tabs.Panel>
    </div>
  </dialog.Dialog>
}

// This stays open after each blade, since they're usually weighed in batches.
view OneBladeForm(on.close) {
  var saved_count = 0
  var part_number = ""

  <form
    on.submit={
      await Server.blades.register(form)
      form.reset()
      @saved_count += 1
      Window.focus("new-serial")
    }
  >
    <Field
      label="Serial number"
      id="new-serial"
      name="serial"
      required
      autocomplete="off"
      autofocus
    />
    <Field label="Weight in grams" name="weight" required inputmode="decimal" autocomplete="off"/>
    <Field
      label="Part number"
      hint="Optional. It's kept for the next blade."
      name="part_number"
      value={edit @part_number}
      autocomplete="off"
    />
    <footer>
      <p role="status" class="success tally">
        if @saved_count > 0 { "{@saved_count.with_noun("blade", "blades")} registered" }
      </p>
      <button type="button" on.click={on.close()}>"Done"</button>
      <button class="primary">"Register"</button>
    </footer>
  </form>
}

view PasteForm(on.close) {
  <form
    on.submit={
      count = await Server.blades.register_list(form)
      toasts.show("{count.with_noun("blade", "blades")} registered.", kind: :success)
      await on.close()
    }
  >
    <div>
      <label>
        "Serial numbers and weights"
        <textarea
          name="text"
          class="serial weigh-list"
          placeholder="FB-101  4512.30\nFB-102  4511.85"
          required
        ></textarea>
      </label>
      <small class="muted">
        "Put each blade on a line, with its weight in grams. Two columns from a spreadsheet will do."
      </small>
    </div>
    <Field
      label="Part number"
      hint="Optional. Every blade in the list gets it."
      name="part_number"
      autocomplete="off"
    />
    <FormButtons submit="Register all" on.cancel={on.close()}/>
  </form>
}
