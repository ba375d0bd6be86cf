// Changing the part number of one blade, or of a pasted list.
import editing { Draft }
import widgets/dialog
import widgets/toasts
import ../../src/blades { ShownBlade }
import ../../src/numbering { Numbering }
import ./layout { Field, FormButtons }

pub view RenumberBladeDialog(blade: ShownBlade, on.close) {
  var draft = Draft.of(Numbering { part_number: blade.part_number })

  <dialog.Dialog aria-label="New part number" on.close={on.close()}>
    <h2>"Change the part number of {blade.serial}"</h2>
    <form
      edits={edit @draft}
      key={blade.serial}
      on.submit={
        await Server.numbering.update(blade.serial, form)
        await on.close()
      }
    >
      <Field
        label="Part number"
        hint="Leave it blank for none. A change cancels any approval of the rotor that it's in."
        value={edit @draft.part_number}
        autocomplete="off"
      />
      <FormButtons submit="Save" on.cancel={on.close()}/>
    </form>
  </dialog.Dialog>
}

// The button says when it would clear them, so that a forgotten field isn't taken for that.
pub view RenumberListDialog(on.close) {
  var part_number = ""

  <dialog.Dialog aria-label="New part numbers" on.close={on.close()}>
    <h2>"Set part numbers"</h2>
    <form
      on.submit={
        count = await Server.numbering.update_list(form)
        toasts.show("Saved for {count.with_noun("blade", "blades")}.", kind: :success)
        await on.close()
      }
    >
      <div>
        <label>
          "Serial numbers"
          <textarea
            name="text"
            class="serial weigh-list"
            placeholder="FB-101\nFB-102"
            required
          ></textarea>
        </label>
        <small class="muted">"Put each on a line, up to 1,000 of them."</small>
      </div>
      <Field
        label="Their part number"
        hint="Leave it blank for none. Changing a fitted blade's cancels its rotor's approval."
        name="part_number"
        value={edit @part_number}
        autocomplete="off"
      />
      <FormButtons
        submit={if @part_number.is_blank() { "Clear them all" } else { "Set them all" }}
        on.cancel={on.close()}
      />
    </form>
  </dialog.Dialog>
}
