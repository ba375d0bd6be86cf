// One blade: its weight, where it is, and all that has happened to it.
import calls
import editing { Draft }
import icons { Icon }
import router
import widgets/dialog
import widgets/toasts
import ../../src/account
import ../../src/blades { ShownBlade }
import ../../src/damage
import ./blade_parts {
  BladeBadge, DamageButton, DamageDialog, DamageReports, PositionLink, serial_named,
}
import ./history_screen { HistoryList }
import ./layout { Field, FormButtons, Shell }
import ./numbering_dialogs { RenumberBladeDialog }

view BladeScreen(name: Text) at "/blades/{name}" in Shell {
  live me = await Server.account.me()
  live blade = await Server.blades.one(serial_named(name))
  live is_in_stock = @blade.position is none
  var is_reweighing = false
  var is_renumbering = false
  var is_reporting = false

  <title>{@blade.serial}</title>
  <header>
    <h1 class="titled">{@blade.serial} <BladeBadge status={@blade.status}/></h1>
    <div class="row">
      if @is_in_stock {
        <button on.click={@is_reweighing = true}><Icon name={icons.weight}/>"Reweigh"</button>
      }
      if @me.allowed.has(:renumber) {
        <button on.click={@is_renumbering = true}>
          <Icon name={icons.tag}/>"Change part number"
        </button>
      }
      <DamageButton on.click={@is_reporting = true}/>
      if @me.allowed.has(:inspect) { <Inspection blade={@blade}/> }
    </div>
  </header>
  if @blade.status == :damaged {
    <div class="alert danger"><DamageReports notes={@blade.damage}/></div>
  }
  <dl class="stats">
    <div><dt>"Weight"</dt><dd>"{@blade.weight} g"</dd></div>
    <div>
      <dt>"Part number"</dt>
      <dd class="part-number">
        if @blade.part_number is some(number) {
          {number}
        } else {
          <span class="muted">"None"</span>
        }
      </dd>
    </div>
    <div><dt>"Where"</dt><dd><PositionLink position={@blade.position}/></dd></div>
  </dl>
  <section>
    <h2>"History"</h2>
    <HistoryList topic={:blade(@blade.serial)}/>
  </section>
  if @is_reporting {
    <DamageDialog serial={@blade.serial} on.close={@is_reporting = false}/>
  }
  if @is_renumbering {
    <RenumberBladeDialog blade={@blade} on.close={@is_renumbering = false}/>
  }
  if @is_reweighing {
    <ReweighDialog blade={@blade} on.close={@is_reweighing = false}/>
  }
}

view Inspection(blade: ShownBlade) {
  live decision = calls.deciding_on(blade)

  action strike_off() {
    skip if running

    serial = copy blade.serial
    detail = "It leaves the register, and its entries stay in the history."
    if await dialog.confirm(
      "Strike off {serial}?",
      detail,
      accept: "Strike it off",
      is_destructive: true,
    ) {
      await Server.blades.strike_off(@decision.seen)
      toasts.show("{serial} has been struck off.")
      router.replace("/blades")
    }
  }

  if blade.status == :damaged {
    <button on.click={await Server.damage.pass_as_sound(@decision.seen)}>
      <Icon name={icons.check}/>"Pass as sound"
    </button>
  }
  if blade.position is none {
    <button class="ghost" on.click={strike_off()}><Icon name={icons.trash_2}/>"Strike off"</button>
  }
}

view ReweighDialog(blade: ShownBlade, on.close) {
  var draft = Draft.of(blade.weight)

  <dialog.Dialog aria-label="New weight" on.close={on.close()}>
    <h2>"Reweigh {blade.serial}"</h2>
    <form
      edits={edit @draft}
      key={blade.serial}
      on.submit={
        await Server.blades.reweigh(blade.serial, form)
        await on.close()
      }
    >
      <Field label="Weight in grams" value={edit @draft} inputmode="decimal" required/>
      <FormButtons submit="Save" on.cancel={on.close()}/>
    </form>
  </dialog.Dialog>
}
