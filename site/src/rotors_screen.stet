// The first screen, which has a card for each rotor.
import editing { Draft }
import icons { Icon }
import router
import widgets/dialog
import ../../src/rotors { ShownRotor, Stage }
import ./layout { Field, FormButtons, Shell }
import ./part_list_field { PartListField }
import ./ring { MiniRing }
import ./sample { SampleButton }
import ./standing { StageBadge, stage_label }
import ../../src/account
import ../../src/rotor_set_up

view RotorsScreen() at "/" in Shell {
  live me = await Server.account.me()
  live all_rotors = await Server.rotors.list()
  var is_adding = false

  <title>"Rotors"</title>
  <header>
    <hgroup><h1>"Rotors"</h1><p>"Each test rotor, and what it needs next."</p></hgroup>
    if @me.allowed.has(:set_up) {
      <button class="primary" on.click={@is_adding = true}>
        <Icon name={icons.plus}/>"New rotor"
      </button>
    }
  </header>
  if @all_rotors.is_empty() {
    <div class="empty">
      <Icon name={icons.fan}/>
      <p>
        "There are no rotors yet. An engineer sets one up, and technicians then fit its blades."
      </p>
      if @me.allowed.has(:administer) {
        <SampleButton/>
      }
    </div>
  } else {
    <dl class="stats">
      for stage in Stage.all {
        <div>
          <dt>{stage_label(stage)}</dt><dd>"{@all_rotors.count(it => it.stage == stage)}"</dd>
        </div>
      }
    </dl>
  }
  <ul class="rotor-cards">
    for rotor in @all_rotors { <RotorCard rotor={rotor}/> }
  </ul>
  if @is_adding { <NewRotorDialog on.close={@is_adding = false}/> }
}

view RotorCard(rotor: ShownRotor) {
  live layout = rotor.layout

  <li>
    <a class="card rotor-card" href="/rotors/{rotor.id}" aria-label={rotor.name}>
      <MiniRing layout={@layout}/>
      <div>
        <h2>{rotor.name}</h2>
        <StageBadge stage={rotor.stage}/>
        <p class="muted">"{@layout.fitted().size} of {@layout.slot_count} blades fitted"</p>
        <p class="muted">"Tolerance {@layout.tolerance} g"</p>
      </div>
    </a>
  </li>
}

view NewRotorDialog(on.close) {
  var takes = Draft<List<Text>>.blank()

  <dialog.Dialog aria-label="Set up a rotor" on.close={on.close()}>
    <h2>"New rotor"</h2>
    <form
      edits={edit @takes}
      key="new rotor"
      on.submit={
        id = await Server.rotor_set_up.create(form)
        router.push("/rotors/{id}")
      }
    >
      <Field label="Name" name="name" required autocomplete="off"/>
      <Field
        label="Slots"
        hint="An even number, which can't be changed later."
        name="slot_count"
        inputmode="numeric"
        required
      />
      <Field
        label="Tolerance in grams"
        hint="The most that two opposite blades may differ by."
        name="tolerance"
        inputmode="decimal"
        required
      />
      <PartListField takes={edit @takes}/>
      <FormButtons submit="Create rotor" on.cancel={on.close()}/>
    </form>
  </dialog.Dialog>
}
