// Where a rotor stands, what it needs next, and the engineer's buttons for that.
import calls
import icons { Icon }
import locale
import widgets/dialog
import ../../share/rotor_layout { Layout, Slot }
import ../../src/approvals
import ../../src/history { ShownEntry }
import ../../src/rotors { ShownRotor, Stage }
import ../../src/state { Action }
import ./layout { Field, FormButtons }
import ./plan_dialog { PlanDialog }

pub view StageBadge(stage: Stage) {
  <span class="badge {tone(stage)}">{stage_label(stage)}</span>
}

pub table stage_label(stage: Stage) -> Str {
  :building => "Being built"
  :damaged  => "Needs repair"
  :ready    => "Awaiting approval"
  :approved => "Approved"
}

table tone(stage: Stage) -> Literal {
  :building => "primary"
  :damaged  => "danger"
  :ready    => "warning"
  :approved => "success"
}

pub view StandingBanner(rotor: ShownRotor, allowed: [Action]) {
  live may_approve = allowed.has(:approve)
  live decision = calls.deciding_on(rotor.revision)
  var is_withdrawing = false
  var is_planning = false

  <div class="standing" data-stage={rotor.stage.name}>
    <StageIcon stage={rotor.stage}/>
    <div role="status">
      <strong>{headline(rotor.stage, rotor.layout)}</strong>
      if rotor.verdict is some(verdict) { <p class="muted">{verdict_text(verdict)}</p> }
    </div>
    if allowed.has(:fit) and not rotor.layout.empty_slots().is_empty() {
      <button on.click={@is_planning = true}>
        <Icon name={icons.shuffle}/>"Pair up from stock"
      </button>
    }
    if @may_approve and rotor.stage == :ready {
      <button class="primary" on.click={await Server.approvals.approve(@decision.seen)}>
        "Approve layout"
      </button>
    }
    if @may_approve and rotor.stage == :approved {
      <button on.click={@is_withdrawing = true}>"Withdraw approval"</button>
    }
  </div>
  if @is_planning {
    <PlanDialog rotor={rotor} on.close={@is_planning = false}/>
  }
  if @is_withdrawing {
    <dialog.Dialog aria-label="Withdrawal" on.close={@is_withdrawing = false}>
      <h2>"Withdraw the approval of {rotor.name}"</h2>
      <form
        on.submit={
          await Server.approvals.withdraw(@decision.seen, form)
          @is_withdrawing = false
        }
      >
        <Field
          label="Reason"
          hint="The whole team can read this."
          name="reason"
          required
          autocomplete="off"
        />
        <FormButtons submit="Withdraw" on.cancel={@is_withdrawing = false}/>
      </form>
    </dialog.Dialog>
  }
}

view StageIcon(stage: Stage) {
  match stage {
    :building => <Icon name={icons.wrench}/>
    :damaged => <Icon name={icons.triangle_alert}/>
    :ready => <Icon name={icons.hourglass}/>
    :approved => <Icon name={icons.badge_check}/>
  }
}

fn headline(stage: Stage, layout: Layout) -> Text {
  match stage {
    :building => "{layout.empty_slots().size.with_noun("slot is", "slots are")} still empty."
    :damaged => damage_text(layout.damaged_slots())
    :ready => "The layout is finished, and needs an engineer's approval."
    :approved => "This layout is approved for test."
  }
}

fn damage_text(slots: [Slot]) -> Text {
  numbers = locale.list(slots.map(slot => "{slot}"))
  if slots.size == 1 {
    "The blade in slot {numbers} is damaged."
  } else {
    "The blades in slots {numbers} are damaged."
  }
}

fn verdict_text(verdict: ShownEntry) -> Text {
  when = locale.date_time(verdict.at)
  match verdict.event {
    :approved => "Approved by {verdict.author} on {when}. Any change cancels this."
    :approval_withdrawn(reason) => "{verdict.author} withdrew the approval on {when}: {reason}"
    else => "A change by {verdict.author} cancelled the last approval on {when}."
  }
}
