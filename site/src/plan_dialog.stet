// The plan for a rotor's empty slots, for a technician to check and then fit.
import calls
import widgets/dialog
import widgets/toasts
import ../../share/parts { parts_that_would_do }
import ../../share/rotor_layout { Layout }
import ../../src/plans { Plan }
import ../../src/rotors { ShownRotor }
import ./move_list { MoveList }

pub view PlanDialog(rotor: ShownRotor, on.close) {
  live found = Server.plans.propose(rotor.id)

  <dialog.Dialog aria-label="Plan" class="plan" on.close={on.close()}>
    <h2>"Pair up the empty slots"</h2>
    if @found is some(plan) {
      <PlanForm plan={plan} layout={rotor.layout} on.close={on.close()}/>
    } else {
      <p class="skeleton">"Working it out…"</p>
    }
  </dialog.Dialog>
}

view PlanForm(plan: Plan, layout: Layout, on.close) {
  live decision = calls.deciding_on(plan)
  live blades = plan.moves.size.with_noun("blade", "blades")
  live left_empty = layout.empty_slots().size - plan.moves.size

  <form
    on.submit={
      news: Text = "{@blades} fitted."
      await Server.plans.accept(@decision.seen)
      toasts.show(news, kind: :success)
      await on.close()
    }
  >
    if not plan.moves.is_empty() {
      <p class="muted">
        "Every pair is within tolerance, and is turned to help balance the rotor."
      </p>
      <MoveList layout={layout} moves={plan.moves}/>
    }
    if @left_empty > 0 {
      <p class="alert warning">
        "{@left_empty.with_noun("slot", "slots")} would stay empty. Choose one on the ring to see what it needs."
        if not layout.takes.is_empty() { " {parts_that_would_do(layout.takes)}" }
      </p>
    }
    <footer>
      <button type="button" on.click={on.close()}>"Cancel"</button>
      if not plan.moves.is_empty() { <button class="primary">"Fit {@blades}"</button> }
    </footer>
  </form>
}
