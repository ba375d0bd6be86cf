// Plays a shift of generated steps on the server and on a plain model, and compares the two after
// each step. Whatever the model allows has to succeed, and whatever it doesn't has to be refused.
import calls { Edit, ExportCall, Seen }
import server/scenarios { TestClient }
import ../share/measures { Grams, Tolerance, Weight }
import ./approvals
import ./blades
import ./damage
import ./fitting
import ./fitting { Swap }
import ./main { play }
import ./numbering
import ./offers
import ./plans
import ./rotor_set_up
import ./rotor_set_up { Settings }
import ./rotors { Revision }
import ./shift_model { Model, Rig }
import ./workshop { Workshop, full_rig }

// These are chosen to give ties, and gaps of exactly a tolerance.
const weights = [
  9_900, 9_950, 10_000, 10_050, 10_100, 10_150, 10_500, 10_550, 10_900, 11_000, 11_050, 11_100,
]

const tolerances = [100, 50, 90, 0, 500]

const notes: List<Text> = ["Cracked", "Bent", "Nicked"]

// FAN is the likeliest, so that rotors with a list still get offers.
const designs: List<Text?> = ["FAN", "FAN-B", "FAN", "NOISE", "FAN", none]

const lists: List<List<Text>> = [[], ["FAN"], ["FAN", "FAN-B"], ["FAN-B", "NOISE"]]

// A position in a list, which wraps around if the list is shorter.
type Pick = Int where 0 <= it <= 11

type BladeStep = reweigh(Pick) | damage(Pick) | pass | strike_off(comes_back_as: Pick?)

type RigStep =
  | fit(slot: Pick, blade: Pick)
  | remove(Pick)
  | swap(slot: Pick, other_slot: Pick)
  | strip
  | repair(Pick)
  | pair_up
  | approve
  | withdraw
  | set_tolerance(Pick)
  | set_list(Pick)

type Step =
  | register(weight: Pick, design: Pick)
  | renumber(blade: Pick, other_blade: Pick, design: Pick)
  | on_blade(Pick, BladeStep)
  | on_first_rig(RigStep)
  | on_second_rig(RigStep)

// `revisions` has each rig's latest.
type Shift { shop: Workshop, model: Model, revisions: List<Revision> = [], registered: Int = 0 }

// The first rig is finished. The second has six slots, a tighter tolerance, a list, and one blade.
fn Shift.start() -> Shift {
  shop = full_rig()
  shop.renumber("A\nB\nC\nD", designs[0])
  rig_b = shop.add_rig("Rig B", 6, 0.5, lists[2])
  stock = [("A", 10_000), ("B", 11_000), ("C", 10_040), ("D", 10_910)]
  rigs = [
    Rig { id: shop.rotor_id, tolerance: 100, slots: ["A", "B", "C", "D"] },
    Rig {
      id: rig_b.rotor_id,
      tolerance: 50,
      slots: ["N0", none, none, none, none, none],
      list: lists[2],
    },
  ]

  var shift = Shift {
    shop,
    model: Model {
      hundredths: Map.of(stock, it => (Text(it.0), it.1)),
      designs: Map.of(stock, it => (Text(it.0), designs[0])),
      rigs,
    },
  }

  for at, hundredths in [10_100, 10_150, 9_900, 9_950, 10_500, 10_550] {
    shift.register(hundredths, designs[at])
  }

  rig_b.fit(1, "N0")
  shift.compare()
  shift
}

// Sends the call, which has to succeed just if the model allows it.
fn attempt<T: Owned>(client: TestClient, call: ExportCall<T>, is_allowed: Bool) -> Bool {
  expect is_allowed != (client.send(call) fails e and e.kind is :invalid)
  is_allowed
}

fn Shift.register(edit self, hundredths: Int, design: Text?) {
  serial: Text = "N{@registered}"
  @shop.register([(serial, Grams.units(hundredths))], design)
  @model.designs[serial] = design
  @model.hundredths[serial] = hundredths
  @registered += 1
}

fn Shift.serial(self, pick: Pick) -> Text? {
  serials = @model.hundredths.keys()
  serials.get(pick % max(serials.size, 1))
}

fn Shift.renumber(edit self, serials: [Text], design: Text?) {
  var changed = copy @model
  for serial in serials { changed.set_design(serial, design) }
  call = Server.numbering.update_list(serials.join("\n"), design)
  if attempt(@shop.eve, call, changed.has_right_blades()) { @model = changed }
}

fn Shift.work_on_blade(edit self, serial: Text, step: BladeStep) {
  (is_damaged, is_in_stock) = (@model.is_damaged(serial), not @model.is_fitted(serial))
  match step {
    :reweigh(pick) => {
      (was, now) = (@model.hundredths[serial], weights[pick])
      call = Server.blades.reweigh(serial, Edit<Weight>.of(Grams.units(was), Grams.units(now)))
      if attempt(@shop.tess, call, is_in_stock or was == now) { @model.hundredths[serial] = now }
    }
    :damage(pick) => {
      note = notes[pick % notes.size]
      @shop.tess.send(Server.damage.report(serial, note))
      @model.set_reports(serial, @model.reports_on(serial) + [note])
    }
    :pass => if attempt(@shop.eve, @shop.passing(serial), is_damaged) {
      @model.set_reports(serial, [])
    }
    :strike_off(comes_back_as) => {
      blade = @shop.blade(serial)
      if not attempt(@shop.eve, @shop.striking_off(serial), is_in_stock) { return }

      // It's the same blade if it's registered again, so the model keeps its reports.
      if comes_back_as is some(pick) {
        @model.designs[serial] = designs[pick % designs.size]
        return @shop.register([(serial, blade.weight)], @model.designs[serial])
      }

      _ = @model.hundredths.swap_remove(serial)
    }
  }
}

fn Shift.work_on_rig(edit self, at: Int, step: RigStep) {
  (rig, seen) = (copy @model.rigs[at], Seen.of(@revisions[at]))
  match step {
    :fit(slot, blade) => {
      (index, serial) = (slot % rig.slots.size, @serial(blade) else return)
      is_allowed = rig.slots[index] is none and @model.candidates(rig, index).has(serial)
      if attempt(@shop.tess, Server.fitting.fit(rig.id, index + 1, serial), is_allowed) {
        @model.rigs[at].set(index, serial)
      }
    }
    :remove(slot) => {
      index = slot % rig.slots.size
      @shop.tess.send(Server.fitting.remove(rig.id, index + 1, rig.slots[index] else return))
      @model.rigs[at].set(index, none)
    }
    :strip => {
      @shop.tess.send(Server.fitting.strip(seen))
      for index in 0..rig.slots.size { @model.rigs[at].set(index, none) }
    }
    :swap(slot, other_slot) => @swap(at, slot % rig.slots.size, other_slot % rig.slots.size)
    :repair(slot) => @repair(at, slot % rig.slots.size)
    :pair_up => @pair_up(at)
    :approve => if attempt(
      @shop.eve,
      Server.approvals.approve(seen),
      @model.stage(rig) == "ready",
    ) {
      @model.rigs[at].is_approved = true
    }
    :withdraw => if attempt(@shop.eve, Server.approvals.withdraw(seen, "Why"), rig.is_approved) {
      @model.rigs[at].is_approved = false
    }
    :set_tolerance(pick) => {
      tolerance = tolerances[pick % tolerances.size]
      call = Server.rotor_set_up.update(
        rig.id,
        Edit.of(settings(at, rig), settings(at, Rig { ..rig, tolerance })),
      )
      if attempt(@shop.eve, call, @model.largest_gap(rig) <= tolerance)
          and tolerance != rig.tolerance {
        @model.rigs[at] = Rig { ..rig, tolerance, is_approved: false }
      }
    }
    :set_list(pick) => {
      list = lists[pick % lists.size]
      var changed = copy @model
      if list != rig.list { changed.rigs[at] = Rig { ..rig, list, is_approved: false } }
      typed = Rig { ..rig, list: list.reversed() + list.map(it => it.lower_ascii()) }
      call = Server.rotor_set_up.update(rig.id, Edit.of(settings(at, rig), settings(at, typed)))
      if attempt(@shop.eve, call, changed.has_right_blades()) { @model = changed }
    }
  }
}

fn settings(at: Int, rig: Rig) -> Settings {
  Settings { name: ["Rig A", "Rig B"][at], tolerance: Grams.units(rig.tolerance), takes: rig.list }
}

// If the first slot is empty, this starts from the next one that isn't.
fn Shift.swap(edit self, at: Int, first: Int, other_index: Int) {
  rig = copy @model.rigs[at]
  clockwise = List.filled_by(rig.slots.size, steps => (first + steps) % rig.slots.size)
  index = clockwise.first_where(it => rig.slots[it] is not none) else return
  swap = Swap {
    rotor_id: rig.id,
    slot: index + 1,
    serial: rig.slots[index] else panic("it isn't empty"),
    other_slot: other_index + 1,
    other_serial: rig.slots[other_index],
  }

  call = Server.fitting.swap(Seen.of(swap))
  if attempt(@shop.tess, call, @model.may_swap(rig, index, other_index)) {
    @model.rigs[at] = rig.swapped(index, other_index)
  }
}

// Checks the offer for a slot, and accepts it.
fn Shift.repair(edit self, at: Int, index: Int) {
  (model, rig) = (copy @model, copy @model.rigs[at])
  found = @shop.tess.send(Server.offers.advice(rig.id, index + 1)).offer
  moves = found?.moves else []
  incoming = moves.map(move => copy move.incoming.serial)
  singles = model.candidates(rig, index)
  if model.is_sound(rig.slots[index]) {
    expect found is none
  } else if rig.across(index) is some(staying) and not singles.is_empty() {
    best = singles.map(it => (model.gap(it, staying), model.hundredths[it])).min()
    expect moves.map(move => move.slot - 1) == [index] and singles.has(incoming[0])
    expect (model.gap(incoming[0], staying), model.hundredths[incoming[0]]) == best
  } else if model.pairs(rig).map(it => model.pair_cost(rig, index, it)).min() is some(best) {
    expect moves.map(move => move.slot - 1) == [index, rig.opposite(index)]
    pair = (copy incoming[0], copy incoming[1])
    expect model.pairs(rig).has(pair) and model.pair_cost(rig, index, pair) == best
  } else {
    expect found is none
  }

  @shop.tess.send(Server.offers.accept(Seen.of(found else return)))
  for move in moves {
    expect move.outgoing == rig.slots[move.slot - 1]
    @model.rigs[at].set(move.slot - 1, move.incoming.serial)
  }
}

// The model has to allow each of the plan's moves, and then have nothing more to fit.
fn Shift.pair_up(edit self, at: Int) {
  plan = @shop.tess.send(Server.plans.propose(@model.rigs[at].id))
  @shop.tess.send(Server.plans.accept(Seen.of(plan)))
  for move in plan.moves {
    (index, serial) = (move.slot - 1, move.incoming.serial)
    expect @model.rigs[at].slots[index] is none
    expect @model.candidates(@model.rigs[at], index).has(serial)
    @model.rigs[at].set(index, serial)
  }

  rig = @model.rigs[at]
  for index, held in rig.slots {
    if held is not none { continue }
    if rig.across(index) is none { expect @model.pairs(rig).is_empty() }
    if @model.is_sound(rig.across(index)) { expect @model.candidates(rig, index).is_empty() }
  }
}

fn Shift.compare(edit self) {
  shown = @shop.eve.send(Server.rotors.list())
  for at, rig in @model.rigs {
    expect shown[at].layout.blades.map(blade => blade.map(it => copy it.serial)) == rig.slots
    expect shown[at].layout.tolerance.units == rig.tolerance
    expect shown[at].layout.takes == rig.list
    expect @shop.eve.send(Server.blades.spare_count(rig.id)) == @model.spares(rig).size
    expect shown[at].stage.name == @model.stage(rig)
    expect shown[at].layout.fitted().all(it => it.damage == @model.reports_on(it.serial))
  }

  register = @shop.eve.send(Server.blades.list())
  expect Map.of(register, blade => (copy blade.serial, Int(blade.weight.units)))
    == @model.hundredths
  for blade in register {
    expect (blade.status == :damaged) == @model.is_damaged(blade.serial)
    expect blade.damage == @model.reports_on(blade.serial)
    expect blade.part_number == @model.designs[blade.serial]
    expect (blade.position is not none) == @model.is_fitted(blade.serial)
  }

  @revisions = shown.map(rotor => copy rotor.revision)
}

// All that an engineer sees of a rig.
fn Shift.looks(self, at: Int) -> (Rig, List<(List<Text>, Text?)>) {
  rig = @model.rigs[at]
  (
    rig,
    rig.slots
      .filter_map(held => held)
      .map(serial => (@model.reports_on(serial), copy @model.designs[serial])),
  )
}

fn Shift.take_step(edit self, step: Step) {
  (looks, revisions) = ([@looks(0), @looks(1)], copy @revisions)
  match step {
    :register(weight, design) => @register(weights[weight], designs[design % designs.size])
    :renumber(blade, other_blade, design) => @renumber(
      [@serial(blade) else return, @serial(other_blade) else return],
      designs[design % designs.size],
    )
    :on_blade(pick, work) => @work_on_blade(@serial(pick) else return, work)
    :on_first_rig(work) => @work_on_rig(0, work)
    :on_second_rig(work) => @work_on_rig(1, work)
  }

  @compare()
  for at in 0..2 {
    expect (@revisions[at] == revisions[at]) == (@looks(at) == looks[at])
  }
}

test "the server agrees with a plain model, whatever the team does" (steps: [Step; 60])
    with scenarios {
  set_time_limit(2m)
  play(() => {
    var shift = Shift.start()
    for step in steps { shift.take_step(step) }
  })
}
