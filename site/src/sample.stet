// Sample rotors for trying the app. They're made by the calls that a person would make, one after
// another, so the server has no special route that could get round its rules.
import calls { Seen }
import widgets/dialog
import ../../share/measures { Grams, Tolerance, Weight }
import ../../share/rotor_layout { SlotCount }
import ../../src/blades
import ../../src/damage
import ../../src/plans
import ../../src/rotor_set_up

// Each rotor gets `pairs` pairs of blades that weigh about `weight`. A case's name starts their
// serial numbers.
table Rig | title: Str | part: Str | slots: SlotCount | tolerance: Tolerance | weight: Weight
    | pairs: Int {
  bs | "Bird strike rig" | "FAN-BS4" | 18 | 1.5 | 4500 | 9
  cw | "Crosswind rig"   | "FAN-CW2" | 22 | 2   | 3860 | 7
  dm | "Demonstrator 2"  | "FAN-DM2" | 24 | 1.5 | 5210 | 12
  nm | "Noise model"     | "FAN-NM1" | 36 | 1.2 | 310  | 18
}

// Of the two blades that get damaged, one has a single spare here and the other needs a pair.
const bird_strike_spares = """
  BS-219 4510.40
  BS-220 4512.15
  BS-221 4526.10
  BS-222 4526.65
  """

const crosswind_spares = """
  CW-230 3862.40
  CW-231 3863.15
  CW-232 3866.90
  CW-233 3867.20
  CW-234 3871.05
  CW-235 3872.60
  CW-236 3875.30
  CW-237 3875.85
  """

// This is only offered while there are no blades, or real ones might be fitted to a sample rotor.
pub view SampleButton() {
  live registered = Server.blades.list()

  if @registered?.size == 0 { <button on.click={load()}>"Load sample data"</button> }
}

action load() {
  skip if running

  detail =
    "This adds four rotors and their blades. You can delete them, but they stay in the history."
  if not await dialog.confirm("Load sample data?", detail, accept: "Load it") { return }
  for rig in Rig.all { await build(rig) }
  _ = await Server.blades.register_list(bird_strike_spares, Rig.bs.part)
  _ = await Server.blades.register_list(crosswind_spares, Rig.cw.part)
  await Server.damage.report("BS-101", "Leading edge dented in run 14")
  await Server.damage.report("BS-107", "Tip curled")
}

fn build(rig: Rig) {
  id = await Server.rotor_set_up.create(rig.title, rig.slots, rig.tolerance, [rig.part])
  _ = await Server.blades.register_list(weigh_list(rig), rig.part)

  // allow(unchecked-edit): nobody is shown this plan, so any will do.
  await Server.plans.accept(Seen.of(await Server.plans.propose(id)))
}

// The remainders scatter the pairs over 19 g, and keep each pair within 1 g.
fn weigh_list(rig: Rig) -> Text {
  var list = ""
  for pair in 1..=rig.pairs {
    weight = rig.weight + Grams.units(pair * 1_100 % 1_930)
    partner = weight + Grams.units(pair * 67 % 190 - 95)
    list.add("{rig.name}-{99 + 2 * pair} {weight}\n{rig.name}-{100 + 2 * pair} {partner}\n")
  }

  list
}
