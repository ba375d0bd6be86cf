// A small team with one rotor, which most scenes start from. A helper such as `pass` does the work.
// One such as `passing` only makes the call, from what's shown now, for a test to send later or as
// someone else.
import calls { Edit, ExportCall, Seen }
import test_tabs { BrowserTab, css }
import server/scenarios { TestClient }
import ../share/measures { Tolerance, Weight }
import ../share/rotor_layout { Slot, SlotCount }
import ./approvals
import ./blades { ShownBlade }
import ./damage
import ./fitting
import ./history
import ./moves { Move }
import ./numbering
import ./offers
import ./offers { Advice, Offer }
import ./people { engineer, technician }
import ./plans
import ./plans { Plan }
import ./rotors { ShownRotor }
import ./rotor_set_up
import ./rotor_set_up { Settings }
import ./state { Event, Topic }

// Tess is a technician, and Eve is an engineer.
pub data Workshop { tess: TestClient, eve: TestClient, rotor_id: Text }

// "Rig A" is empty and has a tolerance of 1 g, and there are no blades.
pub fn bare_rig(slot_count: SlotCount, takes: List<Text>) -> Workshop {
  (tess, eve) = (technician(), engineer())
  rotor_id = eve.send(Server.rotor_set_up.create("Rig A", slot_count, 1, takes))
  Workshop { tess, eve, rotor_id }
}

// It has four empty slots, and takes any blade. A and C match, and so do B and D.
pub fn empty_rig() -> Workshop {
  shop = bare_rig(4, [])
  shop.register([("A", 100), ("B", 110), ("C", 100.4), ("D", 109.1)])
  shop
}

// The same, with A, B, C and D in slots 1 to 4.
pub fn full_rig() -> Workshop {
  shop = empty_rig()
  for index, serial in ["A", "B", "C", "D"] { shop.fit(index + 1, serial) }
  shop
}

// Sets up another rotor, and returns the same team at work on that one.
pub fn Workshop.add_rig(
  self,
  name: Str = "Rig B",
  slot_count: SlotCount = 2,
  tolerance: Tolerance = 1,
  takes: List<Text> = [],
) -> Workshop {
  rotor_id = @eve.send(Server.rotor_set_up.create(name, slot_count, tolerance, takes))
  Workshop { ..self, rotor_id }
}

pub fn Workshop.register(self, stock: [(Str, Weight)], part_number: Text? = none) {
  for (serial, weight) in stock {
    @tess.send(Server.blades.register(serial, weight, part_number))
  }
}

pub fn Workshop.fit(self, slot: Slot, serial: Str) {
  @tess.send(Server.fitting.fit(@rotor_id, slot, serial))
}

pub fn Workshop.remove(self, slot: Slot, serial: Str) {
  @tess.send(Server.fitting.remove(@rotor_id, slot, serial))
}

pub fn Workshop.damage(self, serial: Str) { @tess.send(Server.damage.report(serial, "Cracked")) }

pub fn Workshop.passing(self, serial: Str) -> ExportCall<()> {
  Server.damage.pass_as_sound(Seen.of(@blade(serial)))
}

pub fn Workshop.pass(self, serial: Str) { @eve.send(@passing(serial)) }

pub fn Workshop.striking_off(self, serial: Str) -> ExportCall<()> {
  Server.blades.strike_off(Seen.of(@blade(serial)))
}

pub fn Workshop.strike_off(self, serial: Str) { @eve.send(@striking_off(serial)) }

// `serials` has one to a line.
pub fn Workshop.renumber(self, serials: Str, part_number: Text?) {
  _ = @eve.send(Server.numbering.update_list(serials, part_number))
}

pub fn Workshop.settings(self) -> Settings {
  rotor = @rotor()
  Settings { name: rotor.name, tolerance: rotor.layout.tolerance, takes: rotor.layout.takes }
}

pub fn Workshop.save_settings(self, settings: Settings) {
  _ = @eve.send(Server.rotor_set_up.update(@rotor_id, Edit.of(@settings(), settings)))
}

pub fn Workshop.set_list(self, takes: List<Text>) {
  @save_settings(Settings { ..@settings(), takes })
}

pub fn Workshop.approve(self) {
  @eve.send(Server.approvals.approve(Seen.of(@rotor().revision)))
}

pub fn Workshop.blade(self, serial: Str) -> ShownBlade { @eve.send(Server.blades.one(serial)) }

pub fn Workshop.rotor(self) -> ShownRotor { @eve.send(Server.rotors.one(@rotor_id)) }

// The latest come first.
pub fn Workshop.events(self, topic: Topic) -> List<Event> {
  @eve.send(Server.history.page(topic, none)).entries.map(entry => copy entry.event)
}

// The serial number in each slot, with "-" for one that's empty.
pub fn Workshop.slots(self) -> Text {
  @rotor().layout.blades.map(blade => Text(blade?.serial else "-")).join(" ")
}

// The serial numbers of the rotor's spares, with the lightest first.
pub fn Workshop.spares(self) -> List<Text> {
  @tess.send(Server.blades.spares(@rotor_id)).map(spare => copy spare.serial)
}

// ## Offers and plans

pub fn Workshop.advice(self, slot: Slot) -> Advice {
  @tess.send(Server.offers.advice(@rotor_id, slot))
}

pub fn Workshop.offer(self, slot: Slot) -> Offer? { @advice(slot).offer }

pub fn Workshop.offered(self, slot: Slot) -> List<Text> { listing(@offer(slot)?.moves else []) }

pub fn Workshop.accepting_offer(self, slot: Slot) -> ExportCall<()> {
  Server.offers.accept(Seen.of(@offer(slot) else panic("nothing is offered")))
}

pub fn Workshop.plan(self) -> Plan { @tess.send(Server.plans.propose(@rotor_id)) }

pub fn Workshop.planned(self) -> List<Text> { listing(@plan().moves) }

pub fn Workshop.accepting_plan(self) -> ExportCall<()> { Server.plans.accept(Seen.of(@plan())) }

// Each move's slot and spare, as in "3 FB-1".
fn listing(moves: [Move]) -> List<Text> { moves.map(move => "{move.slot} {move.incoming.serial}") }

// ## Through the page

// The screen chooses a slot by itself.
pub fn Workshop.open_rotor(self, person: TestClient) -> BrowserTab {
  person.open_tab("/rotors/{@rotor_id}")
}

pub fn Workshop.open_slot(self, person: TestClient, slot: Int) -> BrowserTab {
  person.open_tab(@slot_address(slot))
}

pub fn Workshop.slot_address(self, slot: Int) -> Text { "/rotors/{@rotor_id}?slot={slot}" }

// The tab has to be at a rotor's screen, as it does for `open_history`.
pub fn open_settings(tab: BrowserTab) {
  tab.click("More for this rotor")
  tab.click("Edit name, tolerance or part numbers")
}

pub fn open_history(tab: BrowserTab) { tab.click(css("[role=tab]", text: "History")) }
