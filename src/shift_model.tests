// A plain model of the workshop, written from NOTES.md. It shares no code with the server, counts
// in hundredths of a gram, and numbers slots from 0.

pub data Rig {
  id: Text,
  tolerance: Int,
  slots: List<Text?>,
  is_approved: Bool = false,
  list: List<Text> = [],
}

pub fn Rig.opposite(self, index: Int) -> Int { (index + @slots.size / 2) % @slots.size }

pub fn Rig.across(self, index: Int) -> Text? { @slots[@opposite(index)] }

pub fn Rig.accepts(self, design: Text?) -> Bool {
  @list.is_empty() or @list.any(listed => design == listed)
}

pub fn Rig.set(edit self, index: Int, serial: Text?) {
  @slots[index] = serial
  @is_approved = false
}

pub fn Rig.swapped(self, index: Int, other_index: Int) -> Rig {
  var rig = copy self
  rig.set(index, @slots[other_index])
  rig.set(other_index, @slots[index])
  rig
}

pub data Model {
  hundredths: Map<Text, Int> = Map(),
  reports: Map<Text, List<Text>> = Map(),  // on each blade since it was last passed
  designs: Map<Text, Text?> = Map(),       // each blade's part number
  rigs: List<Rig> = [],
}

pub fn Model.gap(self, a: Str, b: Str) -> Int { (@hundredths[a] - @hundredths[b]).abs() }

pub fn Model.is_fitted(self, serial: Str) -> Bool { @rigs.any(rig => rig.slots.has(Text(serial))) }

pub fn Model.reports_on(self, serial: Str) -> List<Text> { @reports.get(serial) else [] }

pub fn Model.is_damaged(self, serial: Str) -> Bool { not @reports_on(serial).is_empty() }

pub fn Model.spares(self, rig: Rig) -> List<Text> {
  in_stock = @hundredths.keys().filter(serial => not @is_damaged(serial) and not @is_fitted(serial))
  in_stock.filter(serial => rig.accepts(@designs[serial]))
}

pub fn Model.has_right_blades(self) -> Bool {
  @rigs.all(rig => rig.slots.filter_map(held => held).all(serial => rig.accepts(@designs[serial])))
}

pub fn Model.set_design(edit self, serial: Text, design: Text?) {
  if @designs[serial] == design { return }
  @designs[serial] = design
  for edit rig in @rigs {
    if rig.slots.has(serial) { rig.is_approved = false }
  }
}

pub fn Model.is_sound(self, held: Text?) -> Bool {
  held is some(serial) and not @is_damaged(serial)
}

pub fn Model.set_reports(edit self, serial: Text, take notes: List<Text>) {
  @reports[serial] = notes
  for edit rig in @rigs {
    if rig.slots.has(serial) { rig.is_approved = false }
  }
}

pub fn Model.stage(self, rig: Rig) -> Str {
  if rig.slots.any(held => held is not none and not @is_sound(held)) { return "damaged" }
  if rig.slots.has(none) { return "building" }
  if rig.is_approved { "approved" } else { "ready" }
}

pub fn Model.largest_gap(self, rig: Rig) -> Int {
  var largest = 0
  for index, held in rig.slots {
    largest = max(largest, @gap(held else continue, rig.across(index) else continue))
  }

  largest
}

pub fn Model.may_swap(self, rig: Rig, index: Int, other_index: Int) -> Bool {
  index != other_index
    and @is_sound(rig.slots[index])
    and (rig.slots[other_index] is none or @is_sound(rig.slots[other_index]))
    and @largest_gap(rig.swapped(index, other_index)) <= rig.tolerance
}

// The spares that could go in a slot without disturbing the one opposite.
pub fn Model.candidates(self, rig: Rig, index: Int) -> List<Text> {
  across = rig.across(index) else return @spares(rig)
  @spares(rig).filter(serial => @gap(serial, across) <= rig.tolerance)
}

// Every two spares that match, both ways round.
pub fn Model.pairs(self, rig: Rig) -> List<(Text, Text)> {
  spares = @spares(rig)
  spares.flat_map(
    a => spares.filter(b => a != b and @gap(a, b) <= rig.tolerance).map(b => (Text(a), Text(b)))
  )
}

// How disruptive a pair would be for this slot. Less is better.
pub fn Model.pair_cost(self, rig: Rig, index: Int, pair: (Text, Text)) -> (Int, Int) {
  target = @target(rig, index)
  farther = max((@hundredths[pair.0] - target).abs(), (@hundredths[pair.1] - target).abs())
  (farther, @gap(pair.0, pair.1))
}

fn Model.target(self, rig: Rig, index: Int) -> Int {
  if rig.across(index) is some(serial) { return @hundredths[serial] }
  if rig.slots[index] is some(serial) { return @hundredths[serial] }
  fitted = rig.slots.filter_map(held => held)
  serials = if fitted.is_empty() { @spares(rig) } else { fitted }
  serials.map(serial => @hundredths[serial]).sorted()[serials.size / 2]
}
