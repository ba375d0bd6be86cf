// These tests break each rule in rules.stet on purpose. The mutations never do, so nothing else
// would notice if a rule were weakened or removed.

// The rotor "rig" has four slots and a tolerance of 1 g. It has A in slot 1, C opposite that, and B
// in slot 2. D is a spare that matches B, and E is one that doesn't.
fn sample_state() -> State {
  var sample = State {}
  stock: [(Str, Weight)] = [("A", 100), ("B", 110), ("C", 100.4), ("D", 111), ("E", 111.01)]
  for (serial, weight) in stock { sample.blades.insert(serial, Blade { weight }) }
  sample.rotors.insert("rig", Rotor { name: "Rig", slot_count: 4, tolerance: 1 })
  for index, serial in ["A", "B", "C"] { force_fit(edit sample, index + 1, serial) }
  sample
}

fn force_fit(
  edit db: State,
  slot: Int,
  serial: Str,
  fitted_by: Str = "me",
  fitted_at: Moment = Moment.epoch(),
) {
  db.fittings.put(("rig", slot), Fitting { serial, fitted_by, fitted_at })
}

fn edit_rig(edit db: State, change: fn(edit Rotor)) {
  _ = db.rotors.update("rig", rotor => change(edit rotor))
}

fn entry_about(rotor_id: Str, event: Event = :fitted(1)) -> Entry {
  rotor = Mention { id: rotor_id, name: "Rig" }
  Entry { at: Moment.epoch(), author_id: "me", event, serial: none, rotor }
}

fn entry_about_blade(serial: Str) -> Entry {
  Entry { at: Moment.epoch(), author_id: "me", event: :registered(1), serial, rotor: none }
}

// Returns the rule that the user "me" would break by making this edit, or "" if they'd break none.
// If they're on the team, it comes with an entry in the history of the rig and of each blade.
fn broken_by(role: Role, before: State = sample_state(), make_edit: fn(edit State)) -> Text {
  broken_by_just(role, before, db => {
    make_edit(edit db)
    if role == :waiting { return }
    db.history.insert("latest", entry_about("rig"))
    for serial in ["A", "B", "C", "D", "E", "F", "G"] {
      db.history.insert(serial, entry_about_blade(serial))
    }
  })
}

fn broken_by_just(role: Role, before: State, make_edit: fn(edit State)) -> Text {
  var after = copy before, tx = saved_state.fake_tx("me", Moment.epoch(), role.rank())
  make_edit(edit after)
  saved_state.run_rules(before, after, edit tx)
  if tx.broken_rule is some(rule) { "{rule.text()}" } else { "" }
}

test "only an admin can set someone else's name" {
  expect broken_by(:waiting, db => db.names.put("me", "Ann")) == ""
  expect broken_by(:admin, db => db.names.put("bo", "Bo")) == ""
  expect broken_by(:engineer, db => db.names.put("bo", "Bo")).contains("only an admin")
}

test "only the team changes the register" {
  expect broken_by(:technician, db => db.blades.put("F", Blade { weight: 1 })) == ""
  expect broken_by(:waiting, db => db.blades.put("F", Blade { weight: 1 })).contains("the team")
  expect broken_by(:waiting, db => db.rotors.remove("rig")).contains("the team")
  expect broken_by(:waiting, db => db.history.put("1", entry_about("rig"))).contains("the team")
}

test "only a technician fits and removes blades, and in their own name" {
  rule = "only a technician"
  other = each(Role.waiting, Role.engineer)
  expect broken_by(:technician, db => force_fit(edit db, 4, "D")) == ""
  expect broken_by(other, db => force_fit(edit db, 4, "D")).contains(rule)
  expect broken_by(other, db => db.fittings.remove(("rig", 1))).contains(rule)
  expect broken_by(:technician, db => force_fit(edit db, 4, "D", "bo")).contains(rule)
  expect broken_by(:technician, db => force_fit(edit db, 4, "D", fitted_at: Moment.epoch() + 1h))
    .contains(rule)
}

test "only an engineer sets up a rotor" {
  expect broken_by(:engineer, db => edit_rig(edit db, rig => { rig.tolerance = 5 })) == ""
  expect broken_by(:technician, db => edit_rig(edit db, rig => { rig.tolerance = 5 }))
    .contains("only an engineer")
}

test "a rotor isn't given another's name, though one that has it can still be edited" {
  (rule, twin) = ("another's name", Rotor { name: " RIG", slot_count: 2, tolerance: 1 })
  var before = sample_state()
  before.rotors.insert("twin", twin)
  expect broken_by(:engineer, db => db.rotors.insert("twin", twin)).contains(rule)
  expect broken_by(:engineer, before, db => edit_rig(edit db, rig => { rig.name = "rig" }))
    .contains(rule)
  expect broken_by(:engineer, before, db => edit_rig(edit db, rig => { rig.tolerance = 5 })) == ""
}

test "a blade is in one slot at most" {
  expect broken_by(:technician, db => force_fit(edit db, 4, "B")).contains("one slot at most")
}

test "a fitted blade and its slot both exist" {
  rule = "both exist"
  expect broken_by(:admin, db => force_fit(edit db, 4, "Z")).contains(rule)
  expect broken_by(:admin, db => force_fit(edit db, each(0, 8), "D")).contains(rule)
  expect broken_by(:admin, db => db.blades.remove("B")).contains(rule)
  expect broken_by(:admin, db => db.rotors.remove("rig")).contains(rule)
}

test "a rotor's number of slots never changes, even while it's empty" {
  var before = sample_state()
  if each(true, false) { before.fittings.clear() }
  expect broken_by(:admin, before, db => edit_rig(edit db, rig => { rig.slot_count = each(2, 6) }))
    .contains("number of slots")
}

test "blades in opposite slots are within tolerance" {
  rule = "within tolerance"
  expect broken_by(:admin, db => force_fit(edit db, 4, "E")).contains(rule)
  expect broken_by(:admin, db => db.blades.put("A", Blade { weight: 90 })).contains(rule)
  expect broken_by(:admin, db => edit_rig(edit db, rig => { rig.tolerance = 0.4 })) == ""
  expect broken_by(:admin, db => edit_rig(edit db, rig => { rig.tolerance = 0.39 })).contains(rule)
}

// The rig takes FAN, which A, B, C and D are. E is NOISE.
fn listed_state() -> State {
  var sample = sample_state()
  for serial in ["A", "B", "C", "D"] { force_part_number(edit sample, serial, "FAN") }
  force_part_number(edit sample, "E", "NOISE")
  edit_rig(edit sample, rig => { rig.takes = ["FAN"] })
  sample
}

fn force_part_number(edit db: State, serial: Str, part_number: Text?) {
  _ = db.blades.update(serial, blade => { blade.part_number = part_number })
}

test "a rotor holds only blades that it takes" {
  (rule, before) = ("a rotor holds only blades that it takes", listed_state())
  wrong: Text? = each(none, "NOISE")
  var with_wrong_spare = listed_state()
  force_part_number(edit with_wrong_spare, "D", wrong)
  expect broken_by(:admin, before, db => force_fit(edit db, 4, "D")) == ""
  expect broken_by(:admin, with_wrong_spare, db => force_fit(edit db, 4, "D")) == rule
  expect broken_by(:admin, before, db => force_part_number(edit db, "D", wrong)) == ""
  expect broken_by(:admin, before, db => force_part_number(edit db, "C", wrong)) == rule
  expect broken_by(:admin, before, db => edit_rig(edit db, rig => { rig.takes = [] })) == ""
  expect broken_by(:admin, before, db => edit_rig(edit db, rig => { rig.takes = ["NOISE"] }))
    == rule
  expect broken_by(:admin, db => edit_rig(edit db, rig => { rig.takes = ["FAN"] })) == rule
}

test "only an engineer changes a blade's part number" {
  changed: Text? = each(none, "FAN")
  role = each(Role.technician, Role.engineer, Role.admin)
  expect broken_by(role, listed_state(), db => force_part_number(edit db, "E", changed))
    == if role == :technician { "only an engineer changes a blade's part number" } else { "" }
  expect broken_by(role, db => db.blades.put("F", Blade { weight: 1, part_number: changed })) == ""
}

test "only an engineer changes a rotor's list, and that cancels its approval" {
  var before = listed_state()
  expect broken_by(:technician, before, db => edit_rig(edit db, rig => { rig.takes = [] }))
    == "only an engineer sets up a rotor"

  force_fit(edit before, 4, "D")
  force_approval(edit before)
  keeps_approval = each(true, false)
  broken = broken_by(:admin, before, db => edit_rig(edit db, rig => {
    rig.takes = ["FAN", "NOISE"]
    if not keeps_approval { rig.approval = none }
  }))

  expect broken == if keeps_approval { "any change cancels a rotor's approval" } else { "" }
}

test "nobody rewrites or forges the history" {
  rule = "rewrites or forges"
  entry = Entry { at: Moment.epoch(), author_id: "me", event: :fitted(1), serial: "A", rotor: none }
  var before = sample_state()
  before.history.insert("1", entry)
  forgery = each(Entry { ..entry, author_id: "bo" }, Entry { ..entry, at: entry.at + 1h })
  expect broken_by(:admin, before, db => db.history.put("2", entry)) == ""
  expect broken_by(:admin, before, db => db.history.put("2", forgery)).contains(rule)
  expect broken_by(:admin, before, db => db.history.put("1", Entry { ..entry, serial: "B" }))
    .contains(rule)
  expect broken_by(:admin, before, db => db.history.remove("1")).contains(rule)
}

fn with_damage(serial: Str) -> State {
  var sample = sample_state()
  _ = sample.blades.update(serial, blade => { blade.damage = ["Cracked"] })
  sample
}

// Saves the blade as D, with an entry which says that a blade was passed.
fn force_pass(edit db: State, blade: Blade, about: Str = "D") {
  db.blades.put("D", blade)
  db.history.insert("pass", Entry { ..entry_about_blade(about), event: :passed })
}

test "only an engineer passes or strikes off a blade" {
  rule = "passes or strikes off"
  sound = Blade { weight: 111 }
  expect broken_by(:engineer, with_damage("D"), db => force_pass(edit db, sound)) == ""
  expect broken_by(:technician, with_damage("D"), db => force_pass(edit db, sound)).contains(rule)
  expect broken_by(:technician, db => db.blades.remove("D")).contains(rule)
}

test "no report of damage is dropped, except by a pass that clears them all" {
  rule = "no report of damage is dropped"
  (blade, role) =
    (Blade { weight: 111, damage: ["Bent", "Cracked"] }, each(Role.technician, Role.engineer))
  var before = sample_state()
  before.blades.put("D", blade)
  repeated = Blade { ..blade, damage: ["Bent", "Cracked", "Bent"] }
  expect broken_by(role, before, db => db.blades.put("D", repeated)) == ""

  lacking: List<List<Note>> = [
    ["Bent"],
    ["Cracked"],
    ["Cracked", "Bent"],
    ["Bent", "Dent", "Cracked"],
  ]
  for damage in lacking {
    expect broken_by(role, before, db => force_pass(edit db, Blade { ..blade, damage })) == rule
  }

  sound = Blade { weight: 111 }
  expect broken_by(:engineer, before, db => db.blades.put("D", sound)) == rule
  expect broken_by(:engineer, before, db => force_pass(edit db, sound, about: "E")) == rule
}

test "a blade's damage outlasts being struck off" {
  var before = sample_state(), tx = saved_state.fake_tx("me", Moment.epoch())
  is_passed = each(true, false)
  before.record(edit tx, :damaged("Bent"), serial: "F")
  before.record(edit tx, :passed, serial: "F")
  if not is_passed { before.record(edit tx, :damaged("Cracked"), serial: "F") }
  before.record(edit tx, :struck_off, serial: "F")

  (sound, cracked) = (Blade { weight: 1 }, Blade { weight: 1, damage: ["Cracked"] })
  expect broken_by(:engineer, before, db => db.blades.put("F", sound))
    == if is_passed { "" } else { "a blade's damage outlasts being struck off" }
  expect broken_by(:engineer, before, db => db.blades.put("F", cracked)) == ""
  expect broken_by(:engineer, before, db => db.blades.put("G", sound)) == ""
}

test "a blade comes back with every report since it was last passed" {
  var before = sample_state(), tx = saved_state.fake_tx("me", Moment.epoch())
  for event in [
    Event.damaged("Dent"), :passed, :damaged("Bent"), :damaged("Cracked"), :struck_off,
  ] {
    before.record(edit tx, event, serial: "F")
  }

  damage: List<Note> = each(["Bent", "Cracked"], ["Cracked"], ["Bent"], ["Cracked", "Bent"])
  expect broken_by(:engineer, before, db => db.blades.put("F", Blade { weight: 1, damage }))
    == if damage == ["Bent", "Cracked"] { "" } else { "a blade's damage outlasts being struck off" }
}

test "a damaged blade is never fitted" {
  expect broken_by(:admin, with_damage("D"), db => force_fit(edit db, 4, "D")).contains("damaged")
}

fn finished_state() -> State {
  var sample = sample_state()
  force_fit(edit sample, 4, "D")
  sample
}

fn force_approval(edit db: State, engineer_id: Str = "me", at: Moment = Moment.epoch()) {
  edit_rig(edit db, rig => { rig.approval = Approval { engineer_id, at } })
}

test "only an engineer approves a rotor, and in their own name" {
  (rule, before) = ("only an engineer approves", finished_state())
  other = each(Role.technician, Role.admin)
  expect broken_by(:engineer, before, db => force_approval(edit db)) == ""
  expect broken_by(:engineer, before, db => force_approval(edit db, "bo")).contains(rule)
  expect broken_by(:engineer, before, db => force_approval(edit db, at: Moment.epoch() + 1h))
    .contains(rule)
  expect broken_by(other, before, db => force_approval(edit db)).contains(rule)
  expect broken_by(:waiting, before, db => force_approval(edit db)).contains("the team")
}

test "an approved rotor has a sound blade in every slot" {
  var damaged = with_damage(each("A", "D"))
  force_fit(edit damaged, 4, "D")
  expect broken_by(:engineer, db => force_approval(edit db)).contains("every slot")
  expect broken_by(:engineer, damaged, db => force_approval(edit db)).contains("every slot")
}

test "any change cancels a rotor's approval" {
  rule = "cancels"
  before = approved_state()
  cracked = Blade { weight: 100, damage: ["Cracked"] }
  expect broken_by(:admin, before, db => db.fittings.remove(("rig", 1))).contains(rule)
  expect broken_by(:admin, before, db => db.blades.put("A", cracked)).contains(rule)
  expect broken_by(:admin, before, db => db.blades.put("E", cracked)) == ""
  expect broken_by(:admin, before, db => force_part_number(edit db, "A", "FAN")).contains(rule)
  expect broken_by(:admin, before, db => edit_rig(edit db, rig => { rig.tolerance = 2 }))
    .contains(rule)
}

type RigChange = fit | remove | damage | rename | widen | approve

test "any change to a rotor needs a new entry about that rotor" {
  change = each(RigChange.all)
  var before = if change == :fit { sample_state() } else { finished_state() }
  before.history.insert("earlier", entry_about("rig"))
  role: Role = if change is :fit | :remove { :technician } else { :engineer }
  about: Str? = each(none, "other", "rig")
  broken = broken_by_just(role, before, db => {
    match change {
      :fit => force_fit(edit db, 4, "D")
      :remove => db.fittings.remove(("rig", 1))
      :damage => db.blades.put("A", Blade { weight: 100, damage: ["Cracked"] })
      :rename => edit_rig(edit db, rig => { rig.name = "Other" })
      :widen => edit_rig(edit db, rig => { rig.tolerance = 2 })
      :approve => force_approval(edit db)
    }

    db.history.insert("A", entry_about_blade("A"))
    if about is some(id) { db.history.insert("latest", entry_about(id)) }
  })

  expect broken == if about == "rig" { "" } else { "any change to a rotor is in its history" }
}

test "any change to a blade needs a new entry about that blade" {
  var before = sample_state()
  before.history.insert("earlier", entry_about_blade("D"))
  if each(true, false) { before.blades.remove("D") }
  changed: Blade? = each(none, Blade { weight: 5 }, Blade { weight: 111, damage: ["Cracked"] })
  about: Str? = each(none, "E", "D")
  broken = broken_by_just(:engineer, before, db => {
    if changed is some(blade) { db.blades.put("D", blade) } else { db.blades.remove("D") }
    if about is some(serial) { db.history.insert("latest", entry_about_blade(serial)) }
  })

  is_fine = about == "D" or changed == before.blades.get("D")
  expect broken == if is_fine { "" } else { "any change to a blade is in its history" }
}

test "a rotor's revision counts the entries about it, whatever they say" (events: List<Event>) {
  var db = sample_state(), tx = saved_state.fake_tx("me", Moment.epoch())
  for event in events {
    db.record(edit tx, event, rotor_id: "rig")
    db.record(edit tx, event, serial: "E")
  }

  expect db.entry_count(Member { role: :engineer }, "rig") == events.size
}

fn approved_state() -> State {
  var sample = finished_state()
  force_approval(edit sample)
  sample
}

fn force_withdrawal(edit db: State, entry: Entry = entry_about("rig", :approval_withdrawn("Why"))) {
  edit_rig(edit db, rig => { rig.approval = none })
  db.history.insert("reason", entry)
}

test "only an engineer withdraws an approval, and with a reason" {
  (rule, before) = ("only an engineer withdraws", approved_state())
  other = each(Role.technician, Role.admin)
  no_reason =
    each(entry_about("rig", :approval_cancelled), entry_about("other", :approval_withdrawn("Why")))
  expect broken_by(:engineer, before, db => force_withdrawal(edit db)) == ""
  expect broken_by(other, before, db => force_withdrawal(edit db)).contains(rule)
  expect broken_by(:waiting, before, db => force_withdrawal(edit db)).contains("the team")
  expect broken_by(:engineer, before, db => force_withdrawal(edit db, no_reason)).contains(rule)
}

// What an admin would break by clearing the rig's approval along with this edit. E is in a second
// rotor.
fn broken_by_cancelling(make_edit: fn(edit State)) -> Text {
  var before = approved_state()
  before.rotors.insert("other", Rotor { name: "Other", slot_count: 2, tolerance: 1 })
  before.fittings.put(("other", 1), Fitting {
    serial: "E",
    fitted_by: "me",
    fitted_at: Moment.epoch(),
  })

  broken_by(:admin, before, db => {
    make_edit(edit db)
    edit_rig(edit db, rig => { rig.approval = none })
    db.history.insert("elsewhere", entry_about("other"))
  })
}

test "an approval is only cancelled by a change to what it covers" {
  (rule, cracked) = ("only an engineer withdraws", Blade { weight: 100, damage: ["Cracked"] })
  expect broken_by_cancelling(db => db.fittings.remove(("rig", 1))) == ""
  expect broken_by_cancelling(db => db.blades.put("A", cracked)) == ""
  expect broken_by_cancelling(db => edit_rig(edit db, rig => { rig.tolerance = 2 })) == ""
  expect broken_by_cancelling(db => edit_rig(edit db, rig => { rig.name = "New" })).contains(rule)
  expect broken_by_cancelling(db => db.fittings.remove(("other", 1))).contains(rule)
  expect broken_by_cancelling(db => db.blades.put("E", cracked)).contains(rule)
}

test "a blade that an earlier release saved keeps its note, as its first report" {
  expect Blade.upgrade(BladeV1 { weight: 5, damage: "Bent" })
    == Blade { weight: 5, damage: ["Bent"] }
  expect Blade.upgrade(BladeV1 { weight: 5 }) == Blade { weight: 5, damage: [] }
}
