// The register of blades.
import calls { Edit, Seen }
import fields
import server/backend { Tx, User }
import ../share/measures { Spare, TypedSerial, Weight, tidy_serial }
import ../share/parts { TypedPartNumber, tidy_part_number }
import ../share/rotor_layout { Slot }
import ./state { Blade, Event, Member, Note, State }
import ./suitability
import ./weigh_list
import ./weigh_list { NewBlade }

// A damaged blade counts as damaged even while it's in a slot.
pub type Status = spare | fitted | damaged

pub data Position { rotor_id: Text, rotor_name: Text, slot: Int }

pub Position is fields.Fields

// Anything that's recorded about a blade makes a new `revision`. So a decision on it goes out of
// date even if it's changed and then changed back.
pub data ShownBlade {
  key serial: Text,
  weight: Weight,
  part_number: Text?,
  status: Status,
  damage: List<Note>,
  position: Position?,
  revision: Int,
}

pub ShownBlade is fields.Fields

export query list(user: User, db: State) -> List<ShownBlade> {
  member = state.member(user)
  db.serials(member).map(serial => show(db, member, serial))
}

export query one(user: User, db: State, serial: Text) -> ShownBlade {
  claim if succeeds { is_saved_blade(db, result) }

  show(db, state.member(user), tidy_serial(serial))
}

// Only those that the rotor takes.
export query spares(user: User, db: State, rotor_id: Text) -> List<Spare> {
  member = state.member(user)
  db.spares(member, db.rotor(member, rotor_id).takes)
}

export query spare_count(user: User, db: State, rotor_id: Text) -> Int {
  spares(user, db, rotor_id).size
}

// If `typed` is the serial number of a blade that can't go in the slot, this says why.
export query why_unsuitable(
  user: User,
  db: State,
  rotor_id: Text,
  slot: Slot,
  typed: Text,
) -> Text? {
  suitability.why_not_fitted(db, state.member(user), rotor_id, slot, typed)
}

pub fn show(db: State, member: Member, serial: Str) -> ShownBlade {
  Blade { weight, damage, part_number } = db.blade(member, serial)
  position = db.place_of(member, serial).map(((rotor_id, slot)) => {
    Position { rotor_id, rotor_name: db.rotor(member, rotor_id).name, slot }
  })

  ShownBlade {
    serial,
    weight,
    part_number,
    status: status_of(not damage.is_empty(), position is not none),
    damage,
    position,
    revision: db.blade_entry_count(member, serial),
  }
}

table status_of(is_damaged: Bool, is_fitted: Bool) -> Status {
  true  | _     => :damaged
  false | true  => :fitted
  false | false => :spare
}

export mutation register(
  edit db: State,
  edit tx: Tx,
  serial: TypedSerial,
  weight: Weight,
  part_number: TypedPartNumber? = none,
) {
  add(
    edit db,
    edit tx,
    [NewBlade { serial: tidy_serial(serial), weight }],
    tidy_part_number(part_number),
    "serial",
  )
}

// Registers every blade in a pasted list, or else none of them. Returns how many there were.
export mutation register_list(
  edit db: State,
  edit tx: Tx,
  text: Text,
  part_number: TypedPartNumber? = none,
) -> Int {
  _ = state.permit(tx, :record)
  listed = weigh_list.parse(text)
  add(edit db, edit tx, listed, tidy_part_number(part_number), "text")
  listed.size
}

// A blade that was struck off while damaged comes back damaged. `field` is where the form shows a
// refusal.
fn add(edit db: State, edit tx: Tx, listed: [NewBlade], part_number: Text?, field: Str) {
  member = state.permit(tx, :record)
  damages = listed.map(blade => db.past_damage(member, blade.serial))
  for at, blade in listed {
    invariant db.keeps_blades_of(old db) and db.keeps_damage_of(old db)
    invariant db.records_blades_since(old db)

    if db.has_blade(member, blade.serial) {
      fail calls.invalid("{blade.serial} is already in the register.", field: field)
    }

    spec before = db
    db.put_blade(blade.serial, Blade { weight: blade.weight, damage: damages[at], part_number })
    db.record(edit tx, registration(blade.weight, part_number), serial: blade.serial)
    proof state.records_add_up(old db, before, db)
  }
}

fn registration(weight: Weight, part_number: Text?) -> Event {
  if part_number is some(number) { :registered_as(weight, number) } else { :registered(weight) }
}

export mutation reweigh(edit db: State, edit tx: Tx, serial: Text, change: Edit<Weight>) -> Weight {
  member = state.permit(tx, :record)
  blade = db.blade(member, serial)
  weight = change.over(blade.weight)
  if weight == blade.weight { return weight }
  check_is_in_stock(db, member, serial)
  db.put_blade(serial, Blade { ..blade, weight })
  db.record(edit tx, :reweighed(blade.weight, weight), serial: serial)
  weight
}

// For a blade that's been scrapped, or was registered by mistake.
export mutation strike_off(edit db: State, edit tx: Tx, seen: Seen<ShownBlade>) {
  claim if succeeds { is_saved_blade(old db, seen.value) }

  member = state.permit(tx, :inspect)
  serial = seen.value.serial
  check_is_in_stock(db, member, serial)
  seen.check_unchanged(show(db, member, serial))
  db.remove_blade(serial)
  db.record(edit tx, :struck_off, serial: serial)
}

fn check_is_in_stock(db: State, member: Member, serial: Str) {
  (rotor_id, slot) = db.place_of(member, serial) else return
  name = db.rotor(member, rotor_id).name
  fail calls.invalid("{serial} has to be removed from slot {slot} of {name} first.")
}

// ## What the claims mean

pub spec fn is_saved_blade(db: State, shown: ShownBlade) -> Bool {
  db.blade_row(shown.serial) is some(blade)
    and shown.weight == blade.weight
    and shown.part_number == blade.part_number
    and shown.damage == blade.damage
    and shown.revision == db.revision_of_blade(shown.serial)
}
