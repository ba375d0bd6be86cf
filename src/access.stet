// Who may see and do what. State's tables are private, so queries and mutations get their rows from
// these functions, and don't test the caller themselves.
part of state

// `record` is registering and reweighing blades, and reporting damage. `inspect` is passing a
// damaged blade as sound, or striking one off. `renumber` is changing a blade's part number.
pub type Action = record | fit | set_up | inspect | renumber | approve | administer

// The first row that matches wins.
pub table may(role: Role, action: Action) -> Bool {
  :waiting    | _                   => false
  _           | :record             => true
  :technician | :fit                => true
  :engineer   | :set_up or :inspect => true
  :engineer   | :renumber           => true
  :engineer   | :approve            => true
  :admin      | :approve            => false
  :admin      | _                   => true
  _           | _                   => false
}

// No role can both build a rotor and approve it.
claim every role: Role { not (may(role, :fit) and may(role, :approve)) }

table refusal(action: Action) -> Str {
  :record     => "Only the team can change the register."
  :fit        => "Only a technician can fit or remove blades."
  :set_up     => "Only an engineer can set up or change a rotor."
  :inspect    => "Only an engineer can pass a blade as sound, or strike one off."
  :renumber   => "Only an engineer can change a blade's part number."
  :approve    => "Only an engineer can give or withdraw an approval."
  :administer => "Only an admin can do that."
}

// Someone who has been let in. Only this module can make one, so a query can't skip the check.
pub check Member { role: Role } where role != :waiting

pub fn member(user: User) -> Member { member_with_rank(user.role) }

// This takes the role from the change, since that's the one that the rules go by.
pub fn permit(tx: Tx, action: Action) -> Member {
  caller = member_with_rank(tx.role)
  if not may(caller.role, action) { fail calls.forbidden(refusal(action)) }
  caller
}

fn member_with_rank(rank: Int) -> Member {
  role = roles.with_rank(rank)
  if role == :waiting {
    fail calls.forbidden("An admin has to let you in first.").with_code("waiting")
  }

  Member { role }
}

// ## Blades

pub fn State.has_blade(self, _member: Member, serial: Str) -> Bool { @blades.has(serial) }

pub fn State.blade(self, _member: Member, serial: Str) -> Blade {
  @blades.get(serial) else fail calls.not_found("That blade isn't in the register.")
}

pub fn State.serials(self, _member: Member) -> List<Text> { @blades.all().keys() }

// This is none for a blade that's in stock.
pub fn State.place_of(self, _member: Member, serial: Str) -> Place? {
  @fittings.find(it => it.serial, serial)?.0
}

// The blades that could be fitted in a rotor that has this list, with the lightest first.
pub fn State.spares(self, _member: Member, takes: [Text]) -> List<Spare> {
  claim matching.is_lightest_first(result) and matching.are_distinct(result)
  claim matching.is_in_order(result)

  // They're just the undamaged blades that it takes and that are in no slot, as they're registered.
  claim every spare in result { @is_spare_for(takes, spare) }
  claim every spare: Spare {
    if @is_spare_for(takes, spare) { result.has(spare) }
  }

  var spares = List<Spare>()
  stock = @blades.all().to_list()
  for done, (serial, blade) in stock {
    invariant every (earlier, row) in stock[..done] {
      if not row.is_damaged() and is_taken(row.part_number, takes) and @is_in_no_slot(earlier) {
        spares.has(Spare { serial: earlier, weight: row.weight, part_number: row.part_number })
      }
    }

    if not blade.is_damaged() and is_taken(blade.part_number, takes) and @is_in_stock(serial) {
      spares.push(Spare { serial, weight: blade.weight, part_number: blade.part_number })
    }
  }

  spares.sort_by(spare => (spare.weight, spare.serial[..]))
  spares
}

fn State.is_in_stock(self, serial: Str) -> Bool {
  claim result == @is_in_no_slot(serial)

  @fittings.count_by(it => it.serial, serial) == 0
}

pub spec fn State.is_in_no_slot(self, serial: Str) -> Bool {
  every place: Place { @fittings.row(place)?.serial != serial }
}

pub spec fn State.is_spare(self, spare: Spare) -> Bool {
  @blades.row(spare.serial)
      == Blade { weight: spare.weight, damage: [], part_number: spare.part_number }
    and @is_in_no_slot(spare.serial)
}

pub spec fn State.is_spare_for(self, takes: [Text], spare: Spare) -> Bool {
  @is_spare(spare) and is_taken(spare.part_number, takes)
}

// Offers and plans see the stock only through `spares`. So the spares that a rotor doesn't take
// make no difference to them, even by how a tie is settled.
pub proof fn other_spares_are_unseen(a: State, b: State, member: Member, takes: [Text]) {
  require every spare: Spare { a.is_spare_for(takes, spare) == b.is_spare_for(takes, spare) }
  claim a.spares(member, takes) == b.spares(member, takes)

  matching.has_one_order(a.spares(member, takes), b.spares(member, takes))
}

// ## Rotors

pub fn State.rotor(self, _member: Member, id: Str) -> Rotor {
  @rotors.get(id) else fail calls.not_found("That rotor isn't in the register.")
}

// In the order of their names.
pub fn State.rotor_ids(self, _member: Member) -> List<Text> { @rotors.all_by(it => it.name).keys() }

// Returns their ids.
pub fn State.rotors_named(self, _member: Member, name: Str) -> List<Text> {
  @rotors.all_with_key(it => it.name, name_key(name)).keys()
}

pub fn State.fitting(self, _member: Member, rotor_id: Str, slot: Slot) -> Fitting? {
  @fittings.get((rotor_id, slot))
}

pub fn State.fitted_count(self, _member: Member, rotor_id: Str) -> Int {
  @fittings.count_under(rotor_id)
}

// ## History

pub type Topic = everything | blade(serial: Text) | rotor(id: Text)

// Gives the newest entries first, each with its id.
pub fn State.history_page(
  self,
  _member: Member,
  topic: Topic,
  cursor: Str,
  size: Int,
) -> store.Page<(Text, Entry)> {
  match topic {
    :everything => @history.all().reversed().page(cursor, size, with_id)
    :blade(serial) =>
      @history.all_with_key(it => it.serial, serial).reversed().page(cursor, size, with_id)
    :rotor(id) => @history.all_with_key(it => it.rotor, id).reversed().page(cursor, size, with_id)
  }
}

pub fn State.entry_count(self, _member: Member, rotor_id: Str) -> Int {
  @history.count_by(it => it.rotor, rotor_id)
}

pub fn State.blade_entry_count(self, _member: Member, serial: Str) -> Int {
  @history.count_by(it => it.serial, serial)
}

// The latest entry in which the rotor's approval was given, withdrawn or cancelled, with its id.
pub fn State.latest_verdict(self, _member: Member, rotor_id: Str) -> (Text, Entry)? {
  @history.all_with_key(it => it.verdict, rotor_id).reversed().limit(1).to_list().first()
}

pub fn State.past_damage(self, _member: Member, serial: Str) -> List<Note> {
  @damage_on_record(serial)
}

// The reports since a blade was last passed, oldest first. The history keeps them even if the blade
// has been struck off.
fn State.damage_on_record(self, serial: Str) -> List<Note> {
  var notes = List<Note>()
  for entry in @history.all_with_key(it => it.condition, serial).values() {
    if entry.event is :damaged(note) { notes.push(note) }
    if entry.event is :passed { notes.clear() }
  }

  notes
}

fn with_id(id: Text, entry: Entry) -> (Text, Entry)? { (id, entry) }
