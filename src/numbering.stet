// Setting, changing and clearing the part numbers of blades that are already registered.
import calls { Edit }
import server/backend { Tx }
import ../share/measures { read_serial }
import ../share/parts { TypedPartNumber, describe_list, is_taken, tidy_part_number }
import ./pasted_lists
import ./state { Blade, Member, State }

pub data Numbering { part_number: TypedPartNumber? }

export mutation update(
  edit db: State,
  edit tx: Tx,
  serial: Text,
  change: Edit<Numbering>,
) -> Numbering {
  claim if succeeds { are_renumbered(old db, db, [serial], result.part_number) }

  member = state.permit(tx, :renumber)
  typed = change.over(Numbering { part_number: db.blade(member, serial).part_number })
  part_number = tidy_part_number(typed.part_number)
  renumber(edit db, edit tx, serial, part_number, "part_number")
  Numbering { part_number }
}

// Gives the part number to every blade in a pasted list, or else to none of them. Returns how many
// there were.
export mutation update_list(
  edit db: State,
  edit tx: Tx,
  text: Text,
  part_number: TypedPartNumber?,
) -> Int {
  _ = state.permit(tx, :renumber)
  serials = serials_in(text)
  tidied = tidy_part_number(part_number)
  renumber_all(edit db, edit tx, serials, tidied)
  serials.size
}

// There's one to a line. Blank lines and repeats are ignored.
fn serials_in(text: Str) -> List<Text> {
  var serials = Set<Text>()
  for line in text.lines() {
    serial = read_serial(line)
    if not serial.is_empty() { serials.add(serial) }
    pasted_lists.check_not_too_long(serials.size)
  }

  pasted_lists.check_not_empty(serials.size)
  serials.into_list()
}

fn renumber_all(edit db: State, edit tx: Tx, serials: [Text], part_number: Text?) {
  claim if succeeds { db.is_renumbering_of(old db, part_number, old tx) }
  claim if succeeds { are_renumbered(old db, db, serials, part_number) }

  _ = state.permit(tx, :renumber)
  for done, serial in serials {
    invariant db.is_renumbering_of(old db, part_number, old tx) and state.is_same_change(tx, old tx)
    invariant are_renumbered(old db, db, serials[..done], part_number)

    spec before = db
    renumber(edit db, edit tx, serial, part_number, "text")
    proof state.renumberings_add_up(old db, before, db, part_number, old tx)
  }
}

// Does nothing if the blade already has that part number. `field` is where the form shows a
// refusal.
fn renumber(edit db: State, edit tx: Tx, serial: Str, part_number: Text?, field: Str) {
  claim if succeeds {
    db.is_renumbering_of(old db, part_number, old tx) and state.is_same_change(tx, old tx)
  }

  claim if succeeds { are_renumbered(old db, db, [Text(serial)], part_number) }

  member = state.permit(tx, :renumber)
  if not db.has_blade(member, serial) {
    fail calls.invalid("{serial} isn't in the register.", field: field)
  }

  blade = db.blade(member, serial)
  if blade.part_number == part_number { return }
  check_rotor_takes(db, member, serial, part_number, field)
  rotor_id = db.place_of(member, serial)?.0
  db.put_blade(serial, Blade { ..blade, part_number })
  db.record(
    edit tx,
    :renumbered(blade.part_number, part_number),
    serial: serial,
    rotor_id: rotor_id,
  )
  if rotor_id is some(id) { db.cancel_approval(edit tx, id) }
}

fn check_rotor_takes(db: State, member: Member, serial: Str, part_number: Text?, field: Str) {
  (rotor_id, slot) = db.place_of(member, serial) else return
  rotor = db.rotor(member, rotor_id)
  if is_taken(part_number, rotor.takes) { return }
  fail calls.invalid(
    "{serial} is in slot {slot} of {rotor.name}, which takes {describe_list(rotor.takes)}.",
    field: field,
  )
}

// ## What the claims mean

// These blades have the part number, and no other has changed. If they all had it, nothing has.
spec fn are_renumbered(before: State, after: State, serials: [Text], part_number: Text?) -> Bool {
  are_set = every serial in serials {
    before.blade_row(serial) is some(was)
      and after.blade_row(serial) == Blade { ..was, part_number }
  }

  keeps_others = every serial: Text {
    serials.has(serial) or after.blade_row(serial) == before.blade_row(serial)
  }

  is_new = any serial in serials { before.blade_row(serial)?.part_number != part_number }
  are_set and keeps_others and (is_new or identical(after, before))
}
