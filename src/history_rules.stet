// What a change has to add to the history. rules.stet applies these.
part of state

// An engineer approves a revision, which is the number of entries about the rotor. So a change
// that added none could be approved unseen.
fn records_changes(before: State, after: State) -> Bool {
  for_slots = all_touched_slots(before, after, place => after.has_new_rotor_entry(before, place.0))
  for_rotors =
    after.rotors.all_changes(before.rotors, (id, _, _) => after.has_new_rotor_entry(before, id))

  for_slots and for_rotors
}

fn State.has_new_rotor_entry(self, earlier: State, rotor_id: Str) -> Bool {
  claim if @history.has_same_origin(earlier.history)
      and @adds_entry_about_rotor(earlier, rotor_id) {
    result
  }

  not @history.all_changes(earlier.history, (_, _, entry) => entry?.rotor?.id != rotor_id)
}

// This goes by the index, since one change may register a thousand blades.
fn State.has_new_blade_entry(self, earlier: State, serial: Str) -> Bool {
  claim if @adds_entry_about_blade(earlier, serial) { result }

  @history.all_with_key(it => it.serial, serial).keys().any(id => not earlier.history.has(id))
}

fn State.has_withdrawal(self, earlier: State, rotor_id: Str) -> Bool {
  not @history.all_changes(earlier.history, (_, _, new_entry) => {
    entry = new_entry else return true
    entry.rotor?.id != rotor_id or entry.event is not :approval_withdrawn(_)
  })
}

// ## What the claims mean

pub spec fn State.revision_of(self, rotor_id: Str) -> Int {
  @history.count_by(it => it.rotor, rotor_id)
}

pub spec fn State.revision_of_blade(self, serial: Str) -> Int {
  @history.count_by(it => it.serial, serial)
}

spec fn State.adds_to_history_of(self, earlier: State, tx: Tx) -> Bool {
  @history.has_same_origin(earlier.history) and every id: Text {
    @history.row(id) == earlier.history.row(id)
      or (earlier.history.row(id) is none
        and @history.row(id)?.author_id == tx.user_id
        and @history.row(id)?.at == tx.now)
  }
}

// Whether they're made by the same person, in the same role, at the same time.
pub spec fn is_same_change(a: Tx, b: Tx) -> Bool {
  a.user_id == b.user_id and a.role == b.role and a.now == b.now
}

spec fn State.adds_entry_about_rotor(self, earlier: State, rotor_id: Str) -> Bool {
  any id: Text {
    earlier.history.row(id) is none and @history.row(id)?.rotor?.id == rotor_id
  }
}

spec fn State.adds_entry_about_blade(self, earlier: State, serial: Str) -> Bool {
  any id: Text {
    earlier.history.row(id) is none and @history.row(id)?.serial == serial
  }
}

// An empty slot counts.
spec fn State.adds_one_entry_about_blade(self, earlier: State, held: Text?) -> Bool {
  serial = held else return true
  @adds_entry_about_blade(earlier, serial) and every id: Text {
    every other: Text {
      if earlier.history.row(id) is none and earlier.history.row(other) is none {
        id == other or @history.row(id)?.serial != serial or @history.row(other)?.serial != serial
      }
    }
  }
}

// Each blade that has changed has a new entry, and no entry has been lost.
pub spec fn State.records_blades_since(self, earlier: State) -> Bool {
  keeps_entries = every id: Text {
    earlier.history.row(id) is none or @history.row(id) == earlier.history.row(id)
  }

  keeps_entries and every serial: Text {
    @blades.row(serial) == earlier.blades.row(serial) or @adds_entry_about_blade(earlier, serial)
  }
}

pub proof fn records_add_up(first: State, second: State, third: State) {
  require second.records_blades_since(first), third.records_blades_since(second)
  claim third.records_blades_since(first)
}
