// What rules.stet asks, to be sure that no report of damage is dropped.
part of state

// Whether these are its first reports, in this order.
fn Blade.has_reports(self, notes: [Note]) -> Bool {
  notes.size <= @damage.size and @damage[..notes.size] == notes
}

fn State.has_pass(self, earlier: State, serial: Str) -> Bool {
  not @history.all_changes(earlier.history, (_, _, new_entry) => {
    entry = new_entry else return true
    entry.serial != serial or entry.event != :passed
  })
}

// ## What the claims mean

pub spec fn State.keeps_damage_of(self, other: State) -> Bool {
  every serial: Text {
    if other.blades.row(serial) is none and @blades.row(serial) is some(blade) {
      blade.damage == other.damage_on_record(serial)
    }
  }
}

// A new entry has the report, in the history of the blade and of any rotor that it's in.
pub spec fn State.records_report(self, earlier: State, serial: Str, note: Note) -> Bool {
  any id: Text {
    earlier.history.row(id) is none
      and @history.row(id) is some(entry)
      and entry.event == :damaged(note)
      and entry.serial == serial
      and every place: Place {
        if @serial_in(place.0, place.1) == serial { entry.rotor?.id == place.0 }
      }
  }
}
