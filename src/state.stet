// What the server saves. Rows are held in memory, and each change is synced to a log on disk before
// the reply is sent.
part access
part damage_rules
part history_rules
part layout_facts
part layout_rules
part refits
part renumberings
part rules

import calls
import unicode
import server/backend { Tx, User }
import server/members
import server/saved_state
import server/store
import ../share/measures { Spare, Tolerance, Weight, are_matched }
import ../share/parts { PartList, is_taken }
import ../share/rotor_layout { Slot, SlotCount, opposite }
import ./matching
import ./roles
import ./roles { Role }

pub type UserName = Text
  where not it.is_blank() and it.char_count() <= 100, "Enter a name of up to 100 characters."

pub type RotorName = Text
  where not it.is_blank() and it.char_count() <= 60, "Enter a name of up to 60 characters."

pub type Note = Text
  where not it.is_blank() and it.char_count() <= 300, "Enter a note of up to 300 characters."

// `damage` has every report since the blade was last passed, oldest first.
pub data Blade { weight: Weight, damage: List<Note> = [], part_number: Text? = none }

pub Blade is store.Row {
  version = 2

  fn upgrade(take old: BladeV1) -> Blade {
    Blade { weight: old.weight, damage: if old.damage is some(note) { [note] } else { [] } }
  }
}

data BladeV1 { weight: Weight, damage: Note? = none }

pub BladeV1 is store.Row

pub fn Blade.is_damaged(self) -> Bool { not @damage.is_empty() }

pub data Approval { engineer_id: Text, at: Moment }

pub data Rotor {
  name: RotorName,
  slot_count: SlotCount,
  tolerance: Tolerance,
  approval: Approval? = none,
  takes: PartList = [],
}

pub data RotorIndexes { name: store.Index<Text> }

pub RotorIndexes is store.Indexes<Text, Rotor> {
  fn add_keys(edit self, _id: Text, rotor: Rotor) { @name.add(name_key(rotor.name)) }
}

// Two names that differ only in case, in spacing or by invisible marks have the same key.
fn name_key(name: Str) -> Text {
  visible = unicode.split_where(name, unicode.is_default_ignorable).join("")
  unicode.name_key(unicode.words(visible).join(" "))
}

// A rotor's id, and one of its slots.
pub type Place = (Text, Int)

// A blade that's in a slot. Nothing else says where a blade is, so no two rows can disagree.
pub data Fitting { serial: Text, fitted_by: Text, fitted_at: Moment }

pub data FittingIndexes { serial: store.Index<Text> }

pub FittingIndexes is store.Indexes<Place, Fitting> {
  fn add_keys(edit self, _place: Place, fitting: Fitting) { @serial.add_unique(fitting.serial) }
}

// These are saved in the history, which is never rewritten. `registered` and `set_up` were being
// saved before there were part numbers, so they kept their shape, and are still used for a blade
// with none and a rotor with no list. `registered_as` and `set_up_for` are for the others. Don't
// merge either pair, since the entries that are already saved have to go on opening.
pub type Event =
  | registered(Weight)
  | registered_as(weight: Weight, part_number: Text)
  | reweighed(was: Weight, now: Weight)
  | renumbered(was: Text?, now: Text?)
  | damaged(Note)
  | passed
  | struck_off
  | fitted(Slot)
  | removed(Slot)
  | moved(was: Slot, now: Slot)
  | set_up(slot_count: SlotCount, tolerance: Tolerance)
  | set_up_for(slot_count: SlotCount, tolerance: Tolerance, takes: PartList)
  | renamed(was: Text)
  | tolerance_changed(was: Tolerance, now: Tolerance)
  | list_changed(was: PartList, now: PartList)
  | deleted
  | approved
  | approval_withdrawn(Note)
  | approval_cancelled

// The name is the one that the rotor had at the time, so that it outlasts the rotor.
pub data Mention { id: Text, name: Text }

// A line of the history, which is about a blade, a rotor or both.
pub data Entry { at: Moment, author_id: Text, event: Event, serial: Text?, rotor: Mention? }

pub data EntryIndexes {
  serial: store.Index<Text>,
  rotor: store.Index<Text>,
  verdict: store.Index<Text>,
  condition: store.Index<Text>,
}

pub EntryIndexes is store.Indexes<Text, Entry> {
  fn add_keys(edit self, _id: Text, entry: Entry) {
    if entry.serial is some(serial) {
      @serial.add(serial)
      if entry.event is :damaged(_) | :passed { @condition.add(serial) }
    }

    rotor = entry.rotor else return
    @rotor.add(rotor.id)
    if entry.event is :approved | :approval_withdrawn(_) | :approval_cancelled {
      @verdict.add(rotor.id)
    }
  }
}

// The team's data is private to this module, so other code has to go through access.stet.
pub type State {
  // By user id. Show these to others, and not email addresses.
  pub names: store.Table<Text, UserName> = store.Table(),
  blades: store.Table<Text, Blade> = store.Table(),  // by serial number
  rotors: store.Table<Text, Rotor, store.InMemory, RotorIndexes> = store.Table(),  // by id
  fittings: store.Table<Place, Fitting, store.InMemory, FittingIndexes> = store.Table(),
  history: store.Table<Text, Entry, store.InMemory, EntryIndexes> = store.Table(),  // oldest first
}

pub State is store.Tables

pub const database = saved_state.Database<State>.new()

// Users sign in with an email address that they've shown is theirs. Their session is in a cookie.
pub const store_options: saved_state.Options = saved_state.Options {
  members: members.Options {
    token_transport: :cookie,
    names: :confirmed_emails,
    // This lets an admin who leaves be removed by another.
    top_role: Role.admin.rank(),
  },
}

// ## Changing rows
// These check nothing themselves. Whatever they do has to pass the rules in rules.stet.

pub fn State.put_blade(edit self, serial: Str, take blade: Blade) { @blades.put(serial, blade) }

pub fn State.remove_blade(edit self, serial: Str) { @blades.remove(serial) }

pub fn State.add_rotor(edit self, id: Str, take rotor: Rotor) { @rotors.insert(id, rotor) }

pub fn State.put_rotor(edit self, id: Str, take rotor: Rotor) { @rotors.put(id, rotor) }

pub fn State.remove_rotor(edit self, id: Str) { @rotors.remove(id) }

pub fn State.put_fitting(edit self, rotor_id: Str, slot: Slot, take fitting: Fitting) {
  @fittings.put((rotor_id, slot), fitting)
}

pub fn State.remove_fitting(edit self, rotor_id: Str, slot: Slot) {
  @fittings.remove((rotor_id, slot))
}

// Does nothing if the rotor isn't approved.
pub fn State.cancel_approval(edit self, edit tx: Tx, rotor_id: Str) {
  claim @adds_to_history_of(old self, old tx) and @records_refit_of(old self, rotor_id)
  claim identical(self, State { ..old self, rotors: @rotors, history: @history })
  claim @keeps_rotors_of(old self, rotor_id) and not @is_approved(rotor_id)

  rotor = @rotors.get(rotor_id) else return
  if rotor.approval is none { return }
  @rotors.put(rotor_id, Rotor { ..rotor, approval: none })
  @record(edit tx, :approval_cancelled, rotor_id: rotor_id)
}

// Adds to the history. The rotor has to be in the register at this point.
pub fn State.record(
  edit self,
  edit tx: Tx,
  event: Event,
  serial: Str? = none,
  rotor_id: Str? = none,
) {
  claim @adds_to_history_of(old self, old tx)
  claim identical(self, State { ..old self, history: @history })
  claim if rotor_id is some(id) { @adds_entry_about_rotor(old self, id) }
  claim if serial is some(it) { @adds_entry_about_blade(old self, it) }

  // That makes a new revision. To a proof, an index stops counting at 2^50 rows.
  claim if rotor_id is some(id) { @revision_of(id) == min(old @revision_of(id) + 1, 1 << 50) }
  claim if serial is some(it) {
    @revision_of_blade(it) == min(old @revision_of_blade(it) + 1, 1 << 50)
  }

  var entry = Entry { at: tx.now, author_id: tx.user_id, event, serial, rotor: none }
  if rotor_id is some(id) {
    entry.rotor = Mention { id, name: @rotors.get(id)?.name else panic("the caller has found it") }
  }

  @history.insert(tx.new_id(), entry)
}
