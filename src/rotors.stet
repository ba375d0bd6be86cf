// Rotors, as the page shows them.
import server/backend { User }
import ../share/rotor_layout { Fitted, Layout, Slot }
import ./account
import ./history
import ./history { ShownEntry }
import ./state { Member, Rotor, RotorName, State }

pub type Stage = building | damaged | ready | approved

// A rotor at one point in its history. Anything that's recorded about it makes a new revision.
pub data Revision { rotor_id: Text, number: Int }

// `verdict` says who last gave, withdrew or cancelled its approval.
pub data ShownRotor {
  key id: Text,
  name: RotorName,
  layout: Layout,
  stage: Stage,
  verdict: ShownEntry?,
  revision: Revision,
}

export query list(user: User, db: State) -> List<ShownRotor> {
  member = state.member(user)
  db.rotor_ids(member).map(id => show(db, member, id))
}

export query one(user: User, db: State, id: Text) -> ShownRotor {
  claim if succeeds { is_saved_rotor(db, id, result) }

  show(db, state.member(user), id)
}

pub fn show(db: State, member: Member, id: Str) -> ShownRotor {
  claim if succeeds { is_saved_rotor(db, id, result) }

  rotor = db.rotor(member, id)
  layout = layout_of(db, member, id)
  ShownRotor {
    id,
    name: rotor.name,
    stage: stage_of(rotor, layout),
    layout,
    verdict: db.latest_verdict(member, id).map(((key, entry)) => history.show(db, key, entry)),
    revision: revision(db, member, id),
  }
}

pub fn layout_of(db: State, member: Member, id: Str) -> Layout {
  claim if succeeds { is_saved_layout(db, id, result) }

  rotor = db.rotor(member, id)
  var blades = List<Fitted?>()
  for slot in 1..=rotor.slot_count {
    invariant every at in 0..blades.size { is_saved_blade(db, id, at + 1, blades[at]) }

    blades.push(show_blade(db, member, id, slot))
  }

  Layout { slot_count: rotor.slot_count, tolerance: rotor.tolerance, takes: rotor.takes, blades }
}

pub fn revision(db: State, member: Member, rotor_id: Str) -> Revision {
  Revision { rotor_id, number: db.entry_count(member, rotor_id) }
}

fn stage_of(rotor: Rotor, layout: Layout) -> Stage {
  if not layout.damaged_slots().is_empty() { return :damaged }
  if not layout.empty_slots().is_empty() { return :building }
  if rotor.approval is none { :ready } else { :approved }
}

fn show_blade(db: State, member: Member, rotor_id: Str, slot: Slot) -> Fitted? {
  fitting = try db.fitting(member, rotor_id, slot)
  blade = db.blade(member, fitting.serial)
  Fitted {
    serial: fitting.serial,
    weight: blade.weight,
    part_number: blade.part_number,
    damage: blade.damage,
    fitted_by: account.name_of(db, fitting.fitted_by),
    fitted_at: fitting.fitted_at,
  }
}

// ## What the claims mean

// So the revision that an engineer sends back is that of the layout which they were shown.
spec fn is_saved_rotor(db: State, id: Str, shown: ShownRotor) -> Bool {
  is_saved_layout(db, id, shown.layout)
    and shown.revision.rotor_id == id
    and shown.revision.number == db.revision_of(id)
    and if shown.stage == :approved { db.rotor_row(id)?.approval is not none }
}

pub spec fn is_saved_layout(db: State, id: Str, layout: Layout) -> Bool {
  db.rotor_row(id) is some(rotor)
    and layout.slot_count == rotor.slot_count
    and layout.tolerance == rotor.tolerance
    and layout.takes == rotor.takes
    and layout.blades.size == rotor.slot_count
    and every at in 0..layout.blades.size { is_saved_blade(db, id, at + 1, layout.blades[at]) }
}

spec fn is_saved_blade(db: State, rotor_id: Str, slot: Int, shown: Fitted?) -> Bool {
  saved = db.blade_in(rotor_id, slot)
  shown?.serial == db.serial_in(rotor_id, slot)
    and shown?.weight == saved?.weight
    and shown?.part_number == saved?.part_number
    and shown?.damage == saved?.damage
}
