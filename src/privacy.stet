// Proves that someone who hasn't been let in learns nothing about the blades, the rotors or their
// history. Nothing calls this code. Add a case for each new export that reads or changes those.
import calls { CallError, Edit, Seen }
import server/backend { Tx, User }
import ../share/measures { Tolerance, TypedSerial, Weight }
import ../share/parts { TypedPartNumber }
import ../share/rotor_layout { Slot, SlotCount }
import ./approvals
import ./blades
import ./damage
import ./fitting
import ./history
import ./numbering
import ./offers
import ./plans
import ./roles
import ./rotor_set_up
import ./rotors
import ./rotors { Revision }
import ./state { Note, RotorName, State, Topic }

pub type Query =
  | blades
  | blade(serial: Text)
  | spares(rotor_id: Text)
  | spare_count(rotor_id: Text)
  | why_unsuitable(rotor_id: Text, slot: Slot, typed: Text)
  | rotors
  | rotor(id: Text)
  | advice(rotor_id: Text, slot: Slot)
  | plan(rotor_id: Text)
  | history(topic: Topic, before: Text?)

pub type Mutation =
  | register(serial: TypedSerial, weight: Weight, part_number: TypedPartNumber?)
  | register_list(text: Text, part_number: TypedPartNumber?)
  | reweigh(serial: Text, change: Edit<Weight>)
  | renumber(serial: Text, change: Edit<numbering.Numbering>)
  | renumber_list(text: Text, part_number: TypedPartNumber?)
  | strike_off(Seen<blades.ShownBlade>)
  | report_damage(serial: Text, note: Note)
  | pass_as_sound(Seen<blades.ShownBlade>)
  | fit(rotor_id: Text, slot: Slot, serial: Text, typed: Text)
  | remove(rotor_id: Text, slot: Slot, serial: Text)
  | strip(Seen<Revision>)
  | swap(Seen<fitting.Swap>)
  | accept_offer(Seen<offers.Offer>)
  | accept_plan(Seen<plans.Plan>)
  | create_rotor(name: RotorName, slot_count: SlotCount, tolerance: Tolerance, takes: List<Text>)
  | update_rotor(id: Text, change: Edit<rotor_set_up.Settings>)
  | delete_rotor(Seen<Revision>)
  | approve(Seen<Revision>)
  | withdraw(seen: Seen<Revision>, reason: Note)

// Whatever is saved and whatever they ask, they get the same refusal.
pub fn outsider_reads_nothing(db: State, user: User, query: Query) -> ProofOnly<Bool>
    fails nothing {
  claim result

  if roles.with_rank(user.role) != :waiting { return proof_only(true) }
  ask(db, user, query) catch failure {
    return proof_only(failure is CallError(refusal) and identical(refusal, fixed_refusal()))
  }

  proof_only(false)
}

// A write could give a row away by how it's refused, so those all get the same refusal too.
pub fn outsider_writes_nothing(edit db: State, edit tx: Tx, mutation: Mutation) -> ProofOnly<Bool>
    fails nothing {
  claim result

  if roles.with_rank(tx.role) != :waiting { return proof_only(true) }
  send(edit db, edit tx, mutation) catch failure {
    return proof_only(failure is CallError(refusal) and identical(refusal, fixed_refusal()))
  }

  proof_only(false)
}

fn fixed_refusal() -> CallError {
  calls.forbidden("An admin has to let you in first.").with_code("waiting")
}

fn ask(db: State, user: User, query: Query) {
  match query {
    :blades => _ = blades.list(user, db)
    :blade(serial) => _ = blades.one(user, db, serial)
    :spares(rotor_id) => _ = blades.spares(user, db, rotor_id)
    :spare_count(rotor_id) => _ = blades.spare_count(user, db, rotor_id)
    :why_unsuitable(rotor_id, slot, typed) =>
      _ = blades.why_unsuitable(user, db, rotor_id, slot, typed)
    :rotors => _ = rotors.list(user, db)
    :rotor(id) => _ = rotors.one(user, db, id)
    :advice(rotor_id, slot) => _ = offers.advice(user, db, rotor_id, slot)
    :plan(rotor_id) => _ = plans.propose(user, db, rotor_id)
    :history(topic, before) => _ = history.page(user, db, topic, before)
  }
}

fn send(edit db: State, edit tx: Tx, mutation: Mutation) {
  proved require roles.with_rank(tx.role) == :waiting
  claim fails CallError(refusal) and identical(refusal, fixed_refusal())

  match mutation {
    :register(serial, weight, part_number) =>
      blades.register(edit db, edit tx, serial, weight, part_number)
    :register_list(text, part_number) =>
      _ = blades.register_list(edit db, edit tx, text, part_number)
    :reweigh(serial, change) => _ = blades.reweigh(edit db, edit tx, serial, change)
    :renumber(serial, change) => _ = numbering.update(edit db, edit tx, serial, change)
    :renumber_list(text, part_number) =>
      _ = numbering.update_list(edit db, edit tx, text, part_number)
    :strike_off(seen) => blades.strike_off(edit db, edit tx, seen)
    :report_damage(serial, note) => damage.report(edit db, edit tx, serial, note)
    :pass_as_sound(seen) => damage.pass_as_sound(edit db, edit tx, seen)
    :fit(rotor_id, slot, serial, typed) =>
      fitting.fit(edit db, edit tx, rotor_id, slot, serial, typed)
    :remove(rotor_id, slot, serial) => fitting.remove(edit db, edit tx, rotor_id, slot, serial)
    :strip(seen) => fitting.strip(edit db, edit tx, seen)
    :swap(seen) => fitting.swap(edit db, edit tx, seen)
    :accept_offer(seen) => offers.accept(edit db, edit tx, seen)
    :accept_plan(seen) => plans.accept(edit db, edit tx, seen)
    :create_rotor(name, slot_count, tolerance, takes) =>
      _ = rotor_set_up.create(edit db, edit tx, name, slot_count, tolerance, takes)
    :update_rotor(id, change) => _ = rotor_set_up.update(edit db, edit tx, id, change)
    :delete_rotor(seen) => rotor_set_up.delete(edit db, edit tx, seen)
    :approve(seen) => approvals.approve(edit db, edit tx, seen)
    :withdraw(seen, reason) => approvals.withdraw(edit db, edit tx, seen, reason)
  }
}
