// What changing part numbers does to the saved rows. numbering.stet claims this of its loop, so
// that the rules are proved from one summary.
part of state

// Whether the only work since `earlier` has been the caller's, giving blades this part number.
pub spec fn State.is_renumbering_of(self, earlier: State, part_number: Text?, tx: Tx) -> Bool {
  opaque
  roles.with_rank(tx.role) is :engineer | :admin
    and identical(@names, earlier.names)
    and identical(@fittings, earlier.fittings)
    and @renumbers_blades_of(earlier, part_number)
    and @records_blades_since(earlier)
    and @suits_rotors_since(earlier)
    and @only_unapproves_rotors_of(earlier)
    and @adds_to_history_of(earlier, tx)
}

// One renumbering after another is a renumbering.
pub proof fn renumberings_add_up(
  first: State,
  second: State,
  third: State,
  part_number: Text?,
  tx: Tx,
) {
  require second.is_renumbering_of(first, part_number, tx),
    third.is_renumbering_of(second, part_number, tx)
  claim third.is_renumbering_of(first, part_number, tx)

  // Each part of the summary that a step can change carries over by itself.
  prove third.renumbers_blades_of(first, part_number)
  prove third.records_blades_since(first)
  prove third.suits_rotors_since(first)
  prove third.only_unapproves_rotors_of(first)
  prove third.adds_to_history_of(first, tx)
}

spec fn State.renumbers_blades_of(self, earlier: State, part_number: Text?) -> Bool {
  @blades.has_same_origin(earlier.blades) and every serial: Text {
    @blades.row(serial) == earlier.blades.row(serial)
      or (earlier.blades.row(serial) is some(was)
        and @blades.row(serial) == Blade { ..was, part_number })
  }
}

// A rotor whose blade has changed still takes it, has an entry about that, and isn't approved.
spec fn State.suits_rotors_since(self, earlier: State) -> Bool {
  every place: Place {
    if @fittings.row(place) is some(fitting)
        and @blades.row(fitting.serial) != earlier.blades.row(fitting.serial) {
      @rotors.row(place.0) is some(rotor)
        and rotor.approval is none
        and is_taken(@blades.row(fitting.serial)?.part_number, rotor.takes)
        and @adds_entry_about_rotor(earlier, place.0)
    }
  }
}

// At most, a rotor has lost its approval because one of its blades has changed.
spec fn State.only_unapproves_rotors_of(self, earlier: State) -> Bool {
  @rotors.has_same_origin(earlier.rotors) and every id: Text {
    if @rotors.row(id) != earlier.rotors.row(id) {
      has_same_set_up(earlier.rotors.row(id), @rotors.row(id))
        and not @is_approved(id)
        and @has_edited_blade(earlier, id)
    }
  }
}
