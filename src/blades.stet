// The register of blades.
import calls
import fields
import server/backend { Tx, User }
import ../share/measures { Spare, TypedSerial, Weight, tidy_serial }
import ./state { Blade, State }

pub data ListedBlade { key serial: Text, weight: Weight }

pub ListedBlade is fields.Fields

export query list(user: User, db: State) -> List<ListedBlade> {
  db.all_blades(state.member(user))
    .map(((serial, blade)) => ListedBlade { serial, weight: blade.weight })
}

export query spares(user: User, db: State) -> List<Spare> { db.spares(state.member(user)) }

export mutation register(edit db: State, edit tx: Tx, serial: TypedSerial, weight: Weight) {
  member = state.permit(tx, :record)
  tidy = tidy_serial(serial)
  if db.find_blade(member, tidy) is not none {
    fail calls.invalid("{tidy} is already in the register.", field: "serial")
  }

  db.put_blade(tidy, Blade { weight })
  db.record(edit tx, :registered(weight), serial: tidy)
}
