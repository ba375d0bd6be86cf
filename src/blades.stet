// The register of blades.
import calls
import fields
import server/backend { User }
import ../share/measures { TypedSerial, Weight, tidy_serial }
import ./state { Blade, State }

pub data ListedBlade { key serial: Text, weight: Weight }

pub ListedBlade is fields.Fields

export query list(user: User, db: State) -> List<ListedBlade> {
  db.all_blades(state.member(user))
    .map(((serial, blade)) => ListedBlade { serial, weight: blade.weight })
}

export mutation register(user: User, edit db: State, serial: TypedSerial, weight: Weight) {
  tidy = tidy_serial(serial)
  if db.find_blade(state.member(user), tidy) is not none {
    fail calls.invalid("{tidy} is already in the register.", field: "serial")
  }

  db.put_blade(tidy, Blade { weight })
}
