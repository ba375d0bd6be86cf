// What the server saves. Rows are held in memory, and each change is synced to a log on disk before
// the reply is sent.
part access
part rules

import calls
import server/backend { Tx, User }
import server/members
import server/saved_state
import server/store
import ../share/measures { Weight }
import ./roles
import ./roles { Role }

pub type UserName = Text
  where not it.is_blank() and it.char_count() <= 100, "Enter a name of up to 100 characters."

pub data Blade { weight: Weight }

// The team's data is private to this module, so other code has to go through access.stet.
pub type State {
  // By user id. Show these to others, and not email addresses.
  pub names: store.Table<Text, UserName> = store.Table(),
  blades: store.Table<Text, Blade> = store.Table(),  // by serial number
}

pub State is store.Tables

pub const database = saved_state.Database<State>.new()

// Users sign in with an email address that they've shown is theirs. Their session is in a cookie.
pub const store_options: saved_state.Options = saved_state.Options {
  members: members.Options {
    token_transport: :cookie,
    names: :confirmed_emails,
    // This lets an admin who leaves be removed by another.
    top_role: Role.admin.rank(),
  },
}

// ## Changing rows
// These check nothing themselves. Whatever they do has to pass the rules in rules.stet.

pub fn State.put_blade(edit self, serial: Str, take blade: Blade) { @blades.put(serial, blade) }
