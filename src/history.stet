// Who did what, and when.
import server/backend { User }
import ./account
import ./state { Entry, Event, Mention, State, Topic }

pub data ShownEntry {
  key id: Text,
  at: Moment,
  author: Text,
  event: Event,
  serial: Text?,
  rotor: Mention?,
}

// `older` is what to pass as `before` for the following page, if there is one.
pub data HistoryPage { entries: List<ShownEntry>, older: Text? }

const page_size = 25

// Gives the newest entries first.
export query page(user: User, db: State, topic: Topic, before: Text?) -> HistoryPage {
  found = db.history_page(state.member(user), topic, before else "", page_size)
  HistoryPage { entries: found.items.map(((id, entry)) => show(db, id, entry)), older: found.next }
}

pub fn show(db: State, id: Str, entry: Entry) -> ShownEntry {
  Entry { at, author_id, event, serial, rotor } = entry
  ShownEntry { id, at, author: account.name_of(db, author_id), event, serial, rotor }
}
