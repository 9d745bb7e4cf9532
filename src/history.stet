// Who changed what, and when.
import server/backend { Tx, User }
import ./account
import ./records { SavedEntry }
import ./state { State }

// `deed` follows the person's name in a sentence, as in "added Fan chat".
pub fn record(edit db: State, edit tx: Tx, deed: Str) {
  db.history.insert(tx.new_id(), SavedEntry { user_id: tx.user_id, at: tx.now, deed })
}

pub data Entry { key id: Text, person: Text, at: Moment, deed: Text }

// `next` is what to pass as `before` for the older entries, if there are any.
pub data Entries { items: List<Entry>, next: Text? }

const page_size = 50

fn shown(db: State, id: Text, saved: SavedEntry) -> Entry {
  Entry { id, person: account.name_of(db, saved.user_id), at: saved.at, deed: saved.deed }
}

export query latest(_: User, db: State, before: Text?) -> Entries {
  newest_first = db.history.all().reversed()
  page = newest_first.page(before else "", page_size, (id, saved) => shown(db, id, saved))
  Entries { items: page.items, next: page.next }
}
