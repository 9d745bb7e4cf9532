// Who changed what, and when.
import server/backend { Tx, User }
import ./account
import ./records { SavedEntry }
import ./state { State }

// `deed` follows the person's name in a sentence, as in "added Fan chat".
pub fn record(edit db: State, edit tx: Tx, deed: Str, match_id: Text? = none) {
  match_name = if match_id is some(id) { db.matches.get(id)?.name } else { none }
  entry = SavedEntry { user_id: tx.user_id, at: tx.now, deed, match_id, match_name }
  db.history.insert(tx.new_id(), entry)
}

pub data Entry { key id: Text, person: Text, at: Moment, deed: Text, match_name: Text? }

// `next` is what to pass as `before` for the older entries, if there are any.
pub data Entries { items: List<Entry>, next: Text? }

const page_size = 50

fn shown(db: State, id: Text, saved: SavedEntry) -> Entry {
  SavedEntry { user_id, at, deed, match_name, .. } = saved
  Entry { id, person: account.name_of(db, user_id), at, deed, match_name }
}

// Gives the newest entries first. With a `match_id`, they're just that match's.
export query latest(_: User, db: State, before: Text?, match_id: Text? = none) -> Entries {
  cursor = before else ""
  page = if match_id is some(wanted) {
    entries = db.history.all_with_key(it => it.match_id, wanted).reversed()
    entries.page(cursor, page_size, (id, saved) => shown(db, id, saved))
  } else {
    db.history.all().reversed().page(cursor, page_size, (id, saved) => shown(db, id, saved))
  }

  Entries { items: page.items, next: page.next }
}
