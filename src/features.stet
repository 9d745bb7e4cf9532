// The features that engineers enter.
import calls { Edit, Seen }
import server/backend { Tx, User }
import ../share/dependencies { Feature }
import ../share/forms { Details }
import ../share/names { name_key, name_to_save }
import ../share/units { max_features, max_needs }
import ./access
import ./history
import ./records { SavedFeature }
import ./state { State }

export query list(_: User, db: State) -> List<Feature> { db.catalog().in_order() }

// The ids of the features that this user is allowed to remove.
export query removable(user: User, db: State) -> List<Text> {
  db.features.all().keys().filter(id => access.removal_refusal(db, user, id) is none)
}

export mutation add(user: User, edit db: State, edit tx: Tx, details: Details) -> Text {
  access.permit(user, :engineering)
  if db.features.size() >= max_features {
    fail calls.invalid("There's only room for {max_features} features. Remove one first.")
  }

  id = tx.new_id()
  feature = checked(db, id, details)
  db.features.insert(id, feature)
  history.record(edit db, edit tx, "added {feature.name}, with a load of {feature.rate}")
  id
}

export mutation update(
  user: User,
  edit db: State,
  edit tx: Tx,
  id: Text,
  change: Edit<Details>,
) -> Details {
  access.permit(user, :engineering)
  saved = access.feature(db, id)
  edited = checked(db, id, change.over(saved.details()))
  if edited != saved {
    db.features.put(id, edited)
    history.record(edit db, edit tx, "changed {saved.name}: {differences(db, saved, edited)}")
  }

  edited.details()
}

export mutation remove(user: User, edit db: State, edit tx: Tx, seen: Seen<Feature>) {
  id = seen.value.id
  saved = access.feature_to_remove(db, user, id)
  seen.check_unchanged(db.catalog().shown(id, saved))
  if db.features.all_with_key(it => it.need, id).values().first() is some(dependent) {
    fail calls.invalid("{saved.name} can't be removed while {dependent.name} needs it.")
  }

  if db.is_off(id) {
    fail calls.invalid("{saved.name} can't be removed while it's switched off for a match.")
  }

  db.features.remove(id)
  if db.ranking.order.find(id) is some(place) { _ = db.ranking.order.remove(place) }
  history.record(edit db, edit tx, "removed {saved.name}")
}

// Returns the row to save, or refuses details that don't agree with the other features.
fn checked(db: State, id: Str, details: Details) -> SavedFeature {
  name = name_to_save(:feature, details.name, db.features.get(id)?.name, it => namesake(db, id, it))
  check_needs(db, id, details.needs)
  SavedFeature(Details { ..details, name })
}

// Returns the name of any other feature that's called this, in its own spelling.
fn namesake(db: State, id: Str, name: Str) -> Text? {
  alike = db.features.all_with_key(it => it.name, name_key(name)).to_list()
  alike.first_where(((other_id, _)) => other_id != id)?.1.name
}

fn check_needs(db: State, id: Str, needs: [Text]) {
  if needs.size > max_needs {
    fail calls.invalid("A feature can need up to {max_needs} others.")
  }

  if Set.of(needs).size < needs.size { fail calls.invalid("List each needed feature just once.") }
  if needs.has(id) { fail calls.invalid("A feature can't need itself.") }
  if not needs.all(need => db.features.has(need)) {
    fail calls.invalid("One of the features that this needs has been removed.")
  }
}

fn differences(db: State, was: SavedFeature, now: SavedFeature) -> Text {
  var parts = List<Text>()
  if now.name != was.name { parts.push("renamed {now.name}") }
  if now.rate != was.rate { parts.push("load from {was.rate} to {now.rate}") }
  if now.needs != was.needs { parts.push("now needs {listed(db, now.needs)}") }
  if now.instructions != was.instructions { parts.push("new instructions") }
  parts.join("; ")
}

fn listed(db: State, ids: [Text]) -> Text {
  if ids.is_empty() { return "nothing" }
  ids.filter_map(id => db.features.get(id)?.name).join(", ")
}
