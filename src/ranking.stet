// What the product lead decides.
import calls
import server/backend { Tx, User }
import ../share/moves { moved }
import ./access
import ./history
import ./state { State }

// Ranks a feature just before `next`, or else last. This takes one move and not a whole order, so a
// screen that's out of date can't undo someone's moves of other features.
export mutation move(user: User, edit db: State, edit tx: Tx, id: Text, next: Text?) {
  access.permit(user, :ranking)
  name = access.feature(db, id).name
  if next is some(other) and (other == id or not db.ranking.order.has(other)) {
    fail calls.invalid("The ranking has changed since you saw it. Try that move again.")
  }

  order = moved(db.ranking.order, id, next)
  if order == db.ranking.order { return }
  place = if next is some(other) { "just before {access.feature(db, other).name}" } else { "last" }
  db.ranking.order = order
  history.record(edit db, edit tx, "ranked {name} to go {place}")
}

export mutation set_essential(
  user: User,
  edit db: State,
  edit tx: Tx,
  id: Text,
  is_essential: Bool,
) {
  access.permit(user, :ranking)
  name = access.feature(db, id).name
  if is_essential == db.ranking.essential.has(id) { return }
  if is_essential {
    db.ranking.essential.push(id)
    history.record(edit db, edit tx, "marked {name} as essential")
  } else {
    db.ranking.essential.retain(other => other != id)
    history.record(edit db, edit tx, "marked {name} as no longer essential")
  }
}
