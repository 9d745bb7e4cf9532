// The features that engineers enter.
import calls
import server/backend { Tx, User }
import ../share/units { Rate }
import ./access
import ./history
import ./records { Instructions, Name, SavedFeature }
import ./state { State }

// What an engineer types.
pub data Details { name: Name, rate: Rate, instructions: Instructions = "" }

fn Details.saved(self) -> SavedFeature {
  SavedFeature { name: @name, rate: @rate, instructions: @instructions }
}

export mutation add(user: User, edit db: State, edit tx: Tx, details: Details) -> Text {
  access.permit(user, :engineering)
  id = tx.new_id()
  check_name(db, id, details.name)
  db.features.insert(id, details.saved())
  history.record(edit db, edit tx, "added {details.name}, with a load of {details.rate}")
  id
}

// Two features with one name could get the wrong switch thrown.
fn check_name(db: State, id: Str, name: Str) {
  if db.features.find(it => it.name, records.name_key(name)) is some((other_id, other))
      and other_id != id {
    fail calls.invalid("There's already a feature called {other.name}.", field: "name")
  }
}
