// Who may do what. Everyone who is signed in is on the team, and may read all of its plans, so
// these functions are about changes. Mutations ask them, and don't test the user themselves.
import calls
import server/backend { User }
import ./records { SavedFeature }
import ./roles { Job }
import ./state { State }

pub fn may(user: User, job: Job) -> Bool { roles.with_rank(user.role).may(job) }

pub fn permit(user: User, job: Job) {
  if not may(user, job) { fail calls.forbidden(refusal(job)) }
}

table refusal(job: Job) -> Str {
  :engineering     => "Only an engineer can do that."
  :ranking         => "Only the product lead can change the ranking."
  :managing_people => "Only an admin can do that."
}

pub fn feature(db: State, id: Str) -> SavedFeature {
  db.features.get(id) else fail calls.not_found("That feature has been removed.")
}

pub fn feature_to_remove(db: State, user: User, id: Str) -> SavedFeature {
  permit(user, :engineering)
  feature(db, id)
}
