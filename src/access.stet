// Who may do what. Everyone who is signed in is on the team, and may read all of its plans, so
// these functions are about changes. Mutations ask them, and don't test the user themselves.
import calls
import server/backend { User }
import ./records { SavedFeature, SavedMatch }
import ../share/roles { Job, Role }
import ./state { State }

pub fn may(user: User, job: Job) -> Bool { roles.with_rank(user.role).may(job) }

pub fn permit(user: User, job: Job) {
  if not may(user, job) { fail calls.forbidden(refusal(job)) }
}

table refusal(job: Job) -> Str {
  :engineering     => "Only an engineer can do that."
  :ranking         => "Only the product lead can change the ranking."
  :managing_people => "Only an admin can do that."
}

pub fn feature(db: State, id: Str) -> SavedFeature {
  db.features.get(id) else fail calls.not_found("That feature has been removed.")
}

// Returns why `user` may not remove this feature, or none if they may. An engineer who could remove
// a ranked one could add it again, and so send it to the end of the ranking.
pub fn removal_refusal(db: State, user: User, id: Text) -> Str? {
  removal_rules(
    roles.with_rank(user.role),
    is_essential: db.ranking.essential.has(id),
    is_ranked: db.ranking.order.has(id),
  )
}

table removal_rules(role: Role, is_essential: Bool, is_ranked: Bool) -> Str? {
  _                   | true | _    => "An essential feature can't be removed."
  :product_lead       | _    | _    => none
  _                   | _    | true => "Only the product lead can remove a feature that's in the ranking."
  :engineer or :admin | _    | _    => none
  :viewer             | _    | _    => "Only an engineer or the product lead can remove a feature."
}

pub fn feature_to_remove(db: State, user: User, id: Text) -> SavedFeature {
  if removal_refusal(db, user, id) is some(reason) { fail calls.forbidden(reason) }
  feature(db, id)
}

pub fn any_match(db: State, id: Str) -> SavedMatch {
  db.matches.get(id) else fail calls.not_found("There's no such match. It may have been deleted.")
}

pub fn check_open(db: State, id: Str) {
  if db.finishes.has(id) {
    fail calls.invalid("This match has finished. The engineer on duty can reopen it.")
  }
}

pub fn match_to_edit(db: State, user: User, id: Str) -> SavedMatch {
  permit(user, :engineering)
  check_open(db, id)
  any_match(db, id)
}

// Not even an admin may delete it from under someone, who may have gone on duty since they looked.
pub fn match_to_delete(db: State, user: User, id: Str) -> SavedMatch {
  saved = match_to_edit(db, user, id)
  if saved.on_duty is some(holder) and holder != user.id {
    name = db.names.get(holder) else "someone else"
    fail calls.forbidden("This match can't be deleted while {name} is on duty for it.")
  }

  saved
}

// A finished match keeps the name of someone who has since stopped being an engineer.
pub fn is_on_duty(user: User, saved: SavedMatch) -> Bool {
  saved.on_duty == user.id and may(user, :engineering)
}

pub fn match_on_duty(db: State, user: User, id: Str) -> SavedMatch {
  saved = any_match(db, id)
  holder = saved.on_duty else fail calls.forbidden("An engineer has to go on duty first.")
  if holder != user.id {
    name = db.names.get(holder) else "someone else"
    fail calls.forbidden("Only the engineer on duty can do that, and that's {name}.")
  }

  permit(user, :engineering)
  saved
}

// The open matches at this kick-off that `user` may call full time for, oldest first.
pub fn matches_on_duty_at(db: State, user: User, kickoff: Moment) -> List<(Text, SavedMatch)> {
  db.open_at(kickoff).filter(((_, saved)) => is_on_duty(user, saved))
}

// Those of the `named` matches that are still open at this kick-off, and still `user`'s to finish.
pub fn matches_to_finish(
  db: State,
  user: User,
  kickoff: Moment,
  named: [Text],
) -> List<(Text, SavedMatch)> {
  claim if succeeds {
    result.all_distinct(it => it.0) and every id: Text {
      result.any(it => it.0 == id)
        == (db.matches.row(id) is some(saved)
          and db.finishes.row(id) is none
          and named.has(id)
          and saved.kickoff == kickoff
          and saved.on_duty == user.id)
    }
  }

  claim if succeeds {
    every (id, saved) in result { identical(db.matches.row(id), some(saved)) }
  }

  permit(user, :engineering)
  theirs = matches_on_duty_at(db, user, kickoff).filter(((id, _)) => named.has(id))
  if theirs.is_empty() and db.open_at(kickoff).any(((id, _)) => named.has(id)) {
    fail calls.forbidden("Only the engineer on duty can call full time, and that isn't you.")
  }

  theirs
}

pub fn may_clear_any_tick(db: State, user: User) -> Bool {
  may(user, :engineering) and db.has_open_duty(user.id)
}

// `id` is the match whose screen they're on. Duty for a finished one only covers its own ticks.
pub fn permit_clearing(db: State, user: User, id: Text, feature_id: Text) {
  _ = any_match(db, id)
  if may_clear_any_tick(db, user) { return }
  _ = match_on_duty(db, user, id)
  if db.is_off(feature_id) and not db.ticks.has((id, feature_id)) {
    fail calls.forbidden("This match has finished, and another match has ticked that off.")
  }
}
