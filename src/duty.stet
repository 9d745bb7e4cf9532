// What the engineer on duty does during a match.
import calls { Seen }
import server/backend { Tx, User }
import ../share/units { Crowd }
import ./access
import ./account
import ./history
import ./records { Finish, SavedCount, SavedMatch, SavedTick }
import ./state { State }

// `seen` is the id of whoever was shown as on duty, so that nobody takes over without knowing it.
export mutation start(user: User, edit db: State, edit tx: Tx, id: Text, seen: Seen<Text?>) {
  access.permit(user, :engineering)
  saved = access.any_match(db, id)
  if saved.on_duty == user.id { return }
  seen.check_unchanged(saved.on_duty, "Someone has just gone on or off duty. Look again first.")
  deed = match saved.on_duty {
    some(other) => "took over duty from {account.name_of(db, other)}"
    none => "went on duty"
  }

  db.matches.put(id, SavedMatch { ..saved, on_duty: tx.user_id })
  history.record(edit db, edit tx, deed, match_id: id)
}

export mutation step_down(user: User, edit db: State, edit tx: Tx, id: Text) {
  saved = access.match_on_duty(db, user, id)
  db.matches.put(id, SavedMatch { ..saved, on_duty: none })
  history.record(edit db, edit tx, "went off duty", match_id: id)
}

// For someone who has left or is no longer an engineer. Their open matches would otherwise look as
// if they were covered.
pub fn relieve(edit db: State, edit tx: Tx, user_id: Text) {
  deed = "took {account.name_of(db, user_id)} off duty"
  spec was = db
  for id in db.matches.all().keys() {
    invariant db.history.size() > was.history.size() or identical(db, was)
    invariant every other: Text {
      (db.matches.row(other) is none) == (was.matches.row(other) is none)
    }

    saved = access.any_match(db, id)
    if saved.on_duty != user_id or db.finishes.has(id) { continue }
    db.matches.put(id, SavedMatch { ..saved, on_duty: none })
    history.record(edit db, edit tx, deed, match_id: id)
  }
}

export mutation count_crowd(user: User, edit db: State, edit tx: Tx, id: Text, crowd: Crowd) {
  saved = access.match_on_duty(db, user, id)
  access.check_open(db, id)
  db.matches.put(id, SavedMatch { ..saved, count: SavedCount { crowd, at: tx.now } })
  history.record(edit db, edit tx, "counted {crowd.with_commas()} fans", match_id: id)
}

// Records a switch that has been thrown. It takes the new position, so a repeat changes nothing.
export mutation tick(
  user: User,
  edit db: State,
  edit tx: Tx,
  id: Text,
  feature_id: Text,
  is_off: Bool,
) {
  if is_off {
    _ = access.match_on_duty(db, user, id)
    switch_off(edit db, edit tx, id, feature_id)
  } else {
    access.permit_clearing(db, user, id, feature_id)
    switch_on(edit db, edit tx, feature_id)
  }
}

fn switch_off(edit db: State, edit tx: Tx, id: Text, feature_id: Text) {
  name = access.feature(db, feature_id).name
  if db.is_off(feature_id) { return }
  check_may_go_off(db, id, feature_id)
  db.ticks.insert((id, feature_id), SavedTick { user_id: tx.user_id, at: tx.now })
  history.record(edit db, edit tx, "switched off {name}", match_id: id)
}

// Old data can have a tick for each of several matches.
fn switch_on(edit db: State, edit tx: Tx, feature_id: Text) {
  name = access.feature(db, feature_id).name
  spec was = db
  keys = db.ticks.all().keys()
  for done, key in keys {
    invariant db.history.size() > was.history.size() or identical(db, was)
    invariant every other: (Text, Text) {
      db.ticks.row(other)
        == if other.1 == feature_id and keys[..done].has(other) {
          none
        } else {
          was.ticks.row(other)
        }
    }

    if key.1 != feature_id { continue }
    db.ticks.remove(key)
    history.record(edit db, edit tx, "switched {name} back on", match_id: key.0)
  }
}

fn check_may_go_off(db: State, id: Text, feature_id: Text) {
  claim if succeeds { not db.protects(feature_id) }

  access.check_open(db, id)
  if db.protects(feature_id) {
    name = access.feature(db, feature_id).name
    fail calls.invalid(
      "{name} has to stay on, since it's essential or an essential feature needs it."
    )
  }
}

// Saves all that the plan goes by with the match, so that later changes don't rewrite its plan.
export mutation call_full_time(user: User, edit db: State, edit tx: Tx, id: Text) {
  saved = access.match_on_duty(db, user, id)
  if db.finishes.has(id) { return }
  end_match(edit db, edit tx, id, db.plan_to_keep(id, saved))
}

// `kickoff` and `named` are what the question was about, since the screen may be stale.
export mutation call_full_time_for_all(
  user: User,
  edit db: State,
  edit tx: Tx,
  kickoff: Moment,
  named: List<Text>,
) {
  // Just the named matches that are still open at that kick-off, and this user's duty, finish. Each
  // keeps what "Full time" would have kept. No other match gains, loses or changes a kept plan.
  spec was = old db
  claim if succeeds {
    every id: Text {
      if was.matches.row(id) is some(saved)
          and was.finishes.row(id) is none
          and named.has(id)
          and saved.kickoff == kickoff
          and saved.on_duty == user.id {
        db.finishes.row(id) is some(kept)
          and if was.plan_to_keep(id, saved) returns alone { identical(kept, alone) }
      } else {
        db.finishes.row(id) == was.finishes.row(id)
      }
    }
  }

  claim identical(db.matches, was.matches) and identical(db.ticks, was.ticks)

  due = access.matches_to_finish(db, user, kickoff, named)

  // Every plan is worked out before any match finishes, since that would shrink the others'.
  schedule = db.schedule()
  finishes = due.map(((id, saved)) => (id, db.plan_to_keep_with(schedule, id, saved)))

  // The store's rules about what's kept need to know this of each.
  spec planned = finishes
  prove every (id, kept) in planned {
    was.matches.row(id) is some(saved)
      and was.finishes.row(id) is none
      and kept.basis?.restored() == schedule.basis(saved.booking(id))
      and kept.ranking == was.ranking
      and kept.features.map((feature_id, feature) => (feature_id, feature))
        == was.features.entries()
  }

  for done, (id, finish) in take finishes {
    invariant db.history.size() > was.history.size() or identical(db, was)
    invariant every at in 0..done {
      identical(db.finishes.row(planned[at].0), some(planned[at].1))
    }

    invariant every other: Text {
      planned[..done].any(it => it.0 == other)
        or identical(db.finishes.row(other), was.finishes.row(other))
    }

    end_match(edit db, edit tx, id, finish)
  }
}

fn end_match(edit db: State, edit tx: Tx, id: Text, take finish: Finish) {
  db.finishes.insert(id, finish)
  history.record(edit db, edit tx, "called full time", match_id: id)
}

export mutation reopen(user: User, edit db: State, edit tx: Tx, id: Text) {
  _ = access.match_on_duty(db, user, id)
  if not db.finishes.has(id) { return }
  db.finishes.remove(id)
  history.record(edit db, edit tx, "reopened the match", match_id: id)
}
