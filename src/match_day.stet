// All that one match's screen shows, from one moment.
import server/backend { User }
import ../share/dependencies { Feature }
import ../share/partners { Basis, Booking, Neighbour, Schedule }
import ../share/ticks { Tick }
import ../share/units { Crowd }
import ./access
import ./account
import ./catalog
import ./matches { Match }
import ./state { State }

// `basis` and `features` are the plan's, which stop changing at full time. `may_clear` is whether
// this user may clear the ticks that the screen lists.
pub data MatchDay {
  game: Match,
  basis: Basis,
  features: List<Feature>,
  ticks: List<Tick>,
  may_clear: Bool,
  stage: Stage,
}

pub type Stage = open(WhileOpen) | finished(AfterFullTime)

pub data WhileOpen {
  counted_total: Crowd?,  // This is none until the match has been counted itself.
  uncounted: List<Text>,  // The names of the partners that that total leaves out.
  ending_together: List<MatchName>,
}

// The real switches outlast the plan, so advice about those goes by `features_now`.
pub data AfterFullTime {
  features_now: List<Feature>,
  neighbours: List<Neighbour>,  // The open matches that this one's ticks may have to wait for.
  left_off: List<Match>,        // The other finished matches that still have ticks.
}

pub data MatchName { id: Text, name: Text }

export query one(user: User, db: State, id: Text) -> MatchDay {
  (saved, schedule) = (access.any_match(db, id), db.schedule())
  (game, booking) = (matches.shown(db, user, id, saved), saved.booking(id))
  stage: Stage = if game.is_finished {
    :finished(after_full_time(db, user, schedule, booking))
  } else {
    :open(while_open(db, user, schedule, booking))
  }

  MatchDay {
    game,
    basis: db.kept_basis(id, saved) else schedule.basis(booking),
    features: db.finishes.read(id, it => catalog.kept_at(it).in_order())
      else db.catalog().in_order(),
    ticks: ticks_seen_from(db, id),
    may_clear: access.is_on_duty(user, saved) or access.may_clear_any_tick(db, user),
    stage,
  }
}

// The oldest match's come first, which decides the one that a feature is said to wait for.
fn ticks_seen_from(db: State, id: Text) -> List<Tick> {
  // What's off doesn't depend on which match is asking.
  claim if succeeds {
    every feature_id: Text {
      result.any(it => it.feature_id == feature_id) == db.is_off(feature_id)
    }
  }

  db.ticks.all().to_list().map((((match_id, feature_id), saved)) => Tick {
    feature_id,
    person: account.name_of(db, saved.user_id),
    at: saved.at,
    is_own: match_id == id,
    match_name: access.any_match(db, match_id).name,
    is_match_finished: db.finishes.has(match_id),
  })
}

// ## While it's open

fn while_open(db: State, user: User, schedule: Schedule, booking: Booking) -> WhileOpen {
  WhileOpen {
    counted_total: booking.count.map(_ => schedule.counted.crowd()),
    uncounted: schedule.uncounted(booking),
    ending_together: ending_together(db, user, booking.id, booking.kickoff),
  }
}

// What "Full time for all" would finish for this user, oldest first. There are none if that would
// be only this match, or wouldn't include it.
fn ending_together(db: State, user: User, id: Text, kickoff: Moment) -> List<MatchName> {
  theirs = access.matches_on_duty_at(db, user, kickoff)
  if theirs.size < 2 or not theirs.any(it => it.0 == id) { return [] }
  theirs.map(((match_id, saved)) => MatchName { id: match_id, name: saved.name })
}

// ## After full time

fn after_full_time(db: State, user: User, schedule: Schedule, booking: Booking) -> AfterFullTime {
  has_ticks = db.ticks.count_under(booking.id) > 0
  AfterFullTime {
    features_now: db.catalog().in_order(),
    neighbours: if has_ticks { schedule.neighbours(booking) } else { [] },
    left_off: finished_with_ticks(db, user, apart_from: booking.id),
  }
}

// In the order of `matches.list`.
fn finished_with_ticks(db: State, user: User, apart_from: Text) -> List<Match> {
  ids = db.finishes.all().keys().filter(id => id != apart_from and db.ticks.count_under(id) > 0)
  ids
    .map(id => matches.shown(db, user, id, access.any_match(db, id)))
    .sorted_by(it => it.fixture.kickoff)
}
