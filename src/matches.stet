// The matches that engineers enter.
import calls { Edit, Seen }
import time
import server/backend { Tx, User }
import ../share/dependencies { Feature }
import ../share/forms { Fixture }
import ../share/names { name_to_save }
import ../share/restore { OtherTick }
import ../share/partners { Basis, Neighbour }
import ../share/units { Crowd, usual_minutes }
import ./access
import ./account
import ./catalog
import ./history
import ./records { SavedMatch }
import ./state { State }

pub data Engineer { id: Text, name: Text }
pub data Count { crowd: Crowd, at: Moment }

// A feature that's off. `other_match` is the name of the match that ticked it, unless that's this
// one.
pub data Tick { feature_id: Text, person: Text, at: Moment, other_match: Text? }

// `kept_crowd` is what a finished match's plan was for. `ticked_ids` has the features that this
// match ticked off itself.
pub data Match {
  key id: Text,
  fixture: Fixture,
  kept_crowd: Crowd?,
  count: Count?,
  on_duty: Engineer?,
  is_my_duty: Bool,
  is_finished: Bool,
  ticked_ids: List<Text>,
}

fn shown(db: State, user: User, id: Text, saved: SavedMatch) -> Match {
  Match {
    id,
    fixture: saved.fixture(),
    kept_crowd: db.kept_basis(id, saved)?.total.crowd(),
    count: saved.count.map(it => Count { crowd: it.crowd, at: it.at }),
    on_duty: saved.on_duty.map(it => Engineer { id: it, name: account.name_of(db, it) }),
    is_my_duty: access.is_on_duty(user, saved),
    is_finished: db.finishes.has(id),
    ticked_ids: db.ticks.all().under(id).keys().map(key => key.1),
  }
}

// Every feature that's off, with its earliest tick, as the match with this id shows it.
fn ticks_seen_from(db: State, id: Text) -> List<Tick> {
  // What's off doesn't depend on which match is asking.
  claim if succeeds {
    result.all_distinct(it => it.feature_id) and every feature_id: Text {
      result.any(it => it.feature_id == feature_id) == db.is_off(feature_id)
    }
  }

  var ticks = List<Tick>()
  for ((match_id, feature_id), saved) in db.ticks.all().to_list().sorted_by(row => row.1.at) {
    if ticks.any(it => it.feature_id == feature_id) { continue }
    other_match: Text? = if match_id == id { none } else { access.any_match(db, match_id).name }
    ticks.push(Tick {
      feature_id,
      person: account.name_of(db, saved.user_id),
      at: saved.at,
      other_match,
    })
  }

  ticks
}

// The earliest kick-off comes first.
export query list(user: User, db: State) -> List<Match> {
  all = db.matches.all().map(row => shown(db, user, row.key(), row.value()))
  all.sorted_by(it => it.fixture.kickoff)
}

// In the order of `list`.
fn finished_with_ticks(db: State, user: User, apart_from: Text) -> List<Match> {
  ids = db.finishes.all().keys().filter(id => id != apart_from and db.ticks.count_under(id) > 0)
  ids.map(id => shown(db, user, id, access.any_match(db, id))).sorted_by(it => it.fixture.kickoff)
}

pub data MatchName { id: Text, name: Text }

// What "Full time for all" would finish for this user, oldest first. There are none if that would
// be only this match, or wouldn't include it.
fn ending_together(db: State, user: User, id: Text, kickoff: Moment) -> List<MatchName> {
  theirs = access.matches_on_duty_at(db, user, kickoff)
  if theirs.size < 2 or not theirs.any(it => it.0 == id) { return [] }
  theirs.map(((match_id, saved)) => MatchName { id: match_id, name: saved.name })
}

// All that a match's screen needs, from one moment. `features` are the plan's, which stop changing
// at full time. The real switches outlast that, so advice about those goes by `features_now`.
pub data MatchDay {
  game: Match,
  basis: Basis,
  counted_total: Crowd?,  // This is none until the match has been counted itself.
  uncounted: List<Text>,  // While it's open, the names of the partners that that total leaves out.
  features: List<Feature>,
  features_now: List<Feature>,
  ticks: List<Tick>,
  may_clear: Bool,  // Whether this user may clear the ticks that the screen lists.
  other_ticks: List<OtherTick>,
  left_off: List<Match>,  // Once it has finished, the other finished matches that still have ticks.
  neighbours: List<Neighbour>,  // There are none unless it has finished, with something still off.
  ending_together: List<MatchName>,
}

export query one(user: User, db: State, id: Text) -> MatchDay {
  (saved, schedule) = (access.any_match(db, id), db.schedule())
  game = shown(db, user, id, saved)
  is_restoring = game.is_finished and not game.ticked_ids.is_empty()
  features_now = db.catalog().in_order()
  MatchDay {
    game,
    basis: db.kept_basis(id, saved) else schedule.basis(saved.booking(id)),
    counted_total: saved.count.map(_ => schedule.counted.crowd()),
    uncounted: if game.is_finished { [] } else { schedule.uncounted(saved.booking(id)) },
    features: db.finishes.read(id, it => catalog.kept_at(it).in_order()) else features_now,
    features_now,
    ticks: ticks_seen_from(db, id),
    may_clear: access.is_on_duty(user, saved) or access.may_clear_any_tick(db, user),
    other_ticks: db.ticks.all()
      .keys()
      .filter(key => key.0 != id)
      .map(((match_id, feature_id)) => OtherTick {
        feature_id,
        match_name: access.any_match(db, match_id).name,
        is_finished: db.finishes.has(match_id),
      }),
    left_off: if game.is_finished { finished_with_ticks(db, user, apart_from: id) } else { [] },
    neighbours: if is_restoring { schedule.neighbours(saved.booking(id)) } else { [] },
    ending_together: ending_together(db, user, id, saved.kickoff),
  }
}

export mutation add(user: User, edit db: State, edit tx: Tx, fixture: Fixture) -> Text {
  access.permit(user, :engineering)
  saved = SavedMatch(checked(fixture, own_name: none), on_duty: none, count: none)
  id = tx.new_id()
  db.matches.insert(id, saved)
  history.record(edit db, edit tx, "added the match, {figures(fixture)}", match_id: id)
  id
}

export mutation update(
  user: User,
  edit db: State,
  edit tx: Tx,
  id: Text,
  change: Edit<Fixture>,
) -> Fixture {
  saved = access.match_to_edit(db, user, id)
  was = saved.fixture()
  now = checked(change.over(was), own_name: saved.name)
  if now != was {
    db.matches.put(id, SavedMatch(now, on_duty: saved.on_duty, count: saved.count))
    history.record(edit db, edit tx, "changed the match: {differences(was, now)}", match_id: id)
  }

  now
}

export mutation delete(user: User, edit db: State, edit tx: Tx, id: Text, seen: Seen<Fixture>) {
  seen.check_unchanged(access.match_to_delete(db, user, id).fixture())
  if db.ticks.count_under(id) > 0 {
    fail calls.invalid("Switch everything back on before you delete this match.")
  }

  history.record(edit db, edit tx, "deleted the match", match_id: id)
  db.matches.remove(id)
}

// Returns it with the name to save. Matches may share a name, so none has a namesake.
fn checked(typed: Fixture, own_name: Text?) -> Fixture {
  Fixture { ..typed, name: name_to_save(:game, typed.name, own_name, _ => none) }
}

// The usual spell goes unsaid, as it does in the lines from before matches had one.
fn figures(fixture: Fixture) -> Text {
  (crowd, capacity) = (fixture.expected_crowd.with_commas(), fixture.capacity.with_commas())
  minutes = fixture.busy_minutes
  spell = if minutes == usual_minutes {
    ""
  } else {
    ", busy for {minutes.with_noun("minute", "minutes")}"
  }

  "expecting {crowd} fans with a capacity of {capacity}{spell}"
}

fn differences(was: Fixture, now: Fixture) -> Text {
  (earlier, later) = (in_words(was), in_words(now))
  var parts = List<Text>()
  for at, (label, value) in later {
    if value != earlier[at].1 { parts.push("{label} from {earlier[at].1} to {value}") }
  }

  parts.join("; ")
}

// Each field's label and value. The history is saved in words, so it can't use the reader's zone.
fn in_words(fixture: Fixture) -> [(Text, Text); 5] {
  Fixture { name, kickoff, busy_minutes, expected_crowd, capacity } = fixture
  [
    ("name", name),
    ("kick-off", "{time.date(kickoff)} {time.time_of_day(kickoff)} UTC"),
    (`"Busy for"`, busy_minutes.with_commas()),
    ("expected crowd", expected_crowd.with_commas()),
    ("capacity", capacity.with_commas()),
  ]
}
