// Listing, adding and editing matches. match_day.stet has what one match's screen shows.
import calls { Edit, Seen }
import time
import server/backend { Tx, User }
import ../share/forms { Fixture }
import ../share/names { name_to_save }
import ../share/units { Crowd, usual_minutes }
import ./access
import ./account
import ./history
import ./records { SavedMatch }
import ./state { State }

pub data Engineer { id: Text, name: Text }
pub data Count { crowd: Crowd, at: Moment }

// `kept_crowd` is what a finished match's plan was for. A list of matches isn't sent the ticks, so
// `own_tick_count` says how many each has made.
pub data Match {
  key id: Text,
  fixture: Fixture,
  kept_crowd: Crowd?,
  count: Count?,
  on_duty: Engineer?,
  is_my_duty: Bool,
  is_finished: Bool,
  own_tick_count: Int,
}

pub fn shown(db: State, user: User, id: Text, saved: SavedMatch) -> Match {
  Match {
    id,
    fixture: saved.fixture(),
    kept_crowd: db.kept_basis(id, saved)?.total.crowd(),
    count: saved.count.map(it => Count { crowd: it.crowd, at: it.at }),
    on_duty: saved.on_duty.map(it => Engineer { id: it, name: account.name_of(db, it) }),
    is_my_duty: access.is_on_duty(user, saved),
    is_finished: db.finishes.has(id),
    own_tick_count: db.ticks.count_under(id),
  }
}

// The earliest kick-off comes first.
export query list(user: User, db: State) -> List<Match> {
  all = db.matches.all().map(row => shown(db, user, row.key(), row.value()))
  all.sorted_by(it => it.fixture.kickoff)
}

export mutation add(user: User, edit db: State, edit tx: Tx, fixture: Fixture) -> Text {
  access.permit(user, :engineering)
  saved = SavedMatch(checked(fixture, own_name: none), on_duty: none, count: none)
  id = tx.new_id()
  db.matches.insert(id, saved)
  history.record(edit db, edit tx, "added the match, {figures(fixture)}", match_id: id)
  id
}

export mutation update(
  user: User,
  edit db: State,
  edit tx: Tx,
  id: Text,
  change: Edit<Fixture>,
) -> Fixture {
  saved = access.match_to_edit(db, user, id)
  was = saved.fixture()
  now = checked(change.over(was), own_name: saved.name)
  if now != was {
    db.matches.put(id, SavedMatch(now, on_duty: saved.on_duty, count: saved.count))
    history.record(edit db, edit tx, "changed the match: {differences(was, now)}", match_id: id)
  }

  now
}

export mutation delete(user: User, edit db: State, edit tx: Tx, id: Text, seen: Seen<Fixture>) {
  seen.check_unchanged(access.match_to_delete(db, user, id).fixture())
  if db.ticks.count_under(id) > 0 {
    fail calls.invalid("Switch everything back on before you delete this match.")
  }

  history.record(edit db, edit tx, "deleted the match", match_id: id)
  db.matches.remove(id)
}

// Returns it with the name to save. Matches may share a name, so none has a namesake.
fn checked(typed: Fixture, own_name: Text?) -> Fixture {
  Fixture { ..typed, name: name_to_save(:game, typed.name, own_name, _ => none) }
}

// The usual spell goes unsaid, as it does in the lines from before matches had one.
fn figures(fixture: Fixture) -> Text {
  (crowd, capacity) = (fixture.expected_crowd.with_commas(), fixture.capacity.with_commas())
  minutes = fixture.busy_minutes
  spell = if minutes == usual_minutes {
    ""
  } else {
    ", busy for {minutes.with_noun("minute", "minutes")}"
  }

  "expecting {crowd} fans with a capacity of {capacity}{spell}"
}

fn differences(was: Fixture, now: Fixture) -> Text {
  (earlier, later) = (in_words(was), in_words(now))
  var parts = List<Text>()
  for at, (label, value) in later {
    if value != earlier[at].1 { parts.push("{label} from {earlier[at].1} to {value}") }
  }

  parts.join("; ")
}

// Each field's label and value. The history is saved in words, so it can't use the reader's zone.
fn in_words(fixture: Fixture) -> [(Text, Text); 5] {
  Fixture { name, kickoff, busy_minutes, expected_crowd, capacity } = fixture
  [
    ("name", name),
    ("kick-off", "{time.date(kickoff)} {time.time_of_day(kickoff)} UTC"),
    (`"Busy for"`, busy_minutes.with_commas()),
    ("expected crowd", expected_crowd.with_commas()),
    ("capacity", capacity.with_commas()),
  ]
}
