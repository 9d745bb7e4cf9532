// The matches that engineers enter.
import calls { Edit, Seen }
import server/backend { Tx, User }
import ../share/units { Capacity, Crowd }
import ./access
import ./history
import ./records { Name, SavedMatch }
import ./state { State }

// What an engineer types.
pub data Fixture { name: Name, kickoff: Moment, expected_crowd: Crowd, capacity: Capacity }

fn Fixture.new(saved: SavedMatch) -> Fixture {
  SavedMatch { name, kickoff, expected_crowd, capacity, .. } = saved
  Fixture { name, kickoff, expected_crowd, capacity }
}

pub data Match { key id: Text, fixture: Fixture }

fn shown(id: Text, saved: SavedMatch) -> Match { Match { id, fixture: Fixture(saved) } }

// The earliest kick-off comes first.
export query list(_: User, db: State) -> List<Match> {
  all = db.matches.all().map(row => shown(row.key(), row.value()))
  all.sorted_by(it => it.fixture.kickoff)
}

export query one(_: User, db: State, id: Text) -> Match { shown(id, access.any_match(db, id)) }

export mutation add(user: User, edit db: State, edit tx: Tx, fixture: Fixture) -> Text {
  access.permit(user, :engineering)
  Fixture { name, kickoff, expected_crowd, capacity } = fixture
  id = tx.new_id()
  db.matches.insert(id, SavedMatch { name, kickoff, expected_crowd, capacity })
  history.record(edit db, edit tx, "added the match, {figures(fixture)}", match_id: id)
  id
}

export mutation update(
  user: User,
  edit db: State,
  edit tx: Tx,
  id: Text,
  change: Edit<Fixture>,
) -> Fixture {
  saved = access.match_to_edit(db, user, id)
  fixture = change.over(Fixture(saved))
  if fixture != Fixture(saved) {
    Fixture { name, kickoff, expected_crowd, capacity } = fixture
    db.matches.put(id, SavedMatch { name, kickoff, expected_crowd, capacity })
    history.record(edit db, edit tx, "changed the match, now {figures(fixture)}", match_id: id)
  }

  fixture
}

export mutation delete(user: User, edit db: State, edit tx: Tx, id: Text, seen: Seen<Fixture>) {
  seen.check_unchanged(Fixture(access.match_to_edit(db, user, id)))
  history.record(edit db, edit tx, "deleted the match", match_id: id)
  db.matches.remove(id)
}

fn figures(fixture: Fixture) -> Text {
  (crowd, capacity) = (fixture.expected_crowd.with_commas(), fixture.capacity.with_commas())
  "expecting {crowd} fans with a capacity of {capacity}"
}
