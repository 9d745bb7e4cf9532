// The people and the app that most scenes start from.
import calls { Edit, Seen }
import time
import server/scenarios { TestClient }
import ../../share/dependencies { Feature }
import ../../share/forms { Details, Fixture }
import ../../share/units { Rate }
import ../duty
import ../features
import ../matches
import ../ranking
import ./accounts { invited }

// Eve is an engineer, and Pat is the product lead.
pub data Team { eve: TestClient, pat: TestClient }

// The loads add up to 20. Scores and the feed that it needs make up 5 of that.
pub fn Team.new() -> Team {
  team = Team { eve: invited("eve", :engineer).0, pat: invited("pat", :product_lead).0 }
  team.add("Feed", 2)
  team.add("Scores", 3, needs: ["Feed"])
  team.add("Chat", 8.5)
  team.add("Reactions", 2.5, needs: ["Chat"])
  team.add("Polls", 4)
  for name in ["Polls", "Feed", "Chat", "Reactions"] {
    team.pat.send(Server.ranking.move(team.id(name), none))
  }

  team.set_essential("Scores", true)
  team
}

pub fn Team.features(self) -> List<Feature> { @eve.send(Server.features.list()) }

pub fn Team.order(self) -> List<Text> { @features().map(it => it.name) }

pub fn Team.feature(self, name: Str) -> Feature {
  @features().first_where(it => it.name == name) else panic("no such feature")
}

pub fn Team.id(self, name: Str) -> Text { @feature(name).id }

pub fn Team.add(self, name: Str, rate: Rate, needs: List<Text> = []) {
  _ = @eve.send(Server.features.add(Details { name, rate, needs: needs.map(need => @id(need)) }))
}

pub fn Team.change(self, name: Str, make_edit: fn(edit Details)) {
  feature = @feature(name)
  var now = Details(feature)
  make_edit(edit now)
  _ = @eve.send(Server.features.update(feature.id, Edit.of(Details(feature), now)))
}

pub fn Team.set_essential(self, name: Str, is_essential: Bool) {
  @pat.send(Server.ranking.set_essential(@id(name), is_essential))
}

// ## Matches

// That time on the day that most scenes' matches are played.
pub fn at(time_of_day: Str) -> Text { "2027-03-06T{time_of_day}:00Z" }

const usual_kickoff = "2027-03-06T15:00:00Z"

// At this capacity, Polls goes from 50,001 fans, and Chat and Reactions from 62,501. What's left
// fits up to 200,000.
pub fn fixture(name: Str, expected_crowd: Int, kickoff: Str = usual_kickoff) -> Fixture {
  Fixture { name, kickoff: time.parse(kickoff) else never, expected_crowd, capacity: 1_000 }
}

// This is for a match that nobody is on duty for.
pub fn go_on_duty(engineer: TestClient, id: Str) {
  engineer.send(Server.duty.start(id, Seen.of(none)))
}

pub fn add_and_go_on_duty(engineer: TestClient, game: Fixture) -> Text {
  id = engineer.send(Server.matches.add(game))
  go_on_duty(engineer, id)
  id
}

pub fn Team.add_match(self, name: Str, expected_crowd: Int, kickoff: Str = usual_kickoff) -> Text {
  @eve.send(Server.matches.add(fixture(name, expected_crowd, kickoff)))
}

// Adds a match, with Eve on duty.
pub fn Team.start_match(
  self,
  expected_crowd: Int,
  name: Str = "Derby",
  kickoff: Str = usual_kickoff,
) -> Text {
  add_and_go_on_duty(@eve, fixture(name, expected_crowd, kickoff))
}

pub fn Team.tick(self, match_id: Str, name: Str, is_off: Bool = true) {
  @eve.send(Server.duty.tick(match_id, @id(name), is_off))
}
