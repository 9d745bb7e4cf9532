// The rows that the server saves.
import ../share/forms { Details, Fixture, Instructions }
import ../share/names { Name }
import ../share/partners { Basis, Booking, Total }
import ../share/units { Capacity, Crowd, Minutes, Rate, usual_minutes }

// What the engineers know about a feature. `needs` has other features' ids.
pub data SavedFeature {
  name: Name,
  rate: Rate,
  needs: List<Text> = [],
  instructions: Instructions = "",
}

pub fn SavedFeature.new(details: Details) -> SavedFeature {
  claim result.details() == details

  Details { name, rate, needs, instructions } = details
  SavedFeature { name, rate, needs, instructions }
}

pub fn SavedFeature.details(self) -> Details {
  SavedFeature { name, rate, needs, instructions } = self
  Details { name, rate, needs, instructions }
}

// What the product lead has decided, as features' ids. `order` starts with the one that fans could
// best do without. An essential feature keeps its place there, in case it stops being essential.
pub data Ranking { order: List<Text> = [], essential: List<Text> = [] }

// `on_duty` is an engineer's id, and `count` is the latest count of the real crowd.
pub data SavedMatch {
  name: Name,
  kickoff: Moment,
  expected_crowd: Crowd,
  capacity: Capacity,
  on_duty: Text? = none,
  count: SavedCount? = none,
  busy_minutes: Minutes = usual_minutes,
}

pub fn SavedMatch.new(fixture: Fixture, on_duty: Text?, count: SavedCount?) -> SavedMatch {
  claim result.fixture() == fixture

  Fixture { name, kickoff, busy_minutes, expected_crowd, capacity } = fixture
  SavedMatch { name, kickoff, busy_minutes, expected_crowd, capacity, on_duty, count }
}

pub fn SavedMatch.fixture(self) -> Fixture {
  SavedMatch { name, kickoff, busy_minutes, expected_crowd, capacity, on_duty: _, count: _ } = self
  Fixture { name, kickoff, busy_minutes, expected_crowd, capacity }
}

pub fn SavedMatch.booking(self, id: Text) -> Booking { @fixture().booking(id, @count?.crowd) }

pub data SavedCount { crowd: Crowd, at: Moment }

// What a plan was for at full time. `fans` may be over a billion, and `partners` has their names.
pub data SavedBasis { fans: Size, capacity: Capacity, partners: List<Text> }

pub fn SavedBasis.new(basis: Basis) -> SavedBasis {
  claim result.restored() == basis

  SavedBasis { fans: basis.total.fans, capacity: basis.capacity, partners: basis.partners }
}

pub fn SavedBasis.restored(self) -> Basis {
  Basis { total: Total { fans: @fans }, capacity: @capacity, partners: @partners }
}

// All that a match's plan went by at full time. `features` is by id, with the oldest first. `basis`
// is none if the match finished when each was still planned alone.
pub data Finish { features: Map<Text, SavedFeature>, ranking: Ranking, basis: SavedBasis? = none }

// A feature that's switched off. Switching it back on removes the row.
pub data SavedTick { user_id: Text, at: Moment }

// One line of the history. It's saved in words, so it outlasts the feature or match that it's
// about.
pub data SavedEntry {
  user_id: Text,
  at: Moment,
  deed: Text,
  match_id: Text? = none,
  match_name: Text? = none,
}
