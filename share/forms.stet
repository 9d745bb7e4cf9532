// What an engineer types. These stay apart from the saved rows, so that no caller can set a row's
// other fields, and src/records.stet converts between the two. Each conversion's pattern names
// every field, so if you add one, the compiler leads you to the rest.
import ./dependencies { Feature }
import ./names { Name }
import ./partners { Booking }
import ./units { Capacity, Crowd, Minutes, Rate, usual_minutes }

pub type Instructions = Text where it.char_count() <= 300, "Keep this to 300 characters."

// For a feature.
pub data Details { name: Name, rate: Rate, needs: List<Text> = [], instructions: Instructions = "" }

pub fn Details.new(feature: Feature) -> Details {
  Feature { name, rate, needs, instructions, id: _, is_essential: _, is_ranked: _ } = feature
  Details { name, rate, needs, instructions }
}

// For a match.
pub data Fixture {
  name: Name,
  kickoff: Moment,
  busy_minutes: Minutes = usual_minutes,
  expected_crowd: Crowd,
  capacity: Capacity,
}

pub fn Fixture.booking(take self, id: Text, count: Crowd?) -> Booking {
  Fixture { name, kickoff, busy_minutes, expected_crowd, capacity } = take self
  Booking { id, name, kickoff, busy_minutes, expected_crowd, count, capacity }
}
