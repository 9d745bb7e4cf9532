// The rows that the server saves. A form shows the message that follows each `where`.
import calls
import unicode
import ../share/partners { Basis, Booking, Total }
import ../share/units { Capacity, Crowd, Minutes, Rate, usual_minutes }

pub type Name = Text
  where not unicode.trim(it).is_empty() and it.char_count() <= 80,
    "Enter a name of up to 80 characters."

// Names that differ only by capitals, spaces or invisible characters read the same on a screen, so
// they share a key. It's empty if the name has nothing else.
pub fn name_key(name: Str) -> Text {
  var visible = ""
  for char in name.chars {
    // This comes first, since a tab or a line break is a control character too.
    if char.is_space() or char == blank_braille {
      visible.push(' ')
    } else if not is_invisible(char) {
      visible.push_char(char)
    }
  }

  unicode.name_key(unicode.words(visible).join(" "))
}

const blank_braille: Char = '\u{2800}'
const object_replacement: Char = '\u{fffc}'

fn is_invisible(char: Char) -> Bool {
  unicode.is_default_ignorable(char)
    or unicode.category(char) is :control | :format
    or char == object_replacement
}

// Unicode's Bidi_Control characters. They're invisible, but can have "tap" drawn as "pat".
pub fn sets_direction(char: Char) -> Bool {
  char is '\u{61c}' | '\u{200e}' | '\u{200f}' | '\u{202a}'..='\u{202e}' | '\u{2066}'..='\u{2069}'
}

// Returns a new name as it's to be saved, so that it's drawn in the order that it's compared in.
// Refuses one that would be drawn as nothing.
pub fn legible_name(typed: Str) -> Text {
  if name_key(typed).is_empty() { fail calls.invalid("Enter a name.", field: "name") }
  var name = ""
  for char in typed.chars {
    if not sets_direction(char) { name.push_char(char) }
  }

  name
}

pub type Instructions = Text where it.char_count() <= 300, "Keep this to 300 characters."

// What the engineers know about a feature. `needs` has other features' ids.
pub data SavedFeature {
  name: Name,
  rate: Rate,
  needs: List<Text> = [],
  instructions: Instructions = "",
}

// What the product lead has decided, as features' ids. `order` starts with the one that fans could
// best do without. An essential feature keeps its place there, in case it stops being essential.
pub data Ranking { order: List<Text> = [], essential: List<Text> = [] }

// `on_duty` is an engineer's id, and `count` is the latest count of the real crowd.
pub data SavedMatch {
  name: Name,
  kickoff: Moment,
  expected_crowd: Crowd,
  capacity: Capacity,
  on_duty: Text? = none,
  count: SavedCount? = none,
  busy_minutes: Minutes = usual_minutes,
}

pub fn SavedMatch.booking(self, id: Text) -> Booking {
  SavedMatch { name, kickoff, busy_minutes, expected_crowd, capacity, .. } = self
  Booking { id, name, kickoff, busy_minutes, expected_crowd, count: @count?.crowd, capacity }
}

pub data SavedCount { crowd: Crowd, at: Moment }

// What a plan was for at full time. `fans` may be over a billion, and `partners` has their names.
pub data SavedBasis { fans: Size, capacity: Capacity, partners: List<Text> }

pub fn SavedBasis.new(basis: Basis) -> SavedBasis {
  claim result.restored() == basis

  SavedBasis { fans: basis.total.fans, capacity: basis.capacity, partners: basis.partners }
}

pub fn SavedBasis.restored(self) -> Basis {
  Basis { total: Total { fans: @fans }, capacity: @capacity, partners: @partners }
}

// All that a match's plan went by at full time. `features` is by id, with the oldest first. `basis`
// is none if the match finished when each was still planned alone.
pub data Finish { features: Map<Text, SavedFeature>, ranking: Ranking, basis: SavedBasis? = none }

// A feature that's switched off. Switching it back on removes the row.
pub data SavedTick { user_id: Text, at: Moment }

// One line of the history. It's saved in words, so it outlasts the feature or match that it's
// about.
pub data SavedEntry {
  user_id: Text,
  at: Moment,
  deed: Text,
  match_id: Text? = none,
  match_name: Text? = none,
}
