// The one rule for the names of people, features and matches. The history knows people by theirs,
// and the engineer on duty knows switches by theirs, so none may read as another's, or as nothing.
// The store tests each change against this again, in src/rules.stet.
import calls
import unicode

// ## The types
// Each has a looser test of blankness than `legible_name`, and the two differ over zero-width
// characters. Saved rows have to pass these, and some have names that `legible_name` refuses, so
// neither can be tightened. Loosening one would change the message that its form shows.

// A feature's or a match's.
pub type Name = Text
  where not unicode.trim(it).is_empty() and it.char_count() <= 80,
    "Enter a name of up to 80 characters."

pub type UserName = Text
  where not it.is_blank() and it.char_count() <= 100, "Enter a name of up to 100 characters."

// ## Comparing names

// Names that differ only by capitals, spaces or invisible characters read the same on a screen, so
// they share a key. It's empty if the name has nothing else.
pub fn name_key(name: Str) -> Text {
  var visible = ""
  for char in name.chars {
    // This comes first, since a tab or a line break is a control character too.
    if char.is_space() or char == blank_braille {
      visible.push(' ')
    } else if not is_invisible(char) {
      visible.push_char(char)
    }
  }

  unicode.name_key(unicode.words(visible).join(" "))
}

const blank_braille: Char = '\u{2800}'
const object_replacement: Char = '\u{fffc}'

fn is_invisible(char: Char) -> Bool {
  unicode.is_default_ignorable(char)
    or unicode.category(char) is :control | :format
    or char == object_replacement
}

// Unicode's Bidi_Control characters. They're invisible, but can have "tap" drawn as "pat".
pub fn sets_direction(char: Char) -> Bool {
  char is '\u{61c}' | '\u{200e}' | '\u{200f}' | '\u{202a}'..='\u{202e}' | '\u{2066}'..='\u{2069}'
}

// ## Giving a name

// Returns a new name as it's to be saved, so that it's drawn in the order that it's compared in.
// Refuses one that would be drawn as nothing.
pub fn legible_name(typed: Str) -> Text {
  if name_key(typed).is_empty() { fail calls.invalid("Enter a name.", field: "name") }
  var name = ""
  for char in typed.chars {
    if not sets_direction(char) { name.push_char(char) }
  }

  name
}

// What a name is for.
pub table Bearer | noun: Str {
  person         | "someone"
  feature        | "a feature"
  game           | "a match"
}

fn Bearer.tidied(self, name: Str) -> Text {
  if self is :feature { unicode.trim(name) } else { name }
}

// Someone who is invited again may respell their name, as long as it compares the same. An
// invitation's name has already been through `legible_name`.
fn Bearer.is_keeping(self, own: Str, typed: Str) -> Bool {
  if self is :person { name_key(own) == name_key(typed) } else { own == @tidied(typed) }
}

// Returns the name to save, or refuses it. `own` is the one that's saved now, which may stay even
// if it would now be refused. `namesake` returns any other's name that has the same key as a new
// one.
pub fn name_to_save(bearer: Bearer, typed: Str, own: Text?, namesake: fn(Str) -> Text?) -> Text {
  if own is some(saved) and bearer.is_keeping(saved, typed) { return bearer.tidied(typed) }
  name = legible_name(typed)
  if namesake(name) is some(taken) {
    fail calls.invalid("There's already {bearer.noun} called {unicode.trim(taken)}.", field: "name")
  }

  bearer.tidied(name)
}
