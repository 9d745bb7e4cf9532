// How names are compared. src/names.tests gives them to people, features and matches.

test "a name can't be only spaces, even unusual ones" {
  expect Name.of(each("", " ", "\u{a0}", "\u{3000}")) is none
}

// Every character that Unicode calls a space, and every one that it says isn't drawn.
fn chars_where(is_wanted: fn(Char) -> Bool) -> List<Char> {
  var found = List<Char>()
  for code in 0..0xe1000 {
    if Char.of(code) is some(char) and is_wanted(char) { found.push(char) }
  }

  found
}

test "no kind of space, and nothing invisible, makes a name a different one" {
  key = name_key("Fan quiz")
  for space in chars_where(char => char.is_space()) {
    expect name_key("{space}Fan{space}{space}quiz{space}") == key
  }

  for hidden in chars_where(unicode.is_default_ignorable) {
    expect name_key("{hidden} F{hidden}an {hidden} quiz{hidden}") == key
  }
}

// Every character that has one of these properties, by Unicode's own lists.
fn chars_with(properties: [Str]) -> Set<Char> {
  var found = Set<Char>()
  for property in properties {
    for range in (unicode.property_ranges(property) else never).chunks(2) {
      for code in range[0]..=range[1] { found.add(Char.of(code) else never) }
    }
  }

  found
}

test "just the spaces count as a space, and just the other invisible characters as nothing" {
  set_time_limit(2m)
  var spaces = chars_with(["White_Space"])
  var invisible = chars_with(["Default_Ignorable_Code_Point", "Cc", "Cf"])
  spaces.add('\u{2800}')
  invisible.add('\u{fffc}')
  for char in chars_where(it => invisible.has(it) or unicode.category(it) is not :unassigned) {
    key = name_key("1{char}2")
    expect (key == "1 2") == spaces.has(char)
    expect (key == "12") == (invisible.has(char) and not spaces.has(char))
    expect name_key("{char}").is_empty() == (spaces.has(char) or invisible.has(char))
  }
}

test "the characters that set the direction of text are Unicode's" {
  expect Set.of(chars_where(sets_direction)) == chars_with(["Bidi_Control"])
}

test "names that read differently stay different" {
  names: List<Text> = [
    "Fan quiz", "Fanquiz", "Fan quiz 2", "Fan-quiz", "Fán quiz", "投票", "😀", "⚽",
  ]
  expect Set.of(names.map(name => name_key(name))).size == names.size
}
