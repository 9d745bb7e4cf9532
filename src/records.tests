// Every character that Unicode calls a space, and every one that it says isn't drawn.
fn chars_where(is_wanted: fn(Char) -> Bool) -> List<Char> {
  var found = List<Char>()
  for code in 0..0xe1000 {
    if Char.of(code) is some(char) and is_wanted(char) { found.push(char) }
  }

  found
}

test "no kind of space, and nothing invisible, makes a name a different one" {
  key = name_key("Fan quiz")
  for space in chars_where(char => char.is_space()) {
    expect name_key("{space}Fan{space}{space}quiz{space}") == key
  }

  for hidden in chars_where(unicode.is_default_ignorable) {
    expect name_key("{hidden} F{hidden}an {hidden} quiz{hidden}") == key
  }
}

test "names that read differently stay different" {
  names: List<Text> = [
    "Fan quiz", "Fanquiz", "Fan quiz 2", "Fan-quiz", "Fán quiz", "投票", "😀", "⚽",
  ]
  expect Set.of(names.map(name => name_key(name))).size == names.size
}
