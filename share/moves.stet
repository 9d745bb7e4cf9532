// A move in the ranking. The server saves it, and the page draws it while that's on its way.

// Returns `order` with `id` just before `next`, or else last.
pub fn moved(order: [Text], id: Text, next: Text?) -> List<Text> {
  claim result.count(other => other == id) == 1
  claim if next is some(follower) and follower != id and order.has(follower) {
    any at in 1..result.size { result[at - 1] == id and result[at] == follower }
  } else {
    result.last() == id
  }

  // No other feature is lost, repeated or moved.
  claim result.filter(other => other != id) == order.filter(other => other != id)
  claim if order.all_distinct(it => it) { result.all_distinct(it => it) }

  others = order.filter(other => other != id)
  at = others.find_where(other => other == next) else others.size
  others[..at] + [id] + others[at..]
}

expect moved(["a", "b", "c"], "c", "a") == ["c", "a", "b"]
expect moved(["a", "b", "c"], "a", "c") == ["b", "a", "c"]
expect moved(["a", "b", "c"], "a", none) == ["b", "c", "a"]
expect moved([], "a", none) == ["a"]
expect moved(["a", "b"], "new", "b") == ["a", "new", "b"]
expect moved(["a", "b", "c"], "a", each("a", "gone")) == ["b", "c", "a"]
