// A move in the ranking. The server saves it, and the page draws it while that's on its way.

// Returns `order` with `id` just before `next`, or else last.
pub fn moved(order: [Text], id: Text, next: Text?) -> List<Text> {
  claim result.has(id)
  claim result.filter(other => other != id) == order.filter(other => other != id)

  others = order.filter(other => other != id)
  at = others.find_where(other => other == next) else others.size
  others[..at] + [id] + others[at..]
}

expect moved(["a", "b", "c"], "c", "a") == ["c", "a", "b"]
expect moved(["a", "b", "c"], "a", "c") == ["b", "a", "c"]
expect moved(["a", "b", "c"], "a", none) == ["b", "c", "a"]
expect moved([], "a", none) == ["a"]
