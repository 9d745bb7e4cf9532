import ./samples { feature }

fn order(features: [Feature]) -> List<Text> { all_cuts(features).map(cut => cut.ids.join(" ")) }

test "features go in the order of the ranking" {
  expect order([]).is_empty()
  expect order([feature("polls"), feature("chat"), feature("video")]) == ["polls", "chat", "video"]
}

test "whatever depends on a feature goes with it, and isn't cut again" {
  features = [
    feature("chat"),
    feature("polls"),
    feature("stickers", needs: ["reactions"]),
    feature("reactions", needs: ["chat", "polls"]),
  ]
  expect order(features) == ["chat reactions stickers", "polls"]
}

test "a feature can go before the one that it needs" {
  expect order([feature("reactions", needs: ["chat"]), feature("chat")]) == ["reactions", "chat"]
}

test "what an essential feature needs stays on, but what needs one can go" {
  features = [
    feature("clock"),
    feature("feed", needs: ["clock"]),
    feature("scores", needs: ["feed"], is_essential: true),
    feature("widget", needs: ["scores"]),
  ]
  expect order(features) == ["widget"]
}

test "features that need each other go together, or stay together" {
  circle: List<Feature> = [feature("a", needs: ["b"]), feature("b", needs: ["a"])]
  expect order(circle) == ["a b"]
  expect order(circle + [feature("scores", needs: ["b"], is_essential: true)]).is_empty()
}
