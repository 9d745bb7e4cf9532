import ./samples { feature }

test "a feature is kept for just the essential ones that need it" {
  found = standings([
    feature("clock"),
    feature("feed", needs: ["clock"]),
    feature("scores", needs: ["feed"], is_essential: true),
    feature("login", is_essential: true),
    feature("alerts", needs: ["clock"], is_essential: true),
  ])
  expect found[..2].map(it => it.fate) == [:kept_for(["scores", "alerts"]), :kept_for(["scores"])]
}

test "each feature is told why it stays, or when it goes" {
  found = standings([
    feature("feed"),
    feature("scores", needs: ["feed"], is_essential: true),
    feature("chat"),
    feature("polls"),
    Feature { ..feature("reactions", needs: ["chat"]), is_ranked: false },
  ])
  expect found.map(it => it.place) == [1, none, 2, 3, none]
  expect found.map(it => it.fate) == [
    :kept_for(["scores"]),
    :essential,
    :goes_in_turn(0),
    :goes_in_turn(1),
    :goes_early(0, "chat"),
  ]
}
