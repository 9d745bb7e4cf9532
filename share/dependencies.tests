import ./cuts { feature }

test "a feature is switched off before anything that it needs" {
  features = [
    feature("chat"),
    feature("reactions", needs: ["chat"]),
    feature("polls"),
    feature("stickers", needs: ["chat", "reactions"]),
  ]
  in_order = dependents_first(features, ["chat", "stickers", "reactions"])
  expect in_order.map(it => it.id) == ["stickers", "reactions", "chat"]
}
