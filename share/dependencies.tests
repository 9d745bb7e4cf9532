import ./samples { feature }

test "a feature is switched off before anything that it needs" {
  features = [
    feature("chat"),
    feature("reactions", needs: ["chat"]),
    feature("polls"),
    feature("stickers", needs: ["chat", "reactions"]),
  ]
  in_order = dependents_first(features, ["chat", "stickers", "reactions"])
  expect in_order.map(it => it.id) == ["stickers", "reactions", "chat"]
}

test "a circle goes after what needs it, and before what it needs" {
  features = [
    feature("feed"),
    feature("chat", needs: ["presence", "feed"]),
    feature("presence", needs: ["chat"]),
    feature("reactions", needs: ["presence"]),
  ]
  in_order = dependents_first(features, fallout(features, "feed"))
  expect in_order.map(it => it.id) == ["reactions", "chat", "presence", "feed"]
}
