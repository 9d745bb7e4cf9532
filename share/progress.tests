import ./cuts { feature }

test "features come back in the reverse of the plan, so what fans value most is first" {
  features = [
    feature("chat"),
    feature("reactions", needs: ["chat"]),
    feature("polls"),
    feature("video"),
  ]
  off: List<Text> = ["reactions", "video", "chat"]
  expect to_restore(features, off, is_finished: true).map(it => it.id)
    == ["video", "chat", "reactions"]
  expect to_restore(features, off, is_finished: false).is_empty()
}
