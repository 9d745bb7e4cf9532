import ./progress { stranded }
import ./samples { Drawn, any_app, app_without_circles, feature }

test "features come back in the reverse of the plan, so what fans value most is first" {
  features = [
    feature("chat"),
    feature("reactions", needs: ["chat"]),
    feature("polls"),
    feature("video"),
  ]
  off: List<Text> = ["reactions", "video", "chat"]
  expect to_restore(features, off, is_finished: true).map(it => it.id)
    == ["video", "chat", "reactions"]
  expect to_restore(features, off, is_finished: false).is_empty()
}

test "before full time, only what an essential feature needs comes back, from the bottom up" {
  features = [
    feature("scores", needs: ["feed"], is_essential: true),
    feature("clock"),
    feature("polls", needs: ["clock"]),
    feature("feed", needs: ["clock"]),
  ]
  off = features.map(it => it.id)
  expect to_restore(features, off, is_finished: false).map(it => it.id)
    == ["clock", "feed", "scores"]
}

// The claims let off a circle by `rests_on`. This doesn't rely on that.
test "with no circles, no switch on either list strands a feature" (drawn: [Drawn; 8]) {
  features = app_without_circles(drawn)
  var off = List<Text>()
  for cut in all_cuts(features) {
    for next in dependents_first(features, cut.ids) {
      off.push(next.id)
      expect stranded(features, off).is_empty()
    }
  }

  // The screen works its list out again after each press.
  while to_restore(features, off, is_finished: true).first() is some(next) {
    off.retain(id => id != next.id)
    expect stranded(features, off).is_empty()
  }

  expect off.is_empty()
}

// ## Waiting for another match

// The ids that a match may switch back on now, if another has `theirs` off.
fn ready(
  features: [Feature],
  ours: [Text],
  theirs: [Text],
  is_finished: Bool = true,
  have_they_finished: Bool = true,
) -> List<Text> {
  others = theirs.map(feature_id => Tick {
    feature_id,
    person: "sam",
    at: Moment.epoch(),
    is_own: false,
    match_name: "Cup tie",
    is_match_finished: have_they_finished,
  })

  rows = comebacks(features, to_restore(features, ours, is_finished), others, [])
  rows.filter(it => it.is_ready()).map(it => it.feature.id)
}

test "an essential feature comes back at once, even if another match has it off too" {
  features = [feature("feed"), feature("scores", needs: ["feed"], is_essential: true)]
  off: List<Text> = ["feed", "scores"]
  expect ready(features, off, off, is_finished: each(true, false), have_they_finished: false) == off
}

test "a feature waits for what it needs, however indirectly, and for nothing else" {
  features = [
    feature("chat"),
    feature("rooms", needs: ["chat"]),
    feature("stickers", needs: ["rooms"]),
    feature("polls"),
  ]
  is_over = each(true, false)
  expect ready(features, ["stickers", "polls"], ["chat"], have_they_finished: is_over) == ["polls"]
  expect ready(features, ["chat"], ["stickers"], have_they_finished: is_over) == ["chat"]
}

test "once two matches have finished, one can always carry on, even with circles" (
  drawn: [Drawn; 8],
  ticked: [(Bool, Bool); 8],
) {
  features = any_app(drawn)
  var ours = features.map(it => it.id).filter(id => ticked[id.to_int() else never].0)
  var theirs = features.map(it => it.id).filter(id => ticked[id.to_int() else never].1)
  while not (ours + theirs).is_empty() {
    (we_may, they_may) = (ready(features, ours, theirs), ready(features, theirs, ours))
    expect not (we_may + they_may).is_empty()
    ours.retain(id => not we_may.has(id))
    theirs.retain(id => not they_may.has(id))
  }
}

test "a feature waits for the first plan that has it off, but not for one that has it in reserve" {
  features = [feature("polls", rate: 4), feature("chat", rate: 11), feature("video", rate: 5)]
  neighbours = [("Small", 50_000), ("Cup", 50_001), ("Final", 200_000), ("Replay", 200_000)]
  planned = other_plans(features, neighbours.map(((name, crowd)) => Neighbour {
    name,
    crowd,
    capacity: 1_000,
  }))

  rows = comebacks(features, features, [], planned)
  expect rows.map(it => it.needed_off_by) == ["Cup", "Final", none]
  expect rows.map(it => it.is_ready()) == [false, false, true]
}
