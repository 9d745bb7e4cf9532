import ./samples { Drawn, Position, any_app, feature }

// Starts at the feature and walks down its needs, where `stranded` starts at each tick and goes up.
fn plain_missing(features: [Feature], off: [Text], start: Feature) -> List<Text> {
  var reached = Set.of(start.needs)
  for _ in features {
    for next in features {
      if not reached.has(next.id) or off.has(next.id) { continue }
      for need in next.needs { reached.add(need) }
    }
  }

  off.filter(id => reached.has(id))
}

test "each warning names the nearest features that are off, even in a circle" (
  drawn: [Drawn; 8],
  ticks: [Position; 3],
) {
  features = any_app(drawn)
  off = features.map(it => it.id).filter(id => ticks.any(at => id == "{at}"))
  on = features.filter(it => not off.has(it.id))
  plain = on.map(feature => Stranded { feature, missing: plain_missing(features, off, feature) })
  expect stranded(features, off) == plain.filter(it => not it.missing.is_empty())
}

test "the room grows with each switch, whether or not the plan asks for it" {
  features = [feature("polls", rate: 4), feature("chat", rate: 11), feature("video", rate: 5)]
  expect room_for(features, [], 1_000) == 50_000
  expect room_for(features, ["chat"], 1_000) == 111_111
  expect room_for(features, ["video", "polls", "chat"], 1_000) is none
}

test "there's only a ceiling if something has to stay on" {
  is_essential = each(true, false)
  features = [feature("polls", rate: 4), feature("scores", rate: 5, is_essential: is_essential)]
  plan = Planner(features).plan(each(0, 900_000), 1_000)
  expect ceiling(features, plan, 1_000) == if is_essential { some(200_001) } else { none }
}
