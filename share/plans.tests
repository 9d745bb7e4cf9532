import ./samples { Drawn, any_app, feature }

// With a capacity of 1,000, everything fits up to 50,000 fans, and the scores alone up to 200,000.
fn small_app() -> List<Feature> {
  [
    feature("polls", rate: 4),
    feature("chat", rate: 8.5),
    feature("scores", rate: 5, is_essential: true),
    feature("reactions", rate: 2.5, needs: ["chat"]),
  ]
}

fn plan(features: [Feature], crowd: Crowd, capacity: Capacity) -> Plan {
  Planner(features).plan(crowd, capacity)
}

test "a load that equals the capacity fits, and one more fan brings a cut" {
  expect plan(small_app(), each(0, 50_000), 1_000).ids().is_empty()
  expect plan(small_app(), each(50_001, 62_500), 1_000).ids() == ["polls"]
  expect plan(small_app(), 62_501, 1_000).ids() == ["polls", "chat", "reactions"]
  expect plan(small_app(), 0, 1_000).steps.map(step => step.from_crowd) == [50_001, 62_501]
}

test "a feature that needs two that are cut is counted once" {
  features = [feature("chat"), feature("polls"), feature("quiz", needs: ["chat", "polls"])]
  expect plan(features, 5_000, 1).ids() == ["chat", "quiz", "polls"]
}

test "the savings add up to the drop in the load, however each is rounded" {
  found = plan(small_app(), 70_001, 1_000)
  expect (found.full_load, found.load) == (1_401, 351)
  expect found.steps.map(step => step.saving(70_001)) == [280, 770]
}

test "a shortfall is reported, however small" {
  expect plan(small_app(), 200_000, 1_000).shortfall == 0
  expect plan(small_app(), 200_001, 1_000).shortfall == 1
  expect plan(small_app(), 300_000, 1_000).shortfall == 500
}

test "with nothing essential everything can go, and with no features nothing has to" {
  expect plan([feature("chat")], 5_000, 1) is Plan { cut_count: 1, load: 0, shortfall: 0, .. }
  expect plan([], 5_000, 1) == Plan { steps: [], cut_count: 0, full_load: 0, load: 0, shortfall: 0 }
}

test "the largest numbers that can be entered don't overflow" {
  features =
    List.filled_by(units.max_features, at => feature("{at}", rate: 100_000, is_essential: true))
  expect plan(features, 1_000_000_000, 1_000_000_000).shortfall == 19_999_000_000_000
}

type SmallCrowd = Int where 0 <= it <= 100_000

// Works the plan out as a person would, one feature at a time, and returns what's still on.
fn left_on_by_hand(features: [Feature], crowd: Int, capacity: Int) -> List<Text> {
  var kept = Set.of(features.filter(it => it.is_essential).map(it => it.id))
  for _ in features {
    for it in features {
      if kept.has(it.id) {
        for need in it.needs { kept.add(need) }
      }
    }
  }

  var running: List<Feature> = features
  for next in features {
    if running.sum(it => it.rate.units) * crowd <= capacity * 100_000 { break }
    if kept.has(next.id) { continue }
    running.retain(it => it.id != next.id)
    for _ in features {
      ids = running.map(it => it.id)
      running.retain(it => it.needs.all(need => ids.has(need)))
    }
  }

  running.map(it => it.id)
}

test "the plan matches one that's worked out by hand" (drawn: [Drawn; 8], crowd: SmallCrowd) {
  features = any_app(drawn)
  off = plan(features, crowd, 500).ids()
  expect features.map(it => it.id).filter(id => not off.has(id))
    == left_on_by_hand(features, crowd, 500)
}
