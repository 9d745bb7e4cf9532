part of restore

// A safe order for switching off, turned round, is a safe one for switching on.
proof fn reversed_is_safe(
  features: [Feature],
  off: [Text],
  forward: [Feature],
  backward: [Feature],
) {
  require backward.size == forward.size
  require every at in 0..forward.size { identical(backward[at], forward[forward.size - 1 - at]) }
  require if has_unique_ids(features) {
    every later in 0..forward.size {
      every earlier in 0..later { not rests_on(features, forward[later], forward[earlier]) }
    }
  }

  require every it in forward {
    every need in features {
      if off.has(need.id) and it.needs.has(need.id) { forward.has(need) }
    }
  }

  claim if has_unique_ids(features) {
    every row in 0..backward.size {
      every need in features {
        if off.has(need.id) and rests_on(features, backward[row], need) {
          backward[..row].has(need)
        }
      }
    }
  }

  prove every at in 0..forward.size { identical(forward[at], backward[forward.size - 1 - at]) }
  prove every it in forward { backward.has(it) }

  if has_unique_ids(features) {
    prove every row in 0..backward.size {
      every below in row..backward.size { not rests_on(features, backward[row], backward[below]) }
    }
  }
}
