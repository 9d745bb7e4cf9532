// How things stand with the switches that have really been thrown. `off` has their features' ids.
import ./cuts { all_cuts, cut_position }
import ./dependencies { Feature, dependents_first, has_unique_ids, is_protected, rests_on }
import ./plans { Demand, Step }

pub fn demand_now(features: [Feature], off: [Text]) -> Demand {
  features.filter(feature => not off.has(feature.id)).sum(feature => feature.rate.units)
}

pub fn is_done(step: Step, off: [Text]) -> Bool { step.cut.ids.all(id => off.has(id)) }

// The features that are still on, though something that they need is off.
pub fn stranded(features: [Feature], off: [Text]) -> List<Feature> {
  claim every feature in features {
    result.has(feature) == (not off.has(feature.id) and any id in off { feature.needs.has(id) })
  }

  features.filter(feature => not off.has(feature.id) and feature.needs_any(off))
}

// Returns what should go back on, in the reverse of the order of cuts, which puts each feature
// ahead of those that need it. Until full time, that's only what has become essential, or needed by
// something essential, since it went off.
pub fn to_restore(features: [Feature], off: [Text], is_finished: Bool) -> List<Feature> {
  claim is_permutation(
    result,
    features.filter(it => off.has(it.id) and (is_finished or is_protected(features, it.id))),
  )

  // Work down the list. By the time that you reach a feature, all that it needs is back on, circles
  // apart.
  claim if has_unique_ids(features) {
    every row in 0..result.size {
      every need in features {
        if off.has(need.id) and rests_on(features, result[row], need) { result[..row].has(need) }
      }
    }
  }

  // What the plan cuts last comes back first.
  spec all = all_cuts(features)
  claim every row in 1..result.size {
    cut_position(all, result[row - 1].id) >= cut_position(all, result[row].id)
  }

  ids = off.filter(id => is_finished or is_protected(features, id))
  order = all_cuts(features)
  going_off = dependents_first(features, ids).sorted_by(it => cut_position(order, it.id))
  proof cuts.needs_go_last(features)
  proof dependencies.protection_spreads(features)
  prove every it in going_off { features.has(it) and ids.has(it.id) }
  prove if has_unique_ids(features) {
    every later in 0..going_off.size {
      every earlier in 0..later { not rests_on(features, going_off[later], going_off[earlier]) }
    }
  }

  prove every it in going_off {
    every need in features {
      if off.has(need.id) and it.needs.has(need.id) { going_off.has(need) }
    }
  }

  going_off.reversed()
}
