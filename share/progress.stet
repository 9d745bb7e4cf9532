// How things stand with the switches that have really been thrown. `off` has their features' ids.
import ./cuts { all_cuts }
import ./dependencies { Feature, dependents_first, is_protected }
import ./plans { Demand, Step }

pub fn demand_now(features: [Feature], off: [Text]) -> Demand {
  features.filter(feature => not off.has(feature.id)).sum(feature => feature.rate.units)
}

pub fn is_done(step: Step, off: [Text]) -> Bool { step.cut.ids.all(id => off.has(id)) }

// The features that are still on, though something that they need is off.
pub fn stranded(features: [Feature], off: [Text]) -> List<Feature> {
  features.filter(feature => not off.has(feature.id) and feature.needs_any(off))
}

// Returns what should go back on, in the reverse of the order of cuts, which puts each feature
// ahead of those that need it. Until full time, that's only what has become essential, or needed by
// something essential, since it went off.
pub fn to_restore(features: [Feature], off: [Text], is_finished: Bool) -> List<Feature> {
  ids = off.filter(id => is_finished or is_protected(features, id))
  order = all_cuts(features)
  dependents_first(features, ids)
    .sorted_by(feature => order.find_where(cut => cut.ids.has(feature.id)) else order.size)
    .reversed()
}
