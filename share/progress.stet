// How things stand with the switches that have really been thrown. `off` has their features' ids.
import ./dependencies { Feature }
import ./plans { Demand, Step }

pub fn demand_now(features: [Feature], off: [Text]) -> Demand {
  features.filter(feature => not off.has(feature.id)).sum(feature => feature.rate.units)
}

pub fn is_done(step: Step, off: [Text]) -> Bool { step.cut.ids.all(id => off.has(id)) }
