// How things stand with the switches that have really been thrown. `off` has their features' ids.
import ./cuts { Cut, is_cut }
import ./dependencies { Feature, fallout }
import ./plans { Demand, Plan, Planner, Step, fits, is_load, overload_crowd, rate_left, total_rate }
import ./units { Capacity, Crowd }

part proofs/progress

spec fn rate_on(features: [Feature], off: [Text]) -> Int {
  total_rate(features) - total_rate(features.filter(it => off.has(it.id)))
}

pub fn demand_now(features: [Feature], off: [Text]) -> Demand {
  claim result == rate_on(features, off)

  features.filter(feature => not off.has(feature.id)).sum(feature => feature.rate.units)
}

// The largest crowd that fits as the switches stand, or none if any crowd would.
pub fn room_for(features: [Feature], off: [Text], capacity: Capacity) -> Int? {
  spec demand = rate_on(features, off)
  claim (result is none) == (demand == 0)
  claim if result is some(most) {
    fits(demand, most, capacity) and not fits(demand, most + 1, capacity)
  }

  overload_crowd(demand_now(features, off), capacity).map(crowd => crowd - 1)
}

// The crowd from which there's nothing left to cut, or none if everything can go.
pub fn ceiling(features: [Feature], plan: Plan, capacity: Capacity) -> Int? {
  overload_crowd(demand_now(features, plan.steps.flat_map(step => step.cut.ids)), capacity)
}

pub fn is_done(step: Step, off: [Text]) -> Bool { step.cut.ids.all(id => off.has(id)) }

// A feature that's still on, but can't work. `missing` has the ids of the features that are off,
// and that it needs directly or through others that are still on.
pub data Stranded { feature: Feature, missing: List<Text> }

// The features that are still on, though something that they need is off, however indirectly.
pub fn stranded(features: [Feature], off: [Text]) -> List<Stranded> {
  claim if every id in off { fallout(features, id) returns _ } {
    every feature in features {
      result.any(it => it.feature == feature)
        == (not off.has(feature.id) and any id in off { fallout(features, id).has(feature.id) })
    }
  }

  // A warning always names something, and never blames a feature that's on or isn't needed.
  claim every row in result {
    not row.missing.is_empty() and every id in row.missing {
      off.has(id) and if fallout(features, id) returns broken { broken.has(row.feature.id) }
    }
  }

  // Leaving out what's off makes each search stop at the next feature that is.
  on = features.filter(feature => not off.has(feature.id))
  searches = off.map(id => (id, fallout(on, id)))
  proof nearest_ticks_are_enough(features, on, off)
  rows = on.map(feature => Stranded { feature, missing: found_by(searches, feature.id) })
  prove every row in rows {
    every id: Text {
      row.missing.has(id) == (off.has(id) and fallout(on, id).has(row.feature.id))
    }
  }

  prove every row in rows {
    every id in row.missing {
      if fallout(features, id) returns broken { broken.has(row.feature.id) }
    }
  }

  prove every row in rows {
    if not row.missing.is_empty() { off.has(row.missing[0]) and not off.has(row.feature.id) }
  }

  rows.filter(row => not row.missing.is_empty())
}

// Each search is a ticked-off id, and what breaks without it. Returns the ids that break this one.
fn found_by(searches: [(Text, List<Text>)], feature_id: Text) -> List<Text> {
  claim every id: Text {
    result.has(id) == any search in searches { search.0 == id and search.1.has(feature_id) }
  }

  searches.filter(((_, broken)) => broken.has(feature_id)).map(((id, _)) => id)
}

// ## The duty desk agrees with the plan

// The features of these steps are ticked off, in any order, and no others are.
spec fn ticks_match(off: [Text], steps: [Step]) -> Bool {
  every id: Text {
    off.has(id) == any step in steps { step.cut.ids.has(id) }
  }
}

// Tick off the first `count` cuts. "Room for" is then one fan short of the next cut's crowd, and
// once the whole plan is done, "Load now" at its crowd is the load that it promised.
pub proof fn desk_agrees_with_plan(
  planner: Planner,
  crowd: Crowd,
  capacity: Capacity,
  count: Size,
  off: [Text],
) {
  require planner.plan(crowd, capacity) returns _

  spec plan = planner.plan(crowd, capacity)

  require count <= plan.steps.size and ticks_match(off, plan.steps[..count])

  claim if room_for(planner.features, off, capacity) returns room {
    if count < plan.steps.size {
      room is some(most) and most + 1 == plan.steps[count].from_crowd
    }
  }

  claim if demand_now(planner.features, off) returns demand {
    if count == plan.cut_count { is_load(demand, crowd, plan.load) }
  }

  made = planner.order[..count]
  prove every id: Text { off.has(id) == is_cut(made, id) }
  sums_agree(planner.features, off, made)
}

// There's a shortfall exactly from the crowd at which there's said to be nothing left to cut.
pub proof fn shortfall_starts_at_the_ceiling(planner: Planner, crowd: Crowd, capacity: Capacity) {
  require planner.plan(crowd, capacity) returns _

  spec plan = planner.plan(crowd, capacity)
  claim if ceiling(planner.features, plan, capacity) returns found {
    (plan.shortfall > 0) == (found is some(limit) and crowd >= limit)
  }

  off = plan.steps.flat_map(step => step.cut.ids)
  plans.ids_of_steps(planner.features, planner.order, plan.steps)
  sums_agree(planner.features, off, planner.order[..plan.steps.size])
  plans.demand_never_rises(planner, plan.cut_count, plan.steps.size)
  prove (plan.shortfall == 0) == fits(rate_on(planner.features, off), crowd, capacity)
}
