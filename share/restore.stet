// Switching features back on: in what order, and which have to wait for another match.
import ./cuts { all_cuts, cut_position }
import ./dependencies { Feature, dependents_first, fallout, has_unique_ids, is_protected, rests_on }
import ./partners { Neighbour }
import ./plans { Planner }
import ./ticks { Tick }

part proofs/restore

// Returns what should go back on, in the reverse of the order of cuts, which puts each feature
// ahead of those that need it. Until full time, that's only what has become essential, or needed by
// something essential, since it went off.
pub fn to_restore(features: [Feature], off: [Text], is_finished: Bool) -> List<Feature> {
  claim is_permutation(
    result,
    features.filter(it => off.has(it.id) and (is_finished or is_protected(features, it.id))),
  )

  // Work down the list. By the time that you reach a feature, all that it needs is back on, circles
  // apart.
  claim if has_unique_ids(features) {
    every row in 0..result.size {
      if fallout(features, result[row].id) returns _ {
        every need in features {
          if off.has(need.id) and rests_on(features, result[row], need) { result[..row].has(need) }
        }
      }
    }
  }

  // What the plan cuts last comes back first.
  spec all = all_cuts(features)
  claim every row in 1..result.size {
    cut_position(all, result[row - 1].id) >= cut_position(all, result[row].id)
  }

  ids = off.filter(id => is_finished or is_protected(features, id))
  order = all_cuts(features)
  going_off = dependents_first(features, ids).sorted_by(it => cut_position(order, it.id))
  proof cuts.needs_go_last(features)
  proof dependencies.protection_spreads(features)
  prove every it in going_off { features.has(it) and ids.has(it.id) }
  prove every it in features {
    if ids.has(it.id) { going_off.has(it) }
  }

  spec forward = going_off
  coming_back = going_off.reversed()
  proof reversed_is_safe(features, off, forward, coming_back)
  coming_back
}

// ## Waiting for another match

// The features that another match's plan switches off, apart from those in reserve.
pub data OtherPlan { match_name: Text, ids: List<Text> }

pub fn other_plans(features: [Feature], neighbours: [Neighbour]) -> List<OtherPlan> {
  claim result.map(it => it.match_name) == neighbours.map(it => it.name)
  claim every at in 0..neighbours.size {
    if Planner(features).plan(neighbours[at].crowd, neighbours[at].capacity).ids() returns ids {
      result[at].ids == ids
    }
  }

  if neighbours.is_empty() { return [] }  // That's usual, and a planner is slow to make.
  planner = Planner(features)
  neighbours.map(it => OtherPlan {
    match_name: it.name,
    ids: planner.plan(it.crowd, it.capacity).ids(),
  })
}

// A feature on the list for switching back on. `needed_off_by` is a match's name.
pub data Comeback { feature: Feature, needed_off_by: Text?, waits_for: Tick? }

pub fn Comeback.is_ready(self) -> Bool { @needed_off_by is none and @waits_for is none }

// `broken` is what can't work while the tick stands.
data Obstacle { tick: Tick, broken: List<Text>, is_counted_on: Bool }

// Says which of the features that this match has `listed` have to wait for another match. One does
// if it's in that match's plan, or if that match is counting on one of its needs being off. It also
// waits for a need that only that match will switch on, unless they're in a circle, where each
// would wait for good. `others` has the other matches' ticks.
pub fn comebacks(
  features: [Feature],
  listed: [Feature],
  others: [Tick],
  planned: [OtherPlan],
) -> List<Comeback> {
  claim result.map(it => it.feature) == listed

  // It names the first match whose plan has the feature off, exactly when there is one.
  claim every row in result {
    row.needed_off_by == planned.filter(it => it.ids.has(row.feature.id)).first()?.match_name
  }

  // What's ready needs nothing that a match which is still on has off, unless that has to stay on.
  claim every row in result {
    every tick in others {
      if row.waits_for is none
          and tick.feature_id != row.feature.id
          and not tick.is_match_finished {
        is_protected(features, tick.feature_id)
          or not fallout(features, tick.feature_id).has(row.feature.id)
      }
    }
  }

  // Nothing waits without cause.
  claim every row in result {
    if row.waits_for is some(tick) {
      others.has(tick)
        and tick.feature_id != row.feature.id
        and fallout(features, tick.feature_id).has(row.feature.id)
    }
  }

  if listed.is_empty() { return [] }  // That's usual during a match, and the searches are slow.
  obstacles = others.map(tick => Obstacle {
    tick,
    broken: fallout(features, tick.feature_id),
    is_counted_on: not tick.is_match_finished and not is_protected(features, tick.feature_id),
  })

  ids = listed.map(it => it.id)
  listed.map(feature => {
    dependents = fallout(features, feature.id)
    found: read Obstacle? = obstacles.first_where(it => {
      id = it.tick.feature_id
      is_need = id != feature.id and it.broken.has(feature.id)
      is_need and (it.is_counted_on or not (ids.has(id) or dependents.has(id)))
    })

    needed_off_by = planned.first_where(it => it.ids.has(feature.id))?.match_name
    Comeback { feature, needed_off_by, waits_for: found?.tick }
  })
}
