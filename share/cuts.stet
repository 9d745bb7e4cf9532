// The order in which features go off. It's the same for every match.
import ./dependencies { Feature, dependents_first, fallout, has_unique_ids, is_protected, rests_on }

// The features that go off together. `turn` is the position in the ranking that it's made for.
pub data Cut { turn: Size, ids: List<Text> }

pub fn is_cut(cuts: [Cut], id: Text) -> Bool { cuts.any(cut => cut.ids.has(id)) }

// The position of the cut that has this feature, or else the number of cuts.
pub fn cut_position(cuts: [Cut], id: Text) -> Size {
  claim result <= cuts.size
  claim every count in 0..=cuts.size { is_cut(cuts[..count], id) == (result < count) }

  cuts.find_where(cut => cut.ids.has(id)) else cuts.size
}

// Nothing essential is off, and nothing is on without all that it needs.
pub spec fn is_safe(features: [Feature], cuts: [Cut]) -> Bool {
  every feature in features {
    if is_cut(cuts, feature.id) {
      not feature.is_essential
    } else {
      every need in feature.needs { not is_cut(cuts, need) }
    }
  }
}

// Each feature that's ranked ahead of `turn` is off, unless it has to stay on.
pub spec fn is_settled_before(features: [Feature], cuts: [Cut], turn: Int) -> Bool {
  every at in 0..min(turn, features.size) {
    is_cut(cuts, features[at].id) or is_protected(features, features[at].id)
  }
}

// The cut is for the first feature that can still go, and has just that and what depends on it.
pub spec fn is_next(features: [Feature], earlier: [Cut], cut: Cut) -> Bool {
  features.get(cut.turn) is some(first)
    and is_settled_before(features, earlier, cut.turn)
    and cut.ids.has(first.id)
    and every id in cut.ids {
      fallout(features, first.id).has(id) and not is_cut(earlier, id)
    }
}

// The cut has only real features, and none of them is cut twice.
pub spec fn is_new(features: [Feature], earlier: [Cut], cut: Cut) -> Bool {
  (if has_unique_ids(features) { cut.ids.all_distinct(it => it) })
    and every id in cut.ids { features.any(it => it.id == id) and not is_cut(earlier, id) }
}

// Returns every cut that could be made, in order. `features` starts with the first to go.
pub fn all_cuts(features: [Feature]) -> List<Cut> {
  claim every count in 0..=result.size { is_safe(features, result[..count]) }
  claim every at in 0..result.size { is_next(features, result[..at], result[at]) }
  claim is_safe(features, result) and is_settled_before(features, result, features.size)
  claim every at in 0..result.size { is_new(features, result[..at], result[at]) }

  var cuts = List<Cut>()
  for turn, feature in features {
    invariant is_safe(features, cuts)
    invariant every count in 0..=cuts.size { is_safe(features, cuts[..count]) }
    invariant every at in 0..cuts.size { is_next(features, cuts[..at], cuts[at]) }
    invariant is_settled_before(features, cuts, turn)

    if is_cut(cuts, feature.id) or is_protected(features, feature.id) { continue }
    broken = fallout(features, feature.id)
    spec earlier = cuts
    cuts.push(Cut { turn, ids: broken.filter(id => not is_cut(cuts, id)) })
    prove every id: Text { is_cut(cuts, id) == (is_cut(earlier, id) or broken.has(id)) }
    prove is_safe(features, cuts)
    prove is_next(features, earlier, cuts[earlier.size])
  }

  cuts
}

// The harm that must never happen, in terms that share no code with `all_cuts`' search. Start at an
// essential feature and follow its needs as far as you like: nothing on the way is ever cut.
pub proof fn essentials_keep_working(features: [Feature], chain: [Feature]) {
  require chain.size > 0 and chain[0].is_essential
  require every link in chain { features.has(link) }
  require every at in 1..chain.size { chain[at - 1].needs.has(chain[at].id) }
  claim not is_cut(all_cuts(features), chain[chain.size - 1].id)

  if chain.size > 1 { essentials_keep_working(features, chain[..chain.size - 1]) }
}

// Work down the checklist a switch at a time. By the time that you reach a feature, all that needs
// it is off already, circles apart.
pub proof fn switching_off_strands_nothing(features: [Feature], at: Size, row: Size) {
  spec cuts = all_cuts(features)
  spec switches = dependents_first(features, cuts[at].ids)

  require has_unique_ids(features) and at < cuts.size and row < switches.size

  claim every feature in features {
    if rests_on(features, feature, switches[row]) {
      is_cut(cuts[..at], feature.id) or switches[..row].has(feature)
    }
  }

  prove is_safe(features, cuts[..at + 1])
}

// No feature is cut later than one that it needs.
pub proof fn needs_go_last(features: [Feature]) {
  spec cuts = all_cuts(features)
  claim every feature in features {
    every need in feature.needs { cut_position(cuts, feature.id) <= cut_position(cuts, need) }
  } by {
    prove is_safe(features, cuts[..min(cut_position(cuts, need) + 1, cuts.size)])
  }
}
