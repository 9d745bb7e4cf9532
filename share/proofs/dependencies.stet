part of dependencies

// What would break without `middle` also breaks without anything that `middle` depends on.
proof fn fallout_spreads(features: [Feature], root: Text, middle: Text) {
  require fallout(features, root).has(middle)
  claim every id in fallout(features, middle) { fallout(features, root).has(id) }

  inner = fallout(features, middle)
  outer = fallout(features, root)
  prove every at in 0..inner.size { outer.has(inner[at]) }
}

proof fn fallout_grows(features: [Feature], feature: Feature, need: Feature) {
  require has_unique_ids(features) and features.has(feature) and rests_on(features, feature, need)
  claim fallout(features, feature.id).size < fallout(features, need.id).size

  fallout_spreads(features, need.id, feature.id)
  pigeonhole(fallout(features, feature.id), it => it, fallout(features, need.id))
}

proof fn more_breaks_without_a_need(features: [Feature]) {
  claim every feature in features {
    every need in features {
      if has_unique_ids(features) and rests_on(features, feature, need) {
        fallout(features, feature.id).size < fallout(features, need.id).size
      }
    }
  } by {
    fallout_grows(features, feature, need)
  }
}

pub proof fn protection_spreads(features: [Feature]) {
  claim every feature in features {
    every need in feature.needs {
      if is_protected(features, feature.id) { is_protected(features, need) }
    }
  } by {
    fallout_spreads(features, need, feature.id)
  }
}
