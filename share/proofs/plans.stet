part of plans

proof fn ids_of_steps(features: [Feature], all: [Cut], steps: [Step]) {
  require every at in 0..all.size { cuts.is_new(features, all[..at], all[at]) }
  require steps.size <= all.size and every at in 0..steps.size { steps[at].cut == all[at] }

  spec made = all[..steps.size]
  spec ids = steps.flat_map(step => step.cut.ids)
  claim every id: Text { ids.has(id) == is_cut(made, id) }
  claim every id in ids {
    any feature in features { feature.id == id }
  }

  claim if has_unique_ids(features) {
    ids.all_distinct(it => it) and ids.size == features.count(it => is_cut(made, it.id))
  }

  if steps.size > 0 {
    last = steps.size - 1
    ids_of_steps(features, all, steps[..last])
    prove cuts.is_new(features, all[..last], all[last])
    prove ids == steps[..last].flat_map(step => step.cut.ids) + all[last].ids
  }

  prove every id: Text { ids.has(id) == is_cut(made, id) }
  prove every id in ids {
    any feature in features { feature.id == id }
  }

  if has_unique_ids(features) {
    going = features.filter(it => is_cut(made, it.id))
    pigeonhole(going, it => it.id, ids)
    pigeonhole(ids, it => it, going.map(it => it.id))
  }
}
