part of plans

pub proof fn ids_of_steps(features: [Feature], all: [Cut], steps: [Step]) {
  require every at in 0..all.size { cuts.is_new(features, all[..at], all[at]) }
  require steps.size <= all.size and every at in 0..steps.size { steps[at].cut == all[at] }

  spec made = all[..steps.size]
  spec ids = steps.flat_map(step => step.cut.ids)
  claim every id: Text { ids.has(id) == is_cut(made, id) }
  claim every id in ids {
    any feature in features { feature.id == id }
  }

  claim if has_unique_ids(features) {
    ids.all_distinct(it => it) and ids.size == features.count(it => is_cut(made, it.id))
  }

  if steps.size > 0 {
    last = steps.size - 1
    ids_of_steps(features, all, steps[..last])
    prove cuts.is_new(features, all[..last], all[last])
    prove ids == steps[..last].flat_map(step => step.cut.ids) + all[last].ids
  }

  prove every id: Text { ids.has(id) == is_cut(made, id) }
  prove every id in ids {
    any feature in features { feature.id == id }
  }

  if has_unique_ids(features) {
    going = features.filter(it => is_cut(made, it.id))
    pigeonhole(going, it => it.id, ids)
    pigeonhole(ids, it => it, going.map(it => it.id))
  }
}

proof fn demand_drops(planner: Planner, at: Size) {
  require at < planner.order.size

  spec going = planner.features.filter(it => planner.order[at].ids.has(it.id))
  claim planner.demands[at] - planner.demands[at + 1] == total_rate(going)
  claim total_rate(going) > 0

  prove cuts.is_next(planner.features, planner.order[..at], planner.order[at])
  prove going.has(planner.features[planner.order[at].turn])
  one_more_cut(planner.features, planner.order, at)
}

proof fn one_more_cut(features: [Feature], all: [Cut], at: Size) {
  require at < all.size and every id in all[at].ids { not is_cut(all[..at], id) }
  claim total_rate(features.filter(it => is_cut(all[..at + 1], it.id)))
    == total_rate(features.filter(it => is_cut(all[..at], it.id)))
      + total_rate(features.filter(it => all[at].ids.has(it.id)))

  prove every id: Text {
    is_cut(all[..at + 1], id) == (is_cut(all[..at], id) or all[at].ids.has(id))
  }
}

pub proof fn demand_never_rises(planner: Planner, earlier: Size, later: Size) {
  require earlier <= later <= planner.order.size
  claim planner.demands[later] <= planner.demands[earlier]

  if earlier < later {
    demand_drops(planner, later - 1)
    demand_never_rises(planner, earlier, later - 1)
  }
}

pub proof fn only_smaller_crowds_fit(demand: Demand, limit: Int, crowd: Int, capacity: Int) {
  require fits(demand, limit - 1, capacity) and not fits(demand, limit, capacity)
  claim fits(demand, crowd, capacity) == (crowd < limit)
}
