part of progress

// A search through just the features that are on finds no more than one through them all.
proof fn fewer_features_break_less(features: [Feature], on: [Feature], root: Text) {
  require fallout(on, root) returns _ and fallout(features, root) returns _
  require every it in on { features.has(it) }
  claim every id in fallout(on, root) { fallout(features, root).has(id) }

  inner = fallout(on, root)
  outer = fallout(features, root)
  prove every at in 0..inner.size { outer.has(inner[at]) }
}

// Whatever breaks without `root` is off itself, or is reached from the last tick on the way to it.
proof fn a_nearest_tick_breaks_it(
  features: [Feature],
  on: [Feature],
  off: [Text],
  root: Text,
  count: Size,
) {
  require fallout(features, root) returns _
  require every id in off { fallout(on, id) returns _ }

  spec broken = fallout(features, root)

  require off.has(root) and count <= broken.size
  require every it in features { off.has(it.id) or on.has(it) }

  claim every id in broken[..count] {
    any nearest in off { fallout(on, nearest).has(id) }
  }

  if count > 0 { a_nearest_tick_breaks_it(features, on, off, root, count - 1) }
}

proof fn nearest_ticks_are_enough(features: [Feature], on: [Feature], off: [Text]) {
  require every id in off { fallout(on, id) returns _ }
  require every it in on { features.has(it) }
  require every it in features { off.has(it.id) or on.has(it) }
  claim every root in off {
    if fallout(features, root) returns broken {
      (every id in fallout(on, root) { broken.has(id) }) and every id in broken {
        any nearest in off { fallout(on, nearest).has(id) }
      }
    }
  } by {
    if fallout(features, root) returns broken {
      fewer_features_break_less(features, on, root)
      a_nearest_tick_breaks_it(features, on, off, root, broken.size)
    }
  }
}

proof fn sums_agree(features: [Feature], off: [Text], made: [Cut]) {
  require every id: Text { off.has(id) == is_cut(made, id) }
  claim rate_on(features, off) == rate_left(features, made)

  filter_same(features, it => off.has(it.id), it => is_cut(made, it.id))
}
