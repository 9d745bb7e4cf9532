// The ticks that record which real switches are off.

// A feature's one switch is shared, so a match's screen gets every match's ticks, and `is_own` says
// which it made itself. Only old data has several ticks for one feature.
pub data Tick {
  feature_id: Text,
  person: Text,
  at: Moment,
  is_own: Bool,
  match_name: Text,
  is_match_finished: Bool,
}

// The features that these ticks have off.
pub fn ids_off(ticks: [Tick]) -> List<Text> {
  claim result.all_distinct(it => it)
  claim every id: Text { result.has(id) == ticks.any(it => it.feature_id == id) }

  Set.of(ticks.map(it => it.feature_id)).into_list()
}

// The tick that's shown for this feature, or none if it's on.
pub fn earliest_tick(ticks: [Tick], feature_id: Text) -> Tick? {
  claim (result is none) == not ticks.any(it => it.feature_id == feature_id)
  claim if result is some(shown) {
    ticks.has(shown)
      and shown.feature_id == feature_id
      and every other in ticks { other.feature_id != feature_id or shown.at <= other.at }
  }

  ticks.filter(it => it.feature_id == feature_id).min_by(it => it.at)
}
