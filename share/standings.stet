// Explains what the ranking and the dependencies come to for each feature.
import ./cuts { Cut, all_cuts }
import ./dependencies { Feature, fallout }

// `cut` is a position in the order of cuts.
pub type Fate =
  | essential
  | kept_for(essentials: List<Text>)
  | goes_in_turn(cut: Size)
  | goes_early(cut: Size, along_with: Text)

pub fn Fate.has_to_stay_on(self) -> Bool { self is :essential | :kept_for(_) }

// `place` counts from 1. It's none for a feature that's essential or isn't ranked.
pub data Standing { feature: Feature, place: Int?, fate: Fate }

pub fn standings(features: [Feature]) -> List<Standing> {
  order = all_cuts(features)
  ranked = features.filter(it => it.is_ranked and not it.is_essential).map(it => it.id)
  features.map(feature => Standing {
    feature,
    place: ranked.find(feature.id).map(at => at + 1),
    fate: fate_of(feature, features, order),
  })
}

fn fate_of(feature: Feature, features: [Feature], order: [Cut]) -> Fate {
  if feature.is_essential { return :essential }
  at = order.find_where(cut => cut.ids.has(feature.id)) else {
    broken = fallout(features, feature.id)
    return :kept_for(
      features.filter(it => it.is_essential and broken.has(it.id)).map(it => it.name)
    )
  }

  first = features[order[at].turn]
  if first.id == feature.id { :goes_in_turn(at) } else { :goes_early(at, first.name) }
}
