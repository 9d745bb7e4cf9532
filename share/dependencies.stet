// Features, and what has to go off with each.
import ./units { Rate }

part proofs/dependencies

// `needs` has the ids of the features that this one can't work without.
pub data Feature {
  key id: Text,
  name: Text,
  rate: Rate,
  needs: List<Text> = [],
  instructions: Text = "",
  is_essential: Bool = false,
  is_ranked: Bool = true,
}

pub fn Feature.needs_any(self, ids: [Text]) -> Bool { @needs.any(need => ids.has(need)) }

// The server's lists are like this, as `Catalog.in_order` claims.
pub spec fn has_unique_ids(features: [Feature]) -> Bool { features.all_distinct(it => it.id) }

// Returns `id`, and then each feature that would break without it, however indirectly.
pub fn fallout(features: [Feature], id: Text) -> List<Text> {
  claim terminates
  claim result.size > 0 and result[0] == id
  claim if has_unique_ids(features) { result.all_distinct(it => it) }

  // It misses nothing.
  claim every feature in features {
    if feature.needs_any(result) { result.has(feature.id) }
  }

  // It has nothing extra, since each of the others needs one that's listed before it.
  claim every at in 1..result.size {
    any feature in features { feature.id == result[at] and feature.needs_any(result[..at]) }
  }

  var broken: List<Text> = [id], done = 0
  while done < broken.size {
    invariant every feature in features {
      if feature.needs_any(broken[..done]) { broken.has(feature.id) }
    }

    invariant broken.size + features.count(it => not broken.has(it.id)) <= features.size + 1
    decreases features.size + 1 - done

    broken += features
      .filter(feature => feature.needs.has(broken[done]) and not broken.has(feature.id))
      .map(feature => feature.id)
    done += 1
  }

  broken
}

// Whether this feature is essential, or an essential one would break without it.
pub fn is_protected(features: [Feature], id: Text) -> Bool {
  // The order of cuts and its claims both call this, so only this would notice it sparing too much.
  claim result == any feature in features {
    feature.is_essential and fallout(features, id).has(feature.id)
  }

  broken = fallout(features, id)
  features.any(feature => feature.is_essential and broken.has(feature.id))
}

pub fn names_of(features: [Feature], ids: [Text]) -> List<Text> {
  features.filter(feature => ids.has(feature.id)).map(feature => feature.name)
}

// Whether `feature` needs `other`, and not in a circle. It mustn't be on while `other` is off, even
// for a moment. In a circle that can't be helped, since one of them has to be first.
pub spec fn rests_on(features: [Feature], feature: Feature, other: Feature) -> Bool {
  feature.needs.has(other.id) and not fallout(features, feature.id).has(other.id)
}

// Returns these features in a safe order for switching off. More breaks without a feature than
// without one that needs it, unless they're in a circle.
pub fn dependents_first(features: [Feature], ids: [Text]) -> List<Feature> {
  claim is_permutation(result, features.filter(it => ids.has(it.id)))
  claim if has_unique_ids(features) {
    every later in 0..result.size {
      every earlier in 0..later { not rests_on(features, result[later], result[earlier]) }
    }
  }

  proof more_breaks_without_a_need(features)
  sized = features.filter(it => ids.has(it.id)).map(it => (fallout(features, it.id).size, it))
  prove identical(sized.map(((_, feature)) => feature), features.filter(it => ids.has(it.id)))
  spec unsorted = sized
  in_order = sized.sorted_by(((size, _)) => size)
  proof permutation_map(in_order, unsorted, ((_, feature)) => feature)
  in_order.map(((_, feature)) => feature)
}
