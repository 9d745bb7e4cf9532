// Joins what the engineers know about the features with what the product lead has decided.
import ../share/dependencies { Feature, has_unique_ids }
import ./records { Finish, Ranking, SavedFeature }

// `features` is by id, with the oldest first.
pub data Catalog { features: Map<Text, SavedFeature>, ranking: Ranking }

pub fn kept_at(finish: Finish) -> Catalog {
  Catalog { features: finish.features, ranking: finish.ranking }
}

pub fn Catalog.shown(self, id: Text, saved: SavedFeature) -> Feature {
  SavedFeature { name, rate, needs, instructions } = saved
  (is_essential, is_ranked) = (@ranking.essential.has(id), @ranking.order.has(id))
  Feature { id, name, rate, needs, instructions, is_essential, is_ranked }
}

// A feature that isn't ranked comes after all those that are.
fn Catalog.place(self, id: Text) -> Int { @ranking.order.find(id) else @ranking.order.size }

// Returns the features as a plan takes them, starting with the first to go.
pub fn Catalog.in_order(self) -> List<Feature> {
  // Every feature is there once, with its saved load and needs, and as the product lead marked it.
  claim result.size == @features.size and has_unique_ids(result)
  claim every id, saved in @features {
    any feature in result {
      feature.id == id
        and feature.rate == saved.rate
        and feature.needs == saved.needs
        and feature.is_essential == @ranking.essential.has(id)
        and feature.is_ranked == @ranking.order.has(id)
    }
  }

  // Only what's ranked ahead of a ranked feature comes before it.
  claim every at in 1..result.size {
    if @ranking.order.find(result[at].id) is some(later) {
      @ranking.order.find(result[at - 1].id) is some(earlier) and earlier <= later
    }
  }

  // Those that aren't ranked come oldest first.
  claim every at in 1..result.size {
    if not result[at - 1].is_ranked {
      appears_before(@features.keys(), result[at - 1].id, result[at].id)
    }
  }

  @features.map((id, saved) => @shown(id, saved)).sorted_by(feature => @place(feature.id))
}
