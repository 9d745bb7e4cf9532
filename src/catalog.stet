// All that a plan needs to know about the features.
import ../share/dependencies { Feature }
import ./records { SavedFeature }

// `features` is by id, with the oldest first.
pub data Catalog { features: Map<Text, SavedFeature> }

pub fn Catalog.shown(self, id: Str, saved: SavedFeature) -> Feature {
  SavedFeature { name, rate, needs, instructions } = saved
  Feature { id, name, rate, needs, instructions }
}

pub fn Catalog.in_order(self) -> List<Feature> { @features.map((id, saved) => @shown(id, saved)) }
