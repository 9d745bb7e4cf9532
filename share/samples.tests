// The features that the planner's tests share.
import ./dependencies { Feature }
import ./units { Hundredths, Rate }

pub fn feature(
  id: Str,
  rate: Rate = 1,
  needs: List<Text> = [],
  is_essential: Bool = false,
) -> Feature {
  Feature { id, name: id, rate, needs, is_essential }
}

// ## Generated apps of eight features, with few enough ids that their needs often meet

pub type Position = Int where 0 <= it < 8
pub type SmallRate = Int where 1 <= it <= 2_000
pub data Drawn { hundredths: SmallRate, needs: (Position?, Position?), luck: Position }

pub fn any_app(drawn: [Drawn; 8]) -> List<Feature> { app(drawn, (_, _) => true) }

// A feature only needs those with less luck, which may be anywhere in the ranking.
pub fn app_without_circles(drawn: [Drawn; 8]) -> List<Feature> {
  app(drawn, (at, need) => (drawn[need].luck, need) < (drawn[at].luck, at))
}

fn app(drawn: [Drawn; 8], may_need: fn(Int, Int) -> Bool) -> List<Feature> {
  List.filled_by(8, at => {
    needs = [drawn[at].needs.0, drawn[at].needs.1].filter_map(need => need)
    feature(
      "{at}",
      rate: Rate.of(Hundredths.units(drawn[at].hundredths)) else never,
      needs: needs.filter(need => may_need(at, need)).map(need => "{need}"),
      is_essential: drawn[at].luck == 5,
    )
  })
}
