// Which cuts a match needs, and at what crowd. All of its arithmetic is in whole numbers.
import ./cuts { Cut, all_cuts, is_cut }
import ./dependencies { Feature, has_unique_ids }
import ./units { Capacity, Crowd }

part proofs/plans

// The summed rates of the features that are on, in hundredths.
pub type Demand = Int where it >= 0

// A demand times a crowd is this many times the requests a second.
const scale = 100 * 1_000

pub spec fn total_rate(features: [Feature]) -> Int { features.sum(it => it.rate.units) }

// What the claims mean by a demand. It's the whole less what's cut, which isn't how the code adds
// up.
pub spec fn rate_left(features: [Feature], made: [Cut]) -> Int {
  total_rate(features) - total_rate(features.filter(it => is_cut(made, it.id)))
}

pub fn demand_after(features: [Feature], made: [Cut]) -> Demand {
  claim result == rate_left(features, made)

  features.sum(feature => if is_cut(made, feature.id) { 0 } else { feature.rate.units })
}

// The brief's rule, which spells out its own numbers so that it can't share a slip with the code.
pub spec fn fits(demand: Int, crowd: Int, capacity: Int) -> Bool {
  demand * crowd <= capacity * 100_000
}

// A load is the least capacity that would do.
pub spec fn is_load(demand: Int, crowd: Int, requests: Int) -> Bool {
  fits(demand, crowd, requests) and not fits(demand, crowd, requests - 1)
}

// Returns requests a second. They're rounded up, so that a load never looks as if it fits when it
// doesn't.
pub fn load(demand: Demand, crowd: Size) -> Int {
  claim is_load(demand, crowd, result)

  (demand * crowd).ceil_div(scale)
}

// This rounds up too, so it's over 100 exactly when the load doesn't fit.
pub fn percent(requests: Int, capacity: Capacity) -> Int {
  claim (result > 100) == (requests > capacity)

  (requests * 100).ceil_div(capacity)
}

// Returns the smallest crowd that doesn't fit, or none if nothing is on.
pub fn overload_crowd(demand: Demand, capacity: Capacity) -> Int? {
  claim (result is none) == (demand == 0)
  claim if result is some(crowd) {
    fits(demand, crowd - 1, capacity) and not fits(demand, crowd, capacity)
  }

  if demand == 0 { none } else { capacity * scale / demand + 1 }
}

// A cut, and the crowd from which it's necessary.
pub data Step { cut: Cut, from_crowd: Int, demand_before: Demand, demand_after: Demand }

// The requests a second that the cut saves. It's the drop in the rounded load, so the savings on a
// screen add up to the gap between its two loads.
pub fn Step.saving(self, crowd: Crowd) -> Int {
  claim (result * 100_000 - (@demand_before - @demand_after) * crowd).abs() < 100_000

  load(@demand_before, crowd) - load(@demand_after, crowd)
}

// `steps` has every possible cut. The first `cut_count` are to be made, and the rest are in
// reserve. `full_load` is with everything on, and `load` is what's left after the cuts, of which
// `shortfall` doesn't fit.
pub data Plan { steps: List<Step>, cut_count: Size, full_load: Int, load: Int, shortfall: Int }

// What's the same for every match, and slow to work out: the cuts, and the demand after each number
// of them, starting with none.
pub type Planner {
  pub readonly features: List<Feature>,
  pub readonly order: List<Cut>,
  demands: List<Demand>,
}
  claim @order == all_cuts(@features)
  claim @demands.size == @order.size + 1
  claim every count in 0..=@order.size { @demands[count] == rate_left(@features, @order[..count]) }

// `features` is in the order of the ranking, starting with the first to go.
pub fn Planner.new(features: [Feature]) -> Planner {
  claim result.features == features

  order = all_cuts(features)
  demands = List.filled_by(order.size + 1, count => demand_after(features, order[..count]))
  Planner { features, order, demands }
}

fn Planner.step(self, at: Size, capacity: Capacity) -> Step {
  from_crowd = overload_crowd(@demands[at], capacity) else panic("what's being cut has a load")
  Step { cut: @order[at], from_crowd, demand_before: @demands[at], demand_after: @demands[at + 1] }
}

pub fn Planner.plan(self, crowd: Crowd, capacity: Capacity) -> Plan {
  spec all = all_cuts(@features)
  spec left = rate_left(@features, all[..result.cut_count])
  claim result.cut_count <= all.size and result.steps.size == all.size
  claim every at in 0..all.size { result.steps[at].cut == all[at] }

  // No cut is made once the load fits, and none is held back while it doesn't.
  claim every count in 0..result.cut_count {
    not fits(rate_left(@features, all[..count]), crowd, capacity)
  }

  claim fits(left, crowd, capacity) or result.cut_count == all.size

  // Without a cut, its crowd doesn't fit, and one fan fewer does.
  claim every at in 0..all.size {
    fits(rate_left(@features, all[..at]), result.steps[at].from_crowd - 1, capacity)
      and not fits(rate_left(@features, all[..at]), result.steps[at].from_crowd, capacity)
  }

  claim every at in 0..all.size {
    result.steps[at].demand_before == rate_left(@features, all[..at])
      and result.steps[at].demand_after == rate_left(@features, all[..at + 1])
  }

  // The shortfall is the least extra capacity with which the load would fit.
  claim result.shortfall >= 0 and fits(left, crowd, capacity + result.shortfall)
  claim result.shortfall == 0 or not fits(left, crowd, capacity + result.shortfall - 1)
  claim is_load(total_rate(@features), crowd, result.full_load)
  claim is_load(left, crowd, result.load)

  prove @demands[0] == total_rate(@features)
  steps = List.filled_by(@order.size, at => @step(at, capacity))
  cut_count = @demands.find_where(demand => load(demand, crowd) <= capacity) else steps.size
  planned = load(@demands[cut_count], crowd)
  Plan {
    steps,
    cut_count,
    full_load: load(@demands[0], crowd),
    load: planned,
    shortfall: max(0, planned - capacity),
  }
}

// The features that the plan switches off.
pub fn Plan.ids(self) -> List<Text> { @steps[..@cut_count].flat_map(step => step.cut.ids) }

// "Switch off 3 features" counts those ids. They're the features of the cuts that are made, each
// just once.
pub proof fn ids_are_what_is_cut(planner: Planner, crowd: Crowd, capacity: Capacity) {
  require has_unique_ids(planner.features) and planner.plan(crowd, capacity) returns _

  spec plan = planner.plan(crowd, capacity)

  require plan.ids() returns _

  spec made = planner.order[..plan.cut_count]
  claim every id: Text { plan.ids().has(id) == is_cut(made, id) }
  claim plan.ids().all_distinct(it => it)
  claim plan.ids().size == planner.features.count(it => is_cut(made, it.id))

  ids_of_steps(planner.features, planner.order, plan.steps[..plan.cut_count])
}

// A step saves just what its own features cost, which is never nothing.
pub proof fn a_step_saves_its_features(
  planner: Planner,
  crowd: Crowd,
  capacity: Capacity,
  at: Size,
) {
  require at < planner.order.size and planner.plan(crowd, capacity) returns _

  spec step = planner.plan(crowd, capacity).steps[at]
  claim step.demand_before - step.demand_after
    == total_rate(planner.features.filter(it => step.cut.ids.has(it.id)))
  claim step.demand_after < step.demand_before

  demand_drops(planner, at)
}

// A cut is in the plan, and not in reserve, exactly when the crowd has reached its figure.
pub proof fn a_cut_is_made_from_its_crowd(
  planner: Planner,
  crowd: Crowd,
  capacity: Capacity,
  at: Size,
) {
  require at < planner.order.size and planner.plan(crowd, capacity) returns _

  spec plan = planner.plan(crowd, capacity)
  claim (at < plan.cut_count) == (crowd >= plan.steps[at].from_crowd)

  if at >= plan.cut_count { demand_never_rises(planner, plan.cut_count, at) }
  prove (at < plan.cut_count) == not fits(planner.demands[at], crowd, capacity)
  only_smaller_crowds_fit(planner.demands[at], plan.steps[at].from_crowd, crowd, capacity)
}
