// Draws the load as the crowd grows. It climbs to the capacity, and drops at each cut.
import locale
import ../../share/plans { Planner }
import ../../share/units { Capacity, Crowd, max_crowd }
import ./verdict { Verdict }

// The edges of the plot, in the picture's own units.
const left = 42.0
const right = 342.0
const top = 16.0
const bottom = 196.0

// The largest crowd and load that the plot has room for.
data Scale { crowd: Crowd, load: Int }

fn Scale.new(planner: Planner, planned_crowd: Crowd, capacity: Capacity) -> Scale {
  crowd = (planned_crowd * 3 / 2).clamp(1_500, max_crowd)
  Scale { crowd, load: max(capacity * 3 / 2, planner.plan(crowd, capacity).load) }
}

fn Scale.x(self, crowd: Int) -> F64 { left + (right - left) * F64(crowd) / F64(@crowd) }
fn Scale.y(self, load: Int) -> F64 { bottom - (bottom - top) * F64(load) / F64(@load) }

fn Scale.point(self, crowd: Int, load: Int) -> Text {
  "{@x(crowd).to_fixed(0)},{@y(load).to_fixed(0)}"
}

fn planned_line(planner: Planner, scale: Scale, capacity: Capacity) -> Text {
  plan = planner.plan(scale.crowd, capacity)
  var points: List<Text> = [scale.point(0, 0)]
  for step in plan.steps[..plan.cut_count] {
    crowd = step.from_crowd
    points.push(scale.point(crowd - 1, plans.load(step.demand_before, crowd - 1)))
    points.push(scale.point(crowd, plans.load(step.demand_after, crowd)))
  }

  points.push(scale.point(scale.crowd, plan.load))
  points.join(" ")
}

// The load with everything on, as far as the edge of the plot.
fn uncut_line(planner: Planner, scale: Scale, capacity: Capacity) -> Text {
  load = planner.plan(scale.crowd, capacity).full_load
  reach = F64(scale.load) / F64(max(load, scale.load))
  crowd = (F64(scale.crowd) * reach).to_int_clamped(0, scale.crowd)
  "{scale.point(0, 0)} {scale.point(crowd, min(load, scale.load))}"
}

pub view LoadChart(planner: Planner, planned_crowd: Crowd, capacity: Capacity) {
  var tried: Int = planned_crowd
  live scale = Scale(planner, planned_crowd, capacity)
  live crowd = Crowd.of(@tried) else planned_crowd
  live outcome = planner.plan(@crowd, capacity)

  <section class="card stack chart">
    <h2>"Load as the crowd grows"</h2>
    <svg viewBox="0 0 364 220" role="img" aria-label="Requests a second by the size of the crowd">
      <Axes scale={@scale} capacity={capacity}/>
      <polyline class="uncut" points={uncut_line(planner, @scale, capacity)}/>
      <polyline class="with-cuts" points={planned_line(planner, @scale, capacity)}/>
      <line class="marker" x1={@scale.x(@crowd)} x2={@scale.x(@crowd)} y1={top} y2={bottom}/>
      <circle cx={@scale.x(@crowd).round()} cy={@scale.y(@outcome.load).round()} r="5"/>
    </svg>
    <div class="row legend">
      <small class="with-cuts">"With the plan"</small>
      <small class="uncut">"Everything on"</small>
      <small class="capacity">"Capacity"</small>
    </div>
    <label class="screen-only">
      "Try another crowd"
      <input
        type="range"
        min="0"
        max={@scale.crowd}
        step={slider_step(planned_crowd)}
        value={edit @tried}
      />
    </label>
    <p class="row" role="status">
      <strong>"{@crowd.with_commas()} fans"</strong><Verdict plan={@outcome}/>
    </p>
  </section>
}

// A round number that takes some hundreds of steps to cross the plot.
fn slider_step(crowd: Crowd) -> Int { 10.pow(max(0, "{crowd}".size - 3)) }

view Axes(scale: Scale, capacity: Capacity) {
  for third in 0..=3 {
    (crowd, load) = (scale.crowd * third / 3, scale.load * third / 3)
    <line class="grid" x1={left} x2={right} y1={scale.y(load)} y2={scale.y(load)}/>
    <text class="load" x={left - 6.0} y={scale.y(load) + 4.0}>
      if third == 0 { "req/s" } else { {locale.compact(load)} }
    </text>
    <text class="crowd" x={scale.x(crowd)} y={bottom + 18.0}>
      if third == 0 { "0 fans" } else { {locale.compact(crowd)} }
    </text>
  }
  <line class="capacity" x1={left} x2={right} y1={scale.y(capacity)} y2={scale.y(capacity)}/>
}
