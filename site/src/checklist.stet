// A match's cuts, in the order that they're made.
import ../../share/dependencies { Feature, dependents_first, names_of }
import ../../share/plans { Plan, Step }
import ../../src/matches { MatchDay }

pub view Checklist(day: MatchDay, plan: Plan) {
  <section class="stack planned">
    <hgroup>
      <h2>"What to switch off"</h2>
      <p>"Work from the top, and make each cut before the crowd reaches its figure."</p>
    </hgroup>
    if plan.cut_count == 0 {
      <p class="empty">
        if plan.shortfall > 0 {
          "There's nothing that may be switched off."
        } else {
          "Nothing needs to go off."
        }
      </p>
    }
    for at in 0..plan.cut_count {
      <StepCard day={day} step={plan.steps[at]} number={at + 1}/>
    }
  </section>
  if plan.cut_count < plan.steps.size {
    <section class="stack reserve">
      <hgroup>
        <h2>"In reserve"</h2><p>"These stay on, unless more fans come than the plan is for."</p>
      </hgroup>
      for at in plan.cut_count..plan.steps.size {
        <StepCard day={day} step={plan.steps[at]} number={at + 1}/>
      }
    </section>
  }
}

view StepCard(day: MatchDay, step: Step, number: Int) {
  live saving = plans.load(step.demand_before, day.game.planned_crowd)
    - plans.load(step.demand_after, day.game.planned_crowd)

  <div class="step">
    <div class="when">
      <span class="place">"{number}"</span>
      <div class="titled">
        <h3>"From {step.from_crowd.with_commas()} fans"</h3>
        <small class="saving">"Saves {@saving.with_commas()} req/s"</small>
      </div>
    </div>
    <ul>
      for feature in dependents_first(day.features, step.cut.ids) {
        <li><SwitchText day={day} feature={feature} step={step}/></li>
      }
    </ul>
  </div>
}

view SwitchText(day: MatchDay, feature: Feature, step: Step) {
  live needed = names_of(day.features, feature.needs.filter(id => step.cut.ids.has(id)))

  <span class="titled">
    <strong>{feature.name}</strong>
    if not feature.instructions.is_blank() { <small class="how">{feature.instructions}</small> }
    if not @needed.is_empty() {
      <small>"Goes too, since it needs {@needed.join(", ")}"</small>
    }
    if not feature.is_ranked { <small class="warning">"Not ranked yet"</small> }
  </span>
}
