// Shows what the ranking means for one match, so that the product lead can see what a move costs.
import ../../share/plans { Plan }
import ../../share/standings { Fate }
import ../../src/matches { Match }
import ./verdict { Verdict }

pub view PreviewCard(games: [Match], shown: Match, crowd: Int, plan: Plan, on.choose: Text) {
  <section class="card stack preview">
    <label>
      "Show the effect on"
      <select value={shown.id} on.change={on.choose(value)}>
        for game in games { <option value={game.id}>{game.fixture.name}</option> }
      </select>
    </label>
    <p class="row"><span>"{crowd.with_commas()} fans"</span><Verdict plan={plan}/></p>
  </section>
}

pub view Effect(fate: Fate, plan: Plan) {
  if fate is :goes_in_turn(cut) | :goes_early(cut, _) and plan.steps.get(cut) is some(step) {
    if cut < plan.cut_count {
      <span class="badge effect warning">"Off from {step.from_crowd.with_commas()} fans"</span>
    } else {
      <span class="badge effect">"On up to {(step.from_crowd - 1).with_commas()} fans"</span>
    }
  }
}
