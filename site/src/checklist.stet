// A match's cuts, in the order that they're made, with a tick for each real switch.
import ../../share/dependencies { Feature, dependents_first, names_of }
import ../../share/plans { Plan, Step }
import ../../share/progress
import ../../share/ticks { earliest_tick, ids_off }
import ../../src/duty
import ../../src/match_day { MatchDay }
import ./ticked_by { TickedBy }

pub view Checklist(day: MatchDay, plan: Plan) {
  live off = ids_off(day.ticks)

  <section class="stack planned">
    <hgroup>
      if day.game.is_finished {
        <h2>"The plan at full time"</h2>
        <p>"The match log has what was really switched off."</p>
      } else {
        <h2>"What to switch off"</h2>
        <p>
          "Make each cut before the crowd reaches its figure. The engineer on duty ticks it off."
        </p>
      }
    </hgroup>
    if plan.cut_count == 0 {
      <p class="empty">
        if plan.shortfall > 0 {
          "There's nothing that may be switched off."
        } else {
          "Nothing needs to go off."
        }
      </p>
    }
    for at in 0..plan.cut_count {
      <StepCard day={day} off={@off} step={plan.steps[at]} number={at + 1}/>
    }
  </section>
  if plan.cut_count < plan.steps.size {
    <section class="stack reserve">
      <hgroup>
        <h2>"In reserve"</h2><p>"These stay on, unless more fans come than the plan is for."</p>
      </hgroup>
      for at in plan.cut_count..plan.steps.size {
        <StepCard day={day} off={@off} step={plan.steps[at]} number={at + 1}/>
      }
    </section>
  }
  <Ceiling day={day} plan={plan}/>
}

view Ceiling(day: MatchDay, plan: Plan) {
  if progress.ceiling(day.features, plan, day.basis.capacity) is some(crowd) {
    <p class="alert ceiling">
      "From {crowd.with_commas()} fans there's nothing left to cut, and only more capacity will do."
    </p>
  }
}

view StepCard(day: MatchDay, off: [Text], step: Step, number: Int) {
  live saving = step.saving(day.basis.total.crowd())
  live is_done = not day.game.is_finished and progress.is_done(step, off)
  live is_due =
    day.stage is :open(open) and not @is_done and (open.counted_total else 0) >= step.from_crowd

  <div class="step" class.done={@is_done} class.due={@is_due}>
    <div class="when">
      <span class="place">"{number}"</span>
      <div class="titled">
        <h3>"From {step.from_crowd.with_commas()} fans"</h3>
        <small class="saving">"Saves {@saving.with_commas()} req/s"</small>
        if @is_due { <span class="status danger">"Due now"</span> }
      </div>
    </div>
    <ul>
      for feature in dependents_first(day.features, step.cut.ids) {
        <li>
          if day.game.is_finished {
            <SwitchText day={day} feature={feature} step={step}/>
          } else {
            <Switch day={day} feature={feature} step={step}/>
          }
        </li>
      }
    </ul>
  </div>
}

// The box shows a tick at once, and goes back if that can't be saved.
view Switch(day: MatchDay, feature: Feature, step: Step) {
  live tick = earliest_tick(day.ticks, feature.id)
  live pending = Server.duty.tick.pending.last_where(
    call => call.args.id == day.game.id and call.args.feature_id == feature.id
  )?.args.is_off
  live is_off = @pending else (@tick is not none)

  // This isn't a label, since selecting a label's words would tick its box.
  <div class="switch-line">
    <input
      type="checkbox"
      aria-label="{feature.name} is off"
      checked={@is_off}
      disabled={not (if @is_off { day.may_clear } else { day.game.is_my_duty })}
      on.change={Server.duty.tick(day.game.id, feature.id, checked)}
    />
    <SwitchText day={day} feature={feature} step={step}/>
  </div>
  if @pending is not none {
    <small class="muted">"Saving…"</small>
  } else if @tick is some(tick) {
    <TickedBy tick={tick}/>
  }
}

view SwitchText(day: MatchDay, feature: Feature, step: Step) {
  live needed = names_of(day.features, feature.needs.filter(id => step.cut.ids.has(id)))

  <span class="titled">
    <strong>{feature.name}</strong>
    if not feature.instructions.is_blank() { <small class="how">{feature.instructions}</small> }
    if not @needed.is_empty() {
      <small>"Goes too, since it needs {@needed.join(", ")}"</small>
    }
    if not feature.is_ranked { <small class="warning">"Not ranked yet"</small> }
  </span>
}
