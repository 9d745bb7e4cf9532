// What's wrong with the real switches, and needs someone's attention.
import ../../share/dependencies { Feature, names_of }
import ../../share/progress
import ../../share/restore { Comeback, comebacks, other_plans, to_restore }
import ../../share/ticks { earliest_tick, ids_off }
import ../../src/duty
import ../../src/match_day { MatchDay }
import ./finished_matches { LeftOff }
import ./ticked_by { TickedBy }

pub view SwitchAlerts(day: MatchDay) {
  live features = if day.stage is :finished(after) { after.features_now } else { day.features }

  for row in progress.stranded(@features, ids_off(day.ticks)) key row.feature.id {
    missing = names_of(@features, row.missing).join(", ")
    <p class="alert danger stranded" role="alert">
      "{row.feature.name} is still on, but can't work without {missing}."
    </p>
  }
  <RestoreList day={day} features={@features}/>
  if day.stage is :finished(after) { <LeftOff finished={after.left_off}/> }
}

// An open match answers for every switch, and a finished one just for those that it ticked off.
view RestoreList(day: MatchDay, features: [Feature]) {
  live game = day.game
  live off = ids_off(day.ticks.filter(it => it.is_own or not @game.is_finished))
  live listed = to_restore(features, @off, @game.is_finished)
  live planned = if day.stage is :finished(after) {
    other_plans(features, after.neighbours)
  } else {
    []
  }

  live rows = comebacks(features, @listed, day.ticks.filter(it => not it.is_own), @planned)
  live ready = @rows.filter(it => it.is_ready())
  live held = @rows.filter(it => not it.is_ready())

  if not @ready.is_empty() {
    <div class="card stack restore">
      <hgroup>
        <h2>"Switch back on"</h2>
        <p>
          if @game.is_finished {
            "Work from the top as the crowd leaves."
          } else {
            "These are off, but are now essential, or needed by something essential."
          }
        </p>
      </hgroup>
      <Comebacks day={day} features={features} rows={@ready}/>
    </div>
  }
  if not @held.is_empty() {
    <div class="card stack held">
      <hgroup>
        <h2>"Leave off for now"</h2>
        <p>"Switching these on would undo another match's cut, or they couldn't work yet."</p>
      </hgroup>
      <Comebacks day={day} features={features} rows={@held}/>
    </div>
  }
  if @rows.is_empty() and @game.is_finished {
    <p class="alert success">"This match has left nothing switched off."</p>
  }
}

// A feature that should wait has a button too, since a tick records whatever someone has done.
view Comebacks(day: MatchDay, features: [Feature], rows: [Comeback]) {
  <ul class="list">
    for row in rows key row.feature.id {
      feature = row.feature
      caveat = if row.is_ready() { "" } else { " anyway" }
      <li>
        <div class="titled">
          <strong>{feature.name}</strong>
          <small>{feature.instructions}</small>
          if row.needed_off_by is some(name) {
            <small class="warning">"{name} still needs it off"</small>
          }
          if row.waits_for is some(tick) {
            need = names_of(features, [tick.feature_id]).join(", ")
            <small class="warning">"Needs {need}, which is ticked off for {tick.match_name}"</small>
          }
          if earliest_tick(day.ticks, feature.id) is some(tick) and not tick.is_own {
            <TickedBy tick={tick}/>
          }
        </div>
        if day.may_clear {
          <button
            class.ghost={not row.is_ready()}
            aria-label="{feature.name} is back on{caveat}"
            on.click={await Server.duty.tick(day.game.id, feature.id, false)}
          >
            "Back on{caveat}"
          </button>
        }
      </li>
    }
  </ul>
}
