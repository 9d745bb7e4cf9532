// What's wrong with the real switches, and needs someone's attention.
import locale
import ../../share/dependencies { names_of }
import ../../share/restore { Comeback, comebacks, other_plans, to_restore }
import ../../share/progress
import ../../src/duty
import ../../src/matches { MatchDay, Tick }
import ./duty_desk { ids_off }
import ./finished_matches { LeftOff }

pub view SwitchAlerts(day: MatchDay) {
  for row in progress.stranded(day.features_now, ids_off(day)) key row.feature.id {
    missing = names_of(day.features_now, row.missing).join(", ")
    <p class="alert danger stranded" role="alert">
      "{row.feature.name} is still on, but can't work without {missing}."
    </p>
  }
  <RestoreList day={day}/>
  <LeftOff finished={day.left_off}/>
}

view RestoreList(day: MatchDay) {
  live game = day.game
  live off = if @game.is_finished { @game.ticked_ids } else { ids_off(day) }
  live listed = to_restore(day.features_now, @off, @game.is_finished)
  live planned = other_plans(day.features_now, day.neighbours)
  live rows = comebacks(day.features_now, @listed, day.other_ticks, @planned)
  live ready = @rows.filter(it => it.is_ready())
  live held = @rows.filter(it => not it.is_ready())

  if not @ready.is_empty() {
    <div class="card stack restore">
      <hgroup>
        <h2>"Switch back on"</h2>
        <p>
          if @game.is_finished {
            "Work from the top as the crowd leaves."
          } else {
            "These are off, but are now essential, or needed by something essential."
          }
        </p>
      </hgroup>
      <Comebacks day={day} rows={@ready}/>
    </div>
  }
  if not @held.is_empty() {
    <div class="card stack held">
      <hgroup>
        <h2>"Leave off for now"</h2>
        <p>"Switching these on would undo another match's cut, or they couldn't work yet."</p>
      </hgroup>
      <Comebacks day={day} rows={@held}/>
    </div>
  }
  if @rows.is_empty() and @game.is_finished {
    <p class="alert success">"This match has left nothing switched off."</p>
  }
}

// A feature that should wait has a button too, since a tick records whatever someone has done.
view Comebacks(day: MatchDay, rows: [Comeback]) {
  <ul class="list">
    for row in rows key row.feature.id {
      feature = row.feature
      caveat = if row.is_ready() { "" } else { " anyway" }
      <li>
        <div class="titled">
          <strong>{feature.name}</strong>
          <small>{feature.instructions}</small>
          if row.needed_off_by is some(name) {
            <small class="warning">"{name} still needs it off"</small>
          }
          if row.waits_for is some(tick) {
            need = names_of(day.features_now, [tick.feature_id]).join(", ")
            <small class="warning">"Needs {need}, which is ticked off for {tick.match_name}"</small>
          }
          if day.ticks.first_where(it => it.feature_id == feature.id) is some(tick)
              and tick.other_match is not none {
            <TickedBy tick={tick}/>
          }
        </div>
        if day.may_clear {
          <button
            class.ghost={not row.is_ready()}
            aria-label="{feature.name} is back on{caveat}"
            on.click={await Server.duty.tick(day.game.id, feature.id, false)}
          >
            "Back on{caveat}"
          </button>
        }
      </li>
    }
  </ul>
}

pub view TickedBy(tick: Tick) {
  <small class="success ticked">
    "{tick.person}, {locale.moment_time(tick.at)}"
    if tick.other_match is some(name) { ", for {name}" }
  </small>
}
