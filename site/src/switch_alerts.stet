// What's wrong with the real switches, and needs someone's attention.
import ../../share/dependencies { names_of }
import ../../share/progress
import ../../src/duty
import ../../src/matches { MatchDay }
import ./duty_desk { ids_off }

pub view SwitchAlerts(day: MatchDay) {
  live off = ids_off(day.game)

  for feature in progress.stranded(day.features_now, @off) {
    missing = names_of(day.features_now, feature.needs.filter(id => @off.has(id))).join(", ")
    <p class="alert danger stranded" role="alert">
      "{feature.name} is still on, but can't work without {missing}."
    </p>
  }
  <RestoreList day={day}/>
}

view RestoreList(day: MatchDay) {
  live game = day.game
  live waiting = progress.to_restore(day.features_now, ids_off(@game), @game.is_finished)

  if not @waiting.is_empty() {
    <div class="card stack restore">
      <hgroup>
        <h2>"Switch back on"</h2>
        <p>
          if @game.is_finished {
            "Work from the top as the crowd leaves."
          } else {
            "These are off, but are now essential, or needed by something essential."
          }
        </p>
      </hgroup>
      <ul class="list">
        for feature in @waiting {
          <li>
            <div class="titled">
              <strong>{feature.name}</strong>
              <small>{feature.instructions}</small>
              <OtherMatches day={day} feature_id={feature.id}/>
            </div>
            if @game.is_my_duty {
              <button
                aria-label="{feature.name} is back on"
                on.click={await Server.duty.tick(@game.id, feature.id, false)}
              >
                "Back on"
              </button>
            }
          </li>
        }
      </ul>
    </div>
  } else if @game.is_finished {
    <p class="alert success">"This match has left nothing switched off."</p>
  }
}

pub view OtherMatches(day: MatchDay, feature_id: Str) {
  live names = day.other_ticks.filter(it => it.feature_id == feature_id).map(it => it.match_name)

  if not @names.is_empty() {
    <small class="warning">"Ticked off for {@names.join(", ")}"</small>
  }
}
