// One match and its plan.
import ../../share/dependencies { Feature }
import ../../share/plans { Planner }
import ../../share/standings { standings }
import ../../src/account
import ../../src/history { Entry }
import ../../src/match_day
import ./checklist { Checklist }
import ./duty_desk { DutyDesk }
import ./history_screen { EntryList }
import ./layout { Shell }
import ./load_chart { LoadChart }
import ./scoreboard { Scoreboard }
import ./switch_alerts { SwitchAlerts }

view MatchScreen(id: Text) at "/matches/{id}" in Shell {
  live me = await Server.account.me()
  live day = await Server.match_day.one(id)
  live log = await Server.history.latest(none, id)
  live planner = Planner(@day.features)
  live plan = @day.basis.plan(@planner)

  <title>{@day.game.fixture.name}</title>
  <Scoreboard day={@day} plan={@plan} is_engineer={@me.is_engineer}/>
  <DutyDesk day={@day} is_engineer={@me.is_engineer}/>
  <SwitchAlerts day={@day}/>
  <div class="with-aside">
    <div class="stack"><Checklist day={@day} plan={@plan}/></div>
    <aside class="stack">
      if not @day.features.is_empty() {
        <LoadChart
          key={@day.basis.total.crowd()}
          planner={@planner}
          planned_crowd={@day.basis.total.crowd()}
          capacity={@day.basis.capacity}
        />
      }
      <NeverCut features={@day.features}/>
      <MatchLog id={id} entries={@log.items}/>
    </aside>
  </div>
}

view NeverCut(features: [Feature]) {
  live kept = standings(features).filter(it => it.fate.has_to_stay_on())

  <section class="card stack never-cut">
    <h2>"Never cut"</h2>
    if @kept.is_empty() {
      <p class="muted">"Nothing is essential, so the plan may cut everything."</p>
    }
    <ul class="list">
      for standing in @kept key standing.feature.id {
        <li>
          <div class="titled">{standing.feature.name}</div>
          if standing.fate is :kept_for(essentials) {
            <small class="muted">"Needed by {essentials.join(", ")}"</small>
          } else {
            <span class="badge success">"Essential"</span>
          }
        </li>
      }
    </ul>
  </section>
}

const log_size = 6

view MatchLog(id: Str, entries: [Entry]) {
  <section class="card stack screen-only">
    <h2>"Match log"</h2>
    <EntryList entries={entries[..min(entries.size, log_size)]} names_matches={false}/>
    if entries.size > log_size { <a href="/history?of={id}">"The whole log"</a> }
  </section>
}
