// Who is on duty, and how the real crowd and switches compare with the servers' capacity.
import calls
import widgets/dialog
import widgets/relative_time { RelativeTime }
import ../../share/plans
import ../../share/progress
import ../../share/ticks { ids_off }
import ../../src/duty
import ../../src/match_day { MatchDay, Stage, WhileOpen }
import ../../src/matches { Match }
import ./full_time_for_all { FullTimeForAll }

pub view DutyDesk(day: MatchDay, is_engineer: Bool) {
  <div class="card desk" role="group" aria-label="Match day">
    <div>
      <h2>"On duty"</h2>
      <p class="reading">{day.game.on_duty?.name else "Nobody yet"}</p>
      if is_engineer { <DutyButtons game={day.game} stage={day.stage}/> }
    </div>
    if day.stage is :open(open) {
      <CrowdNow day={day} open={open}/>
      <LoadNow day={day} open={open}/>
    }
  </div>
}

view DutyButtons(game: Match, stage: Stage) {
  live decision = calls.deciding_on(game.on_duty?.id)

  <div class="row screen-only">
    if not game.is_my_duty {
      <button
        class.primary={game.on_duty is none}
        on.click={await Server.duty.start(game.id, @decision.seen)}
      >
        if game.on_duty is none { "Go on duty" } else { "Take over" }
      </button>
    } else {
      if stage is :open(open) {
        <button
          on.click={
            detail =
              "The plan is kept as it is now, and you'll get a list of what to switch back on."
            if await dialog.confirm("Call full time?", detail, accept: "Call full time") {
              await Server.duty.call_full_time(game.id)
            }
          }
        >
          "Full time"
        </button>
        <FullTimeForAll kickoff={game.fixture.kickoff} ending_together={open.ending_together}/>
      } else {
        <button
          on.click={
            if await dialog.confirm(
              "Reopen this match?",
              "The plan kept at full time will be lost, and worked out again from today's features and ranking.",
              accept: "Reopen match",
              is_destructive: true,
            ) {
              await Server.duty.reopen(game.id)
            }
          }
        >
          "Reopen"
        </button>
      }
      <button class="ghost" on.click={await Server.duty.step_down(game.id)}>"Go off duty"</button>
    }
  </div>
}

view CrowdNow(day: MatchDay, open: WhileOpen) {
  game = day.game

  <div>
    <h2>
      "Crowd"
      if game.count is some(count) {
        ", counted " <RelativeTime at={count.at} is_past={true}/>
      }
    </h2>
    <p class="reading">
      if game.count is some(count) { "{count.crowd.with_commas()} fans" } else { "Not counted" }
    </p>
    if open.counted_total is some(total) and not day.basis.partners.is_empty() {
      <small class="muted in-all">"{total.with_commas()} fans in all"</small>
    }
    if game.is_my_duty {
      <form
        class="row screen-only"
        on.submit={
          await Server.duty.count_crowd(game.id, form)
          form.reset()
        }
      >
        <div>
          <input
            name="crowd"
            aria-label="Latest count"
            placeholder="Latest count"
            inputmode="numeric"
            autocomplete="off"
            required
          />
        </div>
        <button>"Update"</button>
      </form>
    }
  </div>
}

view LoadNow(day: MatchDay, open: WhileOpen) {
  live off = ids_off(day.ticks)
  live demand = progress.demand_now(day.features, @off)
  live capacity = day.basis.capacity

  <div>
    <h2>"Load now"</h2>
    if open.counted_total is some(total) {
      load = plans.load(@demand, total)
      <p class="reading" class.danger={load > @capacity}>
        "{plans.percent(load, @capacity).with_commas()}% of capacity"
      </p>
      <small class="muted">"An estimate of {load.with_commas()} req/s"</small>
      if not open.uncounted.is_empty() {
        <small class="warning uncounted">
          "Not counted yet, so left out: {open.uncounted.join(", ")}."
        </small>
      }
    } else {
      <p class="reading">"Unknown"</p>
      <small class="muted">"Until the crowd is counted"</small>
    }
  </div>
  <div>
    <h2>"Room for"</h2>
    <p class="reading">
      if progress.room_for(day.features, @off, @capacity) is some(crowd) {
        "{crowd.with_commas()} fans"
      } else {
        "Any crowd"
      }
    </p>
    <small class="muted">"With {@off.size.with_noun("feature", "features")} ticked off"</small>
  </div>
}
