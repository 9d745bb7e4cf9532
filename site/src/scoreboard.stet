// The top of a match's screen: its figures, and what they come to.
import calls
import icons { Icon }
import locale
import router
import widgets/dialog
import ../../share/plans { Plan }
import ../../src/match_day { MatchDay }
import ../../src/matches { Match }
import ./match_form { MatchDialog }
import ./together { PlannedWith }

pub view Scoreboard(day: MatchDay, plan: Plan, is_engineer: Bool) {
  live game = day.game
  var is_editing = false

  <div class="scoreboard pitch dark stack">
    <header class="row">
      <hgroup>
        <h1>{@game.fixture.name}</h1>
        <p>
          {locale.date_time(@game.fixture.kickoff, :full)}
          " · Busy for {@game.fixture.busy_minutes.with_noun("minute", "minutes")}"
          if @game.is_finished { " · Full time" }
        </p>
      </hgroup>
      if is_engineer and not @game.is_finished {
        <div class="row end screen-only">
          <button class="ghost" on.click={@is_editing = true}>
            <Icon name={icons.pencil}/>"Edit"
          </button>
          <DeleteButton game={@game}/>
        </div>
      }
    </header>
    <dl class="stats">
      <Figure label="Expected crowd" amount={@game.fixture.expected_crowd} unit="fans"/>
      <Figure label="Server capacity" amount={@game.fixture.capacity} unit="req/s"/>
      <Figure label="With everything on" amount={plan.full_load} unit="req/s"/>
      <Figure label="After the plan" amount={plan.load} unit="req/s"/>
    </dl>
    <PlannedWith basis={day.basis}/>
    <Outlook day={day} plan={plan}/>
  </div>
  if @is_editing {
    <MatchDialog game={@game} on.close={@is_editing = false}/>
  }
}

view Figure(label: Str, amount: Int, unit: Str) {
  <div><dt>{label}</dt><dd>"{amount.with_commas()} "<small>{unit}</small></dd></div>
}

view Outlook(day: MatchDay, plan: Plan) {
  spare = (day.basis.capacity - plan.load).with_commas()

  if day.features.is_empty() {
    <p class="alert">"There's no plan yet, since no features have been entered."</p>
  } else if plan.shortfall > 0 {
    <p class="alert danger">
      "Short by {plan.shortfall.with_commas()} req/s, even with every possible cut. What has to stay on needs a capacity of {plan.load.with_commas()}."
    </p>
  } else if day.game.is_finished {
    <p class="alert success">
      "The plan had {plan.ids().size.with_noun("feature", "features")} off, and {spare} req/s to spare."
    </p>
  } else if plan.cut_count > 0 {
    <p class="alert success">
      "Switch off {plan.ids().size.with_noun("feature", "features")} and the load fits, with {spare} req/s to spare."
    </p>
  } else {
    <p class="alert success">"Everything can stay on, with {spare} req/s to spare."</p>
  }
  if (day.game.count?.crowd else 0) > day.game.fixture.expected_crowd {
    <p class="alert warning">
      "The crowd is larger than expected, so this plan is for {day.basis.total.crowd().with_commas()} fans."
    </p>
  }
}

view DeleteButton(game: Match) {
  live decision = calls.deciding_on(game.fixture)

  <button
    class="ghost"
    on.click={
      if await dialog.confirm(
        "Delete {game.fixture.name}?",
        accept: "Delete the match",
        is_destructive: true,
      ) {
        await Server.matches.delete(game.id, @decision.seen)
        router.replace("/")
      }
    }
  >
    <Icon name={icons.trash}/>
    "Delete"
  </button>
}
