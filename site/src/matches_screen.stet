// The first screen: each open match with the gist of its plan, and then those that have finished.
import icons { Icon }
import locale
import ../../share/dependencies { Feature }
import ../../share/partners { Basis }
import ../../share/plans { Plan, Planner }
import ../../src/account
import ../../src/features
import ../../src/matches { Match }
import ./finished_matches { FinishedMatches, LeftOff }
import ./layout { Shell }
import ./match_form { MatchDialog }
import ./together { PlannedWith, booking_of, schedule_of }
import ./verdict { Verdict }

view MatchesScreen() at "/" in Shell {
  live me = await Server.account.me()
  live games = await Server.matches.list()
  live all_features = await Server.features.list()
  live planner = Planner(@all_features)
  live open = @games.filter(game => not game.is_finished)
  live schedule = schedule_of(@open)
  live finished = @games.filter(game => game.is_finished)
  var is_adding = false

  <title>"Matches"</title>
  <header>
    <hgroup>
      <h1>"Matches"</h1><p>"What to switch off as each crowd grows, so that the scores stay up."</p>
    </hgroup>
    if @me.is_engineer {
      <button class="primary" on.click={@is_adding = true}>
        <Icon name={icons.plus}/>"Add a match"
      </button>
    }
  </header>
  <Reminders all_features={@all_features} finished={@finished}/>
  if @all_features.is_empty() {
    <FirstSteps is_admin={@me.is_admin}/>
  } else if @open.is_empty() {
    <p class="empty">"No matches are coming up."</p>
  }
  <ul class="fixtures">
    for game in @open {
      basis = @schedule.basis(booking_of(game))
      <li>
        <MatchCard
          game={game}
          basis={basis}
          plan={basis.plan(@planner)}
          has_features={not @all_features.is_empty()}
        />
      </li>
    }
  </ul>
  if not @finished.is_empty() { <FinishedMatches games={@finished}/> }
  if @is_adding { <MatchDialog game={none} on.close={@is_adding = false}/> }
}

view FirstSteps(is_admin: Bool) {
  <section class="card stack">
    <h2>"Before your first match"</h2>
    <ol class="first-steps">
      if is_admin {
        <li><a href="/people">"Invite the team"</a>", including a product lead."</li>
      }
      <li>
        "Engineers "<a href="/features">"enter each feature"</a>", with its load and what it needs."
      </li>
      <li>
        "The product lead "<a href="/ranking">"ranks them"</a>", and marks a few as essential."
      </li>
      <li>"An engineer adds a match, and its plan appears here."</li>
    </ol>
  </section>
}

view Reminders(all_features: [Feature], finished: [Match]) {
  live unranked = all_features.count(it => not it.is_ranked and not it.is_essential)

  <LeftOff finished={finished}/>
  if @unranked > 0 {
    <p class="alert warning">
      <span>
        "{@unranked.with_noun("feature is", "features are")} waiting for a place in "
        <a href="/ranking">"the ranking"</a>"."
      </span>
    </p>
  }
}

view MatchCard(game: Match, basis: Basis, plan: Plan, has_features: Bool) {
  <a class="card fixture" href="/matches/{game.id}">
    <div class="titled">
      <h2>{game.fixture.name}</h2>
      <small>
        "{locale.date_time(game.fixture.kickoff)} · {booking_of(game).own_crowd().with_commas()} fans"
      </small>
    </div>
    <PlannedWith basis={basis}/>
    <LoadBar plan={plan} capacity={basis.capacity}/>
    <div class="row">
      if has_features {
        <Verdict plan={plan}/>
      } else {
        <span class="badge">"No features yet"</span>
      }
      <small class="end muted duty">
        if game.own_tick_count > 0 { "{game.own_tick_count} off · " }
        "{game.on_duty?.name else "Nobody"} on duty"
      </small>
    </div>
  </a>
}

// Splits the load with everything on into what fits, what doesn't, and what the plan cuts.
view LoadBar(plan: Plan, capacity: Int) {
  fn share(load: Int) -> F64 {
    (1_000.0 * F64(load) / F64(max(plan.full_load, capacity))).round() / 10.0
  }

  <div>
    <div class="load-bar" aria-hidden="true">
      <span class="kept" style.width="{share(plan.load - plan.shortfall)}%"></span>
      <span class="over" style.width="{share(plan.shortfall)}%"></span>
      <span class="shed" style.width="{share(plan.full_load - plan.load)}%"></span>
      <span class="limit" style.left="{share(capacity)}%"></span>
    </div>
    <small class="muted usage">
      "{plans.percent(plan.full_load, capacity).with_commas()}% of capacity"
      if plan.cut_count > 0 {
        ", or {plans.percent(plan.load, capacity).with_commas()}% after cuts"
      }
    </small>
  </div>
}
