// The agreed order. The product lead changes it here, and everyone else reads it.
import icons { Icon }
import locale
import extra/sortable { Sortable }
import ../../share/dependencies { Feature }
import ../../share/moves { moved }
import ../../share/plans { Plan, Planner }
import ../../share/standings { Standing, standings }
import ../../src/account
import ../../src/features
import ../../src/matches { Match }
import ../../src/ranking
import ./layout { Shell }
import ./ranking_preview { Effect, PreviewCard }
import ./together { booking_of, schedule_of }

view RankingScreen(edit preview: Text = "") at "/ranking" in Shell {
  live me = await Server.account.me()
  live all = await Server.features.list()
  live games = await Server.matches.list()
  live open = @games.filter(it => not it.is_finished)
  live previewed: Match? = @open.get(@open.find_where(it => it.id == @preview) else 0)
  live basis = @previewed.map(it => schedule_of(@open).basis(booking_of(it)))
  live plan = @basis.map(it => it.plan(Planner(@all)))
  live explained = standings(@all)
  live ranked = @explained.filter(it => it.place is not none)

  <title>"Ranking"</title>
  <header>
    <hgroup>
      <h1>"Ranking"</h1>
      <p>
        if @me.is_product_lead {
          "Drag what fans could best do without to the top. Open plans follow at once."
        } else {
          "What fans could best do without is at the top. Only the product lead can change this."
        }
      </p>
    </hgroup>
  </header>
  <div class="with-aside">
    <section class="stack ranked">
      <h2>"First to go"</h2>
      if @ranked.is_empty() { <p class="empty">"Nothing has been ranked yet."</p> }
      <RankedList ranked={@ranked} plan={@plan} may_change={@me.is_product_lead}/>
    </section>
    <aside class="stack">
      if @previewed is some(game) and @basis is some(basis) and @plan is some(plan) {
        <PreviewCard
          games={@open}
          shown={game}
          crowd={basis.total.crowd()}
          plan={plan}
          on.choose={@preview = value}
        />
      }
      <OutsideTheRanking all={@explained} may_change={@me.is_product_lead}/>
    </aside>
  </div>
}

// Moves that are still being saved are drawn too, so that a dropped row doesn't jump back.
fn with_pending_moves(ranked: [Standing]) -> List<Standing> {
  var ids = ranked.map(it => it.feature.id)
  for call in Server.ranking.move.pending { ids = moved(ids, call.args.id, call.args.next) }
  ids.filter_map(id => ranked.first_where(it => it.feature.id == id))
}

view RankedList(ranked: [Standing], plan: Plan?, may_change: Bool) {
  if may_change {
    <Sortable
      class="ranking"
      label="Ranking"
      items={with_pending_moves(ranked)}
      id={it => it.feature.id}
      name={it => it.feature.name}
      on.move={Server.ranking.move(value.id, value.before)}
    >
      view row(standing) {
        <RankedRow standing={standing} plan={plan}/>
        <EssentialButton feature={standing.feature}/>
      }
    </Sortable>
  } else {
    <ul class="ranking">
      for standing in ranked key standing.feature.id {
        <li><RankedRow standing={standing} plan={plan}/></li>
      }
    </ul>
  }
}

view RankedRow(standing: Standing, plan: Plan?) {
  <span class="place">"{standing.place else 0}"</span>
  <div class="row ranked-text">
    <Summary standing={standing}/>
    if plan is some(previewed) { <Effect fate={standing.fate} plan={previewed}/> }
  </div>
}

view Summary(standing: Standing) {
  <div class="titled">
    <strong>{standing.feature.name}</strong>
    <small>"Load {locale.number(standing.feature.rate)}"</small>
    match standing.fate {
      :kept_for(essentials) => <small class="fate success">
        "Stays on for {locale.list(essentials)}"
      </small>
      :goes_early(_, other) => <small class="fate warning">
        "Goes early with {other}, which it needs"
      </small>
      else => {}
    }
  </div>
}

view OutsideTheRanking(all: [Standing], may_change: Bool) {
  live essential = all.filter(it => it.fate is :essential)
  live waiting = all.filter(it => it.place is none and it.fate is not :essential)

  if not @waiting.is_empty() {
    <section class="card stack waiting">
      <hgroup>
        <h2>"Not ranked yet"</h2><p>"Until they're ranked, their turn comes last."</p>
      </hgroup>
      <SideList rows={@waiting} may_change={may_change}/>
    </section>
  }
  <section class="card stack essential">
    <hgroup>
      <h2>"Essential"</h2><p>"No plan cuts these, or anything that they need."</p>
    </hgroup>
    if @essential.is_empty() {
      <p class="empty">"Nothing is essential, so a plan may cut everything."</p>
    }
    <SideList rows={@essential} may_change={may_change}/>
  </section>
}

view SideList(rows: [Standing], may_change: Bool) {
  <ul class="list">
    for standing in rows key standing.feature.id {
      feature = standing.feature
      <li>
        <Summary standing={standing}/>
        if may_change {
          if not feature.is_essential {
            <button
              class="small"
              aria-label="Rank {feature.name}"
              on.click={await Server.ranking.move(feature.id, none)}
            >
              "Rank"
            </button>
          }
          <EssentialButton feature={standing.feature}/>
        }
      </li>
    }
  </ul>
}

view EssentialButton(feature: Feature) {
  if feature.is_essential {
    <button
      class="ghost small"
      aria-label="Unmark {feature.name}"
      on.click={await Server.ranking.set_essential(feature.id, false)}
    >
      "Unmark"
    </button>
  } else {
    <button
      class="ghost small"
      aria-label="Mark {feature.name} essential"
      on.click={await Server.ranking.set_essential(feature.id, true)}
    >
      <Icon name={icons.shield}/>
      <span class="wide-only">"Mark essential"</span>
    </button>
  }
}
