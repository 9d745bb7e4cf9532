// "Load now" goes by counts alone, so it has to name each partner that has none.
import test_tabs { BrowserTab, css }
import server/scenarios
import ./duty
import ./main { play }
import ./helpers/model { Game, Model, PlainMatch, Slot, as_typed }
import ./helpers/saturday { Saturday }
import ./helpers/screens { call_full_time, catch_up, count_crowd, readings, reopen }
import ./helpers/team { Team, add_and_go_on_duty, at }

with scenarios, test_tabs

// The figure, and then any warning.
fn load_now(tab: BrowserTab) -> List<Text> { readings(tab)[..1] + tab.texts(css(".desk .warning")) }

test "the desk names the partners that aren't counted, until each is, even at nobody" {
  play(() => {
    Saturday { team, eve, sam, derby, .. } = Saturday()
    shield = team.start_match(20_000, name: "Shield", kickoff: at("16:00"))
    _ = team.add_match("Late", 20_000, at("19:00"))
    tab = if each(true, false) { copy eve } else { team.pat.open_tab("/matches/{derby}") }
    catch_up()
    expect load_now(tab) == ["Unknown"]

    count_crowd(eve, 40_000)
    expect load_now(tab) == ["80% of capacity", "Not counted yet, so left out: Cup, Shield."]
    expect tab.count(css(".due")) == 0

    count_crowd(sam, 40_000)
    expect load_now(tab) == ["160% of capacity", "Not counted yet, so left out: Shield."]
    expect tab.count(css(".due")) == 2

    team.eve.send(Server.duty.count_crowd(shield, 0))
    catch_up()
    expect load_now(tab) == ["160% of capacity"]
  })
}

test "a partner that isn't counted is named only while it's open" {
  play(() => {
    Saturday { eve, sam, .. } = Saturday()
    warned: List<Text> = ["80% of capacity", "Not counted yet, so left out: Cup."]
    count_crowd(eve, 40_000)
    expect load_now(eve) == warned and load_now(sam) == ["Unknown"]

    call_full_time(sam)
    expect load_now(eve) == ["80% of capacity"]

    reopen(sam)
    expect load_now(eve) == warned
  })
}

data DrawnMatch { slot: Slot, count: DrawnCount?, is_finished: Bool }
type DrawnCount = Int where 0 <= it <= 2  // in tens of thousands

test "every partner is either in the figure or named beside it" (drawn: [DrawnMatch; 3]) {
  set_time_limit(5m)
  play(() => {
    team = Team()
    var model = Model {}, ids = List<Text>()
    for place, game in Game.all {
      plain = PlainMatch {
        slot: drawn[place].slot,
        count: drawn[place].count.map(it => it * 10_000),
      }

      model.games[game] = plain
      id = add_and_go_on_duty(team.eve, as_typed(game, plain))
      if plain.count is some(crowd) { team.eve.send(Server.duty.count_crowd(id, crowd)) }
      if drawn[place].is_finished {
        team.eve.send(Server.duty.call_full_time(id))
        model.apply(:eve, :at(game, :whistle))
      }

      ids.push(id)
    }

    for game, plain in model.games {
      tab = team.pat.open_tab("/matches/{ids[Int(game)]}")
      has_figure = plain.kept is none and plain.count is not none
      load = 20 * model.counted() / 1_000
      expect tab.is_visible("An estimate of {load.with_commas()} req/s") == has_figure

      names = if has_figure { model.uncounted(game).join(", ") } else { "" }
      expect tab.texts(css(".desk .warning")).join("")
        == if names == "" { "" } else { "Not counted yet, so left out: {names}." }
    }
  })
}
