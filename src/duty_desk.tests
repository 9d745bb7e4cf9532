// The duty desk: who has the controls, the count, and the figures that follow from it.
import test_tabs { BrowserTab, css }
import server/scenarios
import ./duty
import ./main { play }
import ./helpers/accounts { invited }
import ./helpers/model { Game, Model, PlainMatch, Slot, as_typed }
import ./helpers/saturday { Saturday }
import ./helpers/screens { call_full_time, catch_up, count_crowd, readings, reopen, tick_off }
import ./helpers/team { Team, add_and_go_on_duty, at }

with scenarios, test_tabs

test "when another engineer takes over, the controls go with the duty" {
  play(() => {
    team = Team()
    address = "/matches/{team.start_match(60_000)}"
    (eve, ed) = (team.eve.open_tab(address), invited("ed", :engineer).0.open_tab(address))
    expect team.pat.open_tab(address).count(css("main button")) == 0
    expect not ed.is_visible("Update")
    ed.click("Take over")
    catch_up()
    expect ed.is_visible("Update") and not eve.is_visible("Update")
    expect eve.is_visible("ed took over duty from eve")
    ed.click("Go off duty")
    expect ed.is_visible("Nobody yet") and not ed.is_visible("Update")
  })
}

test "a count gives the load, and one that's larger than expected extends the plan" {
  play(() => {
    team = Team()
    tab = team.eve.open_tab("/matches/{team.add_match("Derby", 60_000)}")
    expect tab.texts(css(".reading")) == ["Nobody yet", "Not counted", "Unknown", "50,000 fans"]
    tab.click("Go on duty")
    count_crowd(tab, 40_000)
    expect tab.texts(css(".reading")) == ["eve", "40,000 fans", "80% of capacity", "50,000 fans"]
    expect tab.is_visible("An estimate of 800 req/s")
    expect tab.texts(css(".planned strong")) == ["Polls"]

    count_crowd(tab, 70_000)
    expect tab.is_visible("The crowd is larger than expected, so this plan is for 70,000 fans.")
    expect tab.texts(css(".planned strong")) == ["Polls", "Reactions", "Chat"]
    expect tab.texts(css(".reading.danger")) == ["140% of capacity"]
    tab.click("Matches")
    expect tab.texts(css(".verdict")) == ["Switch off 3 features"]
  })
}

test "every screen goes by a count that's larger than expected, and nothing is due at full time" {
  play(() => {
    team = Team()
    address = "/matches/{team.start_match(60_000)}"
    tab = team.eve.open_tab(address)
    count_crowd(tab, 70_000)
    expect tab.texts(css(".saving")) == ["Saves 280 req/s", "Saves 770 req/s"]
    expect tab.texts(css(".chart [role=status] > *")) == ["70,000 fans", "Switch off 3 features"]
    expect team.eve.open_tab("/ranking").texts(css(".preview p > *"))
      == ["70,000 fans", "Switch off 3 features"]
    expect tab.count(css(".due")) == 2

    call_full_time(tab)
    expect tab.count(css(".step")) == 2 and tab.count(css(".due")) == 0
    tab.click("Matches")
    expect tab.texts(css("td")).last() == "70,000"
  })
}

test "a cut falls due at its crowd, and everyone sees it ticked off" {
  play(() => {
    team = Team()
    address = "/matches/{team.start_match(70_000)}"
    (eve, pat) = (team.eve.open_tab(address), team.pat.open_tab(address))
    count_crowd(eve, 50_000)
    expect not eve.is_visible("Due now") and eve.count(css(".reading.danger")) == 0
    count_crowd(eve, 50_001)
    expect eve.texts(css(".due strong")) == ["Polls"] and eve.is_visible("101% of capacity")

    tick_off(eve, ["Polls"])
    expect pat.is_checked("Polls is off") and pat.is_disabled("Chat is off")
    expect pat.texts(css(".done .ticked")) == ["eve, 9:00 AM"] and not pat.is_visible("Due now")
    expect pat.texts(css(".reading")) == ["eve", "50,001 fans", "81% of capacity", "62,500 fans"]
  })
}

test "a desk goes by the counted total, once its own match is counted" {
  play(() => {
    Saturday { eve, sam, .. } = Saturday()
    count_crowd(eve, 30_000)
    expect readings(eve)[0] == "60% of capacity" and readings(sam)[0] == "Unknown"
    expect sam.count(css(".in-all")) == 0
    count_crowd(sam, 25_000)
    for tab in [copy eve, copy sam] {
      expect tab.is_visible("55,000 fans in all") and readings(tab)[0] == "110% of capacity"
      expect tab.texts(css(".due strong")) == ["Polls"]
    }
  })
}

// ## Partners that aren't counted
// "Load now" goes by counts alone, so it has to name each of them.

// The figure, and then any warning.
fn load_now(tab: BrowserTab) -> List<Text> { readings(tab)[..1] + tab.texts(css(".desk .warning")) }

test "the desk names the partners that aren't counted, until each is, even at nobody" {
  play(() => {
    Saturday { team, eve, sam, derby, .. } = Saturday()
    shield = team.start_match(20_000, name: "Shield", kickoff: at("16:00"))
    _ = team.add_match("Late", 20_000, at("19:00"))
    tab = if each(true, false) { copy eve } else { team.pat.open_tab("/matches/{derby}") }
    catch_up()
    expect load_now(tab) == ["Unknown"]

    count_crowd(eve, 40_000)
    expect load_now(tab) == ["80% of capacity", "Not counted yet, so left out: Cup, Shield."]
    expect tab.count(css(".due")) == 0

    count_crowd(sam, 40_000)
    expect load_now(tab) == ["160% of capacity", "Not counted yet, so left out: Shield."]
    expect tab.count(css(".due")) == 2

    team.eve.send(Server.duty.count_crowd(shield, 0))
    catch_up()
    expect load_now(tab) == ["160% of capacity"]
  })
}

test "a partner that isn't counted is named only while it's open" {
  play(() => {
    Saturday { eve, sam, .. } = Saturday()
    warned: List<Text> = ["80% of capacity", "Not counted yet, so left out: Cup."]
    count_crowd(eve, 40_000)
    expect load_now(eve) == warned and load_now(sam) == ["Unknown"]

    call_full_time(sam)
    expect load_now(eve) == ["80% of capacity"]

    reopen(sam)
    expect load_now(eve) == warned
  })
}

data DrawnMatch { slot: Slot, count: DrawnCount?, is_finished: Bool }
type DrawnCount = Int where 0 <= it <= 2  // in tens of thousands

test "every partner is either in the figure or named beside it" (drawn: [DrawnMatch; 3]) {
  set_time_limit(5m)
  play(() => {
    team = Team()
    var model = Model {}, ids = List<Text>()
    for place, game in Game.all {
      plain = PlainMatch {
        slot: drawn[place].slot,
        count: drawn[place].count.map(it => it * 10_000),
      }

      model.games[game] = plain
      id = add_and_go_on_duty(team.eve, as_typed(game, plain))
      if plain.count is some(crowd) { team.eve.send(Server.duty.count_crowd(id, crowd)) }
      if drawn[place].is_finished {
        team.eve.send(Server.duty.call_full_time(id))
        model.apply(:eve, :at(game, :whistle))
      }

      ids.push(id)
    }

    for game, plain in model.games {
      tab = team.pat.open_tab("/matches/{ids[Int(game)]}")
      has_figure = plain.kept is none and plain.count is not none
      load = 20 * model.counted() / 1_000
      expect tab.is_visible("An estimate of {load.with_commas()} req/s") == has_figure

      names = if has_figure { model.uncounted(game).join(", ") } else { "" }
      expect tab.texts(css(".desk .warning")).join("")
        == if names == "" { "" } else { "Not counted yet, so left out: {names}." }
    }
  })
}
