// What full time keeps and forbids, and reopening. restore.tests has switching back on.
import calls { Edit, Seen }
import test_tabs { BrowserTab, css }
import server/scenarios
import ./duty
import ./features
import ./main { play, restart }
import ./match_day
import ./matches
import ./helpers/deeds { deeds }
import ./helpers/saturday { Saturday }
import ./helpers/screens { call_full_time, catch_up, change, count_crowd, planned_with, reopen }
import ./helpers/team { Team, fixture }

with scenarios, test_tabs

test "after full time, switches only go back on, until the match is reopened" {
  play(() => {
    team = Team()
    (id, derby) = (team.start_match(60_000), fixture("Derby", 60_000))
    team.tick(id, "Polls")
    team.eve.send(Server.duty.call_full_time(id))
    team.tick(id, "Polls", is_off: false)
    for call in [
      Server.duty.tick(id, team.id("Polls"), true),
      Server.duty.count_crowd(id, 5),
      Server.matches.delete(id, Seen.of(derby)),
    ] {
      expect team.eve.send(call) fails e and e.message.starts_with("This match has finished.")
    }

    changing = Server.matches.update(id, Edit.of(derby, fixture("Derby", 1)))
    expect team.eve.send(changing) fails e and e.message.starts_with("This match has finished.")
    team.eve.send(Server.duty.reopen(id))
    team.tick(id, "Polls")
  })
}

test "a finished match keeps its plan through later changes and a restart" {
  play(() => {
    team = Team()
    for name in ["Video", "Quiz"] { team.add(name, 1) }  // Only their age puts these in order.
    (id, as_it_was) = (team.start_match(60_000), team.features())
    team.eve.send(Server.duty.call_full_time(id))
    team.set_essential("Chat", true)
    team.pat.send(Server.features.remove(Seen.of(team.feature("Polls"))))
    restart()
    expect team.pat.send(Server.match_day.one(id)).features == as_it_was
    team.eve.send(Server.duty.reopen(id))
    expect team.pat.send(Server.match_day.one(id)).features == team.features()
  })
}

test "full time keeps a plan's crowd, capacity and partners, and reopening plans afresh" {
  play(() => {
    Saturday { team, eve, sam, derby, .. } = Saturday(cup_fans: 55_000)
    change(sam, "Server capacity", "800")
    call_full_time(eve)
    change(sam, "Match", "Final")
    change(sam, "Server capacity", "900")
    count_crowd(sam, 70_000)
    restart()
    tab = team.eve.open_tab("/matches/{derby}")
    expect planned_with(tab) == "Planned with Cup: 95,000 fans in all, with a capacity of 800."
    expect tab.is_visible("The plan had 3 features off, and 325 req/s to spare.")
    expect team.pat.open_tab("/").texts(css("td")).last() == "95,000"

    reopen(tab)
    expect planned_with(tab) == "Planned with Final: 110,000 fans in all, with a capacity of 900."
  })
}

test "Reopen asks first, and cancelling keeps the plan from full time" {
  play(() => {
    team = Team()
    id = team.start_match(70_000)
    team.eve.send(Server.duty.call_full_time(id))
    team.change("Polls", it => { it.rate = 1 })
    (tab, lines) = (team.eve.open_tab("/matches/{id}"), deeds(team.pat))
    tab.click("Reopen")
    expect tab.is_visible("Reopen this match?")
    expect tab.is_visible(
      "The plan kept at full time will be lost, and worked out again from today's features and ranking."
    )

    if each(true, false) { tab.click("Cancel") } else { tab.press("escape") }
    catch_up()
    expect team.pat.send(Server.match_day.one(id)).game.is_finished and deeds(team.pat) == lines
    expect tab.texts(css(".step"))[0].contains("50,001")

    reopen(tab)
    expect tab.texts(css(".step"))[0].contains("58,824")
    expect tab.texts(css(".entries p"))[0] == "eve reopened the match"
  })
}

// Returns a new finished match, with a feature still off, and its engineer's tab.
fn at_full_time(team: Team) -> (Text, BrowserTab) {
  id = team.start_match(70_000)
  team.tick(id, "Polls", is_off: false)  // An earlier match may have left it off.
  team.tick(id, "Polls")
  team.eve.send(Server.duty.call_full_time(id))
  (copy id, team.eve.open_tab("/matches/{id}"))
}

// This finds the buttons by itself, so it covers any that are added.
test "no single click on a finished match's screen loses its plan" {
  play(() => {
    team = Team()
    labels = at_full_time(team).1.texts(css("main button"))
    expect labels.has("Reopen")
    for label in labels {
      (id, tab) = at_full_time(team)
      kept = team.pat.send(Server.match_day.one(id)).features
      team.change("Polls", it => { it.instructions = "Before {label}" })
      tab.click(css("main button", text: label))
      catch_up()
      day = team.pat.send(Server.match_day.one(id))
      expect day.game.is_finished and day.features == kept
      tab.close()
    }
  })
}
