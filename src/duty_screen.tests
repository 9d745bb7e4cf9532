// Match day, as the people who are watching one match's screen see it.
import test_tabs { BrowserTab, css, wait }
import server/scenarios
import ./duty
import ./main { play }
import ./matches
import ./helpers/accounts { invited }
import ./helpers/deeds { deeds }
import ./helpers/screens { call_full_time, catch_up, count_crowd, reopen, tick_off }
import ./helpers/team { Team }

with scenarios, test_tabs

test "a count gives the load, and one that's larger than expected extends the plan" {
  play(() => {
    team = Team()
    tab = team.eve.open_tab("/matches/{team.add_match("Derby", 60_000)}")
    expect tab.texts(css(".reading")) == ["Nobody yet", "Not counted", "Unknown", "50,000 fans"]
    tab.click("Go on duty")
    count_crowd(tab, 40_000)
    expect tab.texts(css(".reading")) == ["eve", "40,000 fans", "80% of capacity", "50,000 fans"]
    expect tab.is_visible("An estimate of 800 req/s")
    expect tab.texts(css(".planned strong")) == ["Polls"]

    count_crowd(tab, 70_000)
    expect tab.is_visible("The crowd is larger than expected, so this plan is for 70,000 fans.")
    expect tab.texts(css(".planned strong")) == ["Polls", "Reactions", "Chat"]
    expect tab.texts(css(".reading.danger")) == ["140% of capacity"]
    tab.click("Matches")
    expect tab.texts(css(".verdict")) == ["Switch off 3 features"]
  })
}

test "every screen goes by a count that's larger than expected, and nothing is due at full time" {
  play(() => {
    team = Team()
    address = "/matches/{team.start_match(60_000)}"
    tab = team.eve.open_tab(address)
    count_crowd(tab, 70_000)
    expect tab.texts(css(".saving")) == ["Saves 280 req/s", "Saves 770 req/s"]
    expect tab.texts(css(".chart [role=status] > *")) == ["70,000 fans", "Switch off 3 features"]
    expect team.eve.open_tab("/ranking").texts(css(".preview p > *"))
      == ["70,000 fans", "Switch off 3 features"]
    expect tab.count(css(".due")) == 2

    call_full_time(tab)
    expect tab.count(css(".step")) == 2 and tab.count(css(".due")) == 0
    tab.click("Matches")
    expect tab.texts(css("td")).last() == "70,000"
  })
}

test "when another engineer takes over, the controls go with the duty" {
  play(() => {
    team = Team()
    address = "/matches/{team.start_match(60_000)}"
    (eve, ed) = (team.eve.open_tab(address), invited("ed", :engineer).0.open_tab(address))
    expect team.pat.open_tab(address).count(css("main button")) == 0
    expect not ed.is_visible("Update")
    ed.click("Take over")
    catch_up()
    expect ed.is_visible("Update") and not eve.is_visible("Update")
    expect eve.is_visible("ed took over duty from eve")
    ed.click("Go off duty")
    expect ed.is_visible("Nobody yet") and not ed.is_visible("Update")
  })
}

test "a cut falls due at its crowd, and everyone sees it ticked off" {
  play(() => {
    team = Team()
    address = "/matches/{team.start_match(70_000)}"
    (eve, pat) = (team.eve.open_tab(address), team.pat.open_tab(address))
    count_crowd(eve, 50_000)
    expect not eve.is_visible("Due now") and eve.count(css(".reading.danger")) == 0
    count_crowd(eve, 50_001)
    expect eve.texts(css(".due strong")) == ["Polls"] and eve.is_visible("101% of capacity")

    tick_off(eve, ["Polls"])
    expect pat.is_checked("Polls is off") and pat.is_disabled("Chat is off")
    expect pat.texts(css(".done .ticked")) == ["eve, 9:00 AM"] and not pat.is_visible("Due now")
    expect pat.texts(css(".reading")) == ["eve", "50,001 fans", "81% of capacity", "62,500 fans"]
  })
}

test "a cut that's half made isn't done, and the feature that it strands is named" {
  play(() => {
    team = Team()
    tab = team.eve.open_tab("/matches/{team.start_match(70_000)}")
    tab.click("Chat is off")
    expect tab.texts(css(".stranded")) == ["Reactions is still on, but can't work without Chat."]
    expect tab.count(css(".done")) == 0
    tab.click("Reactions is off")
    expect tab.count(css(".stranded")) == 0 and tab.count(css(".done")) == 1
  })
}

test "a feature is warned of when what it needs is on, but broken" {
  play(() => {
    team = Team()
    team.add("Stickers", 1, needs: ["Reactions"])
    tab = team.eve.open_tab("/matches/{team.start_match(70_000)}")
    count_crowd(tab, 60_000)
    tab.click("Chat is off")
    expect tab.texts(css(".stranded")) == [
      "Reactions is still on, but can't work without Chat.",
      "Stickers is still on, but can't work without Chat.",
    ]
    expect tab.is_visible("75% of capacity")
    tab.click("Reactions is off")
    expect tab.texts(css(".stranded"))
      == ["Stickers is still on, but can't work without Reactions."]
    tab.click("Stickers is off")
    expect tab.count(css(".stranded")) == 0
  })
}

test "a warning names each ticked-off feature that's in the way, and stays after full time" {
  play(() => {
    team = Team()
    team.add("Stickers", 1, needs: ["Reactions"])
    team.add("Quiz", 1, needs: ["Stickers", "Polls"])
    tab = team.eve.open_tab("/matches/{team.start_match(70_000)}")
    for name in each(["Polls", "Chat"], ["Chat", "Polls"]) { tab.click("{name} is off") }
    warnings: List<Text> = [
      "Reactions is still on, but can't work without Chat.",
      "Stickers is still on, but can't work without Chat.",
      "Quiz is still on, but can't work without Polls, Chat.",
    ]
    expect tab.texts(css(".stranded")) == warnings
    call_full_time(tab)
    expect tab.texts(css(".stranded")) == warnings
  })
}

test "a feature that becomes needed while it's off has to go back on" {
  play(() => {
    team = Team()
    id = team.start_match(70_000)
    for name in ["Polls", "Reactions", "Chat"] { team.tick(id, name) }
    team.set_essential("Reactions", true)
    tab = team.eve.open_tab("/matches/{id}")
    expect tab.texts(css(".restore strong")) == ["Chat", "Reactions"]
    tab.click("Chat is back on")
    expect tab.texts(css(".restore strong")) == ["Reactions"]
  })
}

test "full time lists what to switch back on, and names another match that needs it off" {
  play(() => {
    team = Team()
    (id, other) = (team.start_match(60_000), team.start_match(60_000, name: "Cup tie"))
    for match_id in [copy id, other] { team.tick(match_id, "Polls") }
    tab = team.eve.open_tab("/matches/{id}")
    call_full_time(tab)
    expect tab.is_visible("The plan had 3 features off, and 400 req/s to spare.")
    expect tab.texts(css(".held .warning")) == ["Cup tie still needs it off"]
    pat = team.pat.open_tab("/matches/{id}")
    expect pat.texts(css(".held strong")) == ["Polls"] and pat.count(css("main button")) == 0
    tab.click("Polls is back on anyway")
    expect tab.is_visible("This match has left nothing switched off.")
    reopen(tab)
    expect not tab.is_checked("Polls is off")
  })
}

test "Reopen asks first, and cancelling keeps the plan from full time" {
  play(() => {
    team = Team()
    id = team.start_match(70_000)
    team.eve.send(Server.duty.call_full_time(id))
    team.change("Polls", it => { it.rate = 1 })
    (tab, lines) = (team.eve.open_tab("/matches/{id}"), deeds(team.pat))
    tab.click("Reopen")
    expect tab.is_visible("Reopen this match?")
    expect tab.is_visible(
      "The plan kept at full time will be lost, and worked out again from today's features and ranking."
    )

    if each(true, false) { tab.click("Cancel") } else { tab.press("escape") }
    catch_up()
    expect team.pat.send(Server.matches.one(id)).game.is_finished and deeds(team.pat) == lines
    expect tab.texts(css(".step"))[0].contains("50,001")

    reopen(tab)
    expect tab.texts(css(".step"))[0].contains("58,824")
    expect tab.texts(css(".entries p"))[0] == "eve reopened the match"
  })
}

// Returns a new finished match, with a feature still off, and its engineer's tab.
fn at_full_time(team: Team) -> (Text, BrowserTab) {
  id = team.start_match(70_000)
  team.tick(id, "Polls", is_off: false)  // An earlier match may have left it off.
  team.tick(id, "Polls")
  team.eve.send(Server.duty.call_full_time(id))
  (copy id, team.eve.open_tab("/matches/{id}"))
}

// This finds the buttons by itself, so it covers any that are added.
test "no single click on a finished match's screen loses its plan" {
  play(() => {
    team = Team()
    labels = at_full_time(team).1.texts(css("main button"))
    expect labels.has("Reopen")
    for label in labels {
      (id, tab) = at_full_time(team)
      kept = team.pat.send(Server.matches.one(id)).features
      team.change("Polls", it => { it.instructions = "Before {label}" })
      tab.click(css("main button", text: label))
      catch_up()
      day = team.pat.send(Server.matches.one(id))
      expect day.game.is_finished and day.features == kept
      tab.close()
    }
  })
}

test "a tick is recorded once, whatever the network does" {
  play(() => {
    team = Team()
    tab = team.eve.open_tab("/matches/{team.start_match(60_000)}")
    tab.set_network(each(:lost_request(1), :lost_reply(1), :repeat(5s)))
    tab.click("Polls is off")
    wait(45s)
    expect tab.is_checked("Polls is off")
    expect deeds(team.pat)[..2] == ["eve switched off Polls", "eve went on duty"]
  })
}

test "a slow tick doesn't overtake its own undoing" {
  play(() => {
    team = Team()
    tab = team.eve.open_tab("/matches/{team.start_match(60_000)}")
    tab.set_network(:late_request(5s))
    tab.click("Polls is off")
    tab.set_network(:ok)
    tab.click("Polls is off")
    wait(45s)
    expect not tab.is_checked("Polls is off") and tab.is_visible("With 0 features ticked off")
  })
}

test "a tick that can't be saved goes back, and says why" {
  play(() => {
    team = Team()
    tab = team.eve.open_tab("/matches/{team.start_match(60_000)}")
    tab.set_network(:late_request(5s))
    tab.click("Chat is off")
    team.set_essential("Chat", true)
    wait(10s)
    expect tab.has_text(css("body"), "Chat has to stay on")

    tab.set_network(:offline)
    tab.click("Polls is off")
    expect tab.is_checked("Polls is off") and tab.is_visible("Saving…")
    wait(1m)
    expect not tab.is_checked("Polls is off")
    expect tab.has_text(css("body"), "The server can't be reached")
  })
}

test "a long log shows its latest entries, and links to the rest" {
  play(() => {
    team = Team()
    tab = team.eve.open_tab("/matches/{team.start_match(60_000)}")
    for crowd in 2..=6 { count_crowd(tab, crowd) }
    latest = tab.texts(css(".entries p"))
    expect latest.size == 6 and latest[0] == "eve counted 6 fans"
    tab.click("The whole log")
    expect tab.texts(css(".entries p"))
      == latest + ["eve added the match, expecting 60,000 fans with a capacity of 1,000"]
  })
}
