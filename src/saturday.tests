// Matches that overlap, as their engineers see them. team.tests has the features' figures.
import calls { Seen }
import test_tabs { css }
import server/scenarios
import ./duty
import ./main { play, restart }
import ./matches
import ./helpers/accounts { invited }
import ./helpers/deeds { deeds }
import ./helpers/saturday { Saturday }
import ./helpers/screens {
  call_full_time, catch_up, change, count_crowd, delete_match, held, loads, planned_with, readings,
  reopen, tick_off,
}
import ./helpers/team { at, fixture }

with scenarios, test_tabs

test "two matches at once are each planned for both crowds, until their spells part" {
  play(() => {
    Saturday { team, eve, sam, .. } = Saturday()
    both = "80,000 fans in all, with a capacity of 1,000."
    lines: List<Text> = ["Planned with Cup: {both}", "Planned with Derby: {both}"]
    expect [planned_with(eve), planned_with(sam)] == lines
    for tab in [copy eve, copy sam] {
      expect loads(tab) == ["1,600 req/s", "400 req/s"]
      expect tab.texts(css(".planned h3")) == ["From 50,001 fans", "From 62,501 fans"]
      expect tab.texts(css(".saving")) == ["Saves 320 req/s", "Saves 880 req/s"]
      expect tab.texts(css(".chart [role=status] > *")) == ["80,000 fans", "Switch off 3 features"]
      expect tab.count(css(".scoreboard .warning")) == 0
    }

    (cards, ranking) = (team.pat.open_tab("/"), team.pat.open_tab("/ranking"))
    expect cards.texts(css(".partners")) == lines
    expect cards.texts(css(".verdict")) == ["Switch off 3 features", "Switch off 3 features"]
    expect cards.texts(css(".fixture .titled small"))[0] == "Mar 6, 2027, 3:00 PM · 40,000 fans"
    expect ranking.texts(css(".preview p > *")) == ["80,000 fans", "Switch off 3 features"]

    change(sam, "Kick-off", "2027-03-06T17:00")
    expect cards.texts(css(".verdict")) == ["Everything stays on", "Everything stays on"]
    for tab in [copy eve, copy sam, copy cards] { expect planned_with(tab) == "" }
    for tab in [copy eve, copy sam] { expect tab.is_visible("Everything stays on") }

    change(eve, "Busy for", "121")
    expect [planned_with(eve), planned_with(sam)] == lines
    expect eve.texts(css(".entries p"))[0] == `eve changed the match: "Busy for" from 120 to 121`
  })
}

test "a plan is for the busiest moment, and the lowest capacity among its own partners" {
  play(() => {
    Saturday { team, eve, sam, derby, .. } =
      Saturday(derby_fans: 30_000, cup_fans: 32_500, cup_at: "16:30")
    early_id = team.add_match("Early", 25_000, at("13:30"))
    early = team.pat.open_tab("/matches/{early_id}")
    catch_up()
    expect planned_with(eve)
      == "Planned with Early, Cup: 62,500 fans in all, with a capacity of 1,000."
    expect eve.texts(css(".planned strong")) == ["Polls"]
    expect eve.is_visible("Switch off 1 feature and the load fits, with 0 req/s to spare.")
    expect planned_with(sam) == "Planned with Derby: 62,500 fans in all, with a capacity of 1,000."
    for_early = "Planned with Derby: 55,000 fans in all, with a capacity of 1,000."
    expect planned_with(early) == for_early

    change(sam, "Server capacity", "800")
    for tab in [copy eve, copy sam] {
      expect planned_with(tab).ends_with("62,500 fans in all, with a capacity of 800.")
      expect tab.texts(css(".planned h3")) == ["From 40,001 fans", "From 50,001 fans"]
      expect loads(tab)[1] == "313 req/s" and readings(tab)[1] == "40,000 fans"
      expect tab.is_visible("Switch off 3 features and the load fits, with 487 req/s to spare.")
      expect tab.has_text(css(".ceiling"), "From 160,001 fans")
      expect tab.texts(css("text.load")).last() == "1.2K"
    }

    expect planned_with(early) == for_early and early.texts(css(".planned strong")) == ["Polls"]
    expect early.texts(css(".planned h3")) == ["From 50,001 fans"]
    expect team.pat.open_tab("/").texts(css(".usage"))[1] == "157% of capacity, or 40% after cuts"
    expect team.pat.open_tab("/ranking?preview={derby}").texts(css(".preview p > *"))
      == ["62,500 fans", "Switch off 3 features"]
    count_crowd(eve, 20_000)
    expect readings(eve)[0] == "50% of capacity"
  })
}

test "a desk goes by the counted total, once its own match is counted" {
  play(() => {
    Saturday { eve, sam, .. } = Saturday()
    count_crowd(eve, 30_000)
    expect readings(eve)[0] == "60% of capacity" and readings(sam)[0] == "Unknown"
    expect sam.count(css(".in-all")) == 0
    count_crowd(sam, 25_000)
    for tab in [copy eve, copy sam] {
      expect tab.is_visible("55,000 fans in all") and readings(tab)[0] == "110% of capacity"
      expect tab.texts(css(".due strong")) == ["Polls"]
    }
  })
}

test "matches that have both been counted are partners, until one finishes" {
  play(() => {
    Saturday { eve, sam, .. } = Saturday(cup_at: "17:00")
    count_crowd(eve, 35_000)
    expect planned_with(eve) == "" and planned_with(sam) == "" and eve.count(css(".in-all")) == 0
    count_crowd(sam, 30_000)
    for (tab, other) in [(copy eve, "Cup"), (copy sam, "Derby")] {
      expect planned_with(tab)
        == "Planned with {other}: 65,000 fans in all, with a capacity of 1,000."
      expect loads(tab)[1] == "325 req/s" and readings(tab)[0] == "130% of capacity"
    }

    call_full_time(eve)
    expect planned_with(sam) == "" and readings(sam)[0] == "60% of capacity"
    expect sam.is_visible("Everything can stay on, with 200 req/s to spare.")
  })
}

test "a shortfall is both matches', and goes when one is deleted" {
  play(() => {
    Saturday { eve, sam, .. } = Saturday(derby_fans: 120_000, cup_fans: 90_000)
    for tab in [copy eve, copy sam] {
      expect tab.has_text(css(".scoreboard .danger"), "Short by 50 req/s")
    }

    delete_match(sam)
    expect eve.is_visible("Switch off 3 features and the load fits, with 400 req/s to spare.")
  })
}

test "a total over a billion counts as a billion, with a warning" {
  play(() => {
    Saturday { team, eve, sam, .. } = Saturday(derby_fans: 600_000_000, cup_fans: 600_000_000)
    for tab in [copy eve, copy sam] { count_crowd(tab, 600_000_000) }
    for tab in [copy eve, copy sam] {
      expect planned_with(tab).contains(": 1,000,000,000 fans in all")
      expect tab.has_text(css(".scoreboard"), "Short by 4,999,000 req/s")
      expect tab.has_text(css(".too-large"), "The total is over a billion fans")
      expect tab.is_visible("1,000,000,000 fans in all")
        and tab.is_visible("An estimate of 20,000,000 req/s")
    }

    expect team.pat.open_tab("/").count(css(".too-large")) == 2
    call_full_time(eve)
    expect eve.count(css(".too-large")) == 1 and sam.count(css(".too-large")) == 0
  })
}

test "full time keeps a plan's crowd, capacity and partners, and reopening plans afresh" {
  play(() => {
    Saturday { team, eve, sam, derby, .. } = Saturday(cup_fans: 55_000)
    change(sam, "Server capacity", "800")
    call_full_time(eve)
    change(sam, "Match", "Final")
    change(sam, "Server capacity", "900")
    count_crowd(sam, 70_000)
    restart()
    tab = team.eve.open_tab("/matches/{derby}")
    expect planned_with(tab) == "Planned with Cup: 95,000 fans in all, with a capacity of 800."
    expect tab.is_visible("The plan had 3 features off, and 325 req/s to spare.")
    expect team.pat.open_tab("/").texts(css("td")).last() == "95,000"

    reopen(tab)
    expect planned_with(tab) == "Planned with Final: 110,000 fans in all, with a capacity of 900."
  })
}

// ## One tick for each real switch

test "both desks go by all the ticks, and either engineer clears one in its own match's log" {
  play(() => {
    Saturday { team, sam_client, derby, cup, eve, sam } = Saturday()
    count_crowd(eve, 30_000)
    count_crowd(sam, 25_000)
    tick_off(eve, ["Polls"])
    for tab in [copy eve, copy sam] {
      expect readings(tab) == ["88% of capacity", "62,500 fans"] and tab.is_checked("Polls is off")
      expect tab.is_visible("With 1 feature ticked off") and tab.count(css(".due")) == 0
    }

    expect eve.texts(css(".ticked")) == ["eve, 9:00 AM"]
    expect sam.texts(css(".ticked")) == ["eve, 9:00 AM, for Derby"]
    lines = deeds(team.pat)
    sam_client.send(Server.duty.tick(cup, team.id("Polls"), true))
    expect deeds(team.pat) == lines
      and team.pat.send(Server.matches.one(cup)).game.ticked_ids.is_empty()

    tick_off(sam, ["Chat"])
    for tab in [copy eve, copy sam] {
      expect tab.texts(css(".stranded")) == ["Reactions is still on, but can't work without Chat."]
    }

    sam.click("Polls is off")
    catch_up()
    for tab in [copy eve, copy sam] {
      expect not tab.is_checked("Polls is off") and readings(tab)[0] == "64% of capacity"
    }

    expect eve.texts(css(".entries p"))[0] == "sam switched Polls back on"
    expect sam.texts(css(".entries p"))[0] == "sam switched off Chat"

    (ed, _) = invited("ed", :engineer)
    for id in [copy derby, copy cup] {
      expect ed.send(Server.duty.tick(id, team.id("Chat"), false)) fails e and e.kind is :forbidden
      expect ed.open_tab("/matches/{id}").is_disabled("Chat is off")
    }

    expect sam_client.send(Server.matches.delete(cup, Seen.of(fixture("Cup", 40_000)))) fails e
      and e.message.starts_with("Switch everything back on")
    team.eve.send(Server.matches.delete(derby, Seen.of(fixture("Derby", 40_000))))
  })
}

test "on another match's screen, an engineer on duty can clear a tick but not make one" {
  play(() => {
    Saturday { sam_client, derby, eve, .. } = Saturday()
    tick_off(eve, ["Polls", "Reactions"])
    tab = sam_client.open_tab("/matches/{derby}")
    tab.click("Polls is off")
    expect not tab.is_checked("Polls is off") and tab.is_disabled("Polls is off")
    call_full_time(eve)
    tab.click("Reactions is back on")
    expect tab.is_visible("This match has left nothing switched off.")
  })
}

test "duty for a finished match doesn't cover another's tick, though it's warned of" {
  play(() => {
    Saturday { team, derby, eve, sam, .. } = Saturday()
    tick_off(sam, ["Chat"])
    call_full_time(eve)
    expect eve.texts(css(".stranded")) == ["Reactions is still on, but can't work without Chat."]
    expect eve.is_visible("This match has left nothing switched off.")
    expect team.tick(derby, "Chat", is_off: false) fails e and e.kind is :forbidden
  })
}

test "every open match asks for a feature that has become essential, even one that a finished match left off" {
  play(() => {
    Saturday { team, eve, sam, .. } = Saturday()
    tick_off(eve, ["Polls"])
    call_full_time(eve)
    expect sam.is_checked("Polls is off") and sam.count(css(".restore")) == 0
    team.set_essential("Polls", true)
    catch_up()
    expect sam.texts(css(".restore strong, .restore .ticked"))
      == ["Polls", "eve, 9:00 AM, for Derby"]
    sam.click("Polls is back on")
    expect sam.count(css(".restore")) == 0
  })
}

// ## Switching back on

test "a feature waits while it's in the plan of an open match that overlaps" {
  play(() => {
    Saturday { team, eve, sam, derby, .. } = Saturday(cup_fans: 55_000)
    tick_off(eve, ["Polls", "Reactions", "Chat"])
    call_full_time(eve)
    kept = "Planned with Cup: 95,000 fans in all, with a capacity of 1,000."
    expect planned_with(eve) == kept
    expect eve.is_visible("The plan had 3 features off, and 525 req/s to spare.")
    expect planned_with(sam) == "" and sam.texts(css(".planned strong")) == ["Polls"]
    expect sam.texts(css(".chart [role=status] strong")) == ["55,000 fans"]
    expect eve.texts(css(".restore strong")) == ["Chat", "Reactions"]
    expect held(eve) == "Polls: Cup still needs it off"

    change(sam, "Expected crowd", "70,000")
    expect eve.texts(css(".held strong")) == ["Chat", "Reactions", "Polls"]
    change(sam, "Match", "Final")
    restart()
    tab = team.eve.open_tab("/matches/{derby}")
    expect planned_with(tab) == kept
    expect tab.texts(css(".held .warning")) == List.filled(3, Text("Final still needs it off"))
    tab.click("Polls is back on anyway")
    expect tab.texts(css(".held strong")) == ["Chat", "Reactions"]
  })
}

test "a later match only holds a feature once it's counted, and the first such match is named" {
  play(() => {
    Saturday { team, eve, sam, .. } = Saturday(cup_fans: 55_000, cup_at: "17:00")
    tick_off(eve, ["Polls"])
    call_full_time(eve)
    expect eve.texts(css(".restore strong")) == ["Polls"]
    count_crowd(sam, 0)
    expect held(eve) == "Polls: Cup still needs it off"

    // Neither of these would need a cut if it were planned alone.
    for name in ["Older", "Newer"] { _ = team.add_match(name, 30_000, at("14:00")) }

    catch_up()
    expect held(eve) == "Polls: Older still needs it off"
  })
}

test "the last match to finish is reminded of what an earlier one has left off" {
  play(() => {
    Saturday { derby, eve, sam, .. } = Saturday(cup_fans: 55_000)
    tick_off(eve, ["Polls"])
    call_full_time(eve)
    expect sam.count(css(".left-off")) == 0
    call_full_time(sam)
    expect sam.texts(css(".left-off")) == ["Derby has finished, with 1 feature still off."]
    expect sam.attribute(css(".left-off a"), "href") == "/matches/{derby}"
    expect eve.texts(css(".restore strong")) == ["Polls"] and eve.count(css(".left-off")) == 0

    reopen(eve)
    expect planned_with(eve) == ""
      and eve.texts(css(".chart [role=status] strong")) == ["40,000 fans"]
    expect planned_with(sam) == ""
      and sam.texts(css(".chart [role=status] strong")) == ["55,000 fans"]
    expect sam.is_visible("The plan had 1 feature off, and 120 req/s to spare.")
    expect sam.count(css(".left-off")) == 0
  })
}
