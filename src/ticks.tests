// Ticking off a switch, and clearing the tick. checklist.tests has where a click does that.
import calls { Seen }
import tasks
import test_tabs { css, wait }
import server/scenarios
import ./duty
import ./features
import ./main { play }
import ./match_day
import ./matches
import ./ranking
import ./helpers/accounts { invited }
import ./helpers/deeds { deeds }
import ./helpers/saturday { Saturday }
import ./helpers/screens { call_full_time, catch_up, count_crowd, readings, tick_off }
import ./helpers/team { Team, add_and_go_on_duty, fixture }

with scenarios, test_tabs

test "nobody can tick off an essential feature, or one that it needs, however indirectly" {
  play(() => {
    team = Team()
    team.add("Clock", 1)
    team.change("Feed", it => { it.needs = [team.id("Clock")] })
    id = team.start_match(900_000)
    for name in ["Scores", "Feed", "Clock"] {
      expect team.tick(id, name) fails e and e.message.starts_with("{name} has to stay on")
    }
  })
}

test "while a feature is off, neither it nor the match can be removed" {
  play(() => {
    team = Team()
    id = team.start_match(60_000)
    removing = Server.features.remove(Seen.of(team.feature("Polls")))
    deleting = Server.matches.delete(id, Seen.of(fixture("Derby", 60_000)))
    team.tick(id, "Polls")
    expect team.pat.send(removing) fails e and e.message.contains("while it's switched off")
    expect team.eve.send(deleting) fails e and e.message.starts_with("Switch everything back on")
    team.tick(id, "Polls", is_off: false)
    team.pat.send(removing)
    team.eve.send(deleting)
  })
}

test "of three matches' engineers who tick a feature off at once, or clear it, just one does" {
  set_time_limit(120s)
  play(() => {
    team = Team()
    (polls, engineers) =
      (team.id("Polls"), ["al", "bo", "cy"].map(name => invited(name, :engineer).0))
    ids = engineers.map(engineer => add_and_go_on_duty(engineer, fixture("Derby", 60_000)))

    is_off = each(true, false)
    if not is_off { engineers[0].send(Server.duty.tick(ids[0], polls, true)) }
    line_count = deeds(team.pat).size
    statuses = simulate(only: [], () => {
      tasks.map_index(
        3,
        at => engineers[at].post_call(Server.duty.tick(ids[at], polls, is_off)).status(),
      )
    })

    expect statuses.all(it => it == 200) and deeds(team.pat).size == line_count + 1
    expect team.pat.send(Server.matches.list()).sum(it => it.own_tick_count)
      == if is_off { 1 } else { 0 }
  })
}

test "a tick that races with a change that would forbid it comes first, or is refused" {
  set_time_limit(120s)
  play(() => {
    team = Team()
    (id, polls) = (team.start_match(60_000), team.feature("Polls"))
    rivals = [
      (copy team.pat, Server.ranking.set_essential(polls.id, true)),
      (copy team.pat, Server.features.remove(Seen.of(polls))),
      (copy team.eve, Server.duty.call_full_time(id)),
      (copy team.eve, Server.matches.delete(id, Seen.of(fixture("Derby", 60_000)))),
    ]
    (rival, is_removal) = each((0, false), (1, true), (2, false), (3, true))
    callers = [(copy team.eve, Server.duty.tick(id, polls.id, true)), copy rivals[rival]]
    were_saved = simulate(only: [], () => {
      tasks.map_index(2, at => callers[at].0.post_call(callers[at].1).status() < 300)
    })

    latest = deeds(team.pat)[..were_saved.count(it => it)]
    if were_saved[0] {
      expect latest.last() == "eve switched off Polls" and were_saved[1] == not is_removal
    } else {
      expect were_saved[1] and not deeds(team.pat).has("eve switched off Polls")
    }

    expect team.pat.send(Server.matches.list()).any(it => it.own_tick_count > 0) == were_saved[0]
  })
}

test "a tick and its line in the history are saved once, even if the server crashes" {
  set_time_limit(120s)
  play(() => {
    team = Team()
    ticking = Server.duty.tick(team.start_match(60_000), team.id("Polls"), true)
    _ = simulate(() => team.eve.post_call(ticking))
    team.eve.send(ticking)
    expect team.pat.send(Server.matches.list())[0].own_tick_count == 1
    expect deeds(team.pat)[..2] == ["eve switched off Polls", "eve went on duty"]
  })
}

// ## On a bad network

test "a tick is recorded once, whatever the network does" {
  play(() => {
    team = Team()
    tab = team.eve.open_tab("/matches/{team.start_match(60_000)}")
    tab.set_network(each(:lost_request(1), :lost_reply(1), :repeat(5s)))
    tab.click("Polls is off")
    wait(45s)
    expect tab.is_checked("Polls is off")
    expect deeds(team.pat)[..2] == ["eve switched off Polls", "eve went on duty"]
  })
}

test "a slow tick doesn't overtake its own undoing" {
  play(() => {
    team = Team()
    tab = team.eve.open_tab("/matches/{team.start_match(60_000)}")
    tab.set_network(:late_request(5s))
    tab.click("Polls is off")
    tab.set_network(:ok)
    tab.click("Polls is off")
    wait(45s)
    expect not tab.is_checked("Polls is off") and tab.is_visible("With 0 features ticked off")
  })
}

test "a tick that can't be saved goes back, and says why" {
  play(() => {
    team = Team()
    tab = team.eve.open_tab("/matches/{team.start_match(60_000)}")
    tab.set_network(:late_request(5s))
    tab.click("Chat is off")
    team.set_essential("Chat", true)
    wait(10s)
    expect tab.has_text(css("body"), "Chat has to stay on")

    tab.set_network(:offline)
    tab.click("Polls is off")
    expect tab.is_checked("Polls is off") and tab.is_visible("Saving…")
    wait(1m)
    expect not tab.is_checked("Polls is off")
    expect tab.has_text(css("body"), "The server can't be reached")
  })
}

// ## One tick for each real switch, whichever match is looking

test "both desks go by all the ticks, and either engineer clears one in its own match's log" {
  play(() => {
    Saturday { team, sam_client, derby, cup, eve, sam } = Saturday()
    count_crowd(eve, 30_000)
    count_crowd(sam, 25_000)
    tick_off(eve, ["Polls"])
    for tab in [copy eve, copy sam] {
      expect readings(tab) == ["88% of capacity", "62,500 fans"] and tab.is_checked("Polls is off")
      expect tab.is_visible("With 1 feature ticked off") and tab.count(css(".due")) == 0
    }

    expect eve.texts(css(".ticked")) == ["eve, 9:00 AM"]
    expect sam.texts(css(".ticked")) == ["eve, 9:00 AM, for Derby"]
    lines = deeds(team.pat)
    sam_client.send(Server.duty.tick(cup, team.id("Polls"), true))
    expect deeds(team.pat) == lines
      and team.pat.send(Server.match_day.one(cup)).game.own_tick_count == 0

    tick_off(sam, ["Chat"])
    for tab in [copy eve, copy sam] {
      expect tab.texts(css(".stranded")) == ["Reactions is still on, but can't work without Chat."]
    }

    sam.click("Polls is off")
    catch_up()
    for tab in [copy eve, copy sam] {
      expect not tab.is_checked("Polls is off") and readings(tab)[0] == "64% of capacity"
    }

    expect eve.texts(css(".entries p"))[0] == "sam switched Polls back on"
    expect sam.texts(css(".entries p"))[0] == "sam switched off Chat"

    (ed, _) = invited("ed", :engineer)
    for id in [copy derby, copy cup] {
      expect ed.send(Server.duty.tick(id, team.id("Chat"), false)) fails e and e.kind is :forbidden
      expect ed.open_tab("/matches/{id}").is_disabled("Chat is off")
    }

    expect sam_client.send(Server.matches.delete(cup, Seen.of(fixture("Cup", 40_000)))) fails e
      and e.message.starts_with("Switch everything back on")
    team.eve.send(Server.matches.delete(derby, Seen.of(fixture("Derby", 40_000))))
  })
}

test "on another match's screen, an engineer on duty can clear a tick but not make one" {
  play(() => {
    Saturday { sam_client, derby, eve, .. } = Saturday()
    tick_off(eve, ["Polls", "Reactions"])
    tab = sam_client.open_tab("/matches/{derby}")
    tab.click("Polls is off")
    expect not tab.is_checked("Polls is off") and tab.is_disabled("Polls is off")
    call_full_time(eve)
    tab.click("Reactions is back on")
    expect tab.is_visible("This match has left nothing switched off.")
  })
}

test "duty for a finished match doesn't cover another's tick, though it's warned of" {
  play(() => {
    Saturday { team, derby, eve, sam, .. } = Saturday()
    tick_off(sam, ["Chat"])
    call_full_time(eve)
    expect eve.texts(css(".stranded")) == ["Reactions is still on, but can't work without Chat."]
    expect eve.is_visible("This match has left nothing switched off.")
    expect team.tick(derby, "Chat", is_off: false) fails e and e.kind is :forbidden
  })
}
