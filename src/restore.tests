// The list for switching back on, which tells an engineer which real switch to throw next.
import test_tabs { BrowserTab, css }
import server/scenarios
import ../share/dependencies { Feature }
import ./duty
import ./main { play, restart }
import ./matches
import ./helpers/saturday { Saturday }
import ./helpers/screens {
  call_full_time, catch_up, change, count_crowd, held, planned_with, readings, reopen, tick_off,
}
import ./helpers/team { Team, at }

with scenarios, test_tabs

// ## Before full time

test "a feature that becomes needed while it's off has to go back on" {
  play(() => {
    team = Team()
    id = team.start_match(70_000)
    for name in ["Polls", "Reactions", "Chat"] { team.tick(id, name) }
    team.set_essential("Reactions", true)
    tab = team.eve.open_tab("/matches/{id}")
    expect tab.texts(css(".restore strong")) == ["Chat", "Reactions"]
    tab.click("Chat is back on")
    expect tab.texts(css(".restore strong")) == ["Reactions"]
  })
}

test "every open match asks for a feature that has become essential, even one that a finished match left off" {
  play(() => {
    Saturday { team, eve, sam, .. } = Saturday()
    tick_off(eve, ["Polls"])
    call_full_time(eve)
    expect sam.is_checked("Polls is off") and sam.count(css(".restore")) == 0
    team.set_essential("Polls", true)
    catch_up()
    expect sam.texts(css(".restore strong, .restore .ticked"))
      == ["Polls", "eve, 9:00 AM, for Derby"]
    sam.click("Polls is back on")
    expect sam.count(css(".restore")) == 0
  })
}

// ## After full time

test "full time lists what to switch back on, and names another match that needs it off" {
  play(() => {
    team = Team()
    (id, other) = (team.start_match(60_000), team.start_match(60_000, name: "Cup tie"))
    for match_id in [copy id, other] { team.tick(match_id, "Polls") }
    tab = team.eve.open_tab("/matches/{id}")
    call_full_time(tab)
    expect tab.is_visible("The plan had 3 features off, and 400 req/s to spare.")
    expect tab.texts(css(".held .warning")) == ["Cup tie still needs it off"]
    pat = team.pat.open_tab("/matches/{id}")
    expect pat.texts(css(".held strong")) == ["Polls"] and pat.count(css("main button")) == 0
    tab.click("Polls is back on anyway")
    expect tab.is_visible("This match has left nothing switched off.")
    reopen(tab)
    expect not tab.is_checked("Polls is off")
  })
}

test "after full time, the list and the warnings follow a correction to a feature" {
  play(() => {
    team = Team()
    (id, polls) = (team.start_match(70_000), team.id("Polls"))
    for name in ["Polls", "Reactions", "Chat"] { team.tick(id, name) }
    team.eve.send(Server.duty.call_full_time(id))
    team.change("Chat", it => { it.needs = [polls] })
    team.change("Polls", it => { it.instructions = "Flag polls.v2" })

    tab = team.eve.open_tab("/matches/{id}")
    expect tab.texts(css(".restore strong")) == ["Polls", "Chat", "Reactions"]
    expect tab.has_text(css(".restore"), "Flag polls.v2")
    tab.click("Chat is back on")
    expect tab.texts(css(".stranded")) == ["Chat is still on, but can't work without Polls."]
    expect tab.texts(css(".planned strong")) == ["Polls", "Reactions", "Chat"]
  })
}

// The cup's load is 96% of its capacity with Polls off, and 120% with it on.
test "a feature isn't asked for while a match that hasn't finished has it off" {
  play(() => {
    team = Team()
    (derby, cup) = (team.start_match(70_000), team.start_match(60_000, name: "Cup tie"))
    for name in ["Polls", "Reactions", "Chat"] { team.tick(derby, name) }
    team.tick(cup, "Polls")
    team.eve.send(Server.duty.call_full_time(derby))
    tab = team.eve.open_tab("/matches/{derby}")
    expect tab.texts(css(".restore strong")) == ["Chat", "Reactions"]
    expect tab.texts(css(".held strong")) == ["Polls"]

    team.eve.send(Server.duty.call_full_time(cup))
    catch_up()
    expect tab.texts(css(".restore strong")) == ["Chat", "Reactions", "Polls"]
  })
}

test "a feature isn't asked for while another match has off what it needs" {
  play(() => {
    team = Team()
    (derby, cup) = (team.start_match(70_000), team.start_match(70_000, name: "Cup tie"))
    team.tick(derby, "Reactions")
    team.tick(cup, "Chat")
    for id in [copy derby, copy cup] { team.eve.send(Server.duty.call_full_time(id)) }
    tab = team.eve.open_tab("/matches/{derby}")
    expect tab.texts(css(".restore strong")).is_empty()
    expect tab.texts(css(".held .warning")) == ["Needs Chat, which is ticked off for Cup tie"]

    team.tick(cup, "Chat", is_off: false)
    catch_up()
    expect tab.texts(css(".restore strong")) == ["Reactions"]
  })
}

test "a feature waits while it's in the plan of an open match that overlaps" {
  play(() => {
    Saturday { team, eve, sam, derby, .. } = Saturday(cup_fans: 55_000)
    tick_off(eve, ["Polls", "Reactions", "Chat"])
    call_full_time(eve)
    kept = "Planned with Cup: 95,000 fans in all, with a capacity of 1,000."
    expect planned_with(eve) == kept
    expect eve.is_visible("The plan had 3 features off, and 525 req/s to spare.")
    expect planned_with(sam) == "" and sam.texts(css(".planned strong")) == ["Polls"]
    expect sam.texts(css(".chart [role=status] strong")) == ["55,000 fans"]
    expect eve.texts(css(".restore strong")) == ["Chat", "Reactions"]
    expect held(eve) == "Polls: Cup still needs it off"

    change(sam, "Expected crowd", "70,000")
    expect eve.texts(css(".held strong")) == ["Chat", "Reactions", "Polls"]
    change(sam, "Match", "Final")
    restart()
    tab = team.eve.open_tab("/matches/{derby}")
    expect planned_with(tab) == kept
    expect tab.texts(css(".held .warning")) == List.filled(3, Text("Final still needs it off"))
    tab.click("Polls is back on anyway")
    expect tab.texts(css(".held strong")) == ["Chat", "Reactions"]
  })
}

test "a later match only holds a feature once it's counted, and the first such match is named" {
  play(() => {
    Saturday { team, eve, sam, .. } = Saturday(cup_fans: 55_000, cup_at: "17:00")
    tick_off(eve, ["Polls"])
    call_full_time(eve)
    expect eve.texts(css(".restore strong")) == ["Polls"]
    count_crowd(sam, 0)
    expect held(eve) == "Polls: Cup still needs it off"

    // Neither of these would need a cut if it were planned alone.
    for name in ["Older", "Newer"] { _ = team.add_match(name, 30_000, at("14:00")) }

    catch_up()
    expect held(eve) == "Polls: Older still needs it off"
  })
}

test "the last match to finish is reminded of what an earlier one has left off" {
  play(() => {
    Saturday { derby, eve, sam, .. } = Saturday(cup_fans: 55_000)
    tick_off(eve, ["Polls"])
    call_full_time(eve)
    expect sam.count(css(".left-off")) == 0
    call_full_time(sam)
    expect sam.texts(css(".left-off")) == ["Derby has finished, with 1 feature still off."]
    expect sam.attribute(css(".left-off a"), "href") == "/matches/{derby}"
    expect eve.texts(css(".restore strong")) == ["Polls"] and eve.count(css(".left-off")) == 0

    reopen(eve)
    expect planned_with(eve) == ""
      and eve.texts(css(".chart [role=status] strong")) == ["40,000 fans"]
    expect planned_with(sam) == ""
      and sam.texts(css(".chart [role=status] strong")) == ["55,000 fans"]
    expect sam.is_visible("The plan had 1 feature off, and 120 req/s to spare.")
    expect sam.count(css(".left-off")) == 0
  })
}

test "a reopened match stops waiting for another, and counts that one's ticks again" {
  play(() => {
    team = Team()
    (derby, cup) = (team.start_match(40_000), team.start_match(40_000, name: "Cup"))
    team.tick(cup, "Chat")
    team.tick(derby, "Reactions")
    tab = team.eve.open_tab("/matches/{derby}")
    tab.click("Full time for all")
    tab.click("Call full time")
    reminder: List<Text> = ["Cup has finished, with 1 feature still off."]
    expect held(tab) == "Reactions: Needs Chat, which is ticked off for Cup"
    expect tab.texts(css(".left-off")) == reminder

    reopen(tab)
    expect held(tab) == "" and tab.count(css(".left-off")) == 0 and planned_with(tab) == ""
    expect tab.is_checked("Reactions is off") and tab.is_checked("Chat is off")
    expect tab.texts(css(".step li:has(.ticked) strong, .ticked"))
      == ["Reactions", "eve, 9:00 AM", "Chat", "eve, 9:00 AM, for Cup"]
    expect readings(tab)[1] == "111,111 fans"

    tab.click("Matches")
    expect tab.texts(css(".duty")) == ["1 off · eve on duty"]
    expect tab.texts(css(".left-off")) == reminder
  })
}

test "of two needs that other matches have off, the older match's is named" {
  play(() => {
    team = Team()
    team.add("Quiz", 1, needs: ["Polls", "Chat"])
    [derby, cup, shield] =
      ["Derby", "Cup", "Shield"].map(name => team.start_match(0, name: name)) else never
    team.tick(shield, "Chat")
    team.tick(cup, "Polls")
    team.tick(derby, "Quiz")
    team.eve.send(Server.duty.call_full_time(derby))
    expect held(team.eve.open_tab("/matches/{derby}"))
      == "Quiz: Needs Polls, which is ticked off for Cup"
  })
}

// ## Any match day

// The team starts with the first three, and `correct_features` adds the quiz.
const names: List<Text> = ["Polls", "Chat", "Reactions", "Quiz"]

type Position = Int where 0 <= it < 4

// What becomes of a feature. It may only need those with a lower level, so there are no circles.
data Drawn { is_off: Bool, is_off_for_cup: Bool, level: Position, needs: [Bool; 4] }

fn correct_features(team: Team, drawn: [Drawn; 4]) {
  team.add("Quiz", 1)
  ids = names.map(name => team.id(name))
  for at, name in names {
    var needs = List<Text>()
    for other, id in ids {
      is_lower = (drawn[other].level, other) < (drawn[at].level, at)
      if is_lower and drawn[at].needs[other] { needs.push(id) }
    }

    team.change(name, it => {
      it.needs = needs
      it.instructions = "Flag {name}"
    })
  }
}

// Returns the names of the features that it ticked off.
fn tick_drawn(team: Team, id: Str, drawn: [Drawn], is_off: fn(Drawn) -> Bool) -> List<Text> {
  var off = List<Text>()
  for at, fate in drawn {
    if is_off(fate) { off.push(names[at]) }
  }

  for name in off { team.tick(id, name) }
  off
}

// Follows each need down to the first feature that's off. `off` has the names of those that really
// are.
fn in_the_way(feature: Feature, features: [Feature], off: [Text]) -> List<Text> {
  var found = List<Text>()
  for need in features {
    if not feature.needs.has(need.id) { continue }
    if off.has(need.name) {
      found.push(need.name)
    } else {
      found += in_the_way(need, features, off)
    }
  }

  found
}

fn is_broken(feature: Feature, features: [Feature], off: [Text]) -> Bool {
  not off.has(feature.name) and not in_the_way(feature, features, off).is_empty()
}

fn expect_warnings(tab: BrowserTab, features: [Feature], off: [Text]) {
  var warnings = List<Text>()
  for feature in features {
    if not is_broken(feature, features, off) { continue }
    missing = features.map(it => it.name).filter(it => in_the_way(feature, features, off).has(it))
    warnings.push("{feature.name} is still on, but can't work without {missing.join(", ")}.")
  }

  expect tab.texts(css(".stranded")) == warnings
}

test "whatever has changed since full time, the list gets everything working" (drawn: [Drawn; 4]) {
  set_time_limit(5m)
  play(() => {
    team = Team()
    id = team.start_match(70_000)
    var off = tick_drawn(team, id, drawn[..3], it => it.is_off)
    team.eve.send(Server.duty.call_full_time(id))
    correct_features(team, drawn)

    (tab, features) = (team.eve.open_tab("/matches/{id}"), team.features())
    expect_warnings(tab, features, off)
    while tab.texts(css(".restore strong")).first() is some(name) {
      expect tab.has_text(css(".restore"), "Flag {name}")
      tab.click("{name} is back on")
      off.retain(it => it != name)
      expect not is_broken(team.feature(name), features, off)
      expect_warnings(tab, features, off)
    }

    expect off.is_empty()
  })
}

// Does all that a match's list asks, and returns the features that this switched on.
fn work_down(team: Team, id: Str, edit off: List<Text>) -> List<Text> {
  (tab, features) = (team.eve.open_tab("/matches/{id}"), team.features())
  var done = List<Text>()
  while tab.texts(css(".restore strong")).first() is some(name) {
    tab.click("{name} is back on")
    off.retain(it => it != name)
    expect not is_broken(team.feature(name), features, off)
    done.push(name)
  }

  tab.close()
  done
}

test "two matches' lists get everything working, and spare the later one's cuts" (
  drawn: [Drawn; 4],
) {
  set_time_limit(5m)
  play(() => {
    team = Team()
    correct_features(team, drawn)
    (derby, cup) = (team.start_match(70_000), team.start_match(70_000, name: "Cup tie"))
    for_cup = tick_drawn(team, cup, drawn, it => it.is_off_for_cup)
    var off = for_cup + tick_drawn(team, derby, drawn, it => it.is_off)

    team.eve.send(Server.duty.call_full_time(derby))
    planned = team.pat.open_tab("/matches/{cup}").texts(css(".planned strong"))
    expect not planned.is_empty()
    expect not work_down(team, derby, edit off).any(name => (for_cup + planned).has(name))

    // Each may have to wait for the other, but never for good.
    team.eve.send(Server.duty.call_full_time(cup))
    while team.pat.send(Server.matches.list()).any(it => it.own_tick_count > 0) {
      expect not (work_down(team, derby, edit off) + work_down(team, cup, edit off)).is_empty()
    }

    expect off.is_empty()
  })
}
