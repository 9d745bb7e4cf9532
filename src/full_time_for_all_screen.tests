// "Full time for all", as the people who use it see it.
import calls { Edit, Seen }
import test_tabs { BrowserTab, css }
import server/scenarios
import ./duty
import ./main { play, restart }
import ./matches
import ./helpers/accounts { invited }
import ./helpers/deeds { deeds }
import ./helpers/kickoff { Kickoff }
import ./helpers/screens {
  call_full_time, catch_up, change, count_crowd, delete_match, held, planned_with, reopen, tick_off,
}
import ./helpers/team { at, fixture, go_on_duty }

with scenarios, test_tabs

const all_three = "Call full time for Derby, Cup, Shield?"

fn screen(day: Kickoff, id: Str) -> BrowserTab { day.team.eve.open_tab("/matches/{id}") }

fn ask(tab: BrowserTab, question: Str) {
  tab.click("Full time for all")
  expect tab.is_visible(question)
}

fn accept(tab: BrowserTab) {
  tab.click("Call full time")
  catch_up()
}

fn kept(features_off: Int, spare: Int) -> Text {
  "The plan had {features_off} features off, and {spare} req/s to spare."
}

test "it asks first, and then all three keep the plan that they shared, through a restart" {
  play(() => {
    day = Kickoff()
    (cup, lines) = (screen(day, day.cup), deeds(day.team.pat))
    ask(cup, all_three)
    cup.click("Cancel")
    expect day.kept_crowds() == [none, none, none] and deeds(day.team.pat) == lines

    ask(cup, all_three)
    accept(cup)
    expect cup.is_visible(kept(3, 400)) and not cup.is_visible("Full time for all")
    if each(false, true) { restart() }

    for id in day.ids() {
      tab = screen(day, id)
      expect tab.is_visible(kept(3, 400))
      expect tab.texts(css(".entries p")).count(it => it == "eve called full time") == 1
    }

    expect planned_with(screen(day, day.shield))
      == "Planned with Derby, Cup: 120,000 fans in all, with a capacity of 1,000."
  })
}

test "each keeps its own plan, and a partner with another kick-off is planned afresh" {
  play(() => {
    day = Kickoff()
    [derby, cup, shield] = day.ids().map(id => screen(day, id)) else never
    count_crowd(derby, 70_000)
    change(cup, "Server capacity", "800")
    change(shield, "Busy for", "180")
    late = screen(day, day.team.start_match(55_000, name: "Late", kickoff: at("17:00")))
    ask(derby, all_three)
    accept(derby)
    figures = "150,000 fans in all, with a capacity of 800."
    expect planned_with(derby) == "Planned with Cup, Shield: {figures}"
    expect planned_with(shield) == "Planned with Derby, Cup, Late: {figures}"
    for tab in [copy derby, copy cup, copy shield] { expect tab.is_visible(kept(3, 50)) }
    expect planned_with(late) == "" and late.texts(css(".planned strong")) == ["Polls"]
    expect late.is_visible("Switch off 1 feature and the load fits, with 120 req/s to spare.")
  })
}

test "a match a minute later stays open, and ticks stay with their matches" {
  play(() => {
    day = Kickoff()
    late = screen(day, day.team.start_match(55_000, name: "Late", kickoff: at("15:01")))
    expect late.is_visible("Full time") and not late.is_visible("Full time for all")
    [derby, cup, shield] = day.ids().map(id => screen(day, id)) else never
    tick_off(derby, ["Polls", "Reactions"])
    tick_off(cup, ["Chat"])
    ask(derby, all_three)
    accept(derby)
    expect day.kept_crowds() == [175_000, 175_000, 175_000, none]
    for tab in [copy derby, copy cup, copy shield] { expect tab.is_visible(kept(3, 125)) }
    for name in ["Polls", "Reactions", "Chat"] { expect late.is_checked("{name} is off") }
    expect cup.texts(css(".restore h2, .restore strong")) == ["Switch back on", "Chat"]
    expect held(derby)
      == "Reactions: Needs Chat, which is ticked off for Cup: Polls: Late still needs it off"
    expect shield.is_visible("This match has left nothing switched off.")
  })
}

test "reopening reopens one match, and those that are reopened can finish together again" {
  play(() => {
    day = Kickoff()
    [derby, cup, shield] = day.ids().map(id => screen(day, id)) else never
    ask(derby, all_three)
    accept(derby)
    reopen(cup)
    expect planned_with(cup) == "" and not cup.is_visible("Full time for all")
    expect cup.texts(css(".chart [role=status] strong")) == ["40,000 fans"]
    expect day.kept_crowds() == [120_000, none, 120_000]

    reopen(shield)
    expect not derby.is_visible("Full time for all")
    ask(shield, "Call full time for Cup, Shield?")
    accept(shield)
    expect day.kept_crowds() == [120_000, 80_000, 80_000]
    expect cup.is_visible(kept(3, 600)) and shield.is_visible(kept(3, 600))
  })
}

test "the product lead isn't offered it, and the plain button still finishes one match" {
  play(() => {
    day = Kickoff()
    for id in day.ids() {
      expect not day.team.pat.open_tab("/matches/{id}").is_visible("Full time for all")
    }

    call_full_time(screen(day, day.derby))
    expect day.kept_crowds() == [120_000, none, none]
    for (id, other) in [(copy day.cup, "Shield"), (copy day.shield, "Cup")] {
      expect planned_with(screen(day, id))
        == "Planned with {other}: 80,000 fans in all, with a capacity of 1,000."
    }
  })
}

test "the question names only the matches that the engineer is on duty for" {
  play(() => {
    day = Kickoff()
    (sam, _) = invited("sam", :engineer)
    day.team.eve.send(Server.duty.step_down(day.cup))
    go_on_duty(sam, day.cup)
    _ = day.team.add_match("Friendly", 10_000)
    expect not screen(day, day.cup).is_visible("Full time for all")
    expect not sam.open_tab("/matches/{day.cup}").is_visible("Full time for all")
    derby = screen(day, day.derby)
    ask(derby, "Call full time for Derby, Shield?")
    accept(derby)
    expect day.kept_crowds() == [130_000, none, 130_000, none]
  })
}

test "kick-offs have to be exactly the same, even within a second" {
  play(() => {
    day = Kickoff()
    [first, _] = ["First", "Second"].map(name => {
      day.team.start_match(0, name: name, kickoff: "2027-03-06T15:00:00.000001Z")
    }) else never

    tab = screen(day, first)
    ask(tab, "Call full time for First, Second?")
    accept(tab)
    expect day.kept_crowds() == [none, none, none, 120_000, 120_000]
  })
}

test "the question fits a phone, however long the names are" {
  play(() => {
    day = Kickoff()
    tab = screen(day, day.team.start_match(0, name: "x".repeat(80)))
    tab.resize(390, 800)
    tab.click("Full time for all")
    expect not tab.overflows_horizontally(css("dialog"))
  })
}

// ## While the question is open

test "a match that finishes meanwhile keeps its plan, and one that's added stays open" {
  play(() => {
    day = Kickoff()
    derby = screen(day, day.derby)
    ask(derby, all_three)
    call_full_time(screen(day, day.shield))
    _ = day.team.start_match(20_000, name: "Extra")
    catch_up()
    expect derby.is_visible(all_three)
    accept(derby)
    expect planned_with(derby)
      == "Planned with Cup, Extra: 100,000 fans in all, with a capacity of 1,000."
    expect day.kept_crowds() == [100_000, 100_000, 120_000, none] and day.whistles() == [1, 1, 1]
  })
}

test "a match that's deleted or moved meanwhile is passed over" {
  play(() => {
    day = Kickoff()
    [derby, cup, shield] = day.ids().map(id => screen(day, id)) else never
    ask(derby, all_three)
    delete_match(cup)
    change(shield, "Kick-off", "2027-03-06T19:00")
    accept(derby)
    expect planned_with(derby) == "" and derby.is_visible(kept(0, 200))
    expect day.kept_crowds() == [40_000, none]
  })
}

test "the rest still finish if it's the screen's own match that has to be passed over" {
  play(() => {
    day = Kickoff()
    (eve, tab, derby) = (day.team.eve, screen(day, day.derby), fixture("Derby", 40_000))
    ask(tab, all_three)
    way = each("finished", "moved", "off duty", "deleted")
    match way {
      "finished" => eve.send(Server.duty.call_full_time(day.derby))
      "moved" => {
        later = fixture("Derby", 40_000, at("19:00"))
        _ = eve.send(Server.matches.update(day.derby, Edit.of(derby, later)))
      }
      "off duty" => eve.send(Server.duty.step_down(day.derby))
      else => eve.send(Server.matches.delete(day.derby, Seen.of(derby)))
    }

    catch_up()
    accept(tab)
    expect day.whistles() == [if way == "finished" { 1 } else { 0 }, 1, 1]
  })
}

test "an engineer who has lost duty for all of them is told so" {
  play(() => {
    day = Kickoff()
    derby = screen(day, day.derby)
    ask(derby, all_three)
    for id in day.ids() { day.team.eve.send(Server.duty.step_down(id)) }
    derby.click("Call full time")
    expect derby.has_text(css("body"), "Only the engineer on duty can call full time")
    expect day.kept_crowds() == [none, none, none]
  })
}

test "going back cancels the question, and a reply that's lost doesn't call full time twice" {
  play(() => {
    day = Kickoff()
    tab = day.team.eve.open_tab("/")
    tab.click(css("a[href='/matches/{day.derby}']"))
    ask(tab, all_three)
    tab.back()
    expect not tab.is_visible(all_three) and day.whistles() == [0, 0, 0]

    tab.click(css("a[href='/matches/{day.derby}']"))
    ask(tab, all_three)
    tab.set_network(:lost_reply(1))
    accept(tab)
    expect tab.is_visible(kept(3, 400)) and day.whistles() == [1, 1, 1]
  })
}
