import test_tabs { css }
import server/scenarios { anonymous }
import ./duty
import ./main { play, restart }
import ./match_day
import ./helpers/accounts { invited }
import ./helpers/deeds { deeds }
import ./helpers/team { Team, fixture }

with scenarios

test "only an engineer can add, change or delete a match, and a visitor can't see one" {
  play(() => {
    (id, derby) = (Team().add_match("Derby", 60_000), fixture("Derby", 60_000))
    (other, _) = invited("vic", each(:viewer, :product_lead))
    changing = Server.matches.update(id, Edit.of(derby, fixture("Derby", 1)))
    expect other.send(Server.matches.add(derby)) fails e and e.kind is :forbidden
    expect other.send(changing) fails e and e.kind is :forbidden
    expect other.send(Server.matches.delete(id, Seen.of(derby))) fails e and e.kind is :forbidden
    expect anonymous().send(Server.match_day.one(id)) fails e and e.kind is :signed_out
  })
}

test "a match can't be changed or deleted from a screen that's behind" {
  play(() => {
    team = Team()
    id = team.add_match("Derby", 60_000)
    (was, now) = (fixture("Derby", 60_000), fixture("Derby", 90_000))
    _ = team.eve.send(Server.matches.update(id, Edit.of(was, now)))
    expect deeds(team.pat)[0] == "eve changed the match: expected crowd from 60,000 to 90,000"
    expect team.eve.send(Server.matches.update(id, Edit.of(was, fixture("Derby", 1)))) fails e
      and e.code == "changed_elsewhere"
    expect team.eve.send(Server.matches.delete(id, Seen.of(was))) fails e
      and e.code == "changed_elsewhere"

    team.eve.send(Server.matches.delete(id, Seen.of(now)))
    expect team.eve.send(Server.match_day.one(id)) fails e and e.kind is :not_found
  })
}

test "the history says that a match was renamed, and its kick-off moved" {
  play(() => {
    team = Team()
    (was, now) = (fixture("Derby", 60_000), fixture("Final", 60_000, "2027-04-01T12:30:00Z"))
    _ = team.eve.send(Server.matches.update(team.add_match("Derby", 60_000), Edit.of(was, now)))
    expect deeds(team.pat)[0]
      == "eve changed the match: name from Derby to Final; kick-off from 2027-03-06 15:00:00 UTC to 2027-04-01 12:30:00 UTC"
  })
}

test "a match is added once, even if it's sent again after the server is killed" {
  play(() => {
    (eve, _) = invited("eve", :engineer)
    same_call = eve.with_header("idempotency-key", "k1")
    _ = same_call.send(Server.matches.add(fixture("Derby", 60_000)))
    restart()
    _ = same_call.send(Server.matches.add(fixture("Derby", 60_000)))
    expect eve.send(Server.matches.list()).size == 1
  })
}

// ## Through the page

test "each open match shows the gist of its plan, earliest first, even if that has passed"
    with test_tabs {
  play(() => {
    team = Team()
    team.tick(team.start_match(70_000), "Polls")
    _ = team.add_match("Final", 250_000, "2027-05-01T19:00:00Z")
    _ = team.add_match("Friendly", 20_000, "2027-02-01T12:00:00Z")
    tab = team.pat.open_tab("/")
    expect tab.texts(css(".fixture h2")) == ["Friendly", "Derby", "Final"]
    expect tab.texts(css(".verdict"))
      == ["Everything stays on", "Switch off 3 features", "Short by 250 req/s"]
    expect tab.texts(css(".usage")) == [
      "40% of capacity",
      "140% of capacity, or 35% after cuts",
      "500% of capacity, or 125% after cuts",
    ]
    expect tab.texts(css(".duty")) == ["Nobody on duty", "1 off · eve on duty", "Nobody on duty"]
    bar = ["kept", "over", "shed", "limit"].map(
      part => tab.attribute(css("li:last-child .{part}"), "style") else ""
    )
    expect bar == ["width: 20%;", "width: 5%;", "width: 75%;", "left: 20%;"]
    expect not tab.is_visible("Add a match")
  })
}

test "the first screen points out what's still off, and what isn't ranked" with test_tabs {
  play(() => {
    team = Team()
    id = team.start_match(60_000)
    team.tick(id, "Polls")
    team.eve.send(Server.duty.call_full_time(id))
    team.add("Quiz", 1)
    tab = team.pat.open_tab("/")
    expect tab.texts(css(".alert")) == [
      "Derby has finished, with 1 feature still off.",
      "1 feature is waiting for a place in the ranking.",
    ]
    expect tab.is_visible("No matches are coming up.")
    expect tab.texts(css("td")) == ["Derby", "Mar 6, 2027, 3:00 PM", "eve", "60,000"]
  })
}

test "a new team is told where to start, and a match without features isn't called safe"
    with test_tabs {
  play(() => {
    tab = invited("eve", :engineer).0.open_tab("/")
    expect tab.is_visible("Before your first match")
    tab.click("Add a match")
    tab.type("Match", "Derby")
    tab.type("Kick-off", "2027-03-06T15:00")
    tab.type("Expected crowd", "60,000")
    tab.type("Server capacity", "0")
    tab.click("Save")
    expect tab.is_visible("Enter a capacity from 1 to a billion.")
    tab.type("Server capacity", "1000")
    tab.click("Save")
    expect tab.address().starts_with("/matches/")
    tab.visit("/")
    expect tab.is_visible("Mar 6, 2027, 3:00 PM · 60,000 fans")
      and tab.is_visible("No features yet")
  })
}

test "a match is busy for 120 minutes, or for any whole number up to a day's" with test_tabs {
  play(() => {
    (eve, _) = invited("eve", :engineer)
    tab = eve.open_tab("/")
    tab.click("Add a match")
    expect tab.value("Busy for") == "120"
    tab.type("Match", "Derby")
    tab.type("Kick-off", "2027-03-06T15:00")
    tab.type("Expected crowd", "5")
    tab.type("Server capacity", "9")
    tab.type("Busy for", "1440")
    tab.click("Save")
    expect tab.has_text(css(".scoreboard hgroup"), "Busy for 1,440 minutes")

    tab.click("Edit")
    range = "Enter whole minutes from 1 to 1,440."
    for (wrong, message) in [("0", range), ("1,441", range), ("1.5", "Enter a whole number.")] {
      tab.type("Busy for", wrong)
      tab.click("Save")
      expect tab.attribute("Busy for", "aria-invalid") == "true" and tab.is_focused("Busy for")
      expect tab.is_visible(message)
    }

    tab.type("Busy for", "1")
    tab.click("Save")
    expect tab.has_text(css(".scoreboard hgroup"), "Busy for 1 minute")
    expect deeds(eve)[..2] == [
      `eve changed the match: "Busy for" from 1,440 to 1`,
      "eve added the match, expecting 5 fans with a capacity of 9, busy for 1,440 minutes",
    ]
  })
}

test "the server refuses a spell that the form would" {
  play(() => {
    (eve, minutes) = (invited("eve", :engineer).0, each("0", "1441", "1.5", "90"))
    figures = `"name":"Derby","kickoff":"2027-03-06T15:00:00Z","expected_crowd":5,"capacity":9`
    _ = eve.post("/_calls/matches/add", "\{\"fixture\":\{{figures},\"busy_minutes\":{minutes}}}")
    expect eve.send(Server.matches.list()).size == if minutes == "90" { 1 } else { 0 }
  })
}
