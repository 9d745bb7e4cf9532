import calls { Seen }
import tasks
import test_tabs { css, wait }
import server/scenarios
import ./duty
import ./features
import ./main { play }
import ./helpers/accounts { invited }
import ./helpers/deeds { deeds }
import ./helpers/screens { catch_up }
import ./helpers/team { Team }

with scenarios

test "nobody but the product lead can change the ranking, not even an admin" {
  play(() => {
    (team, (other, _)) = (Team(), invited("vic", each(:viewer, :engineer, :admin)))
    for call in [
      Server.ranking.move(team.id("Polls"), none),
      Server.ranking.set_essential(team.id("Polls"), true),
      Server.ranking.set_essential(team.id("Scores"), false),
      Server.features.remove(Seen.of(team.feature("Polls"))),
    ] {
      expect other.send(call) fails e and e.message.starts_with("Only the product lead can")
    }
  })
}

test "new features come last, oldest first, until they're ranked" {
  play(() => {
    team = Team()
    for name in ["Video", "Quiz"] { team.add(name, 1) }
    expect team.order() == ["Polls", "Feed", "Chat", "Reactions", "Scores", "Video", "Quiz"]
    team.pat.send(Server.ranking.move(team.id("Quiz"), team.id("Feed")))
    expect team.order() == ["Polls", "Quiz", "Feed", "Chat", "Reactions", "Scores", "Video"]
    expect deeds(team.eve)[0] == "pat ranked Quiz to go just before Feed"
  })
}

test "when two product leads move features at once, both moves are kept" {
  play(() => {
    team = Team()
    leads = [copy team.pat, invited("lee", :product_lead).0]
    moves = [
      Server.ranking.move(team.id("Polls"), none),
      Server.ranking.move(team.id("Reactions"), team.id("Chat")),
    ]
    _ = tasks.map_index(2, at => leads[at].post_call(moves[at]))
    expect team.order() == ["Feed", "Reactions", "Chat", "Polls", "Scores"]
  })
}

test "a move next to a feature that has been removed is refused" {
  play(() => {
    team = Team()
    polls = team.feature("Polls")
    team.pat.send(Server.features.remove(Seen.of(polls)))
    expect team.pat.send(Server.ranking.move(team.id("Chat"), polls.id)) fails e
      and e.message.starts_with("The ranking has changed")
  })
}

test "nobody can remove an essential feature" {
  play(() => {
    team = Team()
    for person in [copy team.eve, copy team.pat] {
      expect person.send(Server.features.remove(Seen.of(team.feature("Scores")))) fails e
        and e.message == "An essential feature can't be removed."
    }
  })
}

// ## Through the page

test "the product lead ranks features, and an engineer's open screen follows" with test_tabs {
  play(() => {
    team = Team()
    team.add("Quiz", 1)
    (lead, engineer) = (team.pat.open_tab("/ranking"), team.eve.open_tab("/ranking"))
    expect engineer.count(css("main button")) == 0
    expect engineer.texts(css(".waiting strong")) == ["Quiz"]
    expect engineer.texts(css(".fate"))
      == ["Stays on for Scores", "Goes early with Chat, which it needs"]

    lead.click("Rank Quiz")
    lead.click("Mark Polls essential")
    lead.click("Unmark Scores")
    lead.press_in("Move Reactions", "space")
    lead.press("arrowup")
    lead.press("space")
    catch_up()
    for tab in [lead, engineer] {
      expect tab.texts(css(".ranked strong")) == ["Feed", "Reactions", "Chat", "Quiz"]
      expect tab.texts(css(".place")) == ["1", "2", "3", "4"]
      expect tab.texts(css(".essential strong")) == ["Polls"]
      expect tab.texts(css(".waiting strong")) == ["Scores"]
      expect tab.texts(css(".fate")) == ["Goes early with Feed, which it needs"]  // That is Scores.
    }
  })
}

test "the ranking shows its effect on a chosen match" with test_tabs {
  play(() => {
    team = Team()
    team.eve.send(Server.duty.call_full_time(team.start_match(5, name: "Last week")))
    _ = team.add_match("Derby", 60_000)
    _ = team.add_match("Final", 100_000, "2027-05-01T19:00:00Z")
    tab = team.pat.open_tab("/ranking")
    expect tab.texts(css(".effect"))
      == ["Off from 50,001 fans", "On up to 62,500 fans", "On up to 62,500 fans"]
    tab.type("Show the effect on", "Final")
    expect tab.texts(css(".effect"))
      == ["Off from 50,001 fans", "Off from 62,501 fans", "Off from 62,501 fans"]
    tab.click("Mark Chat essential")
    expect tab.texts(css(".preview p > *")) == ["100,000 fans", "Short by 350 req/s"]
  })
}

test "a move shows at once, and goes back if it can't be saved" with test_tabs {
  play(() => {
    tab = Team().pat.open_tab("/ranking")
    tab.set_network(:offline)
    tab.press_in("Move Polls", "space")
    tab.press("arrowdown")
    tab.press("space")
    expect tab.texts(css(".ranked strong")) == ["Feed", "Polls", "Chat", "Reactions"]
    wait(1m)
    expect tab.texts(css(".ranked strong")) == ["Polls", "Feed", "Chat", "Reactions"]
  })
}
