import calls { Edit }
import test_tabs { css }
import server/scenarios { TestClient }
import ../share/forms { Details, Fixture }
import ./features
import ./main { play, restart }
import ./matches
import ./people
import ./ranking
import ./helpers/accounts { id_of, invited, signed_in }
import ./helpers/deeds { deeds, deeds_since }
import ./helpers/screens { change, count_crowd, delete_match }
import ./helpers/team { Team, fixture }

test "the second page starts where the first one ends" with scenarios, test_tabs {
  play(() => {
    (eve, _) = invited("eve", :engineer)
    for number in 1..=52 {
      _ = eve.send(Server.features.add(Details { name: "F{number}", rate: 1 }))
    }

    tab = eve.open_tab("/history")
    first = tab.texts(css(".entries p"))
    expect first.size == 50 and first[49] == "eve added F3, with a load of 1.00"
    tab.click("Older")
    expect tab.texts(css(".entries p")) == [
      "eve added F2, with a load of 1.00",
      "eve added F1, with a load of 1.00",
      "Admin invited eve as an engineer",
    ]
  })
}

test "a match's log has only its own entries, and deleting it leads back to the list"
    with scenarios, test_tabs {
  play(() => {
    team = Team()
    _ = team.start_match(60_000)
    tab = team.eve.open_tab("/matches/{team.add_match("Friendly", 5)}")
    expect tab.texts(css(".entries p"))
      == ["eve added the match, expecting 5 fans with a capacity of 1,000"]
    delete_match(tab)
    expect tab.texts(css(".fixture h2")) == ["Derby"]
  })
}

test "a long log shows its latest entries, and links to the rest" with scenarios, test_tabs {
  play(() => {
    team = Team()
    tab = team.eve.open_tab("/matches/{team.start_match(60_000)}")
    for crowd in 2..=6 { count_crowd(tab, crowd) }
    latest = tab.texts(css(".entries p"))
    expect latest.size == 6 and latest[0] == "eve counted 6 fans"
    tab.click("The whole log")
    expect tab.texts(css(".entries p"))
      == latest + ["eve added the match, expecting 60,000 fans with a capacity of 1,000"]
  })
}

test "a match's lines keep the name that it had then, even once it's deleted"
    with scenarios, test_tabs {
  play(() => {
    team = Team()
    address = "/matches/{team.start_match(40_000)}"
    tab = team.eve.open_tab(address)
    change(tab, "Match", "Final")
    tab.click("Go off duty")
    delete_match(tab)

    tab.click("History")
    expect tab.texts(css(".entries p"))[..5] == [
      "eve deleted the match",
      "eve went off duty",
      "eve changed the match: name from Derby to Final",
      "eve went on duty",
      "eve added the match, expecting 40,000 fans with a capacity of 1,000",
    ]
    marks = tab.texts(css(".entries small"))[..5].map(it => Text(it.cut_text(" · ").1 else ""))
    expect marks == ["Final", "Final", "Final", "Derby", "Derby"]

    tab.visit(address)
    expect tab.is_visible("There's no such match. It may have been deleted.")
  })
}

// `edits` has a word for each field, and whether the latest edit changed it.
fn expect_to_name(person: TestClient, edits: [(Str, Bool)]) {
  line = deeds(person)[0]
  for (word, is_changed) in edits { expect line.contains(word) == is_changed }
}

test "the line for an edit to a match has just what changed" (picks: [Bool; 4]) with scenarios {
  set_time_limit(5m)
  play(() => {
    (eve, _) = invited("eve", :engineer)
    was = fixture("Derby", 60_000)
    now = Fixture {
      name: if picks[0] { "Final" } else { was.name },
      kickoff: if picks[1] { was.kickoff + 24h } else { was.kickoff },
      expected_crowd: if picks[2] { 75_000 } else { was.expected_crowd },
      capacity: if picks[3] { 1_234 } else { was.capacity },
    }

    _ = eve.send(Server.matches.update(eve.send(Server.matches.add(was)), Edit.of(was, now)))
    if now == was {
      expect deeds(eve).size == 2  // Her invitation, and adding the match.
    } else {
      expect_to_name(eve, [
        ("from Derby to Final", picks[0]),
        ("2027-03-07 15:00", picks[1]),
        ("from 60,000 to 75,000", picks[2]),
        ("from 1,000 to 1,234", picks[3]),
      ])
    }
  })
}

test "the line for an edit to a feature has just what changed" (picks: [Bool; 4]) with scenarios {
  set_time_limit(5m)
  play(() => {
    team = Team()
    chat = team.id("Chat")
    team.change("Polls", it => {
      if picks[0] { it.name = "Votes" }
      if picks[1] { it.rate = 7 }
      if picks[2] { it.needs = [chat] }
      if picks[3] { it.instructions = "Flag polls.on" }
    })

    expect_to_name(team.pat, [
      ("Votes", picks[0]),
      ("from 4.00 to 7.00", picks[1]),
      ("needs Chat", picks[2]),
      ("instructions", picks[3]),
    ])
  })
}

// ## What admins do to accounts

test "invitations and withdrawals are in the history, and a refused one isn't" with scenarios {
  play(() => {
    (team, admin) = (Team(), signed_in("admin"))
    earlier = deeds(team.eve)
    admin.send(Server.people.invite("ann", "ann@example.com", :viewer))
    admin.send(Server.people.invite("ann", "ann@example.com", :engineer))
    inviting_bo = Server.people.invite("Ann", "bo@example.com", :viewer)
    expect admin.send(inviting_bo) fails e and e.message == "There's already someone called ann."
    admin.send(Server.people.withdraw(id_of(admin, "ann")))
    admin.send(inviting_bo)
    expect deeds_since(team.eve, earlier) == [
      "Admin invited ann as a viewer",
      "Admin invited ann as an engineer",
      "Admin withdrew ann's invitation",
      "Admin invited Ann as a viewer",
    ]
  })
}

test "everyone can see who was product lead for a minute, and who let them"
    with scenarios, test_tabs {
  play(() => {
    (team, admin, (ann, ann_id)) = (Team(), signed_in("admin"), invited("ann"))
    earlier = deeds(team.eve)
    admin.send(Server.people.set_role(ann_id, :product_lead))
    ann.send(Server.ranking.move(team.id("Chat"), team.id("Polls")))
    for _ in 0..2 { admin.send(Server.people.set_role(ann_id, :viewer)) }
    lines: List<Text> = [
      "Admin changed ann from a viewer to a product lead",
      "ann ranked Chat to go just before Polls",
      "Admin changed ann from a product lead to a viewer",
    ]
    expect deeds_since(team.eve, earlier) == lines

    restart()
    tab = team.eve.open_tab("/history")
    expect tab.texts(css(".entries p")) == lines.reversed() + earlier
    expect not tab.screen().contains("@")
  })
}

test "disabling and enabling are in the history once each, and in no match's log" with scenarios {
  play(() => {
    (team, admin) = (Team(), signed_in("admin"))
    derby = team.start_match(70_000)
    earlier = deeds(team.pat)
    for is_disabled in [true, true, false] {
      admin.send(Server.people.set_disabled(id_of(admin, "eve"), is_disabled))
    }

    expect deeds_since(team.pat, earlier)
      == ["Admin disabled eve", "Admin took eve off duty", "Admin enabled eve"]
    log = team.pat.send(Server.history.latest(none, derby)).items
    expect log.filter(it => it.person == "Admin").map(it => it.deed) == ["took eve off duty"]
  })
}
