import calls { Edit }
import test_tabs { css }
import server/scenarios { TestClient }
import ./features { Details }
import ./main { play }
import ./matches { Fixture }
import ./people { invited }
import ./team { Team, fixture }

// The history as sentences, with the newest first.
pub fn deeds(person: TestClient) -> List<Text> {
  person.send(Server.history.latest(none)).items.map(entry => "{entry.person} {entry.deed}")
}

test "the second page starts where the first one ends" with scenarios, test_tabs {
  play(() => {
    (eve, _) = invited("eve", :engineer)
    for number in 1..=52 {
      _ = eve.send(Server.features.add(Details { name: "F{number}", rate: 1 }))
    }

    tab = eve.open_tab("/history")
    first = tab.texts(css(".entries p"))
    expect first.size == 50 and first[49] == "eve added F3, with a load of 1.00"
    tab.click("Older")
    expect tab.texts(css(".entries p"))
      == ["eve added F2, with a load of 1.00", "eve added F1, with a load of 1.00"]
  })
}

// `edits` has a word for each field, and whether the latest edit changed it.
fn expect_to_name(person: TestClient, edits: [(Str, Bool)]) {
  line = deeds(person)[0]
  for (word, is_changed) in edits { expect line.contains(word) == is_changed }
}

test "the line for an edit to a match has just what changed" (picks: [Bool; 4]) with scenarios {
  set_time_limit(5m)
  play(() => {
    (eve, _) = invited("eve", :engineer)
    was = fixture("Derby", 60_000)
    now = Fixture {
      name: if picks[0] { "Final" } else { was.name },
      kickoff: if picks[1] { was.kickoff + 24h } else { was.kickoff },
      expected_crowd: if picks[2] { 75_000 } else { was.expected_crowd },
      capacity: if picks[3] { 1_234 } else { was.capacity },
    }

    _ = eve.send(Server.matches.update(eve.send(Server.matches.add(was)), Edit.of(was, now)))
    if now == was {
      expect deeds(eve).size == 1
    } else {
      expect_to_name(eve, [
        ("from Derby to Final", picks[0]),
        ("2027-03-07 15:00", picks[1]),
        ("from 60,000 to 75,000", picks[2]),
        ("from 1,000 to 1,234", picks[3]),
      ])
    }
  })
}

test "the line for an edit to a feature has just what changed" (picks: [Bool; 4]) with scenarios {
  set_time_limit(5m)
  play(() => {
    team = Team()
    chat = team.id("Chat")
    team.change("Polls", it => {
      if picks[0] { it.name = "Votes" }
      if picks[1] { it.rate = 7 }
      if picks[2] { it.needs = [chat] }
      if picks[3] { it.instructions = "Flag polls.on" }
    })

    expect_to_name(team.pat, [
      ("Votes", picks[0]),
      ("from 4.00 to 7.00", picks[1]),
      ("needs Chat", picks[2]),
      ("instructions", picks[3]),
    ])
  })
}
