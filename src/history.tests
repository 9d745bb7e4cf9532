import test_tabs { css }
import server/scenarios { TestClient }
import ./features { Details }
import ./main { play }
import ./people { invited }

// The history as sentences, with the newest first.
pub fn deeds(person: TestClient) -> List<Text> {
  person.send(Server.history.latest(none)).items.map(entry => "{entry.person} {entry.deed}")
}

test "the second page starts where the first one ends" with scenarios, test_tabs {
  play(() => {
    (eve, _) = invited("eve", :engineer)
    for number in 1..=52 {
      _ = eve.send(Server.features.add(Details { name: "F{number}", rate: 1 }))
    }

    tab = eve.open_tab("/history")
    first = tab.texts(css(".entries p"))
    expect first.size == 50 and first[49] == "eve added F3, with a load of 1.00"
    tab.click("Older")
    expect tab.texts(css(".entries p"))
      == ["eve added F2, with a load of 1.00", "eve added F1, with a load of 1.00"]
  })
}
