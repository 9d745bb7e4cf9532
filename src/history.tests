import server/scenarios { TestClient }
import ./features { Details }
import ./main { play }
import ./people { invited }

// The history as sentences, with the newest first.
pub fn deeds(person: TestClient) -> List<Text> {
  person.send(Server.history.latest(none)).items.map(entry => "{entry.person} {entry.deed}")
}

test "the second page starts where the first one ends" with scenarios {
  play(() => {
    (eve, _) = invited("eve", :engineer)
    for number in 1..=52 {
      _ = eve.send(Server.features.add(Details { name: "F{number}", rate: 1 }))
    }

    first = eve.send(Server.history.latest(none))
    expect first.items.size == 50 and first.items[49].deed.starts_with("added F3,")
    second = eve.send(Server.history.latest(first.next))
    expect second.items.size == 2 and second.items[0].deed.starts_with("added F2,")
  })
}
