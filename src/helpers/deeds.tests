// Reads the history back.
import server/scenarios { TestClient }
import ../history

// The history as sentences, with the newest first.
pub fn deeds(person: TestClient) -> List<Text> {
  person.send(Server.history.latest(none)).items.map(entry => "{entry.person} {entry.deed}")
}

// The lines that have been added since `earlier` was read, with the oldest first.
pub fn deeds_since(person: TestClient, earlier: [Text]) -> List<Text> {
  lines = deeds(person)
  lines[..lines.size - earlier.size].reversed()
}
