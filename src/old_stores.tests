// Scenes that start from a store which an earlier build really wrote. Those are in old_stores/.
import calls { Edit }
import test_tabs { BrowserTab, css }
import server/scenarios { TestClient, anonymous, checkpoint }
import ../share/forms { Fixture }
import ./account
import ./main { play_on }
import ./matches
import ./people
import ./reset
import ./helpers/accounts { choose_password, signed_in }
import ./helpers/deeds { deeds }
import ./helpers/screens { call_full_time, catch_up, planned_with }
import ./helpers/team { Team }

with scenarios, test_tabs

fn play_on_store(store: [(Str, [u8])], scene: fn()) {
  paths = store.map(file => "data/{file.0}")
  play_on(List.filled_by(store.size, at => (paths[at][..], store[at].1)), scene)
}

// A scene can't check a password that was saved outside it, so they choose theirs again.
fn returning(name: Str) -> TestClient {
  since = checkpoint()
  anonymous().send(Server.reset.send_link("{name}@example.com"))
  choose_password(name, since)
  signed_in(name)
}

fn open_match(client: TestClient, name: Str) -> BrowserTab {
  id = client.send(Server.matches.list()).first_where(it => it.fixture.name == name)?.id else never
  client.open_tab("/matches/{id}")
}

// ## From before matches had partners

// It has the team's features, and three matches at one kick-off, oldest first: Old, finished, with
// 70,000 fans; Cup, with sam on duty; and Derby, with eve. She ticked off Polls, and a second later
// so did he.
const before_partners = embed "old_stores/before_partners/"

test "old matches are busy for 120 minutes, and only the open ones are planned together" {
  play_on_store(before_partners, () => {
    eve = returning("eve")
    expect eve.send(Server.matches.list()).map(it => it.fixture.busy_minutes) == [120, 120, 120]
    finished = open_match(eve, "Old")
    expect planned_with(finished) == ""
    expect finished.texts(css(".chart [role=status] strong")) == ["70,000 fans"]
    expect finished.is_visible("The plan had 3 features off, and 650 req/s to spare.")
    for (name, other) in [("Derby", "Cup"), ("Cup", "Derby")] {
      expect planned_with(open_match(eve, name))
        == "Planned with {other}: 80,000 fans in all, with a capacity of 1,000."
    }
  })
}

test "a feature with two old ticks shows the earlier, and one click clears both" {
  play_on_store(before_partners, () => {
    (eve, sam) = (open_match(returning("eve"), "Derby"), open_match(returning("sam"), "Cup"))
    expect eve.texts(css(".ticked")) == ["eve, 2:20 PM"]
    expect sam.texts(css(".ticked")) == ["eve, 2:20 PM, for Derby"]
    expect sam.is_visible("With 1 feature ticked off")
    if each(true, false) {
      call_full_time(sam)
      sam.click("Polls is back on")
      expect sam.is_visible("This match has left nothing switched off.")
    } else {
      sam.click("Polls is off")
      expect not sam.is_checked("Polls is off")
    }

    catch_up()
    expect not eve.is_checked("Polls is off")
    for tab in [copy eve, copy sam] {
      expect tab.texts(css(".entries p"))[0] == "sam switched Polls back on"
    }
  })
}

// ## From when the rule for names was looser

// It has the team and its features, and the odd names below. The match called Old finished with all
// those features and 70,000 fans.
const odd_names = embed "old_stores/odd_names/"

const odd_features: List<Text> = ["Chat\u{fff9}", "\u{200b}", "\u{202e}swen"]
const odd_matches: List<Text> = ["\u{200b}", "\u{202e}ybreD"]

// Each one's mailbox and name.
const odd_people: List<(Text, Text)> = [
  ("other", "pat\u{fff9}"),
  ("kim", "kim\u{fffc}"),
  ("blank", "\u{2800}"),
]

fn returning_team() -> Team { Team { eve: returning("eve"), pat: returning("pat") } }

test "features open with their odd names, and can be mended without changing a finished plan" {
  play_on_store(odd_names, () => {
    team = returning_team()
    expect team.order()[5..] == odd_features
    tab = team.eve.open_tab("/features")
    for (name, field, value) in [
      ("Chat", "Load per 1,000 fans", "9"),
      ("Chat\u{fff9}", "Name", "Quiz"),
      ("\u{200b}", "Name", "Video"),
    ] {
      tab.click(css("[aria-label='Edit {name}']"))
      tab.type(field, value)
      tab.click("Save")
    }

    expect team.feature("Chat").rate == 9 and team.order()[5..7] == ["Quiz", "Video"]

    finished = open_match(team.pat, "Old")
    expect finished.is_visible("The plan had 3 features off, and 440 req/s to spare.")
    expect finished.texts(css(".step strong")) == ["Polls", "Reactions", "Chat"] + odd_features
  })
}

test "an edit that leaves an odd name alone keeps it" {
  play_on_store(odd_names, () => {
    team = returning_team()
    for name in odd_features {
      team.change(name, it => { it.rate = 2 })
      expect deeds(team.pat)[0] == "eve changed {name}: load from 1.00 to 2.00"
    }

    for game in team.eve.send(Server.matches.list())[1..] {
      larger = Fixture { ..game.fixture, capacity: 2_000 }
      expect team.eve.send(Server.matches.update(game.id, Edit.of(game.fixture, larger))) == larger
    }

    expect team.eve.send(Server.matches.list())[1..].map(it => it.fixture.name) == odd_matches
  })
}

test "people with odd names can sign in, and old names are compared by today's rule" {
  play_on_store(odd_names, () => {
    team = returning_team()
    for (mailbox, name) in odd_people {
      expect returning(mailbox).send(Server.account.me()).name == name
    }

    expect returning("admin").send(Server.people.invite("kim", "new@example.com", :viewer)) fails e
      and e.message == "There's already someone called kim\u{fffc}."
    expect team.change("Chat\u{fff9}", it => { it.name = "Chat" }) fails e
      and e.message == "There's already a feature called Chat."
  })
}
