// odd_names/ is a store that a build with looser rules for names really wrote. It has the team and
// its features, and the odd names below. The match called Old finished with all those features and
// 70,000 fans.
import calls { Edit }
import test_tabs { css }
import server/scenarios
import ./account
import ./main { play_on }
import ./matches { Fixture }
import ./people
import ./helpers/accounts { returning }
import ./helpers/deeds { deeds }
import ./helpers/screens { open_match }
import ./helpers/team { Team }

with scenarios, test_tabs

const odd_features: List<Text> = ["Chat\u{fff9}", "\u{200b}", "\u{202e}swen"]
const odd_matches: List<Text> = ["\u{200b}", "\u{202e}ybreD"]

// Each one's mailbox and name.
const odd_people: List<(Text, Text)> = [
  ("other", "pat\u{fff9}"),
  ("kim", "kim\u{fffc}"),
  ("blank", "\u{2800}"),
]

const saved_0: [u8] = embed "odd_names/state.0"
const saved_1: [u8] = embed "odd_names/state.1"
const saved_end: [u8] = embed "odd_names/state.end"

fn play_on_old_data(scene: fn(Team)) {
  play_on(
    [("data/state.0", saved_0), ("data/state.1", saved_1), ("data/state.end", saved_end)],
    () => scene(Team { eve: returning("eve"), pat: returning("pat") }),
  )
}

test "features open with their odd names, and can be mended without changing a finished plan" {
  play_on_old_data(team => {
    expect team.order()[5..] == odd_features
    tab = team.eve.open_tab("/features")
    for (name, field, value) in [
      ("Chat", "Load per 1,000 fans", "9"),
      ("Chat\u{fff9}", "Name", "Quiz"),
      ("\u{200b}", "Name", "Video"),
    ] {
      tab.click(css("[aria-label='Edit {name}']"))
      tab.type(field, value)
      tab.click("Save")
    }

    expect team.feature("Chat").rate == 9 and team.order()[5..7] == ["Quiz", "Video"]

    finished = open_match(team.pat, "Old")
    expect finished.is_visible("The plan had 3 features off, and 440 req/s to spare.")
    expect finished.texts(css(".step strong")) == ["Polls", "Reactions", "Chat"] + odd_features
  })
}

test "an edit that leaves an odd name alone keeps it" {
  play_on_old_data(team => {
    for name in odd_features {
      team.change(name, it => { it.rate = 2 })
      expect deeds(team.pat)[0] == "eve changed {name}: load from 1.00 to 2.00"
    }

    for game in team.eve.send(Server.matches.list())[1..] {
      larger = Fixture { ..game.fixture, capacity: 2_000 }
      expect team.eve.send(Server.matches.update(game.id, Edit.of(game.fixture, larger))) == larger
    }

    expect team.eve.send(Server.matches.list())[1..].map(it => it.fixture.name) == odd_matches
  })
}

test "people with odd names can sign in, and old names are compared by today's rule" {
  play_on_old_data(team => {
    for (mailbox, name) in odd_people {
      expect returning(mailbox).send(Server.account.me()).name == name
    }

    expect returning("admin").send(Server.people.invite("kim", "new@example.com", :viewer)) fails e
      and e.message == "There's already someone called kim\u{fffc}."
    expect team.change("Chat\u{fff9}", it => { it.name = "Chat" }) fails e
      and e.message == "There's already a feature called Chat."
  })
}
