// before_partners/ is a store that the build from before matches had partners really wrote. It has
// the team's features, and three matches at one kick-off, oldest first: Old, finished, with 70,000
// fans; Cup, with sam on duty; and Derby, with eve. She ticked off Polls, and a second later so did
// he.
import test_tabs { css }
import server/scenarios
import ./main { play_on }
import ./matches
import ./helpers/accounts { returning }
import ./helpers/screens { call_full_time, catch_up, open_match, planned_with }

with scenarios, test_tabs

const saved_0: [u8] = embed "before_partners/state.0"
const saved_1: [u8] = embed "before_partners/state.1"
const saved_end: [u8] = embed "before_partners/state.end"

fn play_on_old_data(scene: fn()) {
  play_on(
    [("data/state.0", saved_0), ("data/state.1", saved_1), ("data/state.end", saved_end)],
    scene,
  )
}

test "old matches are busy for 120 minutes, and only the open ones are planned together" {
  play_on_old_data(() => {
    eve = returning("eve")
    expect eve.send(Server.matches.list()).map(it => it.fixture.busy_minutes) == [120, 120, 120]
    finished = open_match(eve, "Old")
    expect planned_with(finished) == ""
    expect finished.texts(css(".chart [role=status] strong")) == ["70,000 fans"]
    expect finished.is_visible("The plan had 3 features off, and 650 req/s to spare.")
    for (name, other) in [("Derby", "Cup"), ("Cup", "Derby")] {
      expect planned_with(open_match(eve, name))
        == "Planned with {other}: 80,000 fans in all, with a capacity of 1,000."
    }
  })
}

test "a feature with two old ticks shows the earlier, and one click clears both" {
  play_on_old_data(() => {
    (eve, sam) = (open_match(returning("eve"), "Derby"), open_match(returning("sam"), "Cup"))
    expect eve.texts(css(".ticked")) == ["eve, 2:20 PM"]
    expect sam.texts(css(".ticked")) == ["eve, 2:20 PM, for Derby"]
    expect sam.is_visible("With 1 feature ticked off")
    if each(true, false) {
      call_full_time(sam)
      sam.click("Polls is back on")
      expect sam.is_visible("This match has left nothing switched off.")
    } else {
      sam.click("Polls is off")
      expect not sam.is_checked("Polls is off")
    }

    catch_up()
    expect not eve.is_checked("Polls is off")
    for tab in [copy eve, copy sam] {
      expect tab.texts(css(".entries p"))[0] == "sam switched Polls back on"
    }
  })
}
