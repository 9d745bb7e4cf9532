// The warnings about features that are still on, but can't work without one that's ticked off.
import test_tabs { css }
import server/scenarios
import ./main { play }
import ./helpers/screens { call_full_time, count_crowd }
import ./helpers/team { Team }

with scenarios, test_tabs

test "a cut that's half made isn't done, and the feature that it strands is named" {
  play(() => {
    team = Team()
    tab = team.eve.open_tab("/matches/{team.start_match(70_000)}")
    tab.click("Chat is off")
    expect tab.texts(css(".stranded")) == ["Reactions is still on, but can't work without Chat."]
    expect tab.count(css(".done")) == 0
    tab.click("Reactions is off")
    expect tab.count(css(".stranded")) == 0 and tab.count(css(".done")) == 1
  })
}

test "a feature is warned of when what it needs is on, but broken" {
  play(() => {
    team = Team()
    team.add("Stickers", 1, needs: ["Reactions"])
    tab = team.eve.open_tab("/matches/{team.start_match(70_000)}")
    count_crowd(tab, 60_000)
    tab.click("Chat is off")
    expect tab.texts(css(".stranded")) == [
      "Reactions is still on, but can't work without Chat.",
      "Stickers is still on, but can't work without Chat.",
    ]
    expect tab.is_visible("75% of capacity")
    tab.click("Reactions is off")
    expect tab.texts(css(".stranded"))
      == ["Stickers is still on, but can't work without Reactions."]
    tab.click("Stickers is off")
    expect tab.count(css(".stranded")) == 0
  })
}

test "a warning names each ticked-off feature that's in the way, and stays after full time" {
  play(() => {
    team = Team()
    team.add("Stickers", 1, needs: ["Reactions"])
    team.add("Quiz", 1, needs: ["Stickers", "Polls"])
    tab = team.eve.open_tab("/matches/{team.start_match(70_000)}")
    for name in each(["Polls", "Chat"], ["Chat", "Polls"]) { tab.click("{name} is off") }
    warnings: List<Text> = [
      "Reactions is still on, but can't work without Chat.",
      "Stickers is still on, but can't work without Chat.",
      "Quiz is still on, but can't work without Polls, Chat.",
    ]
    expect tab.texts(css(".stranded")) == warnings
    call_full_time(tab)
    expect tab.texts(css(".stranded")) == warnings
  })
}
