// What's typed under "Needs" in the feature form, and what's then saved.
import test_tabs { BrowserTab, css, role }
import server/scenarios
import ./history { deeds }
import ./main { play }
import ./team { Team }

with scenarios, test_tabs

const not_chosen = "Choose a feature from the list, or clear this."

// The message has to be beside the field.
fn asks_to_choose(tab: BrowserTab) -> Bool {
  tab.texts(css(".field:has(#needs) .field-error")) == [not_chosen]
}

test "a need that's typed but not chosen stops the save, until it's chosen" {
  play(() => {
    team = Team()
    team.change("Scores", it => { it.needs = [] })
    (derby, lines) = (team.start_match(70_000), deeds(team.pat))
    tab = team.eve.open_tab("/features")
    tab.click("Edit Scores")
    tab.type(css("#needs"), "Feed")
    tab.press("tab")
    tab.click("Save")
    expect asks_to_choose(tab) and tab.value(css("#needs")) == "Feed"
    expect deeds(team.pat) == lines

    tab.click(css("#needs"))
    tab.click(role(:option, "Feed"))
    expect not tab.is_visible(not_chosen)
    tab.click("Save")
    tab.visit("/matches/{derby}")
    expect tab.texts(css(".planned strong")) == ["Polls", "Reactions", "Chat"]
    expect tab.is_visible("Switch off 3 features and the load fits, with 650 req/s to spare.")
    expect tab.texts(css(".never-cut li")) == ["Feed Needed by Scores", "Scores Essential"]
  })
}

test "Enter doesn't get past it, clearing it does, and Cancel forgets it" {
  play(() => {
    team = Team()
    (tab, lines) = (team.eve.open_tab("/features"), deeds(team.pat))
    tab.click("Add a feature")
    tab.type("Name", "Quiz")
    tab.type("Load per 1,000 fans", "1")
    tab.type(css("#needs"), "Polls")
    tab.click(role(:option, "Polls"))
    tab.type(css("#needs"), "Fede")
    tab.press_in(each(css("#needs"), "How to switch it off"), "enter")
    expect asks_to_choose(tab) and deeds(team.pat) == lines
    expect ["Name", "Load per 1,000 fans"].map(it => tab.value(it)) == ["Quiz", "1"]
    expect tab.texts(css("dialog .chip")) == ["Polls"] and tab.value(css("#needs")) == "Fede"

    tab.type(css("#needs"), "")
    tab.click("Save")
    expect team.feature("Quiz").needs == [team.id("Polls")]

    tab.click("Edit Quiz")
    tab.type(css("#needs"), "Feed")
    tab.click("Cancel")
    tab.click("Edit Quiz")
    expect tab.value(css("#needs")) == "" and not tab.is_visible(not_chosen)
    expect tab.texts(css("dialog .chip")) == ["Polls"]
    expect team.feature("Quiz").needs == [team.id("Polls")]
  })
}
