// What a feature may need, and how the form saves what's typed under "Needs".
import test_tabs { BrowserTab, css, role }
import server/scenarios
import ./main { play }
import ./helpers/deeds { deeds }
import ./helpers/screens { call_full_time, held, tick_off }
import ./helpers/team { Team }

with scenarios, test_tabs

test "a feature can't need itself, one that's gone, or the same one twice" {
  play(() => {
    team = Team()
    (polls, chat) = (team.id("Polls"), team.id("Chat"))
    expect team.change("Polls", it => { it.needs = [polls] }) fails e
      and e.message == "A feature can't need itself."
    expect team.change("Polls", it => { it.needs = ["gone"] }) fails e
      and e.message.contains("has been removed")
    expect team.change("Polls", it => { it.needs = [chat, chat] }) fails e
      and e.message.contains("just once")
  })
}

test "features in a circle go off together, and neither waits to go back on" {
  play(() => {
    team = Team()
    team.change("Chat", it => { it.needs = [team.id("Reactions")] })
    tab = team.eve.open_tab("/matches/{team.start_match(70_000)}")
    expect tab.texts(css(".planned li .titled > *")) == [
      "Polls",
      "Chat", "Goes too, since it needs Reactions",
      "Reactions", "Goes too, since it needs Chat",
    ]

    tick_off(tab, ["Chat"])
    expect tab.texts(css(".stranded")) == ["Reactions is still on, but can't work without Chat."]
    tick_off(tab, ["Reactions"])
    expect tab.count(css(".stranded")) == 0

    call_full_time(tab)
    expect tab.texts(css(".restore strong")) == ["Reactions", "Chat"] and held(tab) == ""
  })
}

// ## In the form

const not_chosen = "Choose a feature from the list, or clear this."

// The message has to be beside the field.
fn asks_to_choose(tab: BrowserTab) -> Bool {
  tab.texts(css(".field:has(#needs) .field-error")) == [not_chosen]
}

fn chips(tab: BrowserTab) -> List<Text> {
  tab.texts(css("dialog .chip")).map(it => it.replace(" ×", ""))
}

test "a need that's typed but not chosen stops the save, until it's chosen" {
  play(() => {
    team = Team()
    team.change("Scores", it => { it.needs = [] })
    (derby, lines) = (team.start_match(70_000), deeds(team.pat))
    tab = team.eve.open_tab("/features")
    tab.click("Edit Scores")
    tab.type(css("#needs"), "Feed")
    tab.press("tab")
    tab.click("Save")
    expect asks_to_choose(tab) and tab.value(css("#needs")) == "Feed"
    expect deeds(team.pat) == lines

    tab.click(css("#needs"))
    tab.click(role(:option, "Feed"))
    expect not tab.is_visible(not_chosen)
    tab.click("Save")
    tab.visit("/matches/{derby}")
    expect tab.texts(css(".planned strong")) == ["Polls", "Reactions", "Chat"]
    expect tab.is_visible("Switch off 3 features and the load fits, with 650 req/s to spare.")
    expect tab.texts(css(".never-cut li")) == ["Feed Needed by Scores", "Scores Essential"]
  })
}

test "Enter doesn't get past it, clearing it does, and Cancel forgets it" {
  play(() => {
    team = Team()
    (tab, lines) = (team.eve.open_tab("/features"), deeds(team.pat))
    tab.click("Add a feature")
    tab.type("Name", "Quiz")
    tab.type("Load per 1,000 fans", "1")
    tab.type(css("#needs"), "Polls")
    tab.click(role(:option, "Polls"))
    tab.type(css("#needs"), "Fede")
    tab.press_in(each(css("#needs"), "How to switch it off"), "enter")
    expect asks_to_choose(tab) and deeds(team.pat) == lines
    expect ["Name", "Load per 1,000 fans"].map(it => tab.value(it)) == ["Quiz", "1"]
    expect chips(tab) == ["Polls"] and tab.value(css("#needs")) == "Fede"

    tab.type(css("#needs"), "")
    tab.click("Save")
    expect team.feature("Quiz").needs == [team.id("Polls")]

    tab.click("Edit Quiz")
    tab.type(css("#needs"), "Feed")
    tab.click("Cancel")
    tab.click("Edit Quiz")
    expect tab.value(css("#needs")) == "" and not tab.is_visible(not_chosen)
    expect chips(tab) == ["Polls"]
    expect team.feature("Quiz").needs == [team.id("Polls")]
  })
}

// ## Any way of using the field

table Words | typed: Str {
  nothing   | ""
  spaces    | "  "
  whole     | "Feed"
  part      | " cha"
  misspelt  | "Fede"
  two       | "Feed, Chat"
}

type Key = enter | tab | down | backspace | space
type Move = type(Words) | paste(Words) | press(Key) | click_first | close_list | leave | save

fn make(tab: BrowserTab, move: Move) {
  match move {
    :type(words) => tab.type(css("#needs"), words.typed)
    :paste(words) => tab.paste(css("#needs"), words.typed)
    :press(key) => tab.press_in(css("#needs"), key.name)
    :click_first => {
      tab.click(css("#needs"))
      if tab.texts(css("dialog [role=option]")).first() is some(name) {
        tab.click(role(:option, name))
      }
    }
    :close_list => if tab.attribute(css("#needs"), "aria-expanded") == "true" {
      tab.press("escape")
    }
    :leave => tab.focus("Name")
    :save => {
      tab.focus("Name")  // The open list may be over the button.
      tab.click("Save")
    }
  }
}

test "the form closes only by saving all that Needs shows, and only typing keeps it open" (
  is_new: Bool,
  moves: [Move; 5],
) {
  set_time_limit(5m)
  play(() => {
    team = Team()
    if not is_new { team.add("Quiz", 1, needs: ["Polls"]) }
    (tab, lines) = (team.eve.open_tab("/features"), deeds(team.pat))
    tab.click(if is_new { "Add a feature" } else { "Edit Quiz" })
    tab.type("Name", "Quiz")
    tab.type("Load per 1,000 fans", "2")
    for move in moves[..] + [Move.save] {
      (chosen, typing) = (chips(tab), tab.value(css("#needs")).trim())
      make(tab, move)
      if not tab.is_visible("Save") {
        expect typing == "" and team.feature("Quiz").needs == chosen.map(name => team.id(name))
        return
      }

      expect deeds(team.pat) == lines
      if move is :save { expect typing != "" and asks_to_choose(tab) }
      if tab.value(css("#needs")).trim() == "" { expect not tab.is_visible(not_chosen) }
    }
  })
}
