// Only its box changes a tick. The rest of the checklist is there to be read and copied.
import test_tabs { BoundingBox, BrowserTab, css }
import server/scenarios
import ./duty
import ./main { play }
import ./helpers/deeds { deeds, deeds_since }
import ./helpers/saturday { Saturday }
import ./helpers/screens { catch_up, count_crowd, readings, tick_off }

with scenarios, test_tabs

const command = "flagctl set polls_enabled false"

test "clicking a switch's name or instructions changes no tick, but its box does" {
  play(() => {
    Saturday { team, eve, sam, .. } = Saturday()
    team.change("Polls", it => { it.instructions = command })
    count_crowd(eve, 55_000)
    lines = deeds(team.pat)
    for words in [css(".how"), css(".step strong", text: "Polls")] {
      eve.click(words)
      eve.double_click(words)
      expect eve.texts(css(".due strong")) == ["Polls"] and readings(eve)[0] == "110% of capacity"
      expect deeds(team.pat) == lines
    }

    tick_off(eve, ["Polls"])
    expect readings(eve)[0] == "88% of capacity"
    sam.click(css(".how"))
    expect sam.is_checked("Polls is off")
    expect deeds_since(team.pat, lines) == ["eve switched off Polls"]

    sam.press_in("Polls is off", "space")
    catch_up()
    expect eve.texts(css(".entries p"))[..3]
      == ["sam switched Polls back on", "eve switched off Polls", "eve counted 55,000 fans"]
  })
}

// Clicks all over a cut's card, apart from on its boxes.
fn click_around_boxes(tab: BrowserTab, card: Str) {
  (outline, boxes) = (tab.bounding_box(css(card)), tab.bounding_boxes(css("{card} input")))
  for y in 6..outline.height.to_int_clamped(0, 9_999) - 4 by 12 {
    for x in 6..outline.width.to_int_clamped(0, 9_999) - 4 by 60 {
      point = BoundingBox { x: outline.x + F64(x), y: outline.y + F64(y), width: 1, height: 1 }
      if boxes.any(box => box.overlaps(point)) { continue }
      tab.point_at(css(card), F64(x), F64(y))
      tab.pointer_down()
      tab.pointer_up()
    }
  }
}

// This goes by position, so it covers whatever is added to a card. Between them, the cards have
// every kind of note, this match's tick and another's, and a cut in reserve.
test "no click on the checklist changes a tick, unless it's on a box" {
  set_time_limit(5m)
  play(() => {
    Saturday { team, sam_client, derby, cup, eve, .. } = Saturday()
    team.add("Quiz", 1)
    for name in ["Polls", "Chat", "Quiz"] {
      team.change(name, it => { it.instructions = command })
    }

    team.tick(derby, "Reactions")
    sam_client.send(Server.duty.tick(cup, team.id("Polls"), true))
    count_crowd(eve, 70_000)
    eve.resize(each(1_280, 390), 800)

    lines = deeds(team.pat)
    expect eve.count(css(".step")) == 3
    for name in ["Polls", "Chat", "Quiz"] {
      click_around_boxes(eve, ".step:has([aria-label='{name} is off'])")
      expect deeds_since(team.pat, lines).is_empty()
    }
  })
}

test "on a phone, a box is big enough for a finger, and a tap on its words does nothing" {
  play(() => {
    Saturday { eve, .. } = Saturday()
    eve.resize(390, 800)
    expect eve.bounding_boxes(css(".step input")).all(box => box.width >= 44 and box.height >= 44)
    eve.tap(css(".step strong", text: "Polls"))
    expect not eve.is_checked("Polls is off")
    eve.tap("Polls is off")
    expect eve.is_checked("Polls is off")
  })
}
