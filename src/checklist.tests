// Only its box changes a tick. The rest of the checklist is there to be read and copied.
import test_tabs { BrowserTab, css, wait }
import server/scenarios
import ./history { deeds, deeds_since }
import ./main { play }
import ./saturday { Saturday, count, readings }
import ./team

with scenarios, test_tabs

const command = "flagctl set polls_enabled false"

test "clicking a switch's name or instructions changes no tick, but its box does" {
  play(() => {
    Saturday { team, eve, sam, .. } = Saturday()
    team.change("Polls", it => { it.instructions = command })
    count(eve, 55_000)
    lines = deeds(team.pat)
    for words in [css(".how"), css(".step strong", text: "Polls")] {
      eve.click(words)
      eve.double_click(words)
      expect eve.texts(css(".due strong")) == ["Polls"] and readings(eve)[0] == "110% of capacity"
      expect deeds(team.pat) == lines
    }

    eve.click("Polls is off")
    wait(15s)
    expect readings(eve)[0] == "88% of capacity"
    sam.click(css(".how"))
    expect sam.is_checked("Polls is off")
    expect deeds_since(team.pat, lines) == ["eve switched off Polls"]

    sam.press_in("Polls is off", "space")
    wait(15s)
    expect eve.texts(css(".entries p"))[..3]
      == ["sam switched Polls back on", "eve switched off Polls", "eve counted 55,000 fans"]
  })
}
