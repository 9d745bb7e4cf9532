// The list for switching back on, which tells an engineer which real switch to throw next.
import test_tabs { css }
import server/scenarios
import ./main { play }
import ./team { Team }
import ./duty

with scenarios, test_tabs

test "after full time, the list and the warnings follow a correction to a feature" {
  play(() => {
    team = Team()
    (id, polls) = (team.start_match(70_000), team.id("Polls"))
    for name in ["Polls", "Reactions", "Chat"] { team.tick(id, name) }
    team.eve.send(Server.duty.call_full_time(id))
    team.change("Chat", it => { it.needs = [polls] })
    team.change("Polls", it => { it.instructions = "Flag polls.v2" })

    tab = team.eve.open_tab("/matches/{id}")
    expect tab.texts(css(".restore strong")) == ["Polls", "Chat", "Reactions"]
    expect tab.has_text(css(".restore"), "Flag polls.v2")
    tab.click("Chat is back on")
    expect tab.texts(css(".stranded")) == ["Chat is still on, but can't work without Polls."]
    expect tab.texts(css(".planned strong")) == ["Polls", "Reactions", "Chat"]
  })
}
