// Match day, as the people who are watching one match's screen see it.
import test_tabs { BrowserTab, css, wait }
import server/scenarios
import ./main { play }
import ./people { invited }
import ./team { Team }

with scenarios, test_tabs

fn count_crowd(tab: BrowserTab, crowd: Int) {
  tab.type("Latest count", "{crowd}")
  tab.click("Update")
}

test "a count gives the load, and one that's larger than expected extends the plan" {
  play(() => {
    team = Team()
    tab = team.eve.open_tab("/matches/{team.add_match("Derby", 60_000)}")
    expect tab.texts(css(".reading")) == ["Nobody yet", "Not counted", "Unknown", "50,000 fans"]
    tab.click("Go on duty")
    count_crowd(tab, 40_000)
    expect tab.texts(css(".reading")) == ["eve", "40,000 fans", "80% of capacity", "50,000 fans"]
    expect tab.is_visible("An estimate of 800 req/s")
    expect tab.texts(css(".planned strong")) == ["Polls"]

    count_crowd(tab, 70_000)
    expect tab.is_visible("The crowd is larger than expected, so this plan is for 70,000 fans.")
    expect tab.texts(css(".planned strong")) == ["Polls", "Reactions", "Chat"]
    expect tab.texts(css(".reading.danger")) == ["140% of capacity"]
  })
}

test "when another engineer takes over, the controls go with the duty" {
  play(() => {
    team = Team()
    address = "/matches/{team.start_match(60_000)}"
    (eve, ed) = (team.eve.open_tab(address), invited("ed", :engineer).0.open_tab(address))
    expect team.pat.open_tab(address).count(css("main button")) == 0
    expect not ed.is_visible("Update")
    ed.click("Take over")
    wait(15s)
    expect ed.is_visible("Update") and not eve.is_visible("Update")
    expect eve.is_visible("ed took over duty from eve")
  })
}
