// These read a match's plan back from its screen. helpers/team.tests works out the figures.
import test_tabs { css }
import server/scenarios
import ../share/forms { Details }
import ./features
import ./main { play }
import ./helpers/accounts { invited }
import ./helpers/deeds { deeds }
import ./helpers/screens { catch_up, count_crowd, readings, tick_off }
import ./helpers/team { Team }

with scenarios, test_tabs

test "the plan lists its cuts and their crowds, and keeps the rest in reserve" {
  play(() => {
    team = Team()
    team.change("Polls", it => { it.instructions = "Flag polls.on" })
    tab = team.pat.open_tab("/matches/{team.add_match("Derby", 60_000)}")
    expect tab.texts(css(".scoreboard dd"))
      == ["60,000 fans", "1,000 req/s", "1,200 req/s", "960 req/s"]
    expect tab.is_visible("Switch off 1 feature and the load fits, with 40 req/s to spare.")
    expect tab.texts(css(".step h3")) == ["From 50,001 fans", "From 62,501 fans"]
    expect tab.has_text(css(".ceiling"), "From 200,001 fans there's nothing left to cut")
    expect tab.texts(css(".saving")) == ["Saves 240 req/s", "Saves 660 req/s"]
    expect tab.texts(css(".planned li .titled > *")) == ["Polls", "Flag polls.on"]
    expect tab.texts(css(".reserve li .titled > *"))
      == ["Reactions", "Goes too, since it needs Chat", "Chat"]
    expect tab.texts(css(".never-cut li > *"))
      == ["Feed", "Needed by Scores", "Scores", "Essential"]
    expect not tab.is_visible("Edit") and not tab.is_visible("Delete")
  })
}

test "a shortfall is reported until an engineer finds the capacity" {
  play(() => {
    team = Team()
    tab = team.eve.open_tab("/matches/{team.add_match("Final", 250_000)}")
    expect tab.has_text(css(".scoreboard .alert"), "Short by 250 req/s")
      and tab.has_text(css(".scoreboard .alert"), "needs a capacity of 1,250.")
    expect tab.texts(css(".planned strong")) == ["Polls", "Reactions", "Chat"]
    tab.click("Edit")
    tab.type("Server capacity", "1250")
    tab.click("Save")
    expect tab.is_visible("Switch off 3 features and the load fits, with 0 req/s to spare.")
  })
}

test "with nothing essential, the plan may cut everything, and then any crowd fits" {
  play(() => {
    team = Team()
    team.set_essential("Scores", false)
    expect deeds(team.pat)[0] == "pat marked Scores as no longer essential"
    tab = team.eve.open_tab("/matches/{team.start_match(400_000)}")
    count_crowd(tab, 400_000)
    expect tab.texts(css(".planned h3, .planned strong")) == [
      "From 50,001 fans", "Polls",
      "From 62,501 fans", "Scores", "Feed",
      "From 90,910 fans", "Reactions", "Chat",
    ]
    expect tab.is_visible("Switch off 5 features and the load fits, with 1,000 req/s to spare.")
    expect tab.is_visible("Nothing is essential, so the plan may cut everything.")
    expect tab.count(css(".ceiling")) == 0

    tick_off(tab, ["Polls", "Scores", "Feed", "Reactions", "Chat"])
    expect readings(tab) == ["0% of capacity", "Any crowd"]
  })
}

test "when everything has to stay on, there are no cuts, and only more capacity will do" {
  play(() => {
    team = Team()
    for name in ["Polls", "Reactions"] { team.set_essential(name, true) }
    tab = team.eve.open_tab("/matches/{team.start_match(60_000)}")
    expect tab.count(css(".step")) == 0
    expect tab.is_visible("There's nothing that may be switched off.")
    expect tab.is_visible(
      "Short by 200 req/s, even with every possible cut. What has to stay on needs a capacity of 1,200."
    )
    expect tab.texts(css(".ceiling"))
      == ["From 50,001 fans there's nothing left to cut, and only more capacity will do."]
    expect tab.texts(css(".never-cut li")) == [
      "Polls Essential",
      "Feed Needed by Scores",
      "Chat Needed by Reactions",
      "Reactions Essential",
      "Scores Essential",
    ]

    tab.click("Features")
    expect tab.texts(css(".stats dd")) == ["20", "0", "20"]
  })
}

test "an open plan follows the ranking, and says which features aren't ranked" {
  play(() => {
    team = Team()
    tab = team.eve.open_tab("/matches/{team.add_match("Derby", 50_000)}")
    expect tab.is_visible("Nothing needs to go off.")
    team.add("Video", 5)
    team.set_essential("Reactions", true)
    catch_up()
    expect tab.texts(css(".planned li .titled > *")) == ["Polls", "Video", "Not ranked yet"]
    expect tab.texts(css(".step h3")) == ["From 40,001 fans", "From 47,620 fans"]
  })
}

// The plot runs from (42, 196) to (342, 16), which here is 150,000 fans and 1,500 req/s.
test "the chart drops at each cut, and trying another crowd leaves the plan alone" {
  play(() => {
    team = Team()
    tab = team.pat.open_tab("/matches/{team.add_match("Derby", 100_000)}")
    expect tab.texts(css("text.crowd")) == ["0 fans", "50K", "100K", "150K"]
    expect tab.texts(css("text.load")) == ["req/s", "500", "1K", "1.5K"]
    expect tab.attribute(css("line.capacity"), "y1") == "76"
    expect tab.attribute(css("polyline.uncut"), "points") == "42,196 192,16"
    expect tab.attribute(css("polyline.with-cuts"), "points")
      == "42,196 142,76 142,100 167,76 167,158 342,106"

    tab.type("Try another crowd", "55000")
    expect tab.texts(css(".chart [role=status] > *")) == ["55,000 fans", "Switch off 1 feature"]
    expect tab.attribute(css(".chart circle"), "cx") == "152"
    expect tab.attribute(css(".chart circle"), "cy") == "90"
    expect tab.count(css(".planned strong")) == 3
  })
}

test "the screen copes with the most features and the largest numbers" {
  set_time_limit(120s)
  play(() => {
    team = Team { eve: invited("eve", :engineer).0, pat: invited("pat", :product_lead).0 }
    var ids = List<Text>()
    for number in 0..200 {
      details = Details { name: "F{number}", rate: 100_000, needs: ids[max(0, number - 10)..] }
      ids.push(team.eve.send(Server.features.add(details)))
    }

    tab = team.eve.open_tab("/matches/{team.add_match("Final", 1_000_000_000)}")
    expect tab.texts(css(".scoreboard dd"))[2..] == ["20,000,000,000,000 req/s", "0 req/s"]
    expect tab.texts(css(".planned strong")) == List.filled_by(200, at => "F{199 - at}")
    expect tab.count(css(".chart polyline")) == 2
  })
}
