// Matches that are planned together, as their engineers see them.
import test_tabs { css }
import server/scenarios
import ./main { play }
import ./helpers/saturday { Saturday }
import ./helpers/screens {
  call_full_time, catch_up, change, count_crowd, delete_match, loads, planned_with, readings,
}
import ./helpers/team { at }

with scenarios, test_tabs

test "two matches at once are each planned for both crowds, until their spells part" {
  play(() => {
    Saturday { team, eve, sam, .. } = Saturday()
    both = "80,000 fans in all, with a capacity of 1,000."
    lines: List<Text> = ["Planned with Cup: {both}", "Planned with Derby: {both}"]
    expect [planned_with(eve), planned_with(sam)] == lines
    for tab in [copy eve, copy sam] {
      expect loads(tab) == ["1,600 req/s", "400 req/s"]
      expect tab.texts(css(".planned h3")) == ["From 50,001 fans", "From 62,501 fans"]
      expect tab.texts(css(".saving")) == ["Saves 320 req/s", "Saves 880 req/s"]
      expect tab.texts(css(".chart [role=status] > *")) == ["80,000 fans", "Switch off 3 features"]
      expect tab.count(css(".scoreboard .warning")) == 0
    }

    (cards, ranking) = (team.pat.open_tab("/"), team.pat.open_tab("/ranking"))
    expect cards.texts(css(".partners")) == lines
    expect cards.texts(css(".verdict")) == ["Switch off 3 features", "Switch off 3 features"]
    expect cards.texts(css(".fixture .titled small"))[0] == "Mar 6, 2027, 3:00 PM · 40,000 fans"
    expect ranking.texts(css(".preview p > *")) == ["80,000 fans", "Switch off 3 features"]

    change(sam, "Kick-off", "2027-03-06T17:00")
    expect cards.texts(css(".verdict")) == ["Everything stays on", "Everything stays on"]
    for tab in [copy eve, copy sam, copy cards] { expect planned_with(tab) == "" }
    for tab in [copy eve, copy sam] { expect tab.is_visible("Everything stays on") }

    change(eve, "Busy for", "121")
    expect [planned_with(eve), planned_with(sam)] == lines
    expect eve.texts(css(".entries p"))[0] == `eve changed the match: "Busy for" from 120 to 121`
  })
}

test "a plan is for the busiest moment, and the lowest capacity among its own partners" {
  play(() => {
    Saturday { team, eve, sam, derby, .. } =
      Saturday(derby_fans: 30_000, cup_fans: 32_500, cup_at: "16:30")
    early_id = team.add_match("Early", 25_000, at("13:30"))
    early = team.pat.open_tab("/matches/{early_id}")
    catch_up()
    expect planned_with(eve)
      == "Planned with Early, Cup: 62,500 fans in all, with a capacity of 1,000."
    expect eve.texts(css(".planned strong")) == ["Polls"]
    expect eve.is_visible("Switch off 1 feature and the load fits, with 0 req/s to spare.")
    expect planned_with(sam) == "Planned with Derby: 62,500 fans in all, with a capacity of 1,000."
    for_early = "Planned with Derby: 55,000 fans in all, with a capacity of 1,000."
    expect planned_with(early) == for_early

    change(sam, "Server capacity", "800")
    for tab in [copy eve, copy sam] {
      expect planned_with(tab).ends_with("62,500 fans in all, with a capacity of 800.")
      expect tab.texts(css(".planned h3")) == ["From 40,001 fans", "From 50,001 fans"]
      expect loads(tab)[1] == "313 req/s" and readings(tab)[1] == "40,000 fans"
      expect tab.is_visible("Switch off 3 features and the load fits, with 487 req/s to spare.")
      expect tab.has_text(css(".ceiling"), "From 160,001 fans")
      expect tab.texts(css("text.load")).last() == "1.2K"
    }

    expect planned_with(early) == for_early and early.texts(css(".planned strong")) == ["Polls"]
    expect early.texts(css(".planned h3")) == ["From 50,001 fans"]
    expect team.pat.open_tab("/").texts(css(".usage"))[1] == "157% of capacity, or 40% after cuts"
    expect team.pat.open_tab("/ranking?preview={derby}").texts(css(".preview p > *"))
      == ["62,500 fans", "Switch off 3 features"]
    count_crowd(eve, 20_000)
    expect readings(eve)[0] == "50% of capacity"
  })
}

test "matches that have both been counted are partners, until one finishes" {
  play(() => {
    Saturday { eve, sam, .. } = Saturday(cup_at: "17:00")
    count_crowd(eve, 35_000)
    expect planned_with(eve) == "" and planned_with(sam) == "" and eve.count(css(".in-all")) == 0
    count_crowd(sam, 30_000)
    for (tab, other) in [(copy eve, "Cup"), (copy sam, "Derby")] {
      expect planned_with(tab)
        == "Planned with {other}: 65,000 fans in all, with a capacity of 1,000."
      expect loads(tab)[1] == "325 req/s" and readings(tab)[0] == "130% of capacity"
    }

    call_full_time(eve)
    expect planned_with(sam) == "" and readings(sam)[0] == "60% of capacity"
    expect sam.is_visible("Everything can stay on, with 200 req/s to spare.")
  })
}

test "a shortfall is both matches', and goes when one is deleted" {
  play(() => {
    Saturday { eve, sam, .. } = Saturday(derby_fans: 120_000, cup_fans: 90_000)
    for tab in [copy eve, copy sam] {
      expect tab.has_text(css(".scoreboard .danger"), "Short by 50 req/s")
    }

    delete_match(sam)
    expect eve.is_visible("Switch off 3 features and the load fits, with 400 req/s to spare.")
  })
}

test "a total over a billion counts as a billion, with a warning" {
  play(() => {
    Saturday { team, eve, sam, .. } = Saturday(derby_fans: 600_000_000, cup_fans: 600_000_000)
    for tab in [copy eve, copy sam] { count_crowd(tab, 600_000_000) }
    for tab in [copy eve, copy sam] {
      expect planned_with(tab).contains(": 1,000,000,000 fans in all")
      expect tab.has_text(css(".scoreboard"), "Short by 4,999,000 req/s")
      expect tab.has_text(css(".too-large"), "The total is over a billion fans")
      expect tab.is_visible("1,000,000,000 fans in all")
        and tab.is_visible("An estimate of 20,000,000 req/s")
    }

    expect team.pat.open_tab("/").count(css(".too-large")) == 2
    call_full_time(eve)
    expect eve.count(css(".too-large")) == 1 and sam.count(css(".too-large")) == 0
  })
}
