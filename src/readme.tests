// Follows "Your first plan" in README.md, from an empty server and through the page alone.
import test_tabs { BrowserTab, css, open_tab, role }
import server/scenarios { checkpoint }
import ./main { play }
import ./helpers/accounts { mailed_code, sign_in_by_form }
import ./helpers/screens { count_crowd, loads, readings, tick_off }

with scenarios, test_tabs

fn switch_to(tab: BrowserTab, name: Str) {
  tab.click("Account")
  tab.click("Sign out")
  sign_in_by_form(tab, name, "a-password")
}

// Leaves the tab signed in as the last one to accept.
fn invite_the_team(tab: BrowserTab) {
  since = checkpoint()
  tab.click("People")
  for (name, title) in [("eve", "Engineer"), ("pat", "Product lead")] {
    tab.click("Invite someone")
    tab.type("Their name", name)
    tab.type("Their email", "{name}@example.com")
    tab.click(role(:radio, title))
    tab.click("Invite")
  }

  for name in ["eve", "pat"] {
    tab.visit("/reset#{mailed_code(name, since)}")
    tab.type("Password", "a-password")
    tab.click("Set password")
    tab.click("Sign in with it")
    sign_in_by_form(tab, name, "a-password")
  }
}

fn enter_the_features(tab: BrowserTab) {
  tab.click("Features")
  for (name, load, need) in [
    ("Polls", "4", ""),
    ("Feed", "2", ""),
    ("Chat", "8.5", ""),
    ("Reactions", "2.5", "Chat"),
    ("Scores", "3", "Feed"),
  ] {
    tab.click("Add a feature")
    tab.type("Name", name)
    tab.type("Load per 1,000 fans", load)
    if need != "" {
      tab.type(css("#needs"), need)
      tab.click(role(:option, need))
    }

    tab.click("Save")
  }
}

test "the README's example gives the plan and the first tick that it shows" {
  play(() => {
    tab = open_tab("/")
    sign_in_by_form(tab, "admin", "a-password")
    invite_the_team(tab)
    switch_to(tab, "eve")
    enter_the_features(tab)

    switch_to(tab, "pat")
    tab.click("Ranking")
    for name in ["Polls", "Feed", "Chat", "Reactions"] { tab.click("Rank {name}") }
    tab.click("Mark Scores essential")

    switch_to(tab, "eve")
    tab.click("Add a match")
    tab.type("Match", "Derby")
    tab.type("Kick-off", "2027-03-06T15:00")
    tab.type("Expected crowd", "70,000")
    tab.type("Server capacity", "1,000")
    tab.click("Save")
    expect loads(tab) == ["1,400 req/s", "350 req/s"]
    expect tab.is_visible("Switch off 3 features and the load fits, with 650 req/s to spare.")
    expect tab.texts(css(".planned h3, .planned .saving, .planned strong")) == [
      "From 50,001 fans", "Saves 280 req/s", "Polls",
      "From 62,501 fans", "Saves 770 req/s", "Reactions", "Chat",
    ]
    expect tab.has_text(css(".ceiling"), "From 200,001 fans there's nothing left to cut")

    tab.click("Go on duty")
    count_crowd(tab, 55_000)
    expect readings(tab)[0] == "110% of capacity" and tab.texts(css(".due strong")) == ["Polls"]
    tick_off(tab, ["Polls"])
    expect readings(tab) == ["88% of capacity", "62,500 fans"]
  })
}
