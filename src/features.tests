import test_tabs { css, role }
import server/scenarios
import ./main { play }
import ./helpers/accounts { invited }
import ./helpers/deeds { deeds }
import ./helpers/team { Team }

with scenarios

test "only an engineer can add or edit a feature" {
  play(() => {
    (team, (other, _)) = (Team(), invited("vic", each(:viewer, :product_lead)))
    (polls, quiz) = (Details { name: "Polls", rate: 4 }, Details { name: "Quiz", rate: 1 })
    expect other.send(Server.features.add(quiz)) fails e
      and e.message == "Only an engineer can do that."
    expect other.send(Server.features.update(team.id("Polls"), Edit.of(polls, quiz))) fails e
      and e.message == "Only an engineer can do that."
  })
}

test "the history says what an edit changed, and leaves out one that changed nothing" {
  play(() => {
    team = Team()
    chat = team.id("Chat")
    team.change("Polls", it => { it = Details { name: "Votes", rate: 4.25, needs: [chat] } })
    team.change("Votes", _ => {})
    expect deeds(team.pat)[0]
      == "eve changed Polls: renamed Votes; load from 4.00 to 4.25; now needs Chat"
  })
}

test "a feature can't be removed while another needs it, or from a screen that's behind" {
  play(() => {
    team = Team()
    (chat, reactions) = (team.feature("Chat"), team.feature("Reactions"))
    expect team.pat.send(Server.features.remove(Seen.of(chat))) fails e
      and e.message == "Chat can't be removed while Reactions needs it."

    team.change("Reactions", it => { it.needs = [] })
    expect team.pat.send(Server.features.remove(Seen.of(reactions))) fails e
      and e.code == "changed_elsewhere"
    team.pat.send(Server.features.remove(Seen.of(chat)))
    expect team.order() == ["Polls", "Feed", "Reactions", "Scores"]
  })
}

test "an engineer can remove a feature that isn't ranked yet, but a viewer can't" {
  play(() => {
    team = Team()
    team.add("Quiz", 1)
    expect team.eve.send(Server.features.removable()) == [team.id("Quiz")]
    removing = Server.features.remove(Seen.of(team.feature("Quiz")))
    expect invited("vic").0.send(removing) fails e and e.kind is :forbidden
    team.eve.send(removing)
    expect not team.order().has("Quiz")
  })
}

// ## Through the page

test "the table shows each feature's load, needs and ranking, with the totals" with test_tabs {
  play(() => {
    Team().add("Video", 1_200.25, needs: ["Feed", "Polls"])
    tab = invited("vic").0.open_tab("/features")
    expect tab.texts(css("td strong")) == ["Video", "Chat", "Polls", "Scores", "Reactions", "Feed"]
    expect tab.texts(css(".rate")) == ["1,200.25", "8.50", "4.00", "3.00", "2.50", "2.00"]
    expect tab.texts(css(".needs")) == ["Polls, Feed", "–", "–", "Feed", "Chat", "–"]
    expect tab.texts(css("td .badge"))
      == ["Not ranked yet", "No. 3", "No. 1", "Essential", "No. 4", "An essential needs it"]
    expect tab.texts(css(".stats dd")) == ["1,220.25", "1,215.25", "5"]
    expect tab.count(css("td button")) == 0 and not tab.is_visible("Add a feature")
  })
}

test "an engineer adds a feature, corrects a mistake, edits it and removes it" with test_tabs {
  play(() => {
    team = Team()
    tab = team.eve.open_tab("/features")
    tab.click("Add a feature")
    tab.type("Name", "Quiz")
    tab.type("Load per 1,000 fans", "0")
    tab.type(css("#needs"), "pol")
    tab.click(role(:option, "Polls"))
    tab.click("Save")
    expect tab.is_visible("Enter a load from 0.01 to 100,000.")
    tab.type("Load per 1,000 fans", "1.25")
    tab.click("Save")
    expect team.feature("Quiz").rate == 1.25 and team.feature("Quiz").needs == [team.id("Polls")]

    tab.click("Edit Quiz")
    tab.click(css(".chip-remove"))
    tab.click("Save")
    expect team.feature("Quiz").needs.is_empty()

    tab.click("Remove Quiz")
    tab.click("Remove")
    expect not team.order().has("Quiz")
  })
}

test "an edit doesn't overwrite another engineer's without asking" with test_tabs {
  play(() => {
    team = Team()
    tab = invited("ed", :engineer).0.open_tab("/features")
    tab.click("Edit Polls")
    tab.type("Load per 1,000 fans", "5")
    team.change("Polls", it => { it.rate = 6 })
    tab.click("Save")
    expect tab.has_text(css("body"), "while you were editing") and team.feature("Polls").rate == 6
  })
}
