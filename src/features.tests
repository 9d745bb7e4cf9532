import server/scenarios
import ./history { deeds }
import ./main { play }
import ./people { invited }
import ./team { Team }

with scenarios

test "only an engineer can add or edit a feature" {
  play(() => {
    (team, (other, _)) = (Team(), invited("vic", each(:viewer, :product_lead)))
    (polls, quiz) = (Details { name: "Polls", rate: 4 }, Details { name: "Quiz", rate: 1 })
    expect other.send(Server.features.add(quiz)) fails e
      and e.message == "Only an engineer can do that."
    expect other.send(Server.features.update(team.id("Polls"), Edit.of(polls, quiz))) fails e
      and e.message == "Only an engineer can do that."
  })
}

test "two features can't share a name, however it's typed" {
  play(() => {
    team = Team()
    team.add("Fan quiz", 4)
    expect team.add(" FAN  quiz", 1) fails e
      and e.message == "There's already a feature called Fan quiz."
    expect team.change("Polls", it => { it.name = "chat" }) fails e
      and e.message == "There's already a feature called Chat."
  })
}

test "a name can't be only spaces, even unusual ones" {
  expect Name.of(each("", " ", "\u{a0}", "\u{3000}")) is none
}

test "a feature can't need itself, one that's gone, or the same one twice" {
  play(() => {
    team = Team()
    (polls, chat) = (team.id("Polls"), team.id("Chat"))
    expect team.change("Polls", it => { it.needs = [polls] }) fails e
      and e.message == "A feature can't need itself."
    expect team.change("Polls", it => { it.needs = ["gone"] }) fails e
      and e.message.contains("has been removed")
    expect team.change("Polls", it => { it.needs = [chat, chat] }) fails e
      and e.message.contains("just once")
  })
}

test "the history says what an edit changed, and leaves out one that changed nothing" {
  play(() => {
    team = Team()
    chat = team.id("Chat")
    team.change("Polls", it => { it = Details { name: "Votes", rate: 4.25, needs: [chat] } })
    team.change("Votes", _ => {})
    expect deeds(team.pat)[0]
      == "eve changed Polls: renamed Votes; load from 4.00 to 4.25; now needs Chat"
  })
}

test "a feature can't be removed while another needs it, or from a screen that's behind" {
  play(() => {
    team = Team()
    (chat, reactions) = (team.feature("Chat"), team.feature("Reactions"))
    expect team.pat.send(Server.features.remove(Seen.of(chat))) fails e
      and e.message == "Chat can't be removed while Reactions needs it."

    team.change("Reactions", it => { it.needs = [] })
    expect team.pat.send(Server.features.remove(Seen.of(reactions))) fails e
      and e.code == "changed_elsewhere"
    team.pat.send(Server.features.remove(Seen.of(chat)))
    expect team.order() == ["Polls", "Feed", "Reactions", "Scores"]
  })
}

test "an engineer can remove a feature that isn't ranked yet, but a viewer can't" {
  play(() => {
    team = Team()
    team.add("Quiz", 1)
    expect team.eve.send(Server.features.removable()) == [team.id("Quiz")]
    removing = Server.features.remove(Seen.of(team.feature("Quiz")))
    expect invited("vic").0.send(removing) fails e and e.kind is :forbidden
    team.eve.send(removing)
    expect not team.order().has("Quiz")
  })
}
