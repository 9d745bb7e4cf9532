import calls { CallErrorKind, Edit }
import tasks
import server/scenarios
import ./features
import ./main { play, restart }
import ./matches
import ./people
import ./ranking
import ./helpers/accounts { invited, signed_in }
import ./helpers/deeds { deeds }
import ./helpers/team { Team, add_and_go_on_duty, fixture, go_on_duty }

with scenarios

test "only the engineer on duty can tick a switch or count the crowd" {
  play(() => {
    team = Team()
    id = team.start_match(60_000)
    team.tick(id, "Polls")
    (other, _) = invited("ed", each(:viewer, :engineer, :product_lead, :admin))
    for call in [
      Server.duty.tick(id, team.id("Chat"), true),
      Server.duty.tick(id, team.id("Polls"), false),
      Server.duty.count_crowd(id, 5),
      Server.duty.step_down(id),
      Server.duty.call_full_time(id),
      Server.duty.reopen(id),
    ] {
      expect other.send(call) fails e
        and e.message == "Only the engineer on duty can do that, and that's eve."
    }
  })
}

test "only an engineer can go on duty, and one who is demoted or disabled comes off it" {
  play(() => {
    team = Team()
    (id, (ed, ed_id)) = (team.add_match("Cup tie", 60_000), invited("ed", :engineer))
    _ = team.start_match(60_000)
    expect go_on_duty(team.pat, id) fails e and e.kind is :forbidden
    go_on_duty(ed, id)
    removals = [Server.people.set_role(ed_id, :viewer), Server.people.set_disabled(ed_id, true)]
    (way, refusal) = each((0, CallErrorKind.forbidden), (1, CallErrorKind.signed_out))
    signed_in("admin").send(removals[way])
    expect ed.send(Server.duty.tick(id, team.id("Polls"), true)) fails e and e.kind == refusal
    expect team.pat.send(Server.matches.list()).map(it => it.on_duty?.name) == [none, "eve"]
    expect deeds(team.pat)[0] == "Admin took ed off duty"
  })
}

test "of three engineers who go on duty at once, just one does" {
  play(() => {
    id = Team().add_match("Derby", 60_000)
    engineers = ["al", "bo", "cy"].map(name => invited(name, :engineer).0)
    replies =
      tasks.map_index(3, at => engineers[at].post_call(Server.duty.start(id, Seen.of(none))))
    expect replies.count(reply => reply.contains("Someone has just gone on or off duty")) == 2
    expect engineers.count(it => it.send(Server.matches.list())[0].is_my_duty) == 1
  })
}

test "of three matches' engineers who tick a feature off at once, or clear it, just one does" {
  set_time_limit(120s)
  play(() => {
    team = Team()
    (polls, engineers) =
      (team.id("Polls"), ["al", "bo", "cy"].map(name => invited(name, :engineer).0))
    ids = engineers.map(engineer => add_and_go_on_duty(engineer, fixture("Derby", 60_000)))

    is_off = each(true, false)
    if not is_off { engineers[0].send(Server.duty.tick(ids[0], polls, true)) }
    line_count = deeds(team.pat).size
    statuses = simulate(only: [], () => {
      tasks.map_index(
        3,
        at => engineers[at].post_call(Server.duty.tick(ids[at], polls, is_off)).status(),
      )
    })

    expect statuses.all(it => it == 200) and deeds(team.pat).size == line_count + 1
    expect team.pat.send(Server.matches.list()).sum(it => it.ticked_ids.size)
      == if is_off { 1 } else { 0 }
  })
}

test "a tick that races with a change that would forbid it comes first, or is refused" {
  set_time_limit(120s)
  play(() => {
    team = Team()
    (id, polls) = (team.start_match(60_000), team.feature("Polls"))
    rivals = [
      (copy team.pat, Server.ranking.set_essential(polls.id, true)),
      (copy team.pat, Server.features.remove(Seen.of(polls))),
      (copy team.eve, Server.duty.call_full_time(id)),
      (copy team.eve, Server.matches.delete(id, Seen.of(fixture("Derby", 60_000)))),
    ]
    (rival, is_removal) = each((0, false), (1, true), (2, false), (3, true))
    callers = [(copy team.eve, Server.duty.tick(id, polls.id, true)), copy rivals[rival]]
    were_saved = simulate(only: [], () => {
      tasks.map_index(2, at => callers[at].0.post_call(callers[at].1).status() < 300)
    })

    latest = deeds(team.pat)[..were_saved.count(it => it)]
    if were_saved[0] {
      expect latest.last() == "eve switched off Polls" and were_saved[1] == not is_removal
    } else {
      expect were_saved[1] and not deeds(team.pat).has("eve switched off Polls")
    }

    expect team.pat.send(Server.matches.list()).any(it => it.ticked_ids.size > 0) == were_saved[0]
  })
}

test "a finished match keeps a demoted engineer's name, but not their powers" {
  play(() => {
    team = Team()
    id = team.start_match(60_000)
    team.tick(id, "Polls")
    team.eve.send(Server.duty.call_full_time(id))
    eve_id = team.eve.send(Server.matches.one(id)).game.on_duty?.id else never
    signed_in("admin").send(Server.people.set_role(eve_id, :product_lead))
    game = team.eve.send(Server.matches.one(id)).game
    expect game.on_duty?.name == "eve" and not game.is_my_duty
    for call in [Server.duty.tick(id, team.id("Polls"), false), Server.duty.reopen(id)] {
      expect team.eve.send(call) fails e and e.message == "Only an engineer can do that."
    }
  })
}

test "nobody can tick off an essential feature, or one that it needs, however indirectly" {
  play(() => {
    team = Team()
    team.add("Clock", 1)
    team.change("Feed", it => { it.needs = [team.id("Clock")] })
    id = team.start_match(900_000)
    for name in ["Scores", "Feed", "Clock"] {
      expect team.tick(id, name) fails e and e.message.starts_with("{name} has to stay on")
    }
  })
}

test "while a feature is off, neither it nor the match can be removed" {
  play(() => {
    team = Team()
    id = team.start_match(60_000)
    removing = Server.features.remove(Seen.of(team.feature("Polls")))
    deleting = Server.matches.delete(id, Seen.of(fixture("Derby", 60_000)))
    team.tick(id, "Polls")
    expect team.pat.send(removing) fails e and e.message.contains("while it's switched off")
    expect team.eve.send(deleting) fails e and e.message.starts_with("Switch everything back on")
    team.tick(id, "Polls", is_off: false)
    team.pat.send(removing)
    team.eve.send(deleting)
  })
}

test "a match can't be deleted from under the engineer on duty" {
  play(() => {
    team = Team()
    (id, (ed, _)) = (team.add_match("Derby", 60_000), invited("ed", each(:engineer, :admin)))
    deleting = Server.matches.delete(id, Seen.of(fixture("Derby", 60_000)))
    go_on_duty(team.eve, id)
    team.eve.send(Server.duty.count_crowd(id, 55_000))
    expect ed.send(deleting) fails e
      and e.message == "This match can't be deleted while eve is on duty for it."

    ed.send(Server.duty.start(id, Seen.of(ed.send(Server.matches.one(id)).game.on_duty?.id)))
    ed.send(deleting)
  })
}

test "a tick and its line in the history are saved once, even if the server crashes" {
  set_time_limit(120s)
  play(() => {
    team = Team()
    ticking = Server.duty.tick(team.start_match(60_000), team.id("Polls"), true)
    _ = simulate(() => team.eve.post_call(ticking))
    team.eve.send(ticking)
    expect team.pat.send(Server.matches.list())[0].ticked_ids.size == 1
    expect deeds(team.pat)[..2] == ["eve switched off Polls", "eve went on duty"]
  })
}

test "after full time, switches only go back on, until the match is reopened" {
  play(() => {
    team = Team()
    (id, derby) = (team.start_match(60_000), fixture("Derby", 60_000))
    team.tick(id, "Polls")
    team.eve.send(Server.duty.call_full_time(id))
    team.tick(id, "Polls", is_off: false)
    for call in [
      Server.duty.tick(id, team.id("Polls"), true),
      Server.duty.count_crowd(id, 5),
      Server.matches.delete(id, Seen.of(derby)),
    ] {
      expect team.eve.send(call) fails e and e.message.starts_with("This match has finished.")
    }

    changing = Server.matches.update(id, Edit.of(derby, fixture("Derby", 1)))
    expect team.eve.send(changing) fails e and e.message.starts_with("This match has finished.")
    team.eve.send(Server.duty.reopen(id))
    team.tick(id, "Polls")
  })
}

test "a finished match keeps its plan through later changes and a restart" {
  play(() => {
    team = Team()
    for name in ["Video", "Quiz"] { team.add(name, 1) }  // Only their age puts these in order.
    (id, as_it_was) = (team.start_match(60_000), team.features())
    team.eve.send(Server.duty.call_full_time(id))
    team.set_essential("Chat", true)
    team.pat.send(Server.features.remove(Seen.of(team.feature("Polls"))))
    restart()
    expect team.pat.send(Server.matches.one(id)).features == as_it_was
    team.eve.send(Server.duty.reopen(id))
    expect team.pat.send(Server.matches.one(id)).features == team.features()
  })
}
