// Going on and off duty, and what only the engineer on duty may do.
import calls { CallErrorKind }
import tasks
import server/scenarios
import ./main { play }
import ./match_day
import ./matches
import ./people
import ./helpers/accounts { invited, signed_in }
import ./helpers/deeds { deeds }
import ./helpers/team { Team, fixture, go_on_duty }

with scenarios

test "only the engineer on duty can tick a switch or count the crowd" {
  play(() => {
    team = Team()
    id = team.start_match(60_000)
    team.tick(id, "Polls")
    (other, _) = invited("ed", each(:viewer, :engineer, :product_lead, :admin))
    for call in [
      Server.duty.tick(id, team.id("Chat"), true),
      Server.duty.tick(id, team.id("Polls"), false),
      Server.duty.count_crowd(id, 5),
      Server.duty.step_down(id),
      Server.duty.call_full_time(id),
      Server.duty.reopen(id),
    ] {
      expect other.send(call) fails e
        and e.message == "Only the engineer on duty can do that, and that's eve."
    }
  })
}

test "only an engineer can go on duty, and one who is demoted or disabled comes off it" {
  play(() => {
    team = Team()
    (id, (ed, ed_id)) = (team.add_match("Cup tie", 60_000), invited("ed", :engineer))
    _ = team.start_match(60_000)
    expect go_on_duty(team.pat, id) fails e and e.kind is :forbidden
    go_on_duty(ed, id)
    removals = [Server.people.set_role(ed_id, :viewer), Server.people.set_disabled(ed_id, true)]
    (way, refusal) = each((0, CallErrorKind.forbidden), (1, CallErrorKind.signed_out))
    signed_in("admin").send(removals[way])
    expect ed.send(Server.duty.tick(id, team.id("Polls"), true)) fails e and e.kind == refusal
    expect team.pat.send(Server.matches.list()).map(it => it.on_duty?.name) == [none, "eve"]
    expect deeds(team.pat)[0] == "Admin took ed off duty"
  })
}

test "of three engineers who go on duty at once, just one does" {
  play(() => {
    id = Team().add_match("Derby", 60_000)
    engineers = ["al", "bo", "cy"].map(name => invited(name, :engineer).0)
    replies =
      tasks.map_index(3, at => engineers[at].post_call(Server.duty.start(id, Seen.of(none))))
    expect replies.count(reply => reply.contains("Someone has just gone on or off duty")) == 2
    expect engineers.count(it => it.send(Server.matches.list())[0].is_my_duty) == 1
  })
}

test "a finished match keeps a demoted engineer's name, but not their powers" {
  play(() => {
    team = Team()
    id = team.start_match(60_000)
    team.tick(id, "Polls")
    team.eve.send(Server.duty.call_full_time(id))
    eve_id = team.eve.send(Server.match_day.one(id)).game.on_duty?.id else never
    signed_in("admin").send(Server.people.set_role(eve_id, :product_lead))
    game = team.eve.send(Server.match_day.one(id)).game
    expect game.on_duty?.name == "eve" and not game.is_my_duty
    for call in [Server.duty.tick(id, team.id("Polls"), false), Server.duty.reopen(id)] {
      expect team.eve.send(call) fails e and e.message == "Only an engineer can do that."
    }
  })
}

test "a match can't be deleted from under the engineer on duty" {
  play(() => {
    team = Team()
    (id, (ed, _)) = (team.add_match("Derby", 60_000), invited("ed", each(:engineer, :admin)))
    deleting = Server.matches.delete(id, Seen.of(fixture("Derby", 60_000)))
    go_on_duty(team.eve, id)
    team.eve.send(Server.duty.count_crowd(id, 55_000))
    expect ed.send(deleting) fails e
      and e.message == "This match can't be deleted while eve is on duty for it."

    ed.send(Server.duty.start(id, Seen.of(ed.send(Server.match_day.one(id)).game.on_duty?.id)))
    ed.send(deleting)
  })
}
