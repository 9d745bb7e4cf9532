import server/scenarios { anonymous, kill, start }
import ./history { deeds }
import ./main { play }
import ./people { invited }
import ./team { Team, fixture }

with scenarios

test "only an engineer can add, change or delete a match, and a visitor can't see one" {
  play(() => {
    (id, derby) = (Team().add_match("Derby", 60_000), fixture("Derby", 60_000))
    (other, _) = invited("vic", each(:viewer, :product_lead))
    changing = Server.matches.update(id, Edit.of(derby, fixture("Derby", 1)))
    expect other.send(Server.matches.add(derby)) fails e and e.kind is :forbidden
    expect other.send(changing) fails e and e.kind is :forbidden
    expect other.send(Server.matches.delete(id, Seen.of(derby))) fails e and e.kind is :forbidden
    expect anonymous().send(Server.matches.one(id)) fails e and e.kind is :signed_out
  })
}

test "a match can't be changed or deleted from a screen that's behind" {
  play(() => {
    team = Team()
    id = team.add_match("Derby", 60_000)
    (was, now) = (fixture("Derby", 60_000), fixture("Derby", 90_000))
    _ = team.eve.send(Server.matches.update(id, Edit.of(was, now)))
    expect deeds(team.pat)[0]
      == "eve changed the match, now expecting 90,000 fans with a capacity of 1,000"
    expect team.eve.send(Server.matches.update(id, Edit.of(was, fixture("Derby", 1)))) fails e
      and e.code == "changed_elsewhere"
    expect team.eve.send(Server.matches.delete(id, Seen.of(was))) fails e
      and e.code == "changed_elsewhere"

    team.eve.send(Server.matches.delete(id, Seen.of(now)))
    expect team.eve.send(Server.matches.one(id)) fails e and e.kind is :not_found
  })
}

test "a match is added once, even if it's sent again after the server is killed" {
  play(() => {
    (eve, _) = invited("eve", :engineer)
    same_call = eve.with_header("idempotency-key", "k1")
    _ = same_call.send(Server.matches.add(fixture("Derby", 60_000)))
    kill()
    start([])
    _ = same_call.send(Server.matches.add(fixture("Derby", 60_000)))
    expect eve.send(Server.matches.list()).size == 1
  })
}
