// What the server does with a call of "Full time for all".
import calls { Seen }
import tasks
import time
import server/scenarios { anonymous }
import ./duty
import ./main { play }
import ./match_day
import ./helpers/accounts { invited }
import ./helpers/deeds { deeds }
import ./helpers/kickoff { Kickoff }
import ./helpers/team { at, go_on_duty }

with scenarios

fn three_o_clock() -> Moment { time.parse(at("15:00")) else never }

test "each keeps the plan that it had just before, however the matches are named" {
  play(() => {
    day = Kickoff()
    Kickoff { team, derby, cup, shield } = day
    team.eve.send(Server.duty.count_crowd(derby, 70_000))
    plans = day.ids().map(id => team.pat.send(Server.match_day.one(id)))
    calling = Server.duty.call_full_time_for_all(three_o_clock(), [shield, "gone", cup, derby, cup])
    for _ in 0..2 { team.eve.send(calling) }
    for was in plans {
      now = team.pat.send(Server.match_day.one(was.game.id))
      expect now.game.is_finished and now.basis == was.basis and now.features == was.features
    }

    expect day.kept_crowds() == [150_000, 150_000, 150_000] and day.whistles() == [1, 1, 1]
  })
}

test "the server refuses anyone who is on duty for none of them" {
  play(() => {
    day = Kickoff()
    (other, _) = invited("ed", each(:viewer, :engineer, :product_lead, :admin))
    lines = deeds(day.team.pat)
    calling = Server.duty.call_full_time_for_all(three_o_clock(), day.ids())
    expect other.send(calling) fails e and e.kind is :forbidden
    expect anonymous().send(calling) fails e and e.kind is :signed_out
    expect day.kept_crowds() == [none, none, none] and deeds(day.team.pat) == lines
  })
}

test "a match that someone else is on duty for, or nobody, stays open even if it's named" {
  play(() => {
    day = Kickoff()
    day.team.eve.send(Server.duty.step_down(day.cup))
    if each(true, false) { go_on_duty(invited("sam", :engineer).0, day.cup) }

    day.team.eve.send(Server.duty.call_full_time_for_all(three_o_clock(), day.ids()))
    expect day.kept_crowds() == [120_000, none, 120_000] and day.whistles() == [1, 0, 1]
  })
}

test "they all finish or none does, even if the server crashes" {
  set_time_limit(120s)
  play(() => {
    day = Kickoff()
    calling = Server.duty.call_full_time_for_all(three_o_clock(), day.ids())
    reply = simulate(() => day.team.eve.post_call(calling))
    if reply.end != :status(200) and day.whistles() == [0, 0, 0] {
      expect day.kept_crowds() == [none, none, none]
      day.team.eve.send(calling)
    }

    expect day.kept_crowds() == [120_000, 120_000, 120_000] and day.whistles() == [1, 1, 1]
  })
}

test "a call that races with another change comes wholly before it, or wholly after" {
  set_time_limit(120s)
  play(() => {
    day = Kickoff()
    (eve, (sam, _)) = (day.team.eve, invited("sam", :engineer))
    eve_id = eve.send(Server.match_day.one(day.cup)).game.on_duty?.id
    calling = Server.duty.call_full_time_for_all(three_o_clock(), day.ids())

    // Each rival, with what's kept if it comes first.
    rivals = [
      (copy eve, copy calling, [some(120_000), 120_000, 120_000]),
      (copy eve, Server.duty.call_full_time(day.cup), [some(80_000), 120_000, 80_000]),
      (copy eve, Server.duty.count_crowd(day.cup, 50_000), [some(130_000), 130_000, 130_000]),
      (sam, Server.duty.start(day.cup, Seen.of(eve_id)), [some(120_000), none, 120_000]),
    ]
    (client, call, if_first) = rivals[each(0..4)]
    callers = [(copy eve, copy calling), (copy client, copy call)]
    statuses = simulate(only: [], () => {
      tasks.map_index(2, index => callers[index].0.post_call(callers[index].1).status())
    })

    kept = day.kept_crowds()
    expect statuses[0] == 200
    expect kept == [120_000, 120_000, 120_000] or (statuses[1] == 200 and kept == if_first)
    expect day.whistles() == kept.map(it => if it is none { 0 } else { 1 })
  })
}
