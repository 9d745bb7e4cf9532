import calls { Seen }
import server/access_test { Customer }
import server/scenarios { Reply, TestClient, anonymous, as_user, checkpoint }
import server/two_worlds
import ../share/forms { Details }
import ./account
import ./duty
import ./features
import ./main { play }
import ./match_day
import ./people
import ./ranking
import ./helpers/accounts { choose_password, invited, signed_in }
import ./helpers/team { add_and_go_on_duty, fixture, go_on_duty }

// This finds each export by itself, and fails if a visitor, a leaver or the wrong role can use it.
// The whole team works on the same plans, so those are listed as shared.
test "each route refuses the people that it should" with scenarios {
  set_time_limit(5m)
  access_test.run(play, set_up_users, [
    :shared("/_calls/account/join"),
    :shared("/_calls/reset/*"),
    :shared("/_calls/duty/*"),
    :shared("/_calls/features/*"),
    :shared("/_calls/history/*"),
    :shared("/_calls/match_day/*"),
    :shared("/_calls/matches/*"),
    :shared("/_calls/ranking/*"),
  ])
}

// The test above lets a `:shared` route send anything. This one plays a scene twice, changing only
// a secret, and fails if any route then sends an outsider something different.
test "only an admin can tell what a member's email address is" with scenarios {
  set_time_limit(5m)
  two_worlds.run(play, worlds => {
    (admin, (bo, _)) = (signed_in("admin"), invited("bo"))
    _ = worlds.secretly_either(
      owner: admin,
      outsiders: [bo, anonymous()],
      () => admin.post_call(Server.people.invite("Ann", "ann@example.com", :viewer)),
      () => admin.post_call(Server.people.invite("Ann", "amy@example.com", :viewer)),
    )
  })
}

// There Ann does nothing, so there's no reason to name her. Here she's in the history, on duty,
// beside a tick and in the refusals that others get.
test "nor does what a member does give their address away, to any other role" with scenarios {
  set_time_limit(5m)
  two_worlds.run(
    play,
    worlds => {
      admin = signed_in("admin")
      others = [invited("bo").0, invited("ed", :engineer).0, invited("pat", :product_lead).0]
      login = worlds.secretly_either(
        owner: admin,
        outsiders: others + [anonymous()],
        () => ann_joins(admin, mailbox: "ann"),
        () => ann_joins(admin, mailbox: "amy"),
      )

      ann = as_user("ann").with_login(login)
      polls = ann.send(Server.features.add(Details { name: "Polls", rate: 1 }))
      [derby, cup] =
        ["Derby", "Cup tie"].map(name => add_and_go_on_duty(ann, fixture(name, 5))) else never
      for id in [copy derby, copy cup] { ann.send(Server.duty.tick(id, polls, true)) }

      ann_id = ann.send(Server.match_day.one(cup)).game.on_duty?.id
      others[1].send(Server.duty.start(cup, Seen.of(ann_id)))
      for other in others {
        expect other.send(Server.duty.count_crowd(derby, 5)) fails e and e.kind is :forbidden
      }

      // Outsiders would replay Ann's sign-in, password and all, so that route is tried by hand.
      expect others[0].send(Server.account.sign_in("ann@example.com", "a-guess")) fails _
    },
    except: ["POST /_calls/account/sign_in"],
  )
}

// Returns the reply that signs her in.
fn ann_joins(admin: TestClient, mailbox: Str) -> Reply {
  (since, email) = (checkpoint(), "{mailbox}@example.com")
  admin.send(Server.people.invite("Ann", email, :engineer))
  choose_password(mailbox, since)
  anonymous().post_call(Server.account.sign_in(email, "a-password"))
}

// What each role may use is listed after `except`, so that a route that's added later is refused
// too.
const not_for_viewers = """
  /_calls/* except /_calls/account/* /_calls/reset/* /_calls/session /_calls/sign_out
  /_calls/history/latest /_calls/features/list /_calls/features/removable
  /_calls/matches/list /_calls/match_day/one
  """

const not_for_leads = "{not_for_viewers} /_calls/ranking/* /_calls/features/remove"

// This is called for each of two groups of people, on one server. If the test can't make an export
// work, it prints a line to add here.
fn set_up_users(name: Str) -> Customer {
  (signed_out, admin) = (invited("old-{name}").0, signed_in("admin"))
  expect signed_out.post("/_calls/sign_out", "").status() == 204
  (engineer, _) = invited(name, :engineer)
  (lead, _) = invited("lead-{name}", :product_lead)
  (viewer, _) = invited("viewer-{name}")
  (leaver, leaver_id) = invited("left-{name}", :engineer)
  use_the_app(name, engineer, lead, leaver)
  Customer {
    people: [copy engineer, copy lead],
    staff: [copy admin],
    staff_only: ["/_calls/people/*"],
    refused: [
      (signed_out, "/_calls/account/me"),
      (viewer, not_for_viewers),
      (lead, not_for_leads),
      (engineer, "/_calls/ranking/*"),
    ],
    leavers: [(leaver, admin.new_call(Server.people.set_disabled(leaver_id, true)))],
  }
}

// Shows the test a request that works, for the routes that it couldn't work out by itself.
fn use_the_app(name: Str, engineer: TestClient, lead: TestClient, leaver: TestClient) {
  feed = leaver.send(Server.features.add(Details { name: "{name} feed", rate: 1 }))
  chat = engineer.send(Server.features.add(Details { name: "{name} chat", rate: 1 }))
  quiz = engineer.send(Server.features.add(Details {
    name: "{name} quiz",
    rate: 1,
    needs: [feed, chat],
  }))

  lead.send(Server.ranking.move(chat, none))
  lead.send(Server.ranking.move(quiz, chat))

  derby = fixture("{name} derby", 60_000)
  id = add_and_go_on_duty(engineer, derby)
  engineer.send(Server.duty.step_down(id))
  go_on_duty(engineer, id)
  engineer.send(Server.duty.call_full_time(id))
  engineer.send(Server.duty.reopen(id))
  engineer.send(Server.duty.call_full_time_for_all(derby.kickoff, [id]))
  engineer.send(Server.duty.reopen(id))
  engineer.send(Server.duty.count_crowd(id, 55_000))
  engineer.send(Server.duty.tick(id, quiz, true))
}
