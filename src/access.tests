import server/access_test { Customer }
import server/scenarios { anonymous }
import server/two_worlds
import ./account { joined, signed_in }
import ./main { play }
import ./people { invited }

// This fails if a user can see or change what's another's, or use what's only for staff. It finds
// each export by itself, so keep it when you replace the example. If the app is meant to share
// something, list that here.
test "each route keeps users apart" with scenarios {
  set_time_limit(5m)
  access_test.run(play, set_up_users, [
    :shared("/_calls/account/join"),
    :shared("/_calls/reset/*"),
    :shared("/_calls/features/*"),
    :shared("/_calls/history/*"),
    :shared("/_calls/matches/*"),
    :shared("/_calls/ranking/*"),
  ])
}

// The test above lets a `:shared` route send anything. This one plays a scene twice, changing only
// a secret, and fails if any route then sends an outsider something different. Copy it for each
// thing that your app hides, such as a private title or a bid.
test "only an admin can tell what a member's email address is" with scenarios {
  set_time_limit(5m)
  two_worlds.run(play, worlds => {
    (admin, (bo, _)) = (signed_in("admin"), invited("bo"))
    _ = worlds.secretly_either(
      owner: admin,
      outsiders: [bo, anonymous()],
      () => admin.post_call(Server.people.invite("Ann", "ann@example.com", :viewer)),
      () => admin.post_call(Server.people.invite("Ann", "amy@example.com", :viewer)),
    )
  })
}

// What each role may use is listed after `except`, so that a route that's added later is refused
// too.
const not_for_viewers = """
  /_calls/* except /_calls/account/* /_calls/reset/* /_calls/session /_calls/sign_out
  /_calls/history/latest /_calls/features/list /_calls/features/removable
  /_calls/matches/list /_calls/matches/one
  """

const not_for_leads = "{not_for_viewers} /_calls/ranking/* /_calls/features/remove"

// This is called for each of two groups of people, on one server. If the test can't make an export
// work, it prints a line to add here.
fn set_up_users(name: Str) -> Customer {
  (signed_out, admin) = (joined("old-{name}"), signed_in("admin"))
  expect signed_out.post("/_calls/sign_out", "").status() == 204
  (engineer, _) = invited(name, :engineer)
  (lead, _) = invited("lead-{name}", :product_lead)
  (viewer, _) = invited("viewer-{name}")
  (leaver, leaver_id) = invited("left-{name}", :engineer)
  Customer {
    people: [copy engineer, copy lead],
    staff: [copy admin],
    staff_only: ["/_calls/people/*"],
    refused: [
      (signed_out, "/_calls/account/me"),
      (viewer, not_for_viewers),
      (lead, not_for_leads),
      (engineer, "/_calls/ranking/*"),
    ],
    leavers: [(leaver, admin.new_call(Server.people.set_disabled(leaver_id, true)))],
  }
}
