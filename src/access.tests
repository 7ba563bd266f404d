import calls { Seen }
import server/access_test { Customer }
import server/scenarios { TestClient, anonymous }
import server/two_worlds
import ../share/days { date_of, march }
import ./account { joined, signed_in }
import ./booking { Revision }
import ./bookings
import ./desk
import ./devices
import ./equipment { ModelDetails }
import ./inventory
import ./main { play }
import ./people { invited }
import ./test_lab { for_good, latitude, open_lab, trial }

// This fails if a user can see or change what's another's, or use what's only for staff. It finds
// each export by itself. What the lab is meant to share is listed here.
test "each route keeps users apart" with scenarios {
  set_time_limit(5m)
  access_test.run(play, set_up_users, [
    :shared("/_calls/account/join"),
    :shared("/_calls/reset/*"),
    :shared("/_calls/catalog/*"),
    :shared("/_calls/devices/*"),
    :shared("/_calls/records/one"),
    :shared_input("/_calls/bookings/*", "tag"),  // Any tester may book any device.
  ])
}

// The test above lets a `:shared` route send anything. This one plays a scene twice, changing only
// a secret, and fails if any route then sends an outsider something different.
test "only keepers can tell what a tester's email address is" with scenarios {
  set_time_limit(5m)
  two_worlds.run(play, worlds => {
    (admin, (bo, _)) = (signed_in("admin"), invited("bo"))
    _ = worlds.secretly_either(
      owner: admin,
      outsiders: [bo, anonymous()],
      () => admin.post_call(Server.people.invite("Ann", "ann@example.com", :tester)),
      () => admin.post_call(Server.people.invite("Ann", "amy@example.com", :tester)),
    )
  })
}

test "only keepers can tell how many office machines run a version" with scenarios {
  set_time_limit(5m)
  two_worlds.run(play, worlds => {
    (lab, bo) = (open_lab(), joined("bo"))
    (few, many) = (lab.counting([("V1", 12)]), lab.counting([("V1", 470)]))
    _ = worlds.secretly_either(
      owner: lab.keeper,
      outsiders: [copy bo, anonymous()],
      () => lab.keeper.post_call(few),
      () => lab.keeper.post_call(many),
    )

    _ = bo.send(Server.bookings.book(for_good("L1", 1, 2), "V1"))
    _ = bo.send(Server.bookings.quote(for_good("L2", 8, 9), none))
    _ = bo.send(Server.bookings.book(for_good("L2", 8, 9), "V1"))
    _ = bo.send(Server.devices.month("L2", none))
  })
}

// List what a lower role may use after `except`, so that a route that's added later is refused too.
const only_for_admins = """
  /_calls/people/* except /_calls/people/list /_calls/people/invite /_calls/people/withdraw
  /_calls/people/set_disabled
  """

// This is called for each of two users, on one server. If the test can't make an export work, it
// prints a line to add here, and a release waits for that.
fn set_up_users(name: Str) -> Customer {
  (user, signed_out, admin) = (joined(name), joined("old-{name}"), signed_in("admin"))
  expect signed_out.post("/_calls/sign_out", "").status() == 204
  ((clerk, _), (leaver, leaver_id)) =
    (invited("clerk-{name}", :keeper), invited("left-{name}", :keeper))
  use_the_lab(admin, user, name)
  Customer {
    people: [user],
    staff: [copy admin, copy clerk],  // They may see every user's data.
    staff_only: [
      "/_calls/people/*", "/_calls/inventory/*", "/_calls/coverage/*", "/_calls/decisions/*",
      "/_calls/desk/*", "/_calls/agenda/*", "/_calls/sample/*",
    ],
    refused: [(signed_out, "/_calls/account/my_name"), (clerk, only_for_admins)],
    leavers: [(leaver, admin.new_call(Server.people.set_disabled(leaver_id, true)))],
  }
}

// Sends the requests that the test can't make up by itself.
fn use_the_lab(keeper: TestClient, tester: TestClient, name: Str) {
  tag = name.upper_ascii()
  model_id = keeper.send(Server.inventory.add_model(ModelDetails { ..latitude, name }))
  keeper.send(Server.inventory.add_device(model_id, tag, "V1"))
  number = tester.send(Server.bookings.book(trial(tag, 8, 9), "V1"))
  _ = tester.send(Server.bookings.quote(trial(tag, 22, 23), number))
  tester.send(
    Server.bookings.change(Seen.of(Revision { number, revision: 1 }), trial(tag, 9, 9), "V1")
  )
  tester.send(Server.bookings.cancel(Seen.of(Revision { number, revision: 2 })))

  loan = tester.send(Server.bookings.book(trial(tag, 1, 1), "V1"))
  keeper.send(Server.desk.check_out(Seen.of(Revision { number: loan, revision: 1 })))
  collected = Seen.of(Revision { number: loan, revision: 2 })
  tester.send(Server.bookings.set_return(collected, date_of(march(2))))
}
