import calls { ExportCall, Seen }
import server/access_test { Customer }
import server/scenarios { TestClient, anonymous }
import server/two_worlds
import ../share/days { date_of, march }
import ./account { joined, signed_in }
import ./booking { Revision }
import ./bookings
import ./catalog
import ./coverage
import ./decisions { Request }
import ./desk { Reading }
import ./devices
import ./equipment { ModelDetails, Patch, PatchId }
import ./inventory
import ./main { play }
import ./patches
import ./people { invited }
import ./plans { Plan }
import ./results { Recording }
import ./sample
import ./test_lab { Lab, book, for_good, latitude, open_lab, removing_holiday, trial, upgrade }

// This fails if a user can see or change what's another's, or use what's only for staff. It finds
// each export by itself. What the lab is meant to share is listed here.
test "each route keeps users apart" with scenarios {
  set_time_limit(5m)
  access_test.run(play, set_up_users, [
    :shared("/_calls/account/join"),
    :shared("/_calls/reset/*"),
    :shared("/_calls/catalog/*"),
    :shared("/_calls/devices/*"),
    :shared("/_calls/patches/all"),
    :shared("/_calls/patches/one"),
    :shared("/_calls/records/one"),
    :shared_input("/_calls/bookings/*", "tag"),  // Any tester may book any device.
  ])
}

// The test above lets a `:shared` route send anything. This one plays a scene twice, changing only
// a secret, and fails if any route then sends an outsider something different.
test "only keepers can tell what a tester's email address is" with scenarios {
  set_time_limit(5m)
  two_worlds.run(play, worlds => {
    (lab, admin, bo) = (open_lab(), signed_in("admin"), joined("bo"))
    _ = worlds.secretly_either(
      owner: admin,
      outsiders: [copy bo, anonymous()],
      () => admin.post_call(Server.people.invite("Ann", "ann@example.com", :tester)),
      () => admin.post_call(Server.people.invite("Ann", "amy@example.com", :tester)),
    )

    pry_during_loans(lab, bo)
  })
}

test "only keepers can tell how many office machines run a version" with scenarios {
  set_time_limit(5m)
  two_worlds.run(play, worlds => {
    (lab, bo) = (open_lab(), joined("bo"))
    (few, many) = (lab.counting([("V1", 12)]), lab.counting([("V1", 470)]))
    _ = worlds.secretly_either(
      owner: lab.keeper,
      outsiders: [copy bo, anonymous()],
      () => lab.keeper.post_call(few),
      () => lab.keeper.post_call(many),
    )

    pry_during_loans(lab, bo)
  })
}

// Takes Bo's permanent patches through each stage. On the way, he and a visitor try each call whose
// arguments have to agree, which two_worlds can't make up.
fn pry_during_loans(lab: Lab, bo: TestClient) {
  loan = book(bo, for_good("L1", 1, 2))
  pry(bo, Server.bookings.quote(for_good("L2", 8, 9), none))
  last = book(bo, for_good("L2", 8, 9))
  _ = book(bo, Plan { ..trial("L1", 15, 15), patch: Patch { name: "Next", installs: "V3" } }, "V2")
  request =
    Seen.of(lab.record(last).request else Request { booking: lab.seen(last).value, concerns: [] })
  pry(bo, Server.decisions.approve(request))
  pry(bo, Server.decisions.decline(request, "No."))
  pry(bo, Server.desk.check_out(lab.seen(loan)))
  lab.check_out(loan)
  pry(bo, Server.bookings.set_return(lab.seen(loan), date_of(march(3))))
  pry(bo, Server.desk.check_in(lab.seen(loan), Reading { version: "V1", condition: :working }, ""))
  lab.check_in(loan, "V1")
  pry(bo, lab.reporting(loan, :passed, ""))
  pry(bo, lab.leaving_out("V1", "Retiring", upgrade))
  lab.keeper.send(lab.leaving_out("V1", "Retiring", upgrade))
  pry(bo, lab.putting_back("V1", upgrade))
  pry(bo, Server.coverage.of_patch(PatchId(lab.model_id, upgrade)))
  pry(bo, Server.patches.all())
  pry(bo, Server.patches.one(PatchId(lab.model_id, upgrade)))
  pry(bo, Server.bookings.change(lab.seen(last), for_good("L1", 8, 9), "V1"))
  pry(bo, Server.devices.month("L1", date_of(march(1)).year_month()))
  pry(bo, Server.sample.load())
  lab.add_holiday(24)
  pry(bo, removing_holiday(24))
  for version in ["", "V1", "V2"] {
    pry(bo, Server.catalog.search(lab.model_id, version, date_of(march(15)), 2))
  }
}

fn pry<T: Owned>(tester: TestClient, call: ExportCall<T>) {
  _ = (anonymous().post_call(call), tester.post_call(call))
}

// List what a lower role may use after `except`, so that a route that's added later is refused too.
const only_for_admins = """
  /_calls/people/* except /_calls/people/list /_calls/people/invite /_calls/people/withdraw
  /_calls/people/disable /_calls/people/enable
  """

// This is called for each of two users, on one server. If the test can't make an export work, it
// prints a line to add here, and a release waits for that.
fn set_up_users(name: Str) -> Customer {
  (user, signed_out, admin) = (joined(name), joined("old-{name}"), signed_in("admin"))
  expect signed_out.post("/_calls/sign_out", "").status() == 204
  ((clerk, _), (leaver, leaver_id)) =
    (invited("clerk-{name}", :keeper), invited("left-{name}", :keeper))
  use_the_lab(admin, user, name)
  Customer {
    people: [user],
    staff: [copy admin, copy clerk],  // They may see every user's data.
    staff_only: [
      "/_calls/people/*", "/_calls/inventory/*", "/_calls/coverage/*", "/_calls/decisions/*",
      "/_calls/desk/*", "/_calls/agenda/*", "/_calls/sample/*", "/_calls/exclusions/*",
      "/_calls/holidays/*",
    ],
    refused: [(signed_out, "/_calls/account/my_name"), (clerk, only_for_admins)],
    leavers: [(leaver, admin.new_call(Server.people.disable(leaver_id, Seen.of(0))))],
  }
}

// Sends the requests that the test can't make up by itself.
fn use_the_lab(keeper: TestClient, tester: TestClient, name: Str) {
  tag = name.upper_ascii()
  model_id = keeper.send(Server.inventory.add_model(ModelDetails { ..latitude, name }))
  keeper.send(Server.inventory.add_device(model_id, tag, "V1"))
  number = tester.send(Server.bookings.book(trial(tag, 8, 9), "V1"))
  own_patch = Plan { ..trial(tag, 22, 23), patch: Patch { name, installs: "V2" } }
  _ = tester.send(Server.bookings.quote(own_patch, number))
  tester.send(
    Server.bookings.change(Seen.of(Revision { number, revision: 1 }), trial(tag, 9, 9), "V1")
  )
  tester.send(Server.bookings.cancel(Seen.of(Revision { number, revision: 2 })))

  loan = tester.send(Server.bookings.book(trial(tag, 1, 1), "V1"))
  keeper.send(Server.desk.check_out(Seen.of(Revision { number: loan, revision: 1 })))
  collected = Seen.of(Revision { number: loan, revision: 2 })
  tester.send(Server.bookings.set_return(collected, date_of(march(2))))
  tester.send(Server.results.record(Seen.of(Recording { number: loan, entry: none }), :passed, ""))
  _ = tester.send(Server.patches.one(PatchId(model_id, upgrade)))
}
