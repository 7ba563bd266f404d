import tasks
import server/scenarios { kill, start }
import ./account { joined }
import ./equipment { Patch }
import ./main { play }
import ./test_lab { open_lab, trial }

with scenarios

test "each mistake in a plan is explained" {
  play(() => {
    (_, ann) = (open_lab(), joined("ann"))
    _ = ann.send(Server.bookings.book(trial("L1", 10, 11), "V1"))
    taken = "L1 is booked for Mar 10 to Mar 11, and held for restoring through Mon, Mar 15."
    same_version = Plan { ..trial("L1", 1, 2), patch: Patch { name: "Again", installs: " v1" } }
    mistakes: List<(Plan, Text)> = [
      (trial("L1", 0, 2), "The first day has already passed."),
      (trial("L1", 3, 2), "The return date can't be before the first day."),
      (trial("L2", 1, 29), "A loan can last up to 28 days."),
      (trial("L1", 367, 367), "You can book up to a year ahead."),
      (trial("L9", 1, 2), "There's no device with that tag."),
      (trial("L1", 9, 10), taken),
      (trial("L1", 15, 16), taken),
      (
        trial("L1", 8, 8),
        "L1 is booked from Wed, Mar 10, which leaves too little time to restore it.",
      ),
      (same_version, "L1 will already be on V1 then. Choose another patch or device."),
    ]

    for (plan, message) in mistakes {
      expect ann.send(Server.bookings.book(plan, "V1")) fails e and e.message == message
    }

    for plan in [
      trial("L1", 1, 7), trial("L1", 16, 16), trial("L2", 1, 28), trial("L1", 366, 366),
    ] {
      _ = ann.send(Server.bookings.book(plan, "V1"))
    }
  })
}

test "of four people who book clashing days at once, exactly one succeeds" {
  play(() => {
    _ = open_lab()
    testers = ["ann", "bo", "cy", "di"].map(name => joined(name))
    plans = [trial("L1", 1, 2), trial("L1", 2, 2), trial("L1", 3, 3), trial("L1", 4, 5)]
    simulate(only: [], () => {
      replies = tasks.map_index(4, i => testers[i].post_call(Server.bookings.book(plans[i], "V1")))
      expect replies.count(reply => reply.status() == 200) == 1
      expect replies.count(reply => reply.contains("L1 is booked")) == 3
    })
  })
}

test "a booking is made once, even if it's sent again after a restart" {
  play(() => {
    (_, ann) = (open_lab(), joined("ann"))
    same_call = ann.with_header("idempotency-key", "k1")
    call = Server.bookings.book(trial("L1", 1, 2), "V1")
    number = same_call.send(call)
    kill()
    start([])
    expect same_call.send(call) == number
    expect ann.send(call) fails e and e.message.starts_with("L1 is booked")
  })
}

test "only its tester or a keeper can change a booking, and not from a screen that's behind" {
  play(() => {
    (lab, ann, bo) = (open_lab(), joined("ann"), joined("bo"))
    number = ann.send(Server.bookings.book(trial("L1", 1, 2), "V1"))
    first = Seen.of(Revision { number, revision: 1 })
    moving = Server.bookings.change(first, trial("L1", 2, 3), "V1")
    expect bo.send(moving) fails e and e.message == "You can only change your own bookings."
    expect bo.send(Server.bookings.quote(trial("L1", 2, 3), number)) fails e
      and e.kind is :forbidden
    expect bo.send(Server.bookings.cancel(first)) fails e and e.kind is :forbidden

    ann.send(moving)
    expect lab.keeper.send(Server.bookings.cancel(first)) fails e and e.code == "changed_elsewhere"
    lab.keeper.send(Server.bookings.cancel(Seen.of(Revision { number, revision: 2 })))
    expect ann.send(moving) fails e and e.message == "That booking has already ended."
    _ = bo.send(Server.bookings.book(trial("L1", 1, 3), "V1"))
  })
}
