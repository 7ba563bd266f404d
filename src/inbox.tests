import calls { Seen }
import test_tabs { css }
import server/scenarios { checkpoint, kill, start, wait }
import ../share/days { date_of, march }
import ./account { joined }
import ./bookings
import ./decisions
import ./devices
import ./equipment { Patch }
import ./main { play }
import ./people { invited }
import ./plans { Plan }
import ./test_lab { book, for_good, inbox_of, messages, open_lab, pass_days, trial }

with scenarios

test "a borrower is told of a problem once, on the site and by email" with test_tabs {
  play(() => {
    (lab, ann, bo) = (open_lab(), joined("ann"), joined("bo"))
    (_, since) = (book(bo, trial("L1", 8, 9)), checkpoint())
    lab.record_state("L1", "V1.5")
    lab.record_state("L1", "V1.5")
    wait(1m)
    mails = since.outgoing_calls("MAIL bo@example.com")
    expect mails.size == 1 and mails[0].contains("https://app.example/bookings/1001")
    expect messages(each(ann, lab.keeper)).is_empty()

    tab = bo.open_tab("/")
    expect tab.is_visible("B1001: L1 is now expected to be on V1.5, and not V1.")
    tab.click("Messages (1)")
    expect tab.texts(css(".message")) == [
      "Booking B1001: L1 is now expected to be on V1.5, and not V1. Open the booking to look for a substitute.",
    ]
    tab.click("Mark all as read")
    expect not tab.is_visible("Messages (1)") and not tab.is_visible("New")
  })
}

test "an overdue loan is chased, and the next borrower is told, with nobody signed in" {
  play(() => {
    (lab, ann, bo) = (open_lab(), joined("ann"), joined("bo"))
    _ = book(bo, trial("L1", 4, 4))
    lab.check_out(book(ann, trial("L1", 1, 1)))
    kill()
    start([])
    pass_days(1)
    wait(3h)
    expect messages(ann)
      == ["L1 was due back on Mon, Mar 1. Return it or extend the loan.", "Checked out on V1"]
    expect messages(bo).size == 1
  })
}

test "moving a permanent patch to another device tells whoever was relying on it, at once" {
  play(() => {
    (lab, ann, bo) = (open_lab(), joined("ann"), joined("bo"))
    patch = book(ann, for_good("L1", 1, 2))
    _ = book(bo, Plan { ..trial("L1", 8, 9), patch: Patch { name: "Next", installs: "V3" } }, "V2")
    ann.send(Server.bookings.change(lab.seen(patch), for_good("L2", 1, 2), "V1"))
    expect messages(bo)
      == ["L1 is now expected to be on V1, and not V2. Open the booking to look for a substitute."]
    expect bo.send(Server.devices.one("L1")).history[0].text == "B{patch} moved to L2"
  })
}

test "a borrower is told at once if a longer restore time puts an overdue loan in their way" {
  play(() => {
    (lab, ann, bo) = (open_lab(), joined("ann"), joined("bo"))
    _ = book(bo, trial("L1", 5, 5))
    lab.check_out(book(ann, trial("L1", 1, 1)))
    pass_days(1)
    wait(1m)
    expect messages(bo).is_empty()
    lab.set_restore_days(3)
    expect messages(bo).count(it => it.contains("may not be ready in time")) == 1
  })
}

test "the site shows the latest 50 messages, and the latest 30 entries of a history" {
  play(() => {
    (lab, bo) = (open_lab(), joined("bo"))
    _ = book(bo, trial("L1", 8, 9))
    for n in 2..=52 { lab.record_state("L1", "V{n}") }
    told = messages(bo)
    expect told.size == 50 and told[0].contains("on V52,")
    history = bo.send(Server.devices.one("L1")).history
    expect history.size == 30 and history[0].text == "Recorded on V52, working."
  })
}

test "a message stays new until it has been seen, and then stays read" {
  play(() => {
    (lab, bo) = (open_lab(), joined("bo"))
    _ = book(bo, trial("L1", 8, 9))
    for version in ["V2", "V3", "V4"] { lab.record_state("L1", version) }
    ids = inbox_of(bo).map(it => copy it.id)
    expect lab.keeper.send(Server.inbox.mark_read(ids[0])) fails e and e.kind is :not_found
    bo.send(Server.inbox.mark_read(ids[1]))
    bo.send(Server.inbox.mark_read(ids[2]))
    expect inbox_of(bo).map(it => it.is_new) == [true, false, false]
  })
}

test "someone whose account is disabled gets no more email" {
  play(() => {
    (lab, ann, (bo, bo_id)) = (open_lab(), joined("ann"), invited("bo"))
    _ = (book(bo, trial("L1", 8, 9)), book(ann, trial("L1", 15, 16)))
    since = checkpoint()
    lab.keeper.send(Server.people.disable(bo_id, Seen.of(1)))
    lab.record_state("L1", "V1.5")
    wait(1m)
    expect since.outgoing_calls("MAIL ann@example.com").size == 1
    expect since.outgoing_calls("MAIL bo@example.com").is_empty()
  })
}

const must_approve = "A keeper must now approve your permanent patch."
const last_on_v1 = "It would use up the last device on V1, which offices still run."

test "a tester is told each time that an overdue spare makes their patch need approval" {
  play(() => {
    (lab, ann, bo) = (open_lab(), joined("ann"), joined("bo"))
    lab.count_machines([("V1", 5)])
    loan = book(ann, trial("L1", 1, 2))
    lab.check_out(loan)
    (patch, since) = (book(bo, for_good("L2", 8, 9)), checkpoint())
    pass_days(1)
    wait(1h)
    expect messages(bo).is_empty()

    pass_days(1)
    wait(1h)
    mails = since.outgoing_calls("MAIL bo@example.com")
    expect messages(bo) == ["{must_approve} {last_on_v1}"]
    expect mails.size == 1 and mails[0].contains(must_approve) and mails[0].contains("/{patch}")

    kill()
    start([])
    pass_days(1)
    wait(1h)
    ann.send(Server.bookings.set_return(lab.seen(loan), date_of(march(5))))
    expect messages(bo).size == 1

    pass_days(2)
    wait(1h)
    expect messages(bo) == ["{must_approve} {last_on_v1}", "{must_approve} {last_on_v1}"]
    expect since.outgoing_calls("MAIL bo@example.com").size == 2
  })
}

test "a tester is told at once if the spare breaks, and whoever relies on them if it's declined" {
  play(() => {
    (lab, ann, bo) = (open_lab(), joined("ann"), joined("bo"))
    lab.count_machines([("V1", 5)])
    patch = book(ann, for_good("L1", 8, 9))
    next = Plan { ..trial("L1", 15, 16), patch: Patch { name: "Next", installs: "V3" } }
    later = book(bo, next, "V2")
    lab.record_state("L2", "V1", :in_repair)
    expect messages(ann) == ["{must_approve} {last_on_v1}"]
    expect messages(bo).is_empty() and lab.record(later).summary.warning is none

    lab.keeper.send(Server.decisions.decline(lab.request(patch), "It's the last."))
    expect messages(bo).size == 1 and lab.record(later).summary.warning is not none
    expect lab.record(later).substitutes.map(it => it.plan) == [Plan { ..next, tag: "L3" }]
  })
}

test "a new reason for approval gets a message, and one that goes away doesn't" {
  play(() => {
    (lab, ann, bo) = (open_lab(), joined("ann"), joined("bo"))
    lab.record_state("L2", "V1", :in_repair)
    _ = book(ann, for_good("L1", 1, 1))
    between =
      book(bo, Plan { ..for_good("L1", 8, 8), patch: Patch { name: "Next", installs: "V3" } }, "V2")
    last = book(bo, trial("L1", 15, 15), "V3")
    spoils = "It would spoil booking B{last}, which needs another version."
    one: Text = "{must_approve} {last_on_v1}"
    both: Text = "{must_approve} {spoils} {last_on_v1}"

    lab.count_machines([("V1", 5)])
    expect messages(ann) == [one]
    bo.send(Server.bookings.cancel(lab.seen(between)))
    expect messages(ann) == [both, one]
    lab.count_machines([("V1", 0)])
    expect messages(ann).size == 2
    lab.count_machines([("V1", 5)])
    expect messages(ann) == [both, both, one]
  })
}
