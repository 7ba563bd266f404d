import test_tabs { css }
import server/scenarios { kill, start, wait }
import ../share/days { date_of, march }
import ./account { joined }
import ./booking { HeldDays }
import ./catalog
import ./equipment { Patch }
import ./main { play }
import ./people { invited }
import ./plans { Plan }
import ./records
import ./test_lab {
  book, for_good, inbox_of, messages, open_lab, open_rollup_lab, pass_days, rollup_trial, trial,
}
import ./bookings

with scenarios

test "a late return shortens or displaces just the bookings that are in its way" {
  play(() => {
    (lab, ann, bo) = (open_lab(), joined("ann"), joined("bo"))
    (loan, short) = (book(ann, trial("L1", 1, 1)), book(bo, trial("L1", 8, 8)))
    (long, far) = (book(bo, trial("L1", 11, 12)), book(bo, trial("L1", 22, 22)))
    lab.check_out(loan)
    pass_days(8)
    lab.check_in(loan, "V1")
    expect lab.record(loan).summary.span
      == HeldDays { first: march(1), last: march(9), restored: march(11) }
    expect lab.status(short) is :displaced
    expect lab.record(long).summary.plan == trial("L1", 12, 12)
    expect lab.record(far).summary.plan == trial("L1", 22, 22)
  })
}

test "a late return can put off a confirmed patch that has come to need approval" {
  play(() => {
    (lab, ann, bo) = (open_lab(), joined("ann"), joined("bo"))
    (loan, patch) = (book(ann, trial("L1", 1, 1)), book(bo, for_good("L1", 4, 5)))
    lab.check_out(loan)
    lab.record_state("L2", "V1", :retired)
    lab.count_machines([("V1", 9)])
    pass_days(1)
    lab.check_in(loan, "V1")
    expect lab.record(patch).summary.plan == for_good("L1", 5, 5)
    pass_days(3)
    expect lab.check_out(patch) fails e and e.message.contains("has to be approved first")
  })
}

test "someone with an overdue loan can't book until they extend it, into free days" {
  play(() => {
    (lab, ann, bo) = (open_lab(), joined("ann"), joined("bo"))
    (loan, later) = (book(ann, trial("L1", 1, 1)), book(bo, trial("L1", 8, 8)))
    lab.check_out(loan)
    expect lab.status(loan) is :on_loan
    pass_days(1)
    expect lab.status(loan) is :overdue
    expect book(ann, trial("L2", 3, 3)) fails e
      and e.message.starts_with("Your loan of L1 is overdue.")
    expect ann.send(Server.bookings.quote(trial("L2", 3, 3), none)) fails e
      and e.message.starts_with("Your loan of L1 is overdue.")
    expect book(bo, trial("L1", 4, 4)) fails e
      and e.message == "L1 is overdue, and can't be ready before Fri, Mar 5."

    seen = lab.seen(loan)
    expect bo.send(Server.bookings.set_return(seen, date_of(march(3)))) fails e
      and e.kind is :forbidden
    expect bo.send(Server.bookings.set_return(lab.seen(later), date_of(march(9)))) fails e
      and e.message.contains("isn't on loan")
    expect ann.send(Server.bookings.set_return(seen, date_of(march(4)))) fails e
      and e.message.contains("too little time")
    expect ann.send(Server.bookings.set_return(seen, date_of(march(1)))) fails e
      and e.message.contains("already passed")
    ann.send(Server.bookings.set_return(seen, date_of(march(3))))
    _ = book(ann, trial("L2", 3, 3))
  })
}

test "someone with an overdue loan can't move another booking, though a keeper can for them" {
  play(() => {
    lab = open_lab()
    borrower = each(joined("ann"), invited("lee", :keeper).0)
    (loan, other) = (book(borrower, trial("L1", 1, 1)), book(borrower, trial("L2", 8, 8)))
    lab.check_out(loan)
    borrower.send(Server.bookings.change(lab.seen(other), trial("L2", 9, 9), "V1"))
    pass_days(1)
    moving = Server.bookings.change(lab.seen(other), trial("L2", 10, 10), "V1")
    expect borrower.send(moving) fails e
      and e.message == "Your loan of L1 is overdue. Return it or extend it first."
    lab.keeper.send(moving)
    borrower.send(Server.bookings.cancel(lab.seen(other)))
  })
}

test "an overdue loan keeps the days that it held, even if restoring now takes fewer" {
  play(() => {
    (lab, ann, bo) = (open_lab(), joined("ann"), joined("bo"))
    lab.set_restore_days(5)
    lab.check_out(book(ann, trial("L1", 1, 1)))
    lab.set_restore_days(2)
    pass_days(1)
    found = bo.send(Server.catalog.search("", "", none, 1))
    expect found.listings[0].free_from == march(9)
    expect bo.send(Server.bookings.quote(trial("L1", 8, 8), none)) fails e
      and e.message == "L1 is overdue, and can't be ready before Tue, Mar 9."
    _ = book(bo, trial("L1", 9, 9))
  })
}

test "a device that's back on time leaves the next booking alone, even if restoring now takes longer" {
  play(() => {
    (lab, ann, bo) = (open_lab(), joined("ann"), joined("bo"))
    (loan, next) = (book(ann, trial("L1", 1, 2)), book(bo, trial("L1", 5, each(5, 12))))
    booked = lab.record(next).summary
    lab.check_out(loan)
    lab.set_restore_days(5)
    pass_days(each(0, 1))
    lab.check_in(loan, "V1")
    expect lab.record(next).summary == booked
    expect lab.restored([loan]) == [4]
  })
}

test "a change that would be refused isn't quoted" {
  play(() => {
    (lab, ann) = (open_lab(), joined("ann"))
    (loan, other) = (book(ann, trial("L1", 1, 1)), book(ann, trial("L2", 8, 8)))
    lab.check_out(loan)
    expect ann.send(Server.bookings.quote(trial("L2", 15, 15), loan)) fails e
      and e.message.contains("only the return date")
    pass_days(1)
    moving = Server.bookings.quote(trial("L2", 9, 9), other)
    expect ann.send(moving) fails e and e.message.starts_with("Your loan of L1 is overdue.")
    _ = lab.keeper.send(moving)
  })
}

const not_returned = "L1 wasn't returned in time for this booking."

test "a booking that an overdue loan outlasts loses its place, and frees its days" with test_tabs {
  play(() => {
    (lab, ann, bo, cy) = (open_rollup_lab(), joined("ann"), joined("bo"), joined("cy"))
    (loan, bos) = (lab.collect(ann, rollup_trial("L1", 1, 2)), book(bo, rollup_trial("L1", 5, 5)))
    (_, missed) = (book(cy, rollup_trial("L1", 22, 23)), book(bo, rollup_trial("L2", 2, 2)))
    pass_days(4)
    wait(14h + 50m)
    expect lab.status(bos) is :due_out
    expect ann.send(Server.bookings.set_return(lab.seen(loan), date_of(march(5)))) fails e
      and e.message.starts_with("L1 is booked for Mar 5")

    wait(1h)
    tab = bo.open_tab("/bookings/{bos}")
    expect tab.is_visible("Lost its place") and tab.is_visible(not_returned)
    expect tab.texts(css(".history li"))[0] == "Lost its place to an overdue loan Sat, Mar 6, 2027"
    told = inbox_of(bo)
    expect told.filter(it => it.day == march(6)).map(it => it.text) == [
      "{not_returned} Open the booking to look for a substitute.",
      "Lost its place to an overdue loan",
    ]
    expect lab.status(missed) is :missed and lab.record(missed).summary.warning is none

    pass_days(9)
    wait(2h)
    tab.reload()
    expect tab.texts(css(".offers li div")) == ["L2 on V1 Mar 15"]
    expect ann.send(Server.bookings.set_return(lab.seen(loan), date_of(march(18)))) fails e
      and e.message.starts_with("L1 is booked from Mon, Mar 22")
    ann.send(Server.bookings.set_return(lab.seen(loan), date_of(march(17))))
    expect lab.restored([loan]) == [19]
    if each(false, true) { lab.check_in(loan, "V1") }
    expect lab.record(bos).summary.warning == not_returned and inbox_of(bo) == told
    tab.reload()
    tab.click("Switch to L2")
    expect lab.record(bos).summary.plan == rollup_trial("L2", 15, 15)
      and lab.status(bos) is :due_out
  })
}

test "every booking that was outlasted while the server was down loses its place, and no other" {
  play(() => {
    (lab, ann, bo) = (open_lab(), joined("ann"), joined("bo"))
    earlier = book(bo, trial("L1", 1, 1))
    pass_days(3)
    _ = lab.collect(ann, trial("L1", 4, 4))
    later = [
      book(bo, trial("L1", 17, 18)),
      book(bo, trial("L1", 12, 12)),
      book(bo, for_good("L1", 9, 9)),
    ]

    expect lab.status(later[2]) is :waiting
    kill()
    pass_days(14)
    start([])
    wait(1m)
    expect later.map(number => lab.status(number)) == [:due_out, :displaced, :displaced]
    expect lab.status(earlier) is :missed
  })
}

test "a booking that was outlasted, and then loses its substitute too, is told the new reason" {
  play(() => {
    (lab, ann, bo, cy) = (open_rollup_lab(), joined("ann"), joined("bo"), joined("cy"))
    (_, bos) = (lab.collect(ann, rollup_trial("L1", 1, 2)), book(bo, rollup_trial("L1", 5, 5)))
    cys = lab.collect(cy, rollup_trial("L2", 1, 8))
    pass_days(7)
    wait(1h)
    shown = bo.send(Server.records.one(bos))
    expect shown.summary.warning == not_returned
    expect shown.substitutes.map(it => it.plan) == [rollup_trial("L2", 11, 11)]
    bo.send(Server.bookings.change(lab.seen(bos), shown.substitutes[0].plan, "V1"))
    expect lab.record(bos).summary.warning is none

    pass_days(1)
    lab.check_in(cys, "V1")
    expect lab.status(bos) is :displaced
    expect lab.record(bos).summary.warning
      == "L2 came back too late to be restored for this booking."
  })
}

test "whoever relies on a permanent patch is warned as it gets stuck, and again as it's outlasted"
    with test_tabs {
  play(() => {
    (lab, ann, bo, cy) = (open_rollup_lab(), joined("ann"), joined("bo"), joined("cy"))
    _ = lab.collect(ann, rollup_trial("L1", 1, 2))
    bos = book(bo, Plan { ..rollup_trial("L1", 5, 5), is_permanent: true })
    next = Patch { name: "Next", installs: "V4" }
    cys = book(cy, Plan { ..rollup_trial("L1", 22, 22), patch: next }, "V3")
    expect lab.record(cys).summary.warning is none

    pass_days(4)
    wait(1h)
    stuck = "L1 may be on V1, and not V3, since an earlier patch can't go ahead as booked."
    expect lab.record(cys).summary.warning == stuck

    wait(14h + 58m)  // until just before 1 a.m.
    unpatched = "L1 is now expected to be on V1, and not V3."
    expect lab.status(bos) is :displaced and lab.record(cys).summary.warning == unpatched
    expect messages(cy)
      == [unpatched, stuck].map(it => "{it} Open the booking to look for a substitute.")
    expect cy.open_tab("/bookings/{cys}").is_visible("Keep it on V1")
  })
}
