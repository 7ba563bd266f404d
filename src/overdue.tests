import calls { Edit }
import server/scenarios
import ../share/days { date_of, march }
import ./account { joined }
import ./catalog
import ./equipment { ModelDetails }
import ./inventory
import ./main { play }
import ./people { invited }
import ./test_lab { book, for_good, latitude, open_lab, pass_days, trial }
import ./bookings

with scenarios

test "a late return shortens or displaces just the bookings that are in its way" {
  play(() => {
    (lab, ann, bo) = (open_lab(), joined("ann"), joined("bo"))
    (loan, short) = (book(ann, trial("L1", 1, 1)), book(bo, trial("L1", 8, 8)))
    (long, far) = (book(bo, trial("L1", 11, 12)), book(bo, trial("L1", 22, 22)))
    lab.check_out(loan)
    pass_days(8)
    lab.check_in(loan, "V1")
    expect lab.record(loan).summary.span
      == Span { first: march(1), last: march(9), restored: march(11) }
    expect lab.status(short) is :displaced
    expect lab.record(long).summary.plan == trial("L1", 12, 12)
    expect lab.record(far).summary.plan == trial("L1", 22, 22)
  })
}

test "a late return can put off a confirmed patch that has come to need approval" {
  play(() => {
    (lab, ann, bo) = (open_lab(), joined("ann"), joined("bo"))
    (loan, patch) = (book(ann, trial("L1", 1, 1)), book(bo, for_good("L1", 4, 5)))
    lab.check_out(loan)
    lab.record_state("L2", "V1", :retired)
    lab.count_machines([("V1", 9)])
    pass_days(1)
    lab.check_in(loan, "V1")
    expect lab.record(patch).summary.plan == for_good("L1", 5, 5)
    pass_days(3)
    expect lab.check_out(patch) fails e and e.message.contains("has to be approved first")
  })
}

test "someone with an overdue loan can't book until they extend it, into free days" {
  play(() => {
    (lab, ann, bo) = (open_lab(), joined("ann"), joined("bo"))
    (loan, later) = (book(ann, trial("L1", 1, 1)), book(bo, trial("L1", 8, 8)))
    lab.check_out(loan)
    expect lab.status(loan) is :on_loan
    pass_days(1)
    expect lab.status(loan) is :overdue
    expect book(ann, trial("L2", 3, 3)) fails e
      and e.message.starts_with("Your loan of L1 is overdue.")
    expect ann.send(Server.bookings.quote(trial("L2", 3, 3), none)) fails e
      and e.message.starts_with("Your loan of L1 is overdue.")
    expect book(bo, trial("L1", 4, 4)) fails e
      and e.message == "L1 is overdue, and can't be ready before Fri, Mar 5."

    seen = lab.seen(loan)
    expect bo.send(Server.bookings.set_return(seen, date_of(march(3)))) fails e
      and e.kind is :forbidden
    expect bo.send(Server.bookings.set_return(lab.seen(later), date_of(march(9)))) fails e
      and e.message.contains("isn't on loan")
    expect ann.send(Server.bookings.set_return(seen, date_of(march(4)))) fails e
      and e.message.contains("too little time")
    expect ann.send(Server.bookings.set_return(seen, date_of(march(1)))) fails e
      and e.message.contains("already passed")
    ann.send(Server.bookings.set_return(seen, date_of(march(3))))
    _ = book(ann, trial("L2", 3, 3))
  })
}

test "someone with an overdue loan can't move another booking, though a keeper can for them" {
  play(() => {
    lab = open_lab()
    borrower = each(joined("ann"), invited("lee", :keeper).0)
    (loan, other) = (book(borrower, trial("L1", 1, 1)), book(borrower, trial("L2", 8, 8)))
    lab.check_out(loan)
    borrower.send(Server.bookings.change(lab.seen(other), trial("L2", 9, 9), "V1"))
    pass_days(1)
    moving = Server.bookings.change(lab.seen(other), trial("L2", 10, 10), "V1")
    expect borrower.send(moving) fails e
      and e.message == "Your loan of L1 is overdue. Return it or extend it first."
    lab.keeper.send(moving)
    borrower.send(Server.bookings.cancel(lab.seen(other)))
  })
}

test "an overdue loan keeps the days that it held, even if restoring now takes fewer" {
  play(() => {
    (lab, ann, bo) = (open_lab(), joined("ann"), joined("bo"))
    slow = ModelDetails { ..latitude, restore_days: 5 }
    _ = lab.keeper.send(Server.inventory.update_model(lab.model_id, Edit.of(latitude, slow)))
    lab.check_out(book(ann, trial("L1", 1, 1)))
    _ = lab.keeper.send(Server.inventory.update_model(lab.model_id, Edit.of(slow, latitude)))
    pass_days(1)
    found = bo.send(Server.catalog.search("", "", none, 1))
    expect found.listings[0].free_from == march(9)
    expect bo.send(Server.bookings.quote(trial("L1", 8, 8), none)) fails e
      and e.message == "L1 is overdue, and can't be ready before Tue, Mar 9."
    _ = book(bo, trial("L1", 9, 9))
  })
}

test "a device that's back on time leaves the next booking alone, even if restoring now takes longer" {
  play(() => {
    (lab, ann, bo) = (open_lab(), joined("ann"), joined("bo"))
    (loan, next) = (book(ann, trial("L1", 1, 2)), book(bo, trial("L1", 5, each(5, 12))))
    booked = lab.record(next).summary
    lab.check_out(loan)
    slow = ModelDetails { ..latitude, restore_days: 5 }
    _ = lab.keeper.send(Server.inventory.update_model(lab.model_id, Edit.of(latitude, slow)))
    pass_days(each(0, 1))
    lab.check_in(loan, "V1")
    expect lab.record(next).summary == booked
    expect lab.record(loan).summary.span.restored == march(4)
  })
}

test "a change that would be refused isn't quoted" {
  play(() => {
    (lab, ann) = (open_lab(), joined("ann"))
    (loan, other) = (book(ann, trial("L1", 1, 1)), book(ann, trial("L2", 8, 8)))
    lab.check_out(loan)
    expect ann.send(Server.bookings.quote(trial("L2", 15, 15), loan)) fails e
      and e.message.contains("only the return date")
    pass_days(1)
    moving = Server.bookings.quote(trial("L2", 9, 9), other)
    expect ann.send(moving) fails e and e.message.starts_with("Your loan of L1 is overdue.")
    _ = lab.keeper.send(moving)
  })
}
