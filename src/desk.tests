import test_tabs { BrowserTab }
import server/scenarios
import ../share/days { date_of, march }
import ./account { joined }
import ./main { play }
import ./test_lab { Lab, book, for_good, open_lab, pass_days, trial }
import ./bookings

with scenarios

test "a device only goes out when it's due, approved, back and on the version that was booked" {
  play(() => {
    (lab, ann) = (open_lab(), joined("ann"))
    (first, next) = (book(ann, trial("L1", 1, 1)), book(ann, trial("L1", 4, 12)))
    (_, patch) = (book(ann, trial("L2", 15, 15)), book(ann, for_good("L2", 1, 2)))
    expect lab.check_out(next) fails e
      and e.message == "That booking doesn't start until Thu, Mar 4."
    expect lab.check_out(patch) fails e and e.message.contains("has to be approved first")
    expect lab.check_in(first, "V1") fails e and e.message.contains("hasn't been checked out")
    expect ann.send(Server.desk.check_out(lab.seen(first))) fails e and e.kind is :forbidden

    lab.check_out(first)
    expect lab.record_state("L1", "V9") fails e and e.message.starts_with("L1 is on loan.")
    expect ann.send(Server.bookings.cancel(lab.seen(first))) fails e
      and e.message.contains("has been collected")
    expect ann.send(Server.bookings.change(lab.seen(first), for_good("L1", 1, 1), "V1")) fails e
      and e.message.contains("only the return date")

    pass_days(3)
    expect lab.check_out(patch) fails e and e.message.contains("can no longer be collected")
    expect lab.check_out(next) fails e and e.message == "L1 is still out on booking B1001."
    lab.check_in(first, "v2")
    pass_days(5)
    expect lab.check_out(next) fails e and e.message == "L1 is on V2, but was booked on V1."
    lab.record_state("L1", "V1", :in_repair)
    expect lab.check_out(next) fails e and e.message.contains("out of service")
    expect book(ann, trial("L1", 22, 22)) fails e and e.message.contains("out of service")
    lab.record_state("L1", "V1")
    lab.check_out(next)
  })
}

test "an early return frees the days after its restore period" {
  play(() => {
    (lab, ann) = (open_lab(), joined("ann"))
    loan = book(ann, trial("L1", 1, 12))
    lab.check_out(loan)
    lab.check_in(loan, "V1")
    expect book(ann, trial("L1", 3, 3)) fails e and e.message.contains("through Wed, Mar 3")
    _ = book(ann, trial("L1", 4, 4))
  })
}

test "nothing is moved, extended, checked out or checked in from a screen that's behind" {
  play(() => {
    (lab, ann) = (open_lab(), joined("ann"))
    number = book(ann, trial("L1", 1, 2))
    booked = lab.seen(number)
    ann.send(Server.bookings.change(booked, trial("L2", 1, 2), "V1"))
    expect lab.keeper.send(
      each(Server.desk.check_out(booked), Server.bookings.change(booked, trial("L1", 1, 3), "V1"))
    ) fails e and e.code == "changed_elsewhere"

    lab.check_out(number)
    collected = lab.seen(number)
    ann.send(Server.bookings.set_return(collected, date_of(march(3))))
    found = Reading { version: "V1", condition: :working }
    expect lab.keeper.send(
      each(
        Server.desk.check_in(collected, found, ""),
        Server.bookings.set_return(collected, date_of(march(4))),
      )
    ) fails e and e.code == "changed_elsewhere"
  })
}

// The keeper's page for a loan that's due back on this version.
fn check_in_page(lab: Lab, due_back_on: Version) -> BrowserTab {
  lab.record_state("L1", due_back_on)
  loan = book(joined("ann"), trial("L1", 1, 2), due_back_on)
  lab.check_out(loan)
  lab.keeper.open_tab("/bookings/{loan}")
}

fn is_hinted(tab: BrowserTab, typed: Str) -> Bool {
  tab.type("Version it's really on", typed)
  tab.press("tab")
  tab.is_visible("That's unexpected. Later borrowers who need another version will be warned.")
}

test "the check-in form says when a version is unexpected, even if it's a prefix" with test_tabs {
  play(() => {
    tab = check_in_page(open_lab(), "23H2.1")
    expect is_hinted(tab, "23H2") and is_hinted(tab, "23H2.10")
    expect not is_hinted(tab, " 23h2.1 ") and not is_hinted(tab, "") and not is_hinted(tab, "  ")
  })
}

test "the form's hint is shown exactly when the check-in then counts as a surprise" with test_tabs {
  play(() => {
    lab = open_lab()
    tab = check_in_page(lab, "24H2 SP1")
    spelling: Str = each("24H2 SP10", " 24h2  sp1 0")
    was_hinted = is_hinted(tab, spelling[..each(2..=spelling.size)])
    tab.click("Check in")
    expect lab.status(1001) is :returned
    expect was_hinted == lab.record(1001).history[0].text.contains("It was expected on")
  })
}
