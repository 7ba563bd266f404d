import test_tabs { css }
import server/scenarios
import ./account { joined }
import ./bookings
import ./main { play }
import ./test_lab { book, for_good, open_lab, pass_days, rows_in, trial }

with scenarios, test_tabs

test "a device's calendar shows the expected version on each day" {
  play(() => {
    (_, ann) = (open_lab(), joined("ann"))
    _ = ann.send(Server.bookings.book(trial("L1", 2, 2), "V1"))
    _ = ann.send(Server.bookings.book(for_good("L1", 30, 30), "V1"))
    tab = ann.open_tab("/devices/L1")
    expect tab.texts(css(".facts dd")) == ["Windows", "V1", "Working", "Free", "2 working days"]
    expect rows_in(tab, "Bookings").size == 2

    days = tab.texts(css(".day"))
    expect days[..5].join(", ")
      == "1 V1 Free, 2 V2 Booked ann, 3 V1 Restoring, 4 V1 Restoring, 5 V1 Free"
    expect days[28..].join(", ") == "29 V1 Free, 30 V2 Booked ann, 31 V2 Restoring"

    tab.click("Next month")
    expect tab.is_visible("April 2027")
    expect tab.texts(css(".day"))[..2].join(", ") == "1 V2 Restoring, 2 V2 Free"
    expect tab.count(css(".month > span")) == 3  // April starts on a Thursday.
  })
}

test "the calendar opens at either end of time, and an unknown tag is explained" {
  play(() => {
    tab = open_lab().keeper.open_tab("/devices/L1?month={each("0000-01", "9999-12")}")
    expect tab.count(css(".day")) == 31
    tab.visit("/devices/L9")
    expect tab.is_visible("There's no device with that tag.")
  })
}

test "the calendar still shows a loan that's over, and the version that it left" {
  play(() => {
    (lab, ann) = (open_lab(), joined("ann"))
    loan = book(ann, trial("L1", 1, 2))
    lab.check_out(loan)
    pass_days(1)
    lab.check_in(loan, "V1.5")
    pass_days(6)
    lab.record_state("L1", "V1")
    pass_days(1)
    days = ann.open_tab("/devices/L1").texts(css(".day"))
    expect days[..4].join(", ")
      == "1 V2 On loan ann, 2 V1.5 Returned ann, 3 V1.5 Restoring, 4 V1.5 Restoring"
    expect days[4..9].join(", ") == "5 V1.5, 6 V1.5, 7 V1.5, 8 V1, 9 V1 Free"
  })
}

test "the day that a device is checked in shows as returned, on the version last recorded" {
  play(() => {
    (lab, ann) = (open_lab(), joined("ann"))
    loan = book(ann, trial("L1", 1, 2))
    lab.check_out(loan)
    pass_days(1)
    lab.check_in(loan, "V1.5")
    tab = ann.open_tab("/devices/L1")
    expect tab.texts(css(".day"))[..5].join(", ")
      == "1 V2 On loan ann, 2 V1.5 Returned ann, 3 V1.5 Restoring, 4 V1.5 Restoring, 5 V1.5 Free"
    expect tab.texts(css(".facts dd"))
      == ["Windows", "V1.5", "Working", "Returned", "2 working days"]
    expect book(ann, trial("L1", 2, 2), "V1.5") fails e and e.message.starts_with("L1 is booked")

    lab.record_state("L1", "V1")
    tab.visit("/")
    expect tab.attribute(css(".strip .use-returned"), "aria-label") == "Tue, Mar 2: Returned, V1"
    expect tab.texts(css(".availability"))[0] == "Free from Fri, Mar 5"
  })
}
