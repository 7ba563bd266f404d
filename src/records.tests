import test_tabs { css }
import server/scenarios
import ./account { joined }
import ./bookings
import ./main { play }
import ./test_lab { open_lab, rows_in, trial }

with scenarios, test_tabs

test "a tester's list has just their own bookings, earliest first" {
  play(() => {
    (_, ann, bo) = (open_lab(), joined("ann"), joined("bo"))
    _ = ann.send(Server.bookings.book(trial("L1", 8, 9), "V1"))
    _ = ann.send(Server.bookings.book(trial("L2", 1, 1), "V1"))
    expect rows_in(ann.open_tab("/bookings"), "Current and upcoming") == [
      "B1002 ann L2 Latitude Mar 1 2027 Upgrade V1 to V2, reversible Due to collect",
      "B1001 ann L1 Latitude Mar 8 to Mar 9 2027 Upgrade V1 to V2, reversible Confirmed",
    ]
    expect bo.open_tab("/bookings").is_visible("You have nothing booked.")
  })
}

test "anyone can read a booking, and its tester can cancel it" {
  play(() => {
    (_, ann, bo) = (open_lab(), joined("ann"), joined("bo"))
    _ = ann.send(Server.bookings.book(trial("L1", 3, 4), "V1"))
    onlooker = bo.open_tab("/bookings/1001")
    expect onlooker.texts(css(".facts dd")) == [
      "Confirmed", "ann", "L1", "Wed, Mar 3, 2027", "Thu, Mar 4, 2027", "Mon, Mar 8, 2027", "V1",
      "Upgrade, which installs V2", "Roll back to V1 before returning it.",
    ]
    expect not onlooker.is_visible("Cancel booking")

    tab = ann.open_tab("/bookings/1001")
    tab.click("Cancel booking")
    tab.click("Yes, cancel it")
    expect tab.texts(css(".history p")) == ["Canceled", "Booked L1 on V1 for Mar 3 to Mar 4"]
    tab.click("Your bookings")
    expect rows_in(tab, "Ended").size == 1 and tab.is_visible("You have nothing booked.")
  })
}
