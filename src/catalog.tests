import test_tabs { css }
import server/scenarios { anonymous }
import ../share/days { date_of, march }
import ./account { joined }
import ./equipment { ModelDetails }
import ./main { play }
import ./test_lab { for_good, latitude, open_lab, trial }
import ./inventory
import ./bookings

with scenarios

test "a new lab's catalog is empty, and a visitor can't see it" with test_tabs {
  play(() => {
    expect joined("ann").open_tab("/").is_visible("The lab has no devices yet.")
    expect anonymous().send(Server.catalog.search("", "", none, 1)) fails e
      and e.kind is :signed_out
  })
}

test "a search is brought within the days that can be booked" {
  play(() => {
    kim = open_lab().keeper
    early = kim.send(Server.catalog.search("", "", date_of(march(-5)), -3))
    expect (early.day, early.length) == (march(1), 1)
    late = kim.send(Server.catalog.search("", "", time.Date.parse("9999-12-31"), Int.max_value()))
    expect (late.day, late.length) == (march(366), 28)
  })
}

test "a search finds the devices that will be on a version that day" with test_tabs {
  play(() => {
    (lab, ann) = (open_lab(), joined("ann"))
    other = lab.keeper.send(Server.inventory.add_model(ModelDetails { ..latitude, name: "Yoga" }))
    lab.keeper.send(Server.inventory.add_device(other, "Y1", "V2"))
    _ = ann.send(Server.bookings.book(for_good("L1", 1, 2), "V1"))
    _ = ann.send(Server.bookings.book(trial("L2", 4, 4), "V1"))

    tab = ann.open_tab("/")
    expect tab.is_visible("4 devices, 3 free for Mar 1")
    tab.type("Model", "Latitude")
    tab.type("Number of days", "2")
    expect tab.texts(css(".availability"))
      == ["Not free on this version", "Free from Tue, Mar 9", "Free"]
    expect tab.texts(css(".strip .use-booked")) == ["1", "2", "4"]
    expect tab.texts(css(".strip .use-restoring")) == ["3", "4", "5", "6", "7", "8"]
    expect tab.attribute("Book L2", "href") == "/devices/L2/book?from=2027-03-09&to=2027-03-10"

    tab.type("Installed version", "V2")
    expect tab.texts(css("tbody a b")) == ["L3"]
    tab.type("Needed from", "2027-03-08")
    expect tab.texts(css("tbody a b")) == ["L1", "L3"]
    expect tab.texts(css(".version small")) == ["Windows, now on V1", "Windows"]
    expect tab.is_visible("2 devices, 2 free for Mar 8 to Mar 9")
  })
}
