import test_tabs
import server/scenarios { anonymous }
import ../share/days { date_of, march }
import ./account { joined }
import ./main { play }
import ./test_lab { open_lab }

with scenarios

test "a new lab's catalog is empty, and a visitor can't see it" with test_tabs {
  play(() => {
    expect joined("ann").open_tab("/").is_visible("The lab has no devices yet.")
    expect anonymous().send(Server.catalog.search("", "", none, 1)) fails e
      and e.kind is :signed_out
  })
}

test "a search is brought within the days that can be booked" {
  play(() => {
    kim = open_lab().keeper
    early = kim.send(Server.catalog.search("", "", date_of(march(-5)), -3))
    expect (early.day, early.length) == (march(1), 1)
    late = kim.send(Server.catalog.search("", "", time.Date.parse("9999-12-31"), Int.max_value()))
    expect (late.day, late.length) == (march(366), 28)
  })
}
