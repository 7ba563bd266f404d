// The menu at the top of each page.
import test_tabs { css }
import server/scenarios
import ./account { joined }
import ./main { play }
import ./test_lab { book, open_rollup_lab, rollup_trial }

with scenarios

test "the menu's first link opens the search" with test_tabs {
  play(() => {
    (_, ann) = (open_rollup_lab(), joined("ann"))
    number = book(ann, rollup_trial("L1", 1, 2))
    tab = ann.open_tab("/")
    for address in ["/bookings", "/devices/L1", "/bookings/{number}"] {
      tab.visit(address)
      tab.click("Find a device")
      expect tab.address() == "/" and tab.is_visible("3 devices, 2 free for Mar 1")
      expect tab.texts(css("nav [aria-current=page]")) == ["Find a device"]
    }
  })
}
