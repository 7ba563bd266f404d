import test_tabs
import server/scenarios { anonymous }
import ./account { joined }
import ./main { play }

test "a new lab's catalog is empty, and a visitor can't see it" with scenarios, test_tabs {
  play(() => {
    expect joined("ann").open_tab("/").is_visible("The lab has no devices yet.")
    expect anonymous().send(Server.catalog.search()) fails e and e.kind is :signed_out
  })
}
