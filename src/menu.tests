// The menu at the top of each page.
import test_tabs { css }
import server/scenarios
import ./account { joined }
import ./main { play }
import ./test_lab { book, open_rollup_lab, rollup_trial }

with scenarios

test "the menu's first link opens the search" with test_tabs {
  play(() => {
    (_, ann) = (open_rollup_lab(), joined("ann"))
    number = book(ann, rollup_trial("L1", 1, 2))
    tab = ann.open_tab("/")
    for address in ["/bookings", "/devices/L1", "/bookings/{number}"] {
      tab.visit(address)
      tab.click("Find a device")
      expect tab.address() == "/" and tab.is_visible("3 devices, 2 free for Mar 1")
      expect tab.texts(css("nav [aria-current=page]")) == ["Find a device"]
    }
  })
}

// The links are read from the page, so one that's added later is clicked too.
test "every link in the menu opens the page that it names, from every page" with test_tabs {
  set_time_limit(2m)
  play(() => {
    (lab, ann) = (open_rollup_lab(), joined("ann"))
    number = book(ann, rollup_trial("L1", 1, 2))
    var pages: List<Text> = [
      "/",
      "/bookings",
      "/patches",
      "/messages",
      "/account",
      "/devices/L1",
      "/devices/L1/book",
      "/bookings/{number}",
      "/bookings/{number}/change",
      "/patches/{lab.model_id}?name=rollup&installs=V3",
    ]

    is_keeper = each(true, false)
    if is_keeper {
      pages.append(["/desk", "/people", "/inventory", "/inventory/new", "/inventory/holidays"])
      pages.push("/inventory/models/{lab.model_id}")
    }

    tab = if is_keeper { lab.keeper.open_tab("/") } else { ann.open_tab("/") }
    links = tab.texts(css("nav a"))
    expect links.size >= if is_keeper { 7 } else { 4 }
    for page in pages {
      for link in links {
        tab.visit(page)
        tab.click(css("nav a", text: link))
        expect tab.texts(css("h1")) == [link]
          and tab.texts(css("nav [aria-current=page]")) == [link]
      }
    }
  })
}
