// Booking through the page.
import test_tabs { BrowserTab, css }
import server/scenarios { wait }
import ./account { joined }
import ./bookings
import ./main { play }
import ./records
import ./test_lab { book, for_good, open_lab, trial }

with scenarios, test_tabs

const reversible = "Yes, I'll roll it back before returning the device"

fn answer(tab: BrowserTab) {
  tab.click("Upgrade Installs V2")
  tab.click(reversible)
  tab.click("Continue")
}

test "a tester books from the calendar, and it's saved once whatever the network does" {
  play(() => {
    (_, ann) = (open_lab(), joined("ann"))
    tab = ann.open_tab("/devices/L1")
    tab.click("Start on Wed, Mar 3")
    tab.type("Return date", "2027-03-02")
    answer(tab)
    expect tab.is_visible("The return date can't be before the first day.")
    tab.type("Return date", "2027-03-04")
    tab.click("Continue")
    expect tab.is_visible("L1 is expected to be on V1 when you collect it.")

    tab.set_network(each(:ok, :lost_reply(1)))
    tab.click("Confirm booking")
    wait(45s)
    expect tab.address() == "/bookings/1001"
    expect ann.send(Server.records.mine()).open.map(it => it.plan) == [trial("L1", 3, 4)]

    // The next booking doesn't start from these answers.
    tab.visit("/devices/L1/book?from=2027-03-03")
    expect tab.value("Return date") == ""
  })
}

test "a tester changes a booking to a patch of their own" {
  play(() => {
    (_, ann) = (open_lab(), joined("ann"))
    number = ann.send(Server.bookings.book(trial("L1", 3, 4), "V1"))
    tab = ann.open_tab("/bookings/{number}")
    tab.click("Change booking")
    tab.type("Return date", "2027-03-05")
    tab.click("Another patch")
    tab.type("Patch name", "Hotfix")
    tab.type("Version it installs", "v1.1")
    tab.click("Continue")
    tab.click("Confirm booking")
    expect ann.send(Server.records.one(number)).summary.plan
      == Plan { ..trial("L1", 3, 5), patch: Patch { name: "Hotfix", installs: "V1.1" } }
  })
}

test "a tester is told if the days or the version go while they check their answers" {
  play(() => {
    (_, ann, bo) = (open_lab(), joined("ann"), joined("bo"))
    tab = ann.open_tab("/devices/L1/book?from=2027-03-15&to=2027-03-16")
    answer(tab)
    _ = bo.send(Server.bookings.book(for_good("L1", 1, 2), "V1"))
    tab.click("Confirm booking")
    expect tab.has_text(css(".answers"), "L1 will already be on V2 then.")

    hotfix = Plan { ..for_good("L1", 8, 9), patch: Patch { name: "Hotfix", installs: "V3" } }
    _ = bo.send(Server.bookings.book(hotfix, "V2"))
    tab.click("Confirm booking")
    expect tab.has_text(css(".answers"), "L1 is now expected to be on V3 then, and not V1.")

    _ = bo.send(Server.bookings.book(trial("L1", 16, 17), "V3"))
    tab.click("Confirm booking")
    expect tab.has_text(css(".answers"), "L1 is booked for Mar 16 to Mar 17")
    expect ann.send(Server.records.mine()).open.is_empty()
  })
}

const stuck = "L1 may be on V1.5, and not V2, since an earlier patch can't go ahead as booked."

test "a tester who books behind a stuck patch reads the warning first, and may still confirm" {
  play(() => {
    (lab, ann, bo) = (open_lab(), joined("ann"), joined("bo"))
    lab.count_machines([("V1", 5)])
    _ = book(ann, for_good("L1", 8, 9))
    lab.record_state("L1", "V1.5")
    tab = bo.open_tab("/?version=V2&from=2027-03-15&days=2")
    expect tab.texts(css("tbody a b")) == ["L1", "L3"]

    (tag, warning) = each(("L1", some(stuck)), ("L3", none))
    tab.click("Book {tag}")
    tab.click("Another patch")
    tab.type("Patch name", "Next")
    tab.type("Version it installs", "V3")
    tab.click(reversible)
    tab.click("Continue")
    expect tab.texts(css(".answers .urgent b")).first() == warning
    tab.click("Confirm booking")
    expect lab.record(1002).summary.warning == warning
  })
}

test "so does one who moves a booking behind it" {
  play(() => {
    (lab, ann, bo) = (open_lab(), joined("ann"), joined("bo"))
    _ = book(ann, for_good("L1", 8, 9))
    number = book(bo, Plan { ..trial("L1", 2, 2), patch: Patch { name: "Next", installs: "V3" } })
    lab.record_state("L1", "V1.5")
    tab = bo.open_tab("/bookings/{number}/change")
    tab.type("First day", "2027-03-15")
    tab.type("Return date", "2027-03-16")
    tab.click("Continue")
    expect tab.texts(css(".answers .urgent b")) == [stuck]
  })
}
