import test_tabs { BrowserTab, css }
import server/scenarios
import ./account { joined }
import ./inventory
import ./main { play }
import ./test_lab { book, for_good, open_lab, pass_days, rows_in, trial }

fn references(tab: BrowserTab, title: Str) -> Text {
  rows_in(tab, title).map(row => Text(row.cut(' ').0)).join(" ")
}

test "the desk lists each booking under what it needs today" with scenarios, test_tabs {
  play(() => {
    (lab, ann) = (open_lab(), joined("ann"))
    for n in 4..=6 {
      lab.keeper.send(Server.inventory.add_device(lab.model_id, "L{n}", "V1"))
    }

    lab.check_out(book(ann, trial("L1", 1, 3)))
    lab.check_out(book(ann, trial("L2", 1, 1)))
    lab.check_out(book(ann, trial("L4", 1, 1)))
    lab.check_in(1003, "V1")
    for plan in [trial("L2", 4, 4), trial("L5", 2, 2), trial("L6", 3, 3), trial("L6", 22, 22)] {
      _ = book(ann, plan)
    }

    _ = book(ann, for_good("L6", 15, 15))
    pass_days(2)
    tab = lab.keeper.open_tab("/desk")
    expect tab.texts(css(".figures dd")) == ["1", "1", "1", "1"]
    expect references(tab, "Patches to approve") == "B1008"
    expect references(tab, "Out on loan") == "B1002 B1001"
    expect references(tab, "Bookings with a problem") == "B1005 B1004"
    expect references(tab, "Being restored") == "B1003"

    tab.click("Check out B1006")
    pass_days(1)
    tab.reload()
    expect tab.texts(css(".figures dd")) == ["1", "1", "0", "3"]
    expect tab.is_visible("There's nothing to restore.")
    expect ann.send(Server.agenda.for_today()) fails e and e.kind is :forbidden
  })
}
