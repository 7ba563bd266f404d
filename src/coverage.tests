import test_tabs
import server/scenarios
import ./account { joined }
import ./bookings
import ./decisions
import ./main { play }
import ./test_lab { book, for_good, open_lab, rows_in }

with scenarios

test "each device stands in for the office machines on its version" {
  play(() => {
    lab = open_lab()
    lab.count_machines([("v1 ", 120), ("V0", 7)])
    _ = joined("ann").send(Server.bookings.book(for_good("L1", 1, 2), "V1"))
    shown = lab.keeper.send(Server.coverage.of_model(lab.model_id))
    expect shown.devices.map(it => it.machines) == [120, 120, 0]
    expect shown.versions == [
      VersionCoverage { version: "V0", machines: 7, devices: [], remaining: 0 },
      VersionCoverage { version: "V1", machines: 120, devices: ["L1", "L2"], remaining: 1 },
      VersionCoverage { version: "V2", machines: 0, devices: ["L3"], remaining: 2 },
    ]
  })
}

test "a device that isn't working stands in for nothing" {
  play(() => {
    lab = open_lab()
    lab.count_machines([("V1", 120)])
    lab.record_state("L1", "V1", each(:in_repair, :retired))
    shown = lab.keeper.send(Server.coverage.of_model(lab.model_id))
    expect shown.devices.map(it => it.machines) == [0, 120, 0]
    expect lab.keeper.send(Server.coverage.of_device("L1")).machines == 0
    expect shown.versions[0]
      == VersionCoverage { version: "V1", machines: 120, devices: ["L2"], remaining: 1 }
  })
}

test "a version can't be counted twice" {
  play(() => {
    expect open_lab().count_machines([("V1", 1), ("v1", 2)]) fails e
      and e.message == "V1 is listed twice."
  })
}

test "the inventory says when booked patches will leave a version with no device" with test_tabs {
  play(() => {
    (lab, ann) = (open_lab(), joined("ann"))
    lab.count_machines([("V1", 120)])
    tab = lab.keeper.open_tab("/inventory")
    expect rows_in(tab, "Latitude") == ["V1 120 L1 L2 Covered", "V2 0 L3 Not in service"]

    (_, last) = (book(ann, for_good("L1", 1, 2)), book(ann, for_good("L2", 8, 9)))
    lab.keeper.send(Server.decisions.approve(lab.request(last)))
    tab.reload()
    expect rows_in(tab, "Latitude")[0] == "V1 120 L1 L2 None after booked patches"
  })
}
