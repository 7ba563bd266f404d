import server/scenarios
import ./account { joined }
import ./bookings
import ./main { play }
import ./test_lab { for_good, open_lab }

with scenarios

test "each device stands in for the office machines on its version" {
  play(() => {
    lab = open_lab()
    lab.count_machines([("v1 ", 120), ("V0", 7)])
    _ = joined("ann").send(Server.bookings.book(for_good("L1", 1, 2), "V1"))
    shown = lab.keeper.send(Server.coverage.of_model(lab.model_id))
    expect shown.devices.map(it => it.machines) == [120, 120, 0]
    expect shown.versions == [
      VersionCoverage { version: "V0", machines: 7, devices: [], remaining: 0 },
      VersionCoverage { version: "V1", machines: 120, devices: ["L1", "L2"], remaining: 1 },
      VersionCoverage { version: "V2", machines: 0, devices: ["L3"], remaining: 2 },
    ]
  })
}

test "a version can't be counted twice" {
  play(() => {
    expect open_lab().count_machines([("V1", 1), ("v1", 2)]) fails e
      and e.message == "V1 is listed twice."
  })
}
