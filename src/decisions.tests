import tasks
import server/scenarios
import ./account { joined }
import ./bookings
import ./equipment { Patch }
import ./main { play }
import ./plans { Plan }
import ./test_lab { book, for_good, open_lab, trial }

with scenarios

test "a patch that would spoil a booking waits for a keeper, and again if it's changed" {
  play(() => {
    (lab, ann, bo) = (open_lab(), joined("ann"), joined("bo"))
    (later, patch) = (book(bo, trial("L1", 15, 16)), book(ann, for_good("L1", 1, 2)))
    request = lab.request(patch)
    expect lab.status(patch) is :waiting and request.value.concerns == [Concern.spoils(later)]
    expect ann.send(Server.decisions.approve(request)) fails e and e.kind is :forbidden
    lab.keeper.send(Server.decisions.approve(request))
    expect lab.status(patch) is :due_out

    ann.send(Server.bookings.change(lab.seen(patch), for_good("L1", 2, 3), "V1"))
    expect lab.keeper.send(Server.decisions.decline(lab.request(patch), " ")) fails e
      and e.message == "Tell the tester why."
    lab.keeper.send(Server.decisions.decline(lab.request(patch), "Bo needs it."))
    expect lab.status(patch) is :declined
  })
}

test "a keeper can't approve harm that they weren't shown" {
  play(() => {
    (lab, ann) = (open_lab(), joined("ann"))
    (_, patch) = (book(ann, trial("L1", 15, 16)), book(ann, for_good("L1", 1, 2)))
    shown = lab.request(patch)
    _ = book(ann, trial("L1", 22, 23))
    expect lab.keeper.send(Server.decisions.approve(shown)) fails e
      and e.code == "changed_elsewhere"
  })
}

test "if two people patch the last two devices at once, one of them has to wait" {
  play(() => {
    (lab, testers) = (open_lab(), [joined("ann"), joined("bo")])
    lab.count_machines([("V1", 40)])
    plans = [for_good("L1", 2, 3), for_good("L2", 9, 10)]
    simulate(only: [], () => {
      _ = tasks.map_index(2, i => testers[i].post_call(Server.bookings.book(plans[i], "V1")))
      expect lab.status(1002) is :waiting
    })
  })
}

test "a confirmed patch needs approval once it turns out to use the last device" {
  play(() => {
    (lab, ann) = (open_lab(), joined("ann"))
    lab.count_machines([("V2", 0)])
    plan = Plan { ..for_good("L3", 2, 3), patch: Patch { name: "Next", installs: "V3" } }
    patch = book(ann, plan, "V2")
    expect lab.status(patch) is :confirmed
    lab.count_machines([("V2", 1)])
    expect lab.status(patch) is :waiting
    expect lab.request(patch).value.concerns == [Concern.uses_last("V2")]
  })
}
