import tasks
import test_tabs { css }
import server/scenarios { wait }
import ../share/days { date_of, march }
import ./account { joined }
import ./bookings
import ./equipment { Patch }
import ./main { play }
import ./plans { Plan }
import ./test_lab {
  book, for_good, messages, open_lab, open_rollup_lab, pass_days, rollup_trial, trial,
}

with scenarios

test "a patch that would spoil a booking waits for a keeper, and again if it's changed" {
  play(() => {
    (lab, ann, bo) = (open_lab(), joined("ann"), joined("bo"))
    (later, patch) = (book(bo, trial("L1", 15, 16)), book(ann, for_good("L1", 1, 2)))
    request = lab.request(patch)
    expect lab.status(patch) is :waiting and request.value.concerns == [Concern.spoils(later)]
    expect ann.send(Server.decisions.approve(request)) fails e and e.kind is :forbidden
    lab.keeper.send(Server.decisions.approve(request))
    expect lab.status(patch) is :due_out

    ann.send(Server.bookings.change(lab.seen(patch), for_good("L1", 2, 3), "V1"))
    expect lab.keeper.send(Server.decisions.decline(lab.request(patch), " ")) fails e
      and e.message == "Tell the tester why."
    lab.keeper.send(Server.decisions.decline(lab.request(patch), "Bo needs it."))
    expect lab.status(patch) is :declined
  })
}

test "a keeper can't approve harm that they weren't shown" {
  play(() => {
    (lab, ann) = (open_lab(), joined("ann"))
    (_, patch) = (book(ann, trial("L1", 15, 16)), book(ann, for_good("L1", 1, 2)))
    shown = lab.request(patch)
    _ = book(ann, trial("L1", 22, 23))
    expect lab.keeper.send(Server.decisions.approve(shown)) fails e
      and e.code == "changed_elsewhere"
  })
}

test "if two people patch the last two devices at once, one of them has to wait" {
  play(() => {
    (lab, testers) = (open_lab(), [joined("ann"), joined("bo")])
    lab.count_machines([("V1", 40)])
    plans = [for_good("L1", 2, 3), for_good("L2", 9, 10)]
    simulate(only: [], () => {
      _ = tasks.map_index(2, i => testers[i].post_call(Server.bookings.book(plans[i], "V1")))
      expect lab.status(1002) is :waiting
    })
  })
}

test "a confirmed patch needs approval once it turns out to use the last device" {
  play(() => {
    (lab, ann) = (open_lab(), joined("ann"))
    lab.count_machines([("V2", 0)])
    plan = Plan { ..for_good("L3", 2, 3), patch: Patch { name: "Next", installs: "V3" } }
    patch = book(ann, plan, "V2")
    expect lab.status(patch) is :confirmed
    lab.count_machines([("V2", 1)])
    expect lab.status(patch) is :waiting
    expect lab.request(patch).value.concerns == [Concern.uses_last("V2")]
  })
}

test "a patch that moves to another device leaves the first one as a spare" {
  play(() => {
    (lab, ann) = (open_lab(), joined("ann"))
    lab.count_machines([("V1", 40)])
    (patch, day) = (book(ann, for_good("L1", 8, 8)), each(2, 8, 15))
    moved = for_good("L2", day, day)
    expect ann.send(Server.bookings.quote(moved, patch)).concerns.is_empty()
    ann.send(Server.bookings.change(lab.seen(patch), moved, "V1"))
    expect lab.status(patch) is :confirmed
  })
}

test "a patch that moves can't count on the version that it would have left behind" {
  play(() => {
    (lab, ann) = (open_lab(), joined("ann"))
    lab.count_machines([("V2", 40)])
    patch = book(ann, for_good("L1", 1, 2))
    moved = Plan { ..for_good("L3", 8, 9), patch: Patch { name: "Next", installs: "V3" } }
    expect ann.send(Server.bookings.quote(moved, patch)).concerns == [Concern.uses_last("V2")]
    each(ann, lab.keeper).send(Server.bookings.change(lab.seen(patch), moved, "V2"))
    expect lab.record(patch).history[0].text == "Changed to L3 on V2 for Mar 8 to Mar 9"
    expect lab.request(patch).value.concerns == [Concern.uses_last("V2")]
  })
}

test "an approval doesn't follow a patch to a substitute, where it would spoil another booking" {
  play(() => {
    (lab, ann, bo) = (open_lab(), joined("ann"), joined("bo"))
    (_, second) = (book(bo, trial("L1", 15, 16)), book(bo, trial("L2", 15, 16)))
    patch = book(ann, for_good("L1", 1, 2))
    lab.keeper.send(Server.decisions.approve(lab.request(patch)))
    lab.record_state("L1", "V1", :in_repair)
    offer = copy lab.record(patch).substitutes[0]
    expect offer.plan == for_good("L2", 1, 2) and offer.needs_approval

    ann.send(Server.bookings.change(lab.seen(patch), offer.plan, offer.needs))
    expect lab.request(patch).value.concerns == [Concern.spoils(second)]
    expect lab.check_out(patch) fails e and e.message.contains("has to be approved first")
    expect lab.record(second).summary.warning is none
  })
}

test "a tester is told why they need approval, and the keeper decides on the page" with test_tabs {
  play(() => {
    (lab, ann) = (open_lab(), joined("ann"))
    lab.count_machines([("V1", 40)])
    _ = (book(ann, trial("L1", 15, 16)), book(ann, for_good("L2", 1, 1)))
    tab = ann.open_tab("/devices/L1/book?from=2027-03-02&to=2027-03-03")
    tab.click("Upgrade Installs V2")
    tab.click("No, it's permanent")
    tab.click("Continue")
    expect tab.texts(css(".concern")) == [
      "It would spoil booking B1001, which needs another version.",
      "It would use up the last device on V1, which offices still run.",
    ]
    tab.click("Ask for approval")
    expect tab.is_visible("Needs approval") and not tab.is_visible("Approve patch")

    desk = lab.keeper.open_tab("/bookings/1003")
    if each(true, false) {
      desk.click("Approve patch")
      expect lab.status(1003) is :confirmed and lab.record(1001).summary.warning is not none
    } else {
      desk.click("Decline")
      desk.type("Why are you declining it?", "Payroll needs V1.")
      desk.click("Decline patch")
      expect desk.is_visible("Permanent patch declined: Payroll needs V1.")
    }
  })
}

test "a device is no spare while the patch that would make it one is late to be collected" {
  play(() => {
    (lab, ann, bo) = (open_lab(), joined("ann"), joined("bo"))
    lab.count_machines([("V2", 40)])
    promised = book(ann, for_good("L1", 1, 5))
    plan = Plan { ..for_good("L3", 2, 4), patch: Patch { name: "Next", installs: "V3" } }
    last = book(bo, plan, "V2")
    expect lab.status(last) is :confirmed

    pass_days(1)
    expect lab.check_out(last) fails e and e.message.contains("has to be approved first")
    expect lab.request(last).value.concerns == [Concern.uses_last("V2")]

    lab.check_out(promised)
    pass_days(1)
    lab.check_out(last)
  })
}

test "a device that's three weeks late is no spare, whichever version it's due back on" {
  play(() => {
    (lab, ann, bo) = (open_lab(), joined("ann"), joined("bo"))
    lab.count_machines([("V1", 5)])
    back_to_v1 = Plan { ..for_good("L3", 1, 1), patch: Patch { name: "Back", installs: "V1" } }
    (loan, needs) = each((trial("L1", 1, 1), "V1"), (back_to_v1, "V2"))
    if loan.tag != "L1" { lab.record_state("L1", "V1", :retired) }
    lab.check_out(book(ann, loan, needs))
    pass_days(21)

    patch = book(bo, for_good("L2", 22, 22))
    expect lab.status(patch) is :waiting
    expect lab.request(patch).value.concerns == [Concern.uses_last("V1")]
    expect lab.check_out(patch) fails e and e.message.contains("has to be approved first")
    wait(1h)
    expect messages(bo).is_empty()
    lab.keeper.send(Server.decisions.approve(lab.request(patch)))
    lab.check_out(patch)
  })
}

test "a device on loan is a spare until it's overdue, and again once it's extended or back" {
  play(() => {
    (lab, ann, bo) = (open_lab(), joined("ann"), joined("bo"))
    lab.count_machines([("V1", 5)])
    loan = book(ann, trial("L1", 1, 2))
    lab.check_out(loan)
    patch = book(bo, for_good("L2", 8, 9))
    pass_days(1)
    expect lab.status(patch) is :confirmed
    pass_days(1)
    expect lab.status(patch) is :waiting

    pass_days(1)
    ann.send(Server.bookings.set_return(lab.seen(loan), date_of(march(5))))
    expect lab.status(patch) is :confirmed
    pass_days(4)
    expect lab.check_out(patch) fails e and e.message.contains("has to be approved first")
    lab.check_in(loan, "V1")
    lab.check_out(patch)
  })
}

const rebuild = Patch { name: "Rebuild", installs: "V4" }

test "a keeper reads which other patches still need a pass on the last device's version"
    with test_tabs {
  play(() => {
    (lab, ann, bo) = (open_rollup_lab(), joined("ann"), joined("bo"))
    patch = book(bo, Plan { ..for_good("L3", 8, 9), patch: rebuild }, "V2")
    request = lab.request(patch)
    expect request.value.concerns == [Concern.uses_last("V2")]
    tab = lab.keeper.open_tab("/bookings/{patch}")
    expect tab.texts(css(".stranded")) == ["Rollup still needs a pass on V2. It installs V3."]
    expect bo.open_tab("/bookings/{patch}").count(css(".stranded")) == 0

    loan = lab.collect(ann, rollup_trial("L3", 1, 2), "V2")
    lab.report(ann, loan, :passed)
    tab.reload()
    expect tab.count(css(".stranded")) == 0 and lab.status(patch) is :waiting
    lab.report(ann, loan, :failed, "VPN drops")
    expect lab.record(patch).stranded.map(it => it.name) == ["Rollup"]
    lab.keeper.send(lab.leaving_out("V2", "Being replaced"))
    expect lab.record(patch).stranded.is_empty()
    lab.keeper.send(Server.decisions.approve(request))
  })
}

test "other patches are named just when the one under review uses the last device" {
  play(() => {
    (lab, ann) = (open_rollup_lab(), joined("ann"))
    _ = book(ann, rollup_trial("L1", 15, 15))
    spoiling = book(ann, Plan { ..for_good("L1", 8, 9), patch: rebuild })
    expect lab.status(spoiling) is :waiting and lab.record(spoiling).stranded.is_empty()
    lab.record_state("L2", "V1", :in_repair)
    expect lab.record(spoiling).stranded.map(it => it.name) == ["Rollup"]
  })
}
