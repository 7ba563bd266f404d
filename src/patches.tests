// The ticket's cases about a patch's rows and its readiness.
import calls { Seen }
import test_tabs { css }
import server/scenarios { anonymous, checkpoint, kill, start, wait }
import ../share/days { short_text }
import ./account { joined }
import ./bookings
import ./decisions
import ./equipment { Name, Patch }
import ./inventory
import ./main { play }
import ./people { invited }
import ./plans { Plan }
import ./records
import ./test_lab {
  Lab, book, inbox_of, latitude, messages, open_rollup_lab, pass_days, rollup, rollup_trial,
  rows_in,
}

with scenarios

test "a version goes from not tried to passed, whichever version the device comes back on" {
  play(() => {
    (lab, ann) = (open_rollup_lab(), joined("ann"))
    expect lab.rollout() == "not_ready: V1 not_tried, V2 not_tried"
    loan = book(ann, rollup_trial("L1", 1, 2))
    expect lab.rollout() == "not_ready: V1 booked, V2 not_tried"
    lab.check_out(loan)
    expect lab.rollout() == "not_ready: V1 awaiting_result, V2 not_tried"

    pass_days(1)
    lab.check_in(loan, "V1.5")
    expect messages(ann)[0].ends_with("record your result.")
    was = ann.send(Server.records.mine())
    expect was.to_record.map(it => it.number) == [loan]
    lab.report(ann, loan, :passed)
    now = ann.send(Server.records.mine())
    expect now.to_record.is_empty() and now.ended == was.ended
    expect lab.machines_passed() == "5 of 8"
    expect lab.rollout() == "not_ready: V1 passed, V2 not_tried"
  })
}

test "readiness follows the office counts, and needs at least one version" {
  play(() => {
    (lab, ann, bo) = (open_rollup_lab(), joined("ann"), joined("bo"))
    lab.report(ann, lab.collect(ann, rollup_trial("L1", 1, 2)), :passed)
    lab.report(bo, lab.collect(bo, rollup_trial("L3", 1, 2), "V2"), :passed)
    expect lab.rollout() == "ready: V1 passed, V2 passed"
    lab.count_machines([("V1", 5), ("V2", 3), ("V0", 2)])
    expect lab.rollout() == "not_ready: V0 not_tried, V1 passed, V2 passed"
    expect lab.machines_passed() == "8 of 10"
    lab.count_machines([("V1", 5), ("V2", 3), ("V0", 0), ("V3", 4)])
    expect lab.rollout() == "ready: V1 passed, V2 passed" and lab.machines_passed() == "8 of 8"
    lab.count_machines([("V1", 0), ("V2", 0), ("V0", 0), ("V3", 4)])
    expect lab.rollout() == "not_ready: V1 passed, V2 passed" and lab.machines_passed() == "0 of 0"
  })
}

test "a failure stands until a loan that's collected on a later day passes" {
  play(() => {
    (lab, ann, bo, cy) = (open_rollup_lab(), joined("ann"), joined("bo"), joined("cy"))
    (anns, bos) =
      (lab.collect(ann, rollup_trial("L1", 1, 2)), lab.collect(bo, rollup_trial("L2", 1, 2)))
    cys = book(cy, rollup_trial("L1", 8, 9))
    lab.report(ann, anns, :failed, "VPN drops")
    expect lab.rollout() == "failed: V1 failed, V2 not_tried"
    pass_days(1)
    lab.report(bo, bos, :passed)
    expect lab.rollout() == "failed: V1 failed, V2 not_tried"

    for loan in [anns, bos] { lab.check_in(loan, "V1") }
    pass_days(6)
    lab.check_out(cys)
    lab.report(cy, cys, :passed)
    expect lab.rollout() == "not_ready: V1 passed, V2 not_tried"
    expect lab.patch_page().results.map(it => it.tester) == ["cy", "bo", "ann"]

    lab.report(lab.keeper, cys, :not_tested)
    expect lab.rollout() == "failed: V1 failed, V2 not_tried"
    expect messages(cy)[0] == "Result recorded: Not tested."
    expect lab.record(cys).history[..2].map(it => it.name) == ["kim", "cy"]

    // Ann's device is back, so this only rewords her failure.
    lab.report(cy, cys, :passed)
    lab.report(ann, anns, :failed, "The VPN drops")
    expect lab.rollout() == "not_ready: V1 passed, V2 not_tried"
    expect lab.patch_page().results.map(it => it.tester) == ["cy", "bo", "ann"]
  })
}

test "a returned loan's failure keeps its day when it's reworded" with test_tabs {
  play(() => {
    (lab, ann, bo, cy) = (open_rollup_lab(), joined("ann"), joined("bo"), joined("cy"))
    anns = lab.collect(ann, rollup_trial("L1", 1, 2))
    lab.report(ann, anns, :failed, "VPN dorps")
    pass_days(1)
    lab.check_in(anns, "V1")
    pass_days(6)
    lab.report(cy, lab.collect(cy, rollup_trial("L1", 8, 9)), :passed)
    lab.report(bo, lab.collect(bo, rollup_trial("L3", 8, 9), "V2"), :passed)
    expect lab.rollout() == "ready: V1 passed, V2 passed"

    pass_days(1)
    (behind, (name, writer)) =
      (lab.reporting(anns, :passed, ""), each(("ann", ann), ("kim", lab.keeper)))
    lab.report(writer, anns, :failed, "VPN drops")
    expect lab.rollout() == "ready: V1 passed, V2 passed"
    expect ann.send(behind) fails e and e.code == "changed_elsewhere"
    tab = bo.open_tab("/patches")
    tab.click("Rollup")
    expect rows_in(tab, "Results") == [
      "B1003 bo V2 L3 Passed Mon, Mar 8, 2027 by bo",
      "B1002 cy V1 L1 Passed Mon, Mar 8, 2027 by cy",
      "B1001 ann V1 L1 Failed VPN drops Mon, Mar 1, 2027 by ann",
    ]
    recordings = lab.record(anns).history.filter(it => it.text.starts_with("Result"))
    expect recordings.map(it => "{short_text(it.day)}, {it.name}: {it.text}") == [
      "Mar 9, {name}: Result recorded: Failed. VPN drops",
      "Mar 1, ann: Result recorded: Failed. VPN dorps",
    ]

    lab.report(ann, anns, :not_tested)
    lab.report(ann, anns, :failed, "VPN drops")
    expect lab.rollout() == "failed: V1 failed, V2 passed"
  })
}

test "while the device is still out, a failure that's recorded again counts from the new day" {
  play(() => {
    (lab, ann, bo) = (open_rollup_lab(), joined("ann"), joined("bo"))
    anns = lab.collect(ann, rollup_trial("L1", 1, each(12, 2)))  // The second will be overdue.
    lab.report(ann, anns, :failed, "VPN drops")
    pass_days(1)
    lab.report(bo, lab.collect(bo, rollup_trial("L2", 2, 3)), :passed)
    expect lab.rollout() == "not_ready: V1 passed, V2 not_tried"
    pass_days(1)
    lab.report(ann, anns, :failed, "VPN drops")
    expect lab.rollout() == "failed: V1 failed, V2 not_tried"
    expect lab.patch_page().results.map(it => it.tester) == ["ann", "bo"]
  })
}

test "an overdue loan's result can be recorded and changed" {
  play(() => {
    (lab, ann) = (open_rollup_lab(), joined("ann"))
    loan = lab.collect(ann, rollup_trial("L1", 1, 1))
    pass_days(2)
    behind = lab.reporting(loan, :passed, "")
    lab.report(ann, loan, :failed, "VPN drops")
    expect lab.keeper.send(behind) fails e and e.code == "changed_elsewhere"
    expect lab.status(loan) is :overdue
    lab.report(ann, loan, :passed)
    expect lab.rollout() == "not_ready: V1 passed, V2 not_tried"
    lab.report(ann, loan, :not_tested)
    expect lab.rollout() == "not_ready: V1 not_tried, V2 not_tried"
    expect lab.status(loan) is :overdue
    expect lab.record(loan).history.filter(it => it.text.starts_with("Result")).map(it => it.name)
      == ["ann", "ann", "ann"]
  })
}

fn listing(lab: Lab) -> List<Text> {
  lab.keeper.send(Server.patches.all()).flat_map(model => {
    model.patches.map(it => "{model.details.name}, {it.name}, {it.id.installs}")
  })
}

test "patches are the same if they share a model, a version and a name, however it's typed" {
  play(() => {
    (lab, ann, bo) = (open_rollup_lab(), joined("ann"), joined("bo"))
    typed = Plan { ..rollup_trial("L1", 1, 2), patch: Patch { name: " rollup ", installs: "v3" } }
    lab.report(ann, lab.collect(ann, typed), :passed)
    expect lab.rollout() == "not_ready: V1 passed, V2 not_tried"

    next = Patch { name: "Rollup", installs: "V4" }
    bos = book(bo, Plan { ..rollup_trial("L3", 8, 9), patch: next }, "V2")
    expect listing(lab) == ["Latitude, Rollup, V3", "Latitude, Rollup, V4"]
    expect lab.rollout(next) == "not_ready: V1 not_tried, V2 booked"
    bo.send(Server.bookings.cancel(lab.seen(bos)))
    expect listing(lab) == ["Latitude, Rollup, V3"]
    expect lab.rollout(next) fails e and e.kind is :not_found

    lab.keeper.send(Server.inventory.remove_patch(lab.model_id, rollup))
    expect listing(lab) == ["Latitude, rollup, V3"] and lab.patch_page().results.size == 1

    model_id =
      lab.keeper.send(Server.inventory.add_model(ModelDetails { ..latitude, name: "Yoga" }))
    other = Lab { ..lab, model_id }
    other.count_machines([("V1", 5)])
    lab.keeper.send(Server.inventory.add_patch(model_id, rollup))
    expect listing(lab) == ["Latitude, rollup, V3", "Yoga, Rollup, V3"]
    expect other.rollout() == "not_ready: V1 not_tried" and other.patch_page().results.is_empty()
  })
}

test "a missed booking keeps its patch listed but isn't upcoming, and a declined one does neither" {
  play(() => {
    (lab, ann) = (open_rollup_lab(), joined("ann"))
    own = Patch { name: "Été  fix", installs: "V4" }
    _ = book(ann, Plan { ..rollup_trial("L1", 1, 1), patch: own })
    lasting = Plan {
      ..rollup_trial("L3", 8, 9),
      patch: Patch { name: "Rebuild", installs: "V4" },
      is_permanent: true,
    }

    waiting = book(ann, lasting, "V2")
    expect lab.rollout(lasting.patch) == "not_ready: V1 not_tried, V2 booked"
    lab.keeper.send(Server.decisions.decline(lab.request(waiting), "It's the last."))
    pass_days(1)
    expect listing(lab) == ["Latitude, Été fix, V4", "Latitude, Rollup, V3"]
    expect lab.rollout(Patch { ..own, name: "ÉTÉ FIX" }) == "not_ready: V1 not_tried, V2 not_tried"
  })
}

test "rows are sorted by the numbers in their versions, and an unneeded failure fails nothing" {
  play(() => {
    (lab, ann) = (open_rollup_lab(), joined("ann"))
    lab.report(ann, lab.collect(ann, rollup_trial("L1", 1, 2)), :failed, "VPN drops")
    lab.count_machines([("V10", 1), ("V2.10", 1), ("V2.9", 1)])
    expect lab.rollout() == "not_ready: V1 failed, V2.9 not_tried, V2.10 not_tried, V10 not_tried"
  })
}

// Until a result is recorded, the server saves just the rows that earlier releases did.
test "a loan from before results were kept awaits one, even if its borrower has left" {
  play(() => {
    (lab, (ann, ann_id)) = (open_rollup_lab(), invited("ann"))
    loan = lab.collect(ann, rollup_trial("L1", 1, 2))
    lab.check_in(loan, "V1")
    wait(1m)
    (told, since) = (inbox_of(ann), checkpoint())
    kill()
    start([])
    wait(2h)
    expect inbox_of(ann) == told
    expect since.outgoing_calls("MAIL ann@example.com").is_empty()
    expect lab.rollout() == "not_ready: V1 awaiting_result, V2 not_tried"
    expect ann.send(Server.records.mine()).to_record.map(it => it.number) == [loan]

    lab.keeper.send(Server.people.disable(ann_id, Seen.of(0)))
    lab.report(lab.keeper, loan, :passed)
    expect lab.rollout() == "not_ready: V1 passed, V2 not_tried"
    expect lab.record(loan).history[0].name == "kim"
  })
}

test "a tester reads a patch's rows and results, and searches for an untried version"
    with test_tabs {
  play(() => {
    (lab, ann, bo) = (open_rollup_lab(), joined("ann"), joined("bo"))
    tab = bo.open_tab("/")
    tab.click("Patches")
    expect rows_in(tab, "Latitude") == ["Rollup V3 Not ready"]
    tab.click("Rollup")
    expect tab.is_visible("No result has been recorded.")

    lab.count_machines([("V0 A&B", 2), ("V1", 5), ("V3", 4)])
    lab.report(ann, lab.collect(ann, rollup_trial("L1", 1, 2)), :failed, "VPN drops")
    lab.report(lab.keeper, lab.collect(bo, rollup_trial("L3", 1, 2), "V2"), :passed)
    tab.reload()
    expect tab.texts(css(".facts dd")) == ["Failed", "Windows V3"]
    expect rows_in(tab, "Versions")
      == ["V0 A&B Not tried Find a device on V0 A&B", "V1 Failed", "V2 Not needed Passed"]
    expect rows_in(tab, "Results") == [
      "B1002 bo V2 L3 Passed Mon, Mar 1, 2027 by kim",
      "B1001 ann V1 L1 Failed VPN drops Mon, Mar 1, 2027 by ann",
    ]

    tab.click("Find a device on V0 A&B")
    expect tab.value("Model") == lab.model_id and tab.value("Installed version") == "V0 A&B"
    expect tab.is_visible("0 devices, 0 free for Mar 1")
    expect anonymous().send(Server.patches.all()) fails e and e.kind is :signed_out
  })
}

test "a patch has a page, whatever it's called" with test_tabs {
  play(() => {
    (_, ann) = (open_rollup_lab(), joined("ann"))
    name = Name(each("..", "50% a/b?c=d&e+f #1", "\u{1d160}".repeat(80)))
    _ = book(ann, Plan { ..rollup_trial("L1", 8, 9), patch: Patch { name, installs: "../+ &" } })
    tab = ann.open_tab("/patches")
    tab.click(name)
    expect tab.texts(css("h1")) == [name] and rows_in(tab, "Versions")[0] == "V1 Booked"
  })
}

test "a keeper sees each row's office machines and their total, and a tester doesn't"
    with test_tabs {
  play(() => {
    (lab, ann) = (open_rollup_lab(), joined("ann"))
    lab.report(ann, lab.collect(ann, rollup_trial("L1", 1, 2)), :passed)
    tab = lab.keeper.open_tab("/patches")
    tab.click("Rollup")
    expect tab.texts(css(".figures dd")) == ["5 of 8 machines"]
    expect rows_in(tab, "Versions")
      == ["V1 Passed 5 Leave out", "V2 Not tried Find a device on V2 3 Leave out"]

    onlooker = ann.open_tab(tab.address())
    expect rows_in(onlooker, "Versions") == ["V1 Passed", "V2 Not tried Find a device on V2"]
    expect not onlooker.screen().contains("machine")

    lab.count_machines([("V1", 1200), ("V2", 300)])
    wait(10s)
    expect tab.texts(css(".figures dd")) == ["1,200 of 1,500 machines"]
  })
}
