import tasks
import test_tabs
import server/scenarios
import ./account { joined }
import ./inventory
import ./equipment { Patch }
import ./main { play }
import ./people { invited }
import ./test_lab { open_rollup_lab, rollup_trial, rows_in }

with scenarios

test "a keeper leaves a version out with a reason, and puts it back" with test_tabs {
  play(() => {
    (lab, ann, bo) = (open_rollup_lab(), joined("ann"), joined("bo"))
    lab.report(ann, lab.collect(ann, rollup_trial("L1", 1, 2)), :passed)
    lab.report(bo, lab.collect(bo, rollup_trial("L3", 1, 2), "V2"), :passed)
    lab.count_machines([("V1", 5), ("V2", 3), ("V0", 2)])
    expect ann.send(lab.leaving_out("V0", "Mine.")) fails e and e.kind is :forbidden
    expect lab.keeper.send(lab.leaving_out("V0", " ")) fails e
      and e.message == "Say why it's left out."

    tab = lab.keeper.open_tab("/patches")
    tab.click("Rollup")
    tab.click("Leave out V0")
    tab.type("Why leave out V0?", "Being replaced")
    tab.click("Leave it out")
    expect lab.rollout() == "ready: V0 left_out, V1 passed, V2 passed"
    expect tab.is_visible("8 of 8 machines")
    onlooker = ann.open_tab(tab.address())
    expect rows_in(onlooker, "Versions")
      == ["V0 Not needed Left out By kim: Being replaced", "V1 Passed", "V2 Passed"]
    expect ann.send(lab.putting_back("V0")) fails e and e.kind is :forbidden

    tab.click("Put back V0")
    expect lab.rollout() == "not_ready: V0 not_tried, V1 passed, V2 passed"
    expect tab.is_visible("Leave out V0") and tab.is_visible("8 of 10 machines")
  })
}

test "a version is left out of just that patch, and stays out while it has no row" {
  play(() => {
    (lab, next) = (open_rollup_lab(), Patch { name: "Next", installs: "V3" })
    lab.keeper.send(Server.inventory.add_patch(lab.model_id, next))
    for version in ["V1", "V2"] { lab.keeper.send(lab.leaving_out(version, "Being replaced")) }
    expect lab.rollout() == "not_ready: V1 left_out, V2 left_out"
    expect lab.rollout(next) == "not_ready: V1 not_tried, V2 not_tried"

    late = lab.putting_back("V2")
    lab.count_machines([("V1", 5)])
    expect lab.rollout() == "not_ready: V1 left_out"
    expect lab.keeper.send(late) fails e and e.message.contains("no row for that version")
    lab.count_machines([("V1", 5), ("V2", 1)])
    expect lab.rollout() == "not_ready: V1 left_out, V2 left_out"
  })
}

test "a keeper doesn't leave out a failure that they haven't seen" {
  play(() => {
    (lab, ann) = (open_rollup_lab(), joined("ann"))
    loan = lab.collect(ann, rollup_trial("L1", 1, 2))
    late = lab.leaving_out("V1", "Being replaced")
    lab.report(ann, loan, :failed, "VPN drops")
    expect lab.keeper.send(late) fails e and e.code == "changed_elsewhere"
  })
}

test "if two keepers leave a version out at once, the row has the reason of the one who succeeds" {
  play(() => {
    (lab, (lee, _)) = (open_rollup_lab(), invited("lee", :keeper))
    racing = [
      lab.keeper.new_call(lab.leaving_out("V1", "Retiring")),
      lee.new_call(lab.leaving_out("V1", "Replaced")),
    ]

    simulate(only: [], () => {
      replies = tasks.map_index(2, i => racing[i].send())
      expect replies.count(reply => reply.contains("changed_elsewhere")) == 1
      expect lab.row("V1").value.standing
        == if replies[0].status() < 300 {
          :left_out("kim", "Retiring")
        } else {
          :left_out("lee", "Replaced")
        }
    })
  })
}
