import test_tabs { css }
import server/scenarios { wait }
import ./account { joined }
import ./equipment { ModelDetails, Patch }
import ./inventory
import ./main { play }
import ./records
import ./test_lab { book, for_good, latitude, messages, open_lab, pass_days, trial }
import ./bookings

with scenarios

test "an unexpected version warns the later borrowers, until it's put right" {
  play(() => {
    (lab, ann, bo) = (open_lab(), joined("ann"), joined("bo"))
    (loan, later) = (book(ann, trial("L1", 1, 2)), book(bo, trial("L1", 8, 9)))
    lab.check_out(loan)
    expect lab.record(later).summary.warning is none
    lab.check_in(loan, "V1.5")
    warned = bo.send(Server.records.one(later))
    expect warned.summary.warning == "L1 is now expected to be on V1.5, and not V1."
    expect warned.substitutes.map(it => it.plan) == [trial("L2", 8, 9)]
    expect warned.as_it_is?.needs == "V1.5"
    expect ann.send(Server.records.one(later)).substitutes.is_empty()

    _ = book(ann, trial("L2", 9, 9))
    expect lab.record(later).substitutes.map(it => it.plan) == [trial("L2", 12, 13)]
    lab.record_state("L1", "V1")
    expect lab.record(later).summary.warning is none
    lab.record_state("L1", "V1", :in_repair)
    expect lab.record(later).summary.warning == "L1 has been taken out of service."
  })
}

test "an overdue loan warns just the borrowers whose days it has reached" {
  play(() => {
    (lab, ann, bo) = (open_lab(), joined("ann"), joined("bo"))
    (next, far) = (book(bo, trial("L1", 4, 4)), book(bo, trial("L1", 15, 15)))
    lab.check_out(book(ann, trial("L1", 1, 1)))
    pass_days(1)
    expect lab.record(next).summary.warning
      == "L1 was due back on Mon, Mar 1, and may not be ready in time."
    expect lab.record(next).substitutes.map(it => it.plan) == [trial("L2", 4, 4)]
    expect lab.record(far).summary.warning is none
  })
}

test "a substitute may start up to four weeks later, and no more" {
  play(() => {
    (lab, ann, bo) = (open_lab(), joined("ann"), joined("bo"))
    warned = book(ann, trial("L1", 3, 4))
    lab.record_state("L1", "V1.5")

    // L2 is then restored through March 30 or 31.
    (last, offered) = each((26, [trial("L2", 31, 32)].list()), (29, List<Plan>()))
    _ = book(bo, trial("L2", 2, last))
    expect lab.record(warned).substitutes.map(it => it.plan) == offered
  })
}

test "the four soonest substitutes are offered, soonest first" {
  play(() => {
    (lab, ann, bo) = (open_lab(), joined("ann"), joined("bo"))
    for tag in ["L4", "L5", "L6", "L7"] {
      lab.keeper.send(Server.inventory.add_device(lab.model_id, tag, "V1"))
    }

    warned = book(ann, trial("L1", 1, 1))
    for (tag, last) in [("L2", 22), ("L4", 8), ("L5", 15), ("L7", 1)] {
      _ = book(bo, trial(tag, 1, last))
    }

    lab.record_state("L1", "V1.5")
    expect lab.record(warned).substitutes.map(it => it.plan)
      == [trial("L6", 1, 1), trial("L7", 4, 4), trial("L4", 11, 11), trial("L5", 18, 18)]
  })
}

test "a device that's overdue, broken or of another model is no substitute" {
  play(() => {
    (lab, ann) = (open_lab(), joined("ann"))
    other_model =
      lab.keeper.send(Server.inventory.add_model(ModelDetails { ..latitude, name: "XPS" }))
    lab.keeper.send(Server.inventory.add_device(other_model, "X1", "V1"))
    lab.record_state("L3", "V1", :in_repair)
    warned = book(ann, trial("L1", 15, 15))
    lab.record_state("L1", "V1.5")
    lab.check_out(book(joined("bo"), trial("L2", 1, 1)))
    expect lab.record(warned).substitutes.map(it => it.plan) == [trial("L2", 15, 15)]
    pass_days(1)
    expect lab.record(warned).substitutes.is_empty()
  })
}

test "a substitute says if taking it would need approval" {
  play(() => {
    lab = open_lab()
    lab.count_machines([("V1", 9)])
    patch = book(joined("ann"), for_good("L1", 8, 9))
    lab.record_state("L1", "V1", :retired)
    expect lab.record(patch).substitutes
      == [Offer { plan: for_good("L2", 8, 9), needs: "V1", needs_approval: true }]
  })
}

test "the keeper checks in a surprise, and the next borrower takes an offer" with test_tabs {
  play(() => {
    (lab, ann, bo) = (open_lab(), joined("ann"), joined("bo"))
    (loan, later) = (book(ann, trial("L1", 1, 2)), book(bo, trial("L1", 8, 9)))
    (desk, tab) = (lab.keeper.open_tab("/bookings/{loan}"), bo.open_tab("/bookings/{later}"))
    desk.click("Check out B1001")
    desk.type("New return date", "2027-03-03")
    desk.click("Save return date")
    expect desk.is_visible("Wed, Mar 3, 2027") and desk.is_visible("It should be on version V1.")
    desk.type("Version it's really on", "v1.5")
    desk.type("Note (optional)", "Rollback stalled.")
    desk.click("Check in")
    expect desk.is_visible("Checked in on V1.5, working. It was expected on V1. Rollback stalled.")

    wait(5s)
    expect tab.is_visible("At risk")
    expect tab.texts(css(".offers li div"))
      == ["L2 on V1 Mar 8 to Mar 9", "L1 on V1.5 Mar 8 to Mar 9"]
    (button, tag, needs) = each(("Switch to L2", "L2", "V1"), ("Keep it on V1.5", "L1", "V1.5"))
    tab.click(button)
    moved = lab.record(later).summary
    expect moved.plan == trial(tag, 8, 9) and moved.needs == needs and moved.warning is none
  })
}

test "canceling a permanent patch warns whoever was relying on it" {
  play(() => {
    (lab, ann) = (open_lab(), joined("ann"))
    patch = book(ann, for_good("L1", 1, 2))
    next = Plan { ..trial("L1", 8, 9), patch: Patch { name: "Next", installs: "V3" } }
    later = book(joined("bo"), next, "V2")
    ann.send(Server.bookings.cancel(lab.seen(patch)))
    expect lab.record(later).summary.warning == "L1 is now expected to be on V1, and not V2."
    expect lab.record(later).substitutes.map(it => it.plan.tag) == ["L3"]
  })
}

test "whoever relies on a patch that can't go ahead is warned too, and offered a sound substitute" {
  play(() => {
    (lab, ann, bo) = (open_lab(), joined("ann"), joined("bo"))
    (loan, patch) = (book(ann, trial("L1", 1, 1)), book(ann, for_good("L1", 8, 9)))
    next = Plan { ..trial("L1", 12, 12), patch: Patch { name: "Next", installs: "V3" } }
    later = book(bo, next, "V2")
    lab.check_out(loan)
    lab.check_in(loan, "V1.5")
    expect messages(bo) == [
      "L1 may be on V1.5, and not V2, since an earlier patch can't go ahead as booked. Open the booking to look for a substitute.",
    ]
    expect lab.record(later).substitutes.map(it => it.plan) == [Plan { ..next, tag: "L3" }]

    // Each of these leaves it on V2 after all.
    match each("restored", "patched", "accepted") {
      "restored" => lab.record_state("L1", "V1")
      "patched" => lab.record_state("L1", "V2")
      else => ann.send(Server.bookings.change(lab.seen(patch), for_good("L1", 8, 9), "V1.5"))
    }

    expect lab.record(later).summary.warning is none
  })
}

test "whoever relies on a patch is warned once an overdue loan has left it no days" {
  play(() => {
    (lab, ann, bo) = (open_lab(), joined("ann"), joined("bo"))
    (loan, _) = (book(ann, trial("L1", 1, 1)), book(ann, for_good("L1", 4, 5)))
    later =
      book(bo, Plan { ..trial("L1", 15, 15), patch: Patch { name: "Next", installs: "V3" } }, "V2")
    lab.check_out(loan)
    pass_days(1)
    expect lab.record(later).summary.warning is none
    pass_days(1)
    expect lab.record(later).summary.warning
      == "L1 may be on V1, and not V2, since an earlier patch can't go ahead as booked."
  })
}
