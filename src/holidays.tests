import tasks
import test_tabs { css }
import server/scenarios { checkpoint, kill, start, wait }
import ../share/days { date_of, march }
import ./account { joined }
import ./bookings
import ./catalog
import ./decisions
import ./main { play }
import ./people { invited }
import ./plans { Plan }
import ./test_lab {
  Lab, adding_holiday, book, inbox_of, messages, open_rollup_lab, pass_days, removing_holiday,
  rollup_trial, rows_in,
}

with scenarios

fn listed(lab: Lab) -> List<Text> {
  lab.keeper.send(Server.holidays.list()).holidays.map(it => "{it.day - march(0)} {it.name}")
}

test "a keeper adds and removes holidays under Inventory, where they're listed by date"
    with test_tabs {
  play(() => {
    tab = open_rollup_lab().keeper.open_tab("/inventory")
    tab.click("Holidays")
    expect tab.is_visible("There are none yet.")
    for (day, name) in [(9, "Fair"), (6, " Parade "), (8, "Fair")] {
      tab.type("Holiday date", "{date_of(march(day))}")
      tab.type("Holiday name", name)
      tab.click("Add holiday")
    }

    expect rows_in(tab, "Listed holidays") == [
      "Sat, Mar 6, 2027 Parade Remove",
      "Mon, Mar 8, 2027 Fair Remove",
      "Tue, Mar 9, 2027 Fair Remove",
    ]

    tab.click("Remove Mon, Mar 8, 2027")
    kill()
    start([])
    pass_days(5)
    tab.reload()
    expect rows_in(tab, "Listed holidays")
      == ["Sat, Mar 6, 2027 Parade", "Tue, Mar 9, 2027 Fair Remove"]
  })
}

test "a holiday needs a name, and a date that's to come and isn't listed" with test_tabs {
  play(() => {
    lab = open_rollup_lab()
    lab.add_holiday(10)
    tab = lab.keeper.open_tab("/inventory/holidays")
    refused = [
      (4, "   ", "Enter a name of up to 60 characters."),
      (4, "\u{a0}", "Enter a name of up to 60 characters."),
      (4, "é".repeat(61)[..], "Enter a name of up to 60 characters."),
      (0, "Fair", "A holiday can only be added before its day."),
      (1, "Fair", "A holiday can only be added before its day."),
      (10, "Fair", "That date is already listed."),
    ]

    for (day, name, reason) in refused {
      tab.type("Holiday date", "{date_of(march(day))}")
      tab.type("Holiday name", name)
      tab.click("Add holiday")
      expect tab.is_visible(reason) and listed(lab) == ["10 Founders Day"]
    }

    lab.add_holiday(2, "é".repeat(60))
    expect listed(lab) == ["2 {"é".repeat(60)}", "10 Founders Day"]
  })
}

test "only a keeper changes the holidays, and only before their days" {
  play(() => {
    (lab, ann) = (open_rollup_lab(), joined("ann"))
    for day in [3, 10] { lab.add_holiday(day) }
    expect ann.send(adding_holiday(4)) fails e and e.kind is :forbidden
    expect ann.send(removing_holiday(10)) fails e and e.kind is :forbidden
    anns = book(ann, rollup_trial("L1", 8, 9))
    expect lab.restored([anns]) == [12]
    pass_days(each(2, 3))
    expect lab.remove_holiday(3) fails e
      and e.message == "A holiday can only be removed before its day."
    lab.remove_holiday(10)
    expect listed(lab) == ["3 Founders Day"]
    bos = book(joined("bo"), rollup_trial("L2", 8, 9))
    expect lab.restored([anns, bos]) == [12, 11]
  })
}

test "a holiday isn't removed from a page that's behind" {
  play(() => {
    lab = open_rollup_lab()
    expect lab.remove_holiday(3) fails e and e.message == "That date is no longer listed."
    lab.add_holiday(3, "Fair")
    expect lab.remove_holiday(3) fails e and e.code == "changed_elsewhere"
  })
}

test "if two keepers add a date at once, it has the name from the one who succeeds" {
  play(() => {
    (lab, (lee, _)) = (open_rollup_lab(), invited("lee", :keeper))
    racing = [
      lab.keeper.new_call(adding_holiday(3, "Fair")),
      lee.new_call(adding_holiday(3, "Parade")),
    ]
    simulate(only: [], () => {
      replies = tasks.map_index(2, i => racing[i].send())
      expect replies.count(reply => reply.contains("already listed")) == 1
      expect listed(lab) == [if replies[0].status() < 300 { "3 Fair" } else { "3 Parade" }]
    })
  })
}

test "a restore period skips a holiday, and every calendar names it" with test_tabs {
  play(() => {
    (lab, ann, bo) = (open_rollup_lab(), joined("ann"), joined("bo"))
    lab.add_holiday(3)
    expect lab.restored([book(ann, rollup_trial("L1", 1, 2))]) == [5]
    expect book(bo, rollup_trial("L1", 5, 5)) fails e and e.message.ends_with("through Fri, Mar 5.")
    _ = book(bo, rollup_trial("L1", 8, 9))

    expect ann.open_tab("/devices/L1").texts(css(".day"))[2..6]
      == ["3 V1 Restoring Founders Day", "4 V1 Restoring", "5 V1 Restoring", "6 V1 Free"]
    expect ann.open_tab("/devices/L3").texts(css(".day"))[2] == "3 V2 Free Founders Day"
    expect ann.open_tab("/").count(css("[aria-label^='Wed, Mar 3, Founders Day: ']")) == 3
  })
}

test "holidays may run on from a weekend, and a loan may start or end on one" {
  play(() => {
    (lab, ann, bo, cy) = (open_rollup_lab(), joined("ann"), joined("bo"), joined("cy"))
    for day in [9, 6, 8] { lab.add_holiday(day) }
    numbers = [
      book(ann, rollup_trial("L1", 4, 5)),
      book(bo, rollup_trial("L2", 8, 9)),
      book(cy, rollup_trial("L3", 3, 4), "V2"),
    ]

    expect lab.restored(numbers) == [11, 11, 10]
  })
}

test "an overdue loan, its check-in and a search all skip a holiday" {
  play(() => {
    (lab, ann, bo) = (open_rollup_lab(), joined("ann"), joined("bo"))
    lab.add_holiday(4)
    loan = lab.collect(ann, rollup_trial("L1", 1, 1))
    pass_days(2)
    expect book(bo, rollup_trial("L1", 8, 8)) fails e
      and e.message == "L1 is overdue, and can't be ready before Tue, Mar 9."
    lab.check_in(loan, "V1")
    expect lab.restored([loan]) == [8]
    found = bo.send(Server.catalog.search("", "", date_of(march(4)), 1)).listings[0]
    expect found.tag == "L1" and found.free_from == march(9)
  })
}

test "a new return date, an early return and a substitute all skip a holiday" {
  play(() => {
    (lab, ann, bo) = (open_rollup_lab(), joined("ann"), joined("bo"))
    lab.add_holiday(3)
    loan = lab.collect(ann, rollup_trial("L1", 1, 5))
    ann.send(Server.bookings.set_return(lab.seen(loan), date_of(march(2))))
    expect lab.restored([loan]) == [5]
    lab.check_in(loan, "V1")
    expect lab.restored([loan]) == [4]

    // L3 would be restored in time for its next booking, if March 10 weren't a holiday.
    lab.add_holiday(10)
    bos = book(bo, rollup_trial("L2", 8, 8))
    lab.record_state("L3", "V1")
    _ = book(ann, rollup_trial("L3", 11, 11))
    lab.record_state("L2", "V1", condition: :in_repair)
    offers = bo.send(Server.records.one(bos)).substitutes
    expect offers.map(it => "{it.plan.tag} {it.plan.first_day.day}") == ["L1 8", "L3 16"]
  })
}

test "whoever an overdue loan reaches because of a new holiday is warned at once" {
  play(() => {
    (lab, ann, bo) = (open_rollup_lab(), joined("ann"), joined("bo"))
    _ = lab.collect(ann, rollup_trial("L1", 1, 1))
    bos = book(bo, rollup_trial("L1", 8, 9))
    pass_days(2)
    for times in 1..=2 {
      expect lab.record(bos).summary.warning is none
      lab.add_holiday(4)
      expect messages(bo).count(it => it.contains("may not be ready")) == times
      lab.remove_holiday(4)
    }
  })
}

fn last_entry(lab: Lab, number: Int) -> Text { lab.record(number).history[0].text }

test "a new holiday lengthens the restore periods that include it, once and with no message" {
  play(() => {
    (lab, ann, bo, cy) = (open_rollup_lab(), joined("ann"), joined("bo"), joined("cy"))
    anns = lab.collect(ann, rollup_trial("L1", 1, 2))
    (bos, cys) = (book(bo, rollup_trial("L2", 2, 3)), book(cy, rollup_trial("L3", 3, 5), "V2"))
    expect lab.restored([anns, bos, cys]) == [4, 5, 9]
    wait(1m)
    (since, untouched) = (checkpoint(), lab.record(cys))
    inboxes = [inbox_of(ann), inbox_of(bo)]

    lab.add_holiday(4)
    wait(1m)
    expect lab.restored([anns, bos]) == [5, 8] and lab.record(cys) == untouched
    expect last_entry(lab, anns) == "Restoring extended through Fri, Mar 5 for Founders Day"
    expect last_entry(lab, bos) == "Restoring extended through Mon, Mar 8 for Founders Day"
    expect [inbox_of(ann), inbox_of(bo)] == inboxes
    for name in ["ann", "bo"] {
      expect since.outgoing_calls("MAIL {name}@example.com").is_empty()
    }

    was = [anns, bos, cys].map(number => lab.record(number))
    lab.remove_holiday(4)
    expect [anns, bos, cys].map(number => lab.record(number)) == was
    lab.add_holiday(4)
    expect [anns, bos, cys].map(number => lab.record(number)) == was
  })
}

test "a booking that's counted again keeps its approval" {
  play(() => {
    (lab, bo) = (open_rollup_lab(), joined("bo"))
    bos = book(bo, Plan { ..rollup_trial("L3", 8, 9), is_permanent: true }, "V2")
    lab.keeper.send(Server.decisions.approve(lab.request(bos)))
    lab.add_holiday(10)
    expect lab.restored([bos]) == [12] and lab.status(bos) is :confirmed
    pass_days(7)
    lab.check_out(bos)
    expect lab.status(bos) is :on_loan
  })
}

test "a patch that needs approval is counted again too, and still needs it" {
  play(() => {
    (lab, bo) = (open_rollup_lab(), joined("bo"))
    waiting = book(bo, Plan { ..rollup_trial("L3", 8, 9), is_permanent: true }, "V2")
    confirmed = book(bo, Plan { ..rollup_trial("L1", 8, 9), is_permanent: true })
    lab.record_state("L2", "V1", condition: :in_repair)
    told = inbox_of(bo)
    lab.add_holiday(10)
    expect lab.restored([waiting, confirmed]) == [12, 12]
    expect inbox_of(bo) == told
    pass_days(7)
    expect lab.check_out(each(waiting, confirmed)) fails e and e.message.contains("approved first")
  })
}

test "an overdue loan is counted again, but not one that's back or was never collected" {
  play(() => {
    (lab, ann) = (open_rollup_lab(), joined("ann"))
    (late, back) =
      (lab.collect(ann, rollup_trial("L1", 1, 1)), lab.collect(ann, rollup_trial("L2", 1, 1)))
    missed = book(ann, rollup_trial("L3", 1, 1), "V2")
    lab.check_in(back, "V1")
    pass_days(1)
    lab.add_holiday(3)
    expect lab.restored([late, back, missed]) == [4, 3, 3]
  })
}

test "a period is counted again by the days that its model now takes, but never gets shorter" {
  play(() => {
    lab = open_rollup_lab()
    anns = book(joined("ann"), rollup_trial("L1", 1, 2))
    (restore_days, through) = each((1, 4), (3, 8))
    lab.set_restore_days(restore_days)
    lab.add_holiday(4)
    expect lab.restored([anns]) == [through]
    expect last_entry(lab, anns).contains("Founders Day") == (through > 4)
  })
}

test "a period that had all of its days gets no more at check-in, though its model takes longer" {
  play(() => {
    lab = open_rollup_lab()
    loan = lab.collect(joined("ann"), rollup_trial("L1", 1, 1))
    lab.add_holiday(2)
    lab.set_restore_days(5)
    lab.check_in(loan, "V1")
    expect lab.restored([loan]) == [4]
  })
}

test "if a holiday is added as someone books, the booking skips it either way" {
  play(() => {
    (lab, ann) = (open_rollup_lab(), joined("ann"))
    racing = [
      lab.keeper.new_call(adding_holiday(3)),
      ann.new_call(Server.bookings.book(rollup_trial("L1", 1, 2), "V1")),
    ]

    simulate(only: [], () => {
      expect tasks.map_index(2, i => racing[i].send()).all(reply => reply.status() < 300)
      expect lab.restored([1001]) == [5]
    })
  })
}
