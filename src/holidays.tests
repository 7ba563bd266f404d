import tasks
import test_tabs { css }
import server/scenarios { kill, start }
import ../share/days { date_of, march }
import ./account { joined }
import ./bookings
import ./catalog
import ./inbox
import ./main { play }
import ./people { invited }
import ./records
import ./test_lab {
  Lab, adding_holiday, book, open_rollup_lab, pass_days, removing_holiday, rollup_trial, rows_in,
}

with scenarios

fn listed(lab: Lab) -> List<Text> {
  lab.keeper.send(Server.holidays.list()).holidays.map(it => "{it.day - march(0)} {it.name}")
}

test "a keeper adds and removes holidays under Inventory, where they're listed by date"
    with test_tabs {
  play(() => {
    tab = open_rollup_lab().keeper.open_tab("/inventory")
    tab.click("Holidays")
    expect tab.is_visible("There are none yet.")
    for (day, name) in [(9, "Fair"), (6, " Parade "), (8, "Fair")] {
      tab.type("Holiday date", "{date_of(march(day))}")
      tab.type("Holiday name", name)
      tab.click("Add holiday")
    }

    expect rows_in(tab, "Listed holidays") == [
      "Sat, Mar 6, 2027 Parade Remove",
      "Mon, Mar 8, 2027 Fair Remove",
      "Tue, Mar 9, 2027 Fair Remove",
    ]

    tab.click("Remove Mon, Mar 8, 2027")
    kill()
    start([])
    pass_days(5)
    tab.reload()
    expect rows_in(tab, "Listed holidays")
      == ["Sat, Mar 6, 2027 Parade", "Tue, Mar 9, 2027 Fair Remove"]
  })
}

test "a holiday needs a name, and a date that's to come and isn't listed" with test_tabs {
  play(() => {
    lab = open_rollup_lab()
    lab.add_holiday(10)
    tab = lab.keeper.open_tab("/inventory/holidays")
    refused = [
      (4, "   ", "Enter a name of up to 60 characters."),
      (4, "\u{a0}", "Enter a name of up to 60 characters."),
      (4, "é".repeat(61)[..], "Enter a name of up to 60 characters."),
      (0, "Fair", "A holiday can only be added before its day."),
      (1, "Fair", "A holiday can only be added before its day."),
      (10, "Fair", "That date is already listed."),
    ]

    for (day, name, reason) in refused {
      tab.type("Holiday date", "{date_of(march(day))}")
      tab.type("Holiday name", name)
      tab.click("Add holiday")
      expect tab.is_visible(reason) and listed(lab) == ["10 Founders Day"]
    }

    lab.add_holiday(2, "é".repeat(60))
    expect listed(lab) == ["2 {"é".repeat(60)}", "10 Founders Day"]
  })
}

test "only a keeper changes the holidays, and only before their days" {
  play(() => {
    (lab, ann) = (open_rollup_lab(), joined("ann"))
    for day in [3, 10] { lab.add_holiday(day) }
    expect ann.send(adding_holiday(4)) fails e and e.kind is :forbidden
    expect ann.send(removing_holiday(10)) fails e and e.kind is :forbidden
    anns = book(ann, rollup_trial("L1", 8, 9))
    expect restored(lab, [anns]) == [12]
    pass_days(each(2, 3))
    expect lab.remove_holiday(3) fails e
      and e.message == "A holiday can only be removed before its day."
    lab.remove_holiday(10)
    expect listed(lab) == ["3 Founders Day"]
    bos = book(joined("bo"), rollup_trial("L2", 8, 9))
    expect restored(lab, [anns, bos]) == [12, 11]
  })
}

test "a holiday isn't removed from a page that's behind" {
  play(() => {
    lab = open_rollup_lab()
    expect lab.remove_holiday(3) fails e and e.message == "That date is no longer listed."
    lab.add_holiday(3, "Fair")
    expect lab.remove_holiday(3) fails e and e.code == "changed_elsewhere"
  })
}

test "if two keepers add a date at once, it has the name from the one who succeeds" {
  play(() => {
    (lab, (lee, _)) = (open_rollup_lab(), invited("lee", :keeper))
    racing = [
      lab.keeper.new_call(adding_holiday(3, "Fair")),
      lee.new_call(adding_holiday(3, "Parade")),
    ]
    simulate(only: [], () => {
      replies = tasks.map_index(2, i => racing[i].send())
      expect replies.count(reply => reply.contains("already listed")) == 1
      expect listed(lab) == [if replies[0].status() < 300 { "3 Fair" } else { "3 Parade" }]
    })
  })
}

// The day of March through which each of these bookings is restoring.
fn restored(lab: Lab, numbers: [Int]) -> List<Int> {
  numbers.map(number => lab.record(number).summary.span.restored - march(0))
}

test "a restore period skips a holiday, and every calendar names it" with test_tabs {
  play(() => {
    (lab, ann, bo) = (open_rollup_lab(), joined("ann"), joined("bo"))
    lab.add_holiday(3)
    expect restored(lab, [book(ann, rollup_trial("L1", 1, 2))]) == [5]
    expect book(bo, rollup_trial("L1", 5, 5)) fails e and e.message.ends_with("through Fri, Mar 5.")
    _ = book(bo, rollup_trial("L1", 8, 9))

    expect ann.open_tab("/devices/L1").texts(css(".day"))[2..6]
      == ["3 V1 Restoring Founders Day", "4 V1 Restoring", "5 V1 Restoring", "6 V1 Free"]
    expect ann.open_tab("/devices/L3").texts(css(".day"))[2] == "3 V2 Free Founders Day"
    expect ann.open_tab("/").count(css("[aria-label^='Wed, Mar 3, Founders Day: ']")) == 3
  })
}

test "holidays may run on from a weekend, and a loan may start or end on one" {
  play(() => {
    (lab, ann, bo, cy) = (open_rollup_lab(), joined("ann"), joined("bo"), joined("cy"))
    for day in [9, 6, 8] { lab.add_holiday(day) }
    numbers = [
      book(ann, rollup_trial("L1", 4, 5)),
      book(bo, rollup_trial("L2", 8, 9)),
      book(cy, rollup_trial("L3", 3, 4), "V2"),
    ]

    expect restored(lab, numbers) == [11, 11, 10]
  })
}

test "an overdue loan, its check-in and a search all skip a holiday" {
  play(() => {
    (lab, ann, bo) = (open_rollup_lab(), joined("ann"), joined("bo"))
    lab.add_holiday(4)
    loan = lab.collect(ann, rollup_trial("L1", 1, 1))
    pass_days(2)
    expect book(bo, rollup_trial("L1", 8, 8)) fails e
      and e.message == "L1 is overdue, and can't be ready before Tue, Mar 9."
    lab.check_in(loan, "V1")
    expect restored(lab, [loan]) == [8]
    found = bo.send(Server.catalog.search("", "", date_of(march(4)), 1)).listings[0]
    expect found.tag == "L1" and found.free_from == march(9)
  })
}

test "a new return date, an early return and a substitute all skip a holiday" {
  play(() => {
    (lab, ann, bo) = (open_rollup_lab(), joined("ann"), joined("bo"))
    lab.add_holiday(3)
    loan = lab.collect(ann, rollup_trial("L1", 1, 5))
    ann.send(Server.bookings.set_return(lab.seen(loan), date_of(march(2))))
    expect restored(lab, [loan]) == [5]
    lab.check_in(loan, "V1")
    expect restored(lab, [loan]) == [4]

    // L3 would be restored in time for its next booking, if March 10 weren't a holiday.
    lab.add_holiday(10)
    bos = book(bo, rollup_trial("L2", 8, 8))
    lab.record_state("L3", "V1")
    _ = book(ann, rollup_trial("L3", 11, 11))
    lab.record_state("L2", "V1", condition: :in_repair)
    offers = bo.send(Server.records.one(bos)).substitutes
    expect offers.map(it => "{it.plan.tag} {it.plan.first_day.day}") == ["L1 8", "L3 16"]
  })
}

test "whoever an overdue loan reaches because of a new holiday is warned at once" {
  play(() => {
    (lab, ann, bo) = (open_rollup_lab(), joined("ann"), joined("bo"))
    _ = lab.collect(ann, rollup_trial("L1", 1, 1))
    bos = book(bo, rollup_trial("L1", 8, 9))
    pass_days(2)
    for times in 1..=2 {
      expect lab.record(bos).summary.warning is none
      lab.add_holiday(4)
      expect bo.send(Server.inbox.list()).count(it => it.text.contains("may not be ready")) == times
      lab.remove_holiday(4)
    }
  })
}
