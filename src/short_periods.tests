// Restore periods that a holiday has cut short, and the bookings that are in their way.
import calls { Seen }
import tasks
import test_tabs { css }
import server/scenarios { TestClient, kill, start, wait }
import ../share/days { date_of, march }
import ./account { joined }
import ./agenda
import ./bookings
import ./catalog
import ./devices
import ./equipment { Patch }
import ./holidays
import ./main { play }
import ./people { id_of }
import ./plans { Plan }
import ./records { Summary }
import ./test_lab {
  Lab, book, inbox_of, messages, open_rollup_lab, pass_days, rollup_trial, rows_in,
}

with scenarios

const anns = 1001
const bos = 1002
const unrestored = "L1 may not be restored in time, because of a holiday."

// Ann collects L1 for March 1 to 2, Bo books it for March 5, and Kim adds these holidays. This
// returns the lab, Ann and Bo.
fn tight_lab(holidays: [Int]) -> (Lab, TestClient, TestClient) {
  (lab, ann, bo) = (open_rollup_lab(), joined("ann"), joined("bo"))
  _ = lab.collect(ann, rollup_trial("L1", 1, 2))
  _ = book(bo, rollup_trial("L1", 5, 5))
  for day in holidays { lab.add_holiday(day) }
  (lab, ann, bo)
}

fn warning(lab: Lab, number: Int) -> Text? { lab.record(number).summary.warning }

fn listed_as_short(lab: Lab) -> List<Int> {
  lab.keeper.send(Server.holidays.list()).cut_short.map(it => it.number)
}

test "a period stops before the next booking, which keeps its days, and keepers are shown that"
    with test_tabs {
  play(() => {
    (lab, ann, bo) = (open_rollup_lab(), joined("ann"), joined("bo"))
    (tight, partial) = (book(ann, rollup_trial("L1", 1, 2)), book(ann, rollup_trial("L2", 1, 3)))
    later = [book(bo, rollup_trial("L1", 5, 5)), book(bo, rollup_trial("L2", 7, 7))]
    was = later.map(number => lab.record(number))
    tab = lab.keeper.open_tab("/inventory/holidays")
    tab.type("Holiday date", "2027-03-04")
    tab.type("Holiday name", "Fair")
    tab.click("Add holiday")

    expect lab.restored([tight, partial]) == [4, 6]
    for i, number in later {
      text = "L{i + 1} may not be restored in time, because of a holiday."
      expect lab.record(number).summary == Summary { ..was[i].summary, warning: text }
      expect lab.record(number).history == was[i].history
    }

    expect lab.record(tight).history[0].text
      == "Restoring not extended for Fair. The next booking leaves too little time"
    expect lab.record(partial).history[0].text
      == "Restoring extended through Sat, Mar 6 for Fair. The next booking leaves too little time"
    expect rows_in(tab, "Restore periods cut short") == [
      "B1001 ann L1 Latitude Mar 1 to Mar 2 2027 Rollup V1 to V3, reversible Due to collect By Mar 4",
      "B1002 ann L2 Latitude Mar 1 to Mar 3 2027 Rollup V1 to V3, reversible Due to collect By Mar 6",
    ]

    tab.click("Remove Thu, Mar 4, 2027")
    expect not tab.screen().contains("cut short") and lab.restored([tight, partial]) == [4, 6]
  })
}

test "the next borrower is warned once, through check-in and until they collect" with test_tabs {
  play(() => {
    (lab, _, bo) = tight_lab([3, 4])
    (desk, holidays) = (lab.keeper.open_tab("/desk"), lab.keeper.open_tab("/inventory/holidays"))
    tab = bo.open_tab("/bookings/{bos}")
    for is_back in [false, true] {
      if is_back {
        pass_days(1)
        lab.check_in(anns, "V1")
        kill()
        start([])
        for open in [desk, holidays, tab] { open.reload() }
      }

      expect tab.is_visible(unrestored) and tab.is_visible("At risk")
      expect tab.texts(css(".offers li div"))[0] == "L2 on V1 Mar 5"
      expect messages(bo) == ["{unrestored} Open the booking to look for a substitute."]
      expect rows_in(desk, "Bookings with a problem").map(it => Text(it.first_bytes(5)))
        == ["B1002"]
      expect rows_in(holidays, "Restore periods cut short").map(it => Text(it.first_bytes(5)))
        == ["B1001"]
    }

    pass_days(3)
    wait(3s)
    expect warning(lab, bos) == unrestored and listed_as_short(lab) == [anns]
    expect messages(bo).size == 1
    lab.check_out(bos)
    for open in [desk, holidays] { open.reload() }
    expect rows_in(desk, "Bookings with a problem").is_empty()
    expect not holidays.screen().contains("cut short")
  })
}

test "a period that was cut short takes its days at check-in, only if they've come free" {
  play(() => {
    (lab, _, bo) = tight_lab([3])
    is_freed = each(true, false)
    if is_freed { bo.send(Server.bookings.cancel(lab.seen(bos))) }
    was = lab.record(bos).summary
    pass_days(1)
    lab.check_in(anns, "V1")
    expect lab.restored([anns]) == [if is_freed { 5 } else { 4 }]
    expect lab.record(bos).summary == was
    expect listed_as_short(lab).is_empty() == is_freed
  })
}

test "the warning goes if the device comes back early enough" {
  play(() => {
    (lab, _, _) = tight_lab([3])
    expect warning(lab, bos) == unrestored
    lab.check_in(anns, "V1")
    expect lab.restored([anns]) == [4] and warning(lab, bos) is none and listed_as_short(lab) == []
  })
}

test "the warning goes if the holiday is removed, even after check-in, and comes back with it" {
  play(() => {
    (lab, _, bo) = tight_lab([3])
    pass_days(1)
    lab.check_in(anns, "V1")
    expect warning(lab, bos) == unrestored
    lab.remove_holiday(3)
    expect warning(lab, bos) is none and listed_as_short(lab) == []
    lab.add_holiday(4)
    expect warning(lab, bos) == unrestored and messages(bo).size == 2
  })
}

test "an earlier booking that's canceled, or ends uncollected, needs no days" {
  play(() => {
    (lab, ann, bo) = (open_rollup_lab(), joined("ann"), joined("bo"))
    _ = (book(ann, rollup_trial("L1", 1, 2)), book(bo, rollup_trial("L1", 5, 5)))
    lab.add_holiday(3)
    pass_days(1)
    expect warning(lab, bos) == unrestored
    if each(true, false) { ann.send(Server.bookings.cancel(lab.seen(anns))) } else { pass_days(1) }
    expect warning(lab, bos) is none and listed_as_short(lab) == []
  })
}

test "any other warning comes first, and this one doesn't stop the offer to keep the device" {
  play(() => {
    (lab, _, bo) = tight_lab([3])
    pass_days(1)
    lab.check_in(anns, "V2")
    expect warning(lab, bos) == "L1 is now expected to be on V2, and not V1."
    expect listed_as_short(lab) == [anns]
    offer = bo.send(Server.records.one(bos)).as_it_is else panic("it's offered")
    bo.send(Server.bookings.change(lab.seen(bos), offer.plan, offer.needs))
    expect warning(lab, bos) == unrestored
  })
}

// The day of March from which a search for one day finds L1 free.
fn free_from(client: TestClient, day: Int) -> Int {
  found = client.send(Server.catalog.search("", "", date_of(march(day)), 1)).listings[0]
  (found.free_from else panic("it's free sometime")) - march(0)
}

test "a day that a short period needs is for restoring as soon as it comes free, however it does"
    with test_tabs {
  play(() => {
    ((lab, _, bo), cy) = (tight_lab([3]), joined("cy"))
    is_back = each(false, true)
    if is_back {
      pass_days(1)
      lab.check_in(anns, "V1")
    }

    was = lab.record(anns)
    match each("substitute", "canceled", "put off", "disabled") {
      "substitute" => bo.open_tab("/bookings/{bos}").click("Switch to L2")
      "canceled" => bo.send(Server.bookings.cancel(lab.seen(bos)))
      "put off" => bo.send(Server.bookings.change(lab.seen(bos), rollup_trial("L1", 22, 22), "V1"))
      else => lab.keeper.send(Server.people.disable(id_of(lab.keeper, "bo"), Seen.of(1)))
    }

    expect book(cy, rollup_trial("L1", 5, 5)) fails e
      and e.message == "L1 is held for restoring through Fri, Mar 5."
    expect cy.open_tab("/devices/L1").texts(css(".day"))[4..6] == ["5 V1 Restoring", "6 V1 Free"]
    expect listed_as_short(lab) == [] and free_from(cy, 5) == 6
    expect if is_back { lab.record(anns) == was } else { lab.restored([anns]) == [5] }
    expect warning(lab, book(cy, rollup_trial("L1", 6, 6))) is none
    expect lab.record(anns).summary.seen == was.summary.seen
    expect lab.record(anns).history == was.history
  })
}

test "the desk is told to restore a returned device on the days that came free" with test_tabs {
  play(() => {
    ((lab, _, bo), cy) = (tight_lab([3, 4]), joined("cy"))
    pass_days(1)
    lab.check_in(anns, "V1")
    ended = lab.record(anns).summary
    bo.send(Server.bookings.cancel(lab.seen(bos)))
    for day in [5, 8] {
      expect book(cy, rollup_trial("L1", day, day)) fails e and e.kind is :invalid
    }

    expect warning(lab, book(cy, rollup_trial("L1", 9, 9))) is none

    pass_days(3)
    desk = lab.keeper.open_tab("/desk")
    expect rows_in(desk, "Being restored")
      == ["B1001 ann L1 Latitude Mar 1 to Mar 2 2027 Rollup V1 to V3, reversible Returned By Mar 8"]
    expect lab.record(anns).summary == ended and ended.status is :returned
    pass_days(4)
    desk.reload()
    expect rows_in(desk, "Being restored").is_empty()
  })
}

test "whoever is in the way isn't offered another of the days that it needs, and can't move to one" {
  play(() => {
    (lab, _, bo) = tight_lab([3, 4])
    offers = bo.send(Server.records.one(bos)).substitutes
    expect offers.map(it => "{it.plan.tag} {it.plan.first_day.day}") == ["L2 5", "L1 9"]
    moving = Server.bookings.change(lab.seen(bos), rollup_trial("L1", each(5, 6, 8), 8), "V1")
    expect bo.send(moving) fails e and e.message == "L1 is held for restoring through Mon, Mar 8."
  })
}

test "a period takes the days that come free beyond a booking that was never collected" {
  play(() => {
    ((lab, _, _), cy) = (tight_lab([]), joined("cy"))
    cys = book(cy, rollup_trial("L1", 10, 10))
    for day in [3, 4, 5, 8, 9] { lab.add_holiday(day) }
    lab.check_in(anns, "V1")
    pass_days(5)
    expect lab.status(bos) is :missed and warning(lab, cys) == unrestored
    cy.send(Server.bookings.cancel(lab.seen(cys)))
    expect free_from(cy, 6) == 11
    expect lab.keeper.send(Server.agenda.for_today()).restoring.map(it => it.span.restored)
      == [march(10)]
  })
}

test "a holiday on a day that came free has the period counted again" {
  play(() => {
    (lab, _, bo) = tight_lab([3])
    bo.send(Server.bookings.cancel(lab.seen(bos)))
    lab.add_holiday(5, "Fair")
    expect lab.record(anns).history[0].text == "Restoring extended through Mon, Mar 8 for Fair"
  })
}

test "nobody gets a needed day by booking it just as it's canceled" {
  play(() => {
    ((lab, _, bo), cy) = (tight_lab([3]), joined("cy"))
    racing = [
      bo.new_call(Server.bookings.cancel(lab.seen(bos))),
      cy.new_call(Server.bookings.book(rollup_trial("L1", 5, 5), "V1")),
    ]

    simulate(only: [], () => {
      replies = tasks.map_index(2, i => racing[i].send())
      expect replies.map(reply => reply.status() < 300) == [true, false]
    })
  })
}

test "days that came free stay held if the holiday is removed, or the restore time is changed" {
  play(() => {
    (lab, _, bo) = tight_lab([3])
    if each(false, true) {
      pass_days(1)
      lab.check_in(anns, "V1")
    }

    bo.send(Server.bookings.cancel(lab.seen(bos)))
    match each("removed", "shorter", "longer") {
      "removed" => lab.remove_holiday(3)
      "shorter" => lab.set_restore_days(1)
      else => lab.set_restore_days(5)
    }

    kill()
    start([])
    expect free_from(bo, 5) == 6
  })
}

test "a shorter restore time ends the warning, and a longer one gives a returned loan no more days" {
  play(() => {
    (lab, _, bo) = tight_lab([3])
    pass_days(1)
    lab.check_in(anns, "V1")
    lab.set_restore_days(1)
    expect warning(lab, bos) is none and listed_as_short(lab) == []
    lab.set_restore_days(5)
    expect warning(lab, bos) == unrestored
    bo.send(Server.bookings.cancel(lab.seen(bos)))
    expect free_from(bo, 5) == 6
  })
}

test "a loan that was cut short can be ended sooner, and takes the days that are free" {
  play(() => {
    (lab, ann, bo) = (open_rollup_lab(), joined("ann"), joined("bo"))
    _ = (lab.collect(ann, rollup_trial("L1", 1, 3)), book(bo, rollup_trial("L1", 8, 8)))
    for day in [4, 5] { lab.add_holiday(day) }
    ann.send(Server.bookings.set_return(lab.seen(anns), date_of(march(2))))
    expect lab.restored([anns]) == [7] and warning(lab, bos) == unrestored
    expect ann.send(Server.bookings.set_return(lab.seen(anns), date_of(march(3)))) fails e
      and e.message.contains("too little time")
    ann.send(Server.bookings.set_return(lab.seen(anns), date_of(march(1))))
    expect lab.restored([anns]) == [3] and warning(lab, bos) is none
  })
}

// Ann books L1 for March 8 to 9, Bo books it for March 12, and Kim adds March 10.
fn lab_next_week() -> (Lab, TestClient, TestClient) {
  (lab, ann, bo) = (open_rollup_lab(), joined("ann"), joined("bo"))
  _ = (book(ann, rollup_trial("L1", 8, 9)), book(bo, rollup_trial("L1", 12, 12)))
  lab.add_holiday(10)
  (lab, ann, bo)
}

test "both bookings can change their patches, and keep the device on another version"
    with test_tabs {
  play(() => {
    (lab, ann, bo) = lab_next_week()
    patch = Patch { name: "Next", installs: "V4" }
    ann.send(
      Server.bookings.change(lab.seen(anns), Plan { ..rollup_trial("L1", 8, 9), patch }, "V1")
    )
    expect lab.restored([anns]) == [11]

    tab = bo.open_tab("/bookings/{bos}/change")
    tab.click("Another patch")
    tab.type("Patch name", "Next")
    tab.type("Version it installs", "V4")
    tab.click("Continue")
    expect tab.is_visible("Check your answers") and tab.is_visible(unrestored)
    tab.click("Confirm booking")
    expect lab.record(bos).summary.plan.patch == patch and warning(lab, bos) == unrestored

    lab.record_state("L1", "V2")
    expect warning(lab, bos) == "L1 is now expected to be on V2, and not V1."
    ann.open_tab("/bookings/{anns}").click("Keep it on V2")
    expect lab.record(anns).summary.needs == "V2" and warning(lab, anns) is none
    expect lab.restored([anns]) == [11]
  })
}

test "a change that starts earlier or ends later is judged as a new booking is" {
  play(() => {
    (lab, ann, bo) = lab_next_week()
    (client, number, plan) = each(
      (ann, anns, rollup_trial("L1", 7, 9)),
      (ann, anns, rollup_trial("L1", 9, 10)),
      (bo, bos, rollup_trial("L1", 12, 13)),
    )
    expect client.send(Server.bookings.change(lab.seen(number), plan, "V1")) fails e
      and e.kind is :invalid
  })
}

// The rows of the desk's list of devices to restore, as in "B1001 By Mar 8".
fn to_restore(lab: Lab) -> List<Text> {
  rows = rows_in(lab.keeper.open_tab("/desk"), "Being restored")
  rows.map(it => "{it.first_bytes(5)} {it.cut_text(" Returned ").1 else panic("it's back")}")
}

// What L1's calendar says from one day of March through another, as in "restoring 1001".
fn calendar_of(client: TestClient, first: Int, last: Int) -> List<Text> {
  days = client.send(Server.devices.month("L1", date_of(march(1)).year_month())).days
  days[first - 1..last].map(it => match it.booking {
    some(number) => "{it.use.name} {number}"
    none => Text(it.use.name)
  })
}

test "an open booking's history says that it keeps its freed days, until check-in counts them again" {
  play(() => {
    (lab, ann, bo) = tight_lab([3])
    bo.send(Server.bookings.cancel(lab.seen(bos)))
    told = inbox_of(ann)
    lab.remove_holiday(3)
    entry = lab.record(anns).history[0]
    expect entry.text == "Restoring keeps the days that came free, through Fri, Mar 5"
    expect entry.name == "kim" and inbox_of(ann) == told and free_from(bo, 5) == 6

    pass_days(1)
    lab.check_in(anns, "V1")
    expect lab.restored([anns]) == [4] and free_from(bo, 5) == 5
  })
}

test "a returned loan keeps its freed days at the desk and on the calendar, but not on its own page"
    with test_tabs {
  play(() => {
    (lab, _, bo) = tight_lab([3, 4])
    pass_days(1)
    lab.check_in(anns, "V1")
    ended = lab.record(anns)
    bo.send(Server.bookings.cancel(lab.seen(bos)))
    restoring = List.filled(6, Text("restoring {anns}"))
    expect calendar_of(bo, 3, 8) == restoring
    expect bo.open_tab("/devices/L1").count(css(".use-restoring a[href='/bookings/1001']")) == 6

    for day in [3, 4] { lab.remove_holiday(day) }
    lab.set_restore_days(1)
    expect to_restore(lab) == ["B1001 By Mar 8"] and free_from(bo, 3) == 9
    expect lab.restored([anns]) == [4] and lab.record(anns) == ended

    pass_days(13)
    expect to_restore(lab).is_empty() and calendar_of(bo, 3, 8) == restoring
  })
}

test "a holiday on a returned loan's freed day gives it another, with no entry in its history"
    with test_tabs {
  play(() => {
    ((lab, _, bo), cy) = (tight_lab([3]), joined("cy"))
    pass_days(1)
    lab.check_in(anns, "V1")
    bo.send(Server.bookings.cancel(lab.seen(bos)))
    expect to_restore(lab) == ["B1001 By Mar 5"]
    history = lab.record(anns).history
    lab.add_holiday(5)
    expect to_restore(lab) == ["B1001 By Mar 8"] and lab.record(anns).history == history
    expect book(cy, rollup_trial("L1", 8, 8)) fails e
      and e.message == "L1 is held for restoring through Mon, Mar 8."
  })
}

test "canceling a booking between two short periods ends both shortages" {
  play(() => {
    ((lab, _, bo), cy) = (tight_lab([]), joined("cy"))
    cys = book(cy, rollup_trial("L1", 10, 10))
    for day in [3, 8] { lab.add_holiday(day) }
    expect warning(lab, bos) == unrestored and warning(lab, cys) == unrestored
    expect listed_as_short(lab) == [anns, bos]

    bo.send(Server.bookings.cancel(lab.seen(bos)))
    expect warning(lab, cys) is none and listed_as_short(lab) == []
    expect calendar_of(cy, 3, 5) == List.filled(3, Text("restoring {anns}"))
    expect calendar_of(cy, 6, 9) == List.filled(4, Text("free"))
  })
}

test "a loan that was cut short and comes back late gets all of its days" {
  play(() => {
    (lab, _, bo) = tight_lab([3])
    pass_days(2)
    wait(1h)
    not_back = "L1 was due back on Tue, Mar 2, and may not be ready in time."
    expect warning(lab, bos) == not_back and listed_as_short(lab) == [anns]
    expect messages(bo)
      == [not_back, unrestored].map(it => "{it} Open the booking to look for a substitute.")

    pass_days(1)
    lab.check_in(anns, "V1")
    expect lab.restored([anns]) == [8] and listed_as_short(lab) == []
    expect lab.status(bos) is :displaced
    expect warning(lab, bos) == "L1 came back too late to be restored for this booking."
    offers = bo.send(Server.records.one(bos)).substitutes
    expect offers.map(it => it.plan) == [rollup_trial("L2", 5, 5), rollup_trial("L1", 9, 9)]
  })
}

test "a holiday doesn't count after a check-in that left the device all of its days"
    with test_tabs {
  play(() => {
    (lab, _, bo) = tight_lab([])
    pass_days(1)
    lab.check_in(anns, "V1")
    lab.add_holiday(3)
    expect to_restore(lab) == ["B1001 By Mar 4"] and listed_as_short(lab) == []

    pass_days(3)
    wait(1h)
    expect warning(lab, bos) is none and messages(bo).is_empty()
    lab.check_out(bos)
    expect lab.status(bos) is :on_loan
  })
}
