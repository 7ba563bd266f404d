// Restore periods that a holiday has cut short, and the bookings that are in their way.
import test_tabs { css }
import server/scenarios { TestClient, kill, start, wait }
import ../share/days { march }
import ./account { joined }
import ./bookings
import ./holidays
import ./inbox
import ./main { play }
import ./records
import ./test_lab { Lab, book, open_rollup_lab, pass_days, rollup_trial, rows_in }

with scenarios

const anns = 1001
const bos = 1002
const unrestored = "L1 may not be restored in time, because of a holiday."

// Ann collects L1 for March 1 to 2, Bo books it for March 5, and Kim adds these holidays. This
// returns the lab, Ann and Bo.
fn tight_lab(holidays: [Int]) -> (Lab, TestClient, TestClient) {
  (lab, ann, bo) = (open_rollup_lab(), joined("ann"), joined("bo"))
  _ = lab.collect(ann, rollup_trial("L1", 1, 2))
  _ = book(bo, rollup_trial("L1", 5, 5))
  for day in holidays { lab.add_holiday(day) }
  (lab, ann, bo)
}

fn warning(lab: Lab, number: Int) -> Text? { lab.record(number).summary.warning }

// The day of March through which it's restoring.
fn restored(lab: Lab, number: Int) -> Int { lab.record(number).summary.span.restored - march(0) }

fn listed_as_short(lab: Lab) -> List<Int> {
  lab.keeper.send(Server.holidays.list()).cut_short.map(it => it.number)
}

fn messages(client: TestClient) -> List<Text> {
  client.send(Server.inbox.list()).map(it => it.text)
}

test "the next borrower is warned once, through check-in and until they collect" with test_tabs {
  play(() => {
    (lab, _, bo) = tight_lab([3, 4])
    (desk, holidays) = (lab.keeper.open_tab("/desk"), lab.keeper.open_tab("/inventory/holidays"))
    tab = bo.open_tab("/bookings/{bos}")
    for is_back in [false, true] {
      if is_back {
        pass_days(1)
        lab.check_in(anns, "V1")
        kill()
        start([])
        for open in [desk, holidays, tab] { open.reload() }
      }

      expect tab.is_visible(unrestored) and tab.is_visible("At risk")
      expect tab.texts(css(".offers li div"))[0] == "L2 on V1 Mar 5"
      expect messages(bo) == ["{unrestored} Open the booking to look for a substitute."]
      expect rows_in(desk, "Bookings with a problem").map(it => Text(it.first_bytes(5)))
        == ["B1002"]
      expect rows_in(holidays, "Restore periods cut short").map(it => Text(it.first_bytes(5)))
        == ["B1001"]
    }

    pass_days(3)
    wait(3s)
    expect warning(lab, bos) == unrestored and listed_as_short(lab) == [anns]
    expect messages(bo).size == 1
    lab.check_out(bos)
    for open in [desk, holidays] { open.reload() }
    expect rows_in(desk, "Bookings with a problem").is_empty()
    expect not holidays.screen().contains("cut short")
  })
}

test "the warning goes if the device comes back early enough" {
  play(() => {
    (lab, _, _) = tight_lab([3])
    expect warning(lab, bos) == unrestored
    lab.check_in(anns, "V1")
    expect restored(lab, anns) == 4 and warning(lab, bos) is none and listed_as_short(lab) == []
  })
}

test "the warning goes if the holiday is removed, even after check-in, and comes back with it" {
  play(() => {
    (lab, _, bo) = tight_lab([3])
    pass_days(1)
    lab.check_in(anns, "V1")
    expect warning(lab, bos) == unrestored
    lab.remove_holiday(3)
    expect warning(lab, bos) is none and listed_as_short(lab) == []
    lab.add_holiday(4)
    expect warning(lab, bos) == unrestored and messages(bo).size == 2
  })
}

test "an earlier booking that's canceled, or ends uncollected, needs no days" {
  play(() => {
    (lab, ann, bo) = (open_rollup_lab(), joined("ann"), joined("bo"))
    _ = (book(ann, rollup_trial("L1", 1, 2)), book(bo, rollup_trial("L1", 5, 5)))
    lab.add_holiday(3)
    pass_days(1)
    expect warning(lab, bos) == unrestored
    if each(true, false) { ann.send(Server.bookings.cancel(lab.seen(anns))) } else { pass_days(1) }
    expect warning(lab, bos) is none and listed_as_short(lab) == []
  })
}

test "any other warning comes first, and this one doesn't stop the offer to keep the device" {
  play(() => {
    (lab, _, bo) = tight_lab([3])
    pass_days(1)
    lab.check_in(anns, "V2")
    expect warning(lab, bos) == "L1 is now expected to be on V2, and not V1."
    expect listed_as_short(lab) == [anns]
    offer = bo.send(Server.records.one(bos)).as_it_is else panic("it's offered")
    bo.send(Server.bookings.change(lab.seen(bos), offer.plan, offer.needs))
    expect warning(lab, bos) == unrestored
  })
}
