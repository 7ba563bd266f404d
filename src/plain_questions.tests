// The plain lab could share a mistake with the server. So these tests play drawn histories on it
// alone, and ask whether its rules ever do someone harm.
import random
import ../share/days { date_of }
import ./booking { Stage }
import ./drawn_steps { History }
import ./equipment { Patch }
import ./plain_lab { PlainLab, plan_for }
import ./plans { Plan }

// This doesn't ask how warnings are worked out, but plays on from each step to see what really
// happens.
test "if all goes as booked, whoever has no warning gets their device on their days" (seed: u32) {
  set_time_limit(5m)
  var rng = random.new(seed), plain = PlainLab {}
  for _ in 0..History.everyday.length {
    _ = plain.take_step(History.everyday.draw_step(edit rng, plain))
    ending = played_out(plain)
    for booking in plain.bookings {
      if booking.stage is not :confirmed or plain.status(booking) is :missed { continue }
      (warning, loan) = (plain.warning(booking), ending.booking(booking.number))
      if warning is some(:stuck_patch(_)) { expect loan.stage is :confirmed }  // no false alarm
      if warning is not none { continue }
      expect (loan.stage, loan.span.first, loan.span.last)
        == (Stage.returned, max(booking.span.first, plain.today), booking.span.last)
    }
  }
}

// Everyone comes for their device as soon as they may, and returns it as they promised. An overdue
// one comes back at once. The keeper approves what a confirmed patch has come to need, and no more.
fn played_out(take lab: PlainLab) -> PlainLab {
  last_day = lab.bookings.map(it => it.span.last).max() else lab.today
  for day in lab.today..=max(last_day, lab.today) {
    for booking in lab.bookings.filter(it => it.stage is :confirmed | :on_loan) {
      if booking.stage is :confirmed and booking.span.first <= day <= booking.span.last {
        _ = lab.take_step(:approve(booking.number))
        _ = lab.take_step(:check_out(booking.number))
      }

      if booking.span.last <= day {
        _ = lab.take_step(:check_in(booking.number, booking.version_due_back(), :working))
      }
    }

    _ = lab.take_step(:next_day)
  }

  lab
}

// Nor does this, which only counts working days. It leaves out the two steps that no period is
// counted again for: a new restore time, and a holiday after a check-in with no shortage.
test "whoever has no warning gets a device that has had its working days" (seed: u32) {
  var rng = random.new(seed), plain = PlainLab {}
  for _ in 0..History.tight.length {
    step = History.tight.draw_step(edit rng, plain)
    is_uncounted = step is :add_holiday(day)
      and plain.bookings.any(
        it => it.stage is :returned and not it.span.was_cut_short and day <= it.span.restored
      )
    if is_uncounted or step is :set_restore_days(_) { continue }
    _ = plain.take_step(step)
    for booking in plain.bookings.filter(it => plain.is_awaited(it) and plain.warning(it) is none) {
      start = max(booking.span.first, plain.today)
      for earlier in plain.bookings.filter(it => it.tag == booking.tag and it.span.last < start) {
        if not earlier.was_collected() and not plain.is_awaited(earlier) { continue }
        var working_days = 0
        for day in earlier.span.last + 1..start {
          if date_of(day).weekday() <= 5 and not plain.holidays.has(day) { working_days += 1 }
        }

        expect working_days >= 2
      }
    }
  }
}

// Only the device's being late or broken, or taking longer to restore, may get in the way.
test "no holiday stops a tester from keeping their own days, or giving some up" (seed: u32) {
  var rng = random.new(seed), plain = PlainLab {}
  for _ in 0..History.tight.length {
    step = History.tight.draw_step(edit rng, plain)
    if step is not :set_restore_days(_) { _ = plain.take_step(step) }
    for booking in plain.bookings.filter(it => plain.is_awaited(it)) {
      if plain.warning(booking) is some(:not_back(_) | :out_of_service) { continue }
      start = max(booking.span.first, plain.today)
      first = start + rng.below(booking.span.last - start + 1)
      last = first + rng.below(booking.span.last - first + 1)
      patch = Patch { name: "Another", installs: "V9" }
      plan = Plan { ..plan_for(booking, booking.tag, first, last), patch }
      needs = plain.version_on(booking.tag, first, ignoring: booking.number)
      var tried = copy plain
      if booking.tester_id == "kim"
          and plain.bookings.any(it => it.tester_id == "kim" and plain.is_late(it)) {
        continue
      }

      expect tried.take_step(:change(:kim, booking.number, plan, needs))
    }
  }
}

// This one asks only where each device was as a day ended.
test "nobody is a no-show for a device that someone else still had" (seed: u32) {
  var rng = random.new(seed), plain = PlainLab {}
  for _ in 0..History.everyday.length {
    was = copy plain
    _ = plain.take_step(History.everyday.draw_step(edit rng, plain))
    for earlier in was.bookings.filter(it => was.is_awaited(it)) {
      booking = plain.booking(earlier.number)
      is_out = was.bookings.any(it => it.tag == booking.tag and it.stage is :on_loan)
      if plain.status(booking) is :missed { expect not is_out }
      if plain.warning(booking) is some(:outlasted) { expect is_out }
    }
  }
}
