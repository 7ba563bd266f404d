// Restore periods that a holiday has cut short. This file follows one from start to end:
// 1. A new holiday has the period counted again, and it stops before the next booking.
// 2. It then lacks some days. Nobody may newly book those, and whoever has them is warned.
// 3. It holds them as soon as they come free, though nothing is saved.
// 4. They're saved as its own booking is changed or checked in, or before a keeper's change would
//    take them away.
part short_periods_claims

import server/backend { Tx }
import ../share/days { Day, Holidays, add_working_days, day_text, working_days_between }
import ./access
import ./booking { Booking, HeldDays, Span }
import ./equipment { RestoreDays }
import ./history
import ./schedule { Schedule }
import ./state { State }
import ./terms { is_awaited }

// 1. Counting a period again

// A booking as it's saved, with the days that it `held` before a keeper's change.
pub data Period { booking: Booking, held: HeldDays }

// The restore periods that include this day.
pub fn including(db: State, day: Day, today: Day) -> List<Period> {
  periods = periods_of(db, db.current_bookings(today), today)
  periods.filter(it => it.held.last < day <= it.held.restored)
}

pub fn on_devices(db: State, tags: [Text], today: Day) -> List<Period> {
  periods_of(db, db.current_bookings(today).filter(it => tags.has(it.tag)), today)
}

fn periods_of(db: State, bookings: [Booking], today: Day) -> List<Period> {
  bookings.map(booking => Period { booking, held: days_held(db, booking, today) })
}

// Find the `periods` before the holiday is listed, and call this after.
pub fn recount_for_holiday(edit db: State, tx: Tx, periods: [Period], holiday: Str) {
  save_recounted(edit db, tx, periods, :new_holiday(holiday))
}

type Cause = new_holiday(name: Text) | freed_days

// This leaves out a loan that's checked in, and a booking that was never collected. The loans
// themselves stay as they were, so their borrowers aren't told.
fn save_recounted(edit db: State, tx: Tx, periods: [Period], cause: Cause) {
  claim every number: Int {
    is_unchanged_or_recounted(old db.bookings.row(number), db.bookings.row(number))
  }

  spec start = db.bookings
  today = db.day_at(tx.now)
  for period in periods {
    invariant every number: Int {
      is_unchanged_or_recounted(start.row(number), db.bookings.row(number))
    }

    // The claim is about the store's rows, so each save starts from the row itself.
    saved = access.booking(db, period.booking.number)
    if not saved.is_upcoming_or_out(today) { continue }
    span = recounted(access.schedule(db, saved.tag, tx.now), saved.span)
    if cause is :new_holiday(_) and span.as_held() == period.held { continue }
    db.save_booking(Booking { ..saved, span })
    history.note(
      edit db,
      tx,
      saved.tag,
      entry_text(cause, period.held, span),
      booking: saved.number,
    )
  }
}

fn entry_text(cause: Cause, was: HeldDays, now: Span) -> Text {
  through = day_text(now.restored)
  limit = if now.was_cut_short { ". The next booking leaves too little time" } else { "" }
  match cause {
    :new_holiday(name) if now.restored > was.restored =>
      "Restoring extended through {through} for {name}{limit}"
    :new_holiday(name) => "Restoring not extended for {name}{limit}"
    :freed_days => "Restoring keeps the days that came free, through {through}"
  }
}

// The same loan, with its restore period counted again. That never gets shorter, and stops before
// the next booking.
fn recounted(schedule: Schedule, saved: Span) -> Span {
  spec full = add_working_days(saved.last, schedule.restore_days, schedule.holidays)
  claim result.first == saved.first and result.last == saved.last
  claim saved.restored <= result.restored <= max(saved.restored, full)
  claim result.was_cut_short == (result.restored < full)

  // It takes nobody's days, and only another booking keeps it from having all of its own.
  claim every other in schedule.bookings {
    not (saved.restored < other.span.first <= result.restored)
  }

  claim if result.was_cut_short {
    any next in schedule.bookings { next.span.first == result.restored + 1 }
  }

  fit_before_next(schedule, schedule.full_span(saved.first, saved.last), at_least: saved.restored)
}

// As much of the `full` restore period as fits before the next booking. It runs `at_least` through
// that day, whoever has it.
fn fit_before_next(schedule: Schedule, full: Span, at_least: Day) -> Span {
  require full.last < at_least

  next = schedule.bookings.filter(it => it.span.first > at_least).map(it => it.span.first).min()
  fitting = if next is some(day) { min(full.restored, day - 1) } else { full.restored }
  restored = max(at_least, fitting)
  Span { ..full, restored, was_cut_short: restored < full.restored }
}

// 2. The days that it lacks

// The booking with this number needs the days from `first` through `last`, which follow its saved
// restore period. Later bookings may hold some of them.
//
// Each Schedule works these out afresh, since they go on after check-in, when a booking can't
// change, and since a tester who frees them can't change someone else's booking.
pub data Shortfall { number: Int, first: Day, last: Day }

// `all` has every booking that the device has had. A period that was over before `since` has none.
pub fn work_out_shortfall(
  booking: Booking,
  kept: KeptPeriod?,
  all: [Booking],
  restore_days: RestoreDays,
  holidays: Holidays,
  today: Day,
  since: Day,
) -> Shortfall? {
  claim if result is some(found) { found.number == booking.number }
  claim every day: Day {
    if day >= since {
      (result is some(found) and found.first <= day <= found.last)
        == is_lacking(booking, day, kept, all, restore_days, holidays, today)
    }
  }

  span = booking.span
  if not span.was_cut_short or not (booking.is_upcoming(today) or booking.was_collected()) {
    return none
  }

  (through, most) = (kept?.through else span.restored, kept?.restore_days else restore_days)
  wanted = add_working_days(span.last, min(restore_days, most), holidays)
  prove every day: Day {
    (day <= wanted)
      == (working_days_between(span.last, day - 1, holidays) < min(restore_days, most))
  } by {
    days.only_earlier_days_count(span.last, wanted, day - 1, holidays)
  }

  if max(through, wanted) < since { return none }

  // The holiday may have been removed.
  has_holiday = holidays.any((day, _) => span.last < day <= wanted)
  last = if has_holiday { max(through, before_next_loan(booking, all, wanted)) } else { through }
  if last <= span.restored { return none }
  Shortfall { number: booking.number, first: span.restored + 1, last }
}

// Once the device has gone out again, it's restored after that loan instead.
fn before_next_loan(booking: Booking, all: [Booking], wanted: Day) -> Day {
  later_loans = all.filter(it => it.was_collected() and it.span.first > booking.span.last)
  next = later_loans.map(it => it.span.first).min()
  if next is some(day) { min(wanted, day - 1) } else { wanted }
}

fn look_up_shortfall(schedule: Schedule, booking: Booking) -> Shortfall? {
  copy schedule.shortfalls.first_where(it => it.number == booking.number)
}

// Whether that booking's borrower is waiting to collect the device on one of these days.
pub fn Shortfall.is_blocked_by(self, booking: Booking, today: Day) -> Bool {
  booking.is_upcoming(today) and @first <= max(booking.span.first, today) <= @last
}

// Whether anyone is waiting to collect the device on a day that this booking's period lacks.
pub fn has_someone_in_way(db: State, booking: Booking, today: Day) -> Bool {
  if not booking.span.was_cut_short { return false }
  schedule = db.schedule(db.device_of(booking), today, since: today)
  lacking = look_up_shortfall(schedule, booking) else return false
  schedule.bookings.any(it => lacking.is_blocked_by(it, today))
}

// 3. The days that come free

// A booking's saved days, and any that it lacks and that have come free. Those stop at the next
// booking, unless it was never collected.
pub fn days_held(db: State, booking: Booking, today: Day) -> HeldDays {
  var held = booking.span.as_held()
  if not booking.span.was_cut_short { return held }
  schedule = db.schedule(db.device_of(booking), today, since: min(today, booking.span.last))
  lacking = look_up_shortfall(schedule, booking) else return held
  for day in lacking.first..=lacking.last {
    match schedule.bookings.first_where(it => it.span.first <= day <= it.span.restored) {
      none => held = HeldDays { ..held, restored: day, is_cut_short: day < lacking.last }
      some(holder) => if not holder.is_missed(today) { break }
    }
  }

  held
}

// 4. Saving them

// For a booking that was cut short, and is changed to days that it already has. It needs one day
// for restoring, and takes as many more as are free. `others` is the schedule without it.
pub fn span_for_own_days(others: Schedule, first: Day, last: Day) -> Span {
  require first <= last

  fit_before_next(others, others.full_span(first, last), at_least: last + 1)
}

// The days that a loan is saved with if it's checked in today. A late one gets all of its time for
// restoring, whoever is in the way. Any other ends no later than it was going to, even if its model
// now takes longer, unless it was cut short and more days are free.
pub fn span_at_check_in(schedule: Schedule, loan: Booking) -> Span {
  saved = loan.span
  full = schedule.full_span(saved.first, max(saved.first, schedule.today))
  if loan.is_overdue(schedule.today) { return full }
  latest = if saved.was_cut_short { recounted(schedule, saved).restored } else { saved.restored }
  if full.restored <= latest { return full }
  Span { ..full, restored: latest, was_cut_short: saved.was_cut_short }
}

// A returned loan can't change, so its freed days are saved here instead. It keeps its days
// `through` that one, and never needs more than the `restore_days` that its model took at check-in.
pub data KeptPeriod { through: Day, restore_days: RestoreDays }

// Call this before a holiday is removed or a restore time changes, which would otherwise take away
// the days that have come free for these periods.
pub fn keep_freed_days(edit db: State, tx: Tx, periods: [Period]) {
  for Period { booking, held } in periods {
    if booking.stage is not :returned or not booking.span.was_cut_short { continue }
    restore_days = db.kept_periods.get(booking.number)?.restore_days
      else db.model_of(db.device_of(booking)).details.restore_days
    db.kept_periods.put(booking.number, KeptPeriod { through: held.restored, restore_days })
  }

  with_freed_days = periods.filter(it => it.held != it.booking.span.as_held())
  save_recounted(edit db, tx, with_freed_days, :freed_days)
}
