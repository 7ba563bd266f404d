// What happens when a device isn't back on time.
import calls
import server/backend { Tx }
import ../share/days { Day, day_text }
import ./access
import ./booking { Booking, Span }
import ./history
import ./inbox
import ./schedule { Schedule }
import ./state { State }

// Someone who is holding up other people can't take more days until they've dealt with that.
pub fn check_none_owed(db: State, tester_id: Str, now: Moment) {
  (own, today) = (db.bookings.all_with_key(it => it.tester, tester_id).values(), db.day_at(now))
  if own.first_where(it => it.is_overdue(today)) is some(loan) {
    fail calls.invalid("Your loan of {loan.tag} is overdue. Return it or extend it first.")
  }
}

// A day can pass with no change to the data, so this is run every hour.
pub fn catch_up(edit db: State, edit tx: Tx) {
  displace_outlasted(edit db, edit tx) catch _ {
    panic("giving up a booking's days can't be refused")
  }

  inbox.send_all_warnings_and_concerns(edit db, edit tx)
}

// Its borrower never had the chance to collect, so it isn't left as a no-show.
fn displace_outlasted(edit db: State, edit tx: Tx) {
  spec start = old db
  claim every number: Int {
    is_unchanged_or_outlasted(start, db, number, start.day_at(old tx.now))
  }

  today = db.day_at(tx.now)
  current = db.current_bookings(today).map(it => it.number)
  outlasted =
    current.filter(number => db.bookings.get(number) is some(it) and db.is_outlasted(it, today))
  for number in outlasted {
    invariant every key: Int { is_unchanged_or_outlasted(start, db, key, today) }

    booking = access.booking(db, number)
    db.save_booking(Booking { ..booking, stage: :displaced, was_outlasted: true })
    history.note_booking(edit db, edit tx, booking, "Lost its place to an overdue loan")
  }
}

spec fn is_unchanged_or_outlasted(before: State, after: State, number: Int, today: Day) -> Bool {
  (was, now) = (before.bookings.row(number), after.bookings.row(number))
  was == now
    or (was is some(earlier)
      and before.is_outlasted(earlier, today)
      and now is some(booking)
      and state.is_marked_outlasted(earlier, booking))
}

// Clears the days that a returned loan needs. A booking that's in the way starts later, or loses
// its place if none of its days are left.
pub fn make_way(edit db: State, edit tx: Tx, others: Schedule, needed: Span) {
  claim every number: Int {
    is_unchanged_or_out_of_the_way(old db.bookings.row(number), db.bookings.row(number))
  }

  spec start = db.bookings
  ready = needed.restored + 1
  for listed in others.bookings {
    invariant every number: Int {
      is_unchanged_or_out_of_the_way(start.row(number), db.bookings.row(number))
    }

    booking = access.booking(db, listed.number)
    if not booking.is_reserved() or not booking.span.overlaps(needed) { continue }
    if ready <= booking.span.last {
      db.save_booking(Booking { ..booking, span: Span { ..booking.span, first: ready } })
      history.note_booking(
        edit db,
        edit tx,
        booking,
        "Start moved to {day_text(ready)} by a late return",
      )
    } else {
      db.save_booking(Booking { ..booking, stage: :displaced })
      history.note_booking(edit db, edit tx, booking, "Lost its place to a late return")
    }
  }
}

pub spec fn is_unchanged_or_out_of_the_way(was: Booking?, now: Booking?) -> Bool {
  was == now
    or (now is some(booking) and (booking.stage is :displaced or state.is_put_off(was, booking)))
}
