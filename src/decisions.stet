// A keeper's decision about a permanent patch.
import calls { Seen }
import server/backend { Staff, Tx }
import ../share/days { Day }
import ./access
import ./booking { Booking, Concern, Revision }
import ./history { Remark }
import ./state { State }

// What a keeper is asked to approve. If any of it changes before they decide, they're asked again.
pub data Request { booking: Revision, concerns: List<Concern> }

fn Request.granted(self, booking: Booking) -> Booking {
  Booking { ..booking, stage: :confirmed, approved: booking.approved + @concerns }
}

// Returns none if there's nothing to decide. A confirmed booking may have a request too, if the
// lab has changed since it was made.
pub fn request_for(db: State, booking: Booking, today: Day) -> Request? {
  // It leaves nothing out.
  claim if result is some(request) and db.is_in_use() {
    db.is_agreed(request.granted(booking), today)
  }

  if not booking.is_permanent or not booking.is_upcoming(today) { return none }
  concerns = db.fleet(booking.tag, today).unapproved(booking)
  if concerns.is_empty() and booking.stage is :confirmed { return none }
  Request { booking: booking.as_seen(), concerns }
}

export mutation approve(_: Staff, edit db: State, edit tx: Tx, seen: Seen<Request>) {
  saved = booking_to_decide(db, seen, db.day_at(tx.now))
  db.save_booking(seen.value.granted(saved))
  history.note_booking(edit db, edit tx, saved, "Permanent patch approved")
}

export mutation decline(
  _: Staff,
  edit db: State,
  edit tx: Tx,
  seen: Seen<Request>,
  reason: Remark,
) {
  saved = booking_to_decide(db, seen, db.day_at(tx.now))
  if reason.is_blank() { fail calls.invalid("Tell the tester why.", field: "reason") }
  db.save_booking(Booking { ..saved, stage: :declined })
  history.note_booking(edit db, edit tx, saved, "Permanent patch declined: {reason}")
}

fn booking_to_decide(db: State, seen: Seen<Request>, today: Day) -> Booking {
  saved = access.open_booking(db, seen.value.booking.number)
  request = request_for(db, saved, today)
    else fail calls.invalid("That booking is no longer waiting for a decision.")
  seen.check_unchanged(request)
  saved
}
