// Bookings as the page shows them. Everyone who is signed in may read any of them.
import fields
import server/backend { Now, User }
import ../share/days { Day }
import ./access
import ./account { name_of }
import ./booking { Booking, HeldDays, Revision }
import ./decisions { Request, request_for }
import ./history { Entry }
import ./patches { Listed }
import ./plans { Plan }
import ./results { Recording, ShownResult }
import ./short_periods { days_held }
import ./state { State }
import ./warnings { Offer }

// A booking's stage, along with what today's date adds to it.
pub type Status =
  | waiting
  | confirmed
  | due_out
  | missed
  | on_loan
  | overdue
  | returned
  | displaced
  | declined
  | canceled

pub data Summary {
  key number: Int,
  reference: Text,
  seen: Revision,
  status: Status,
  tester: Text,
  model: Text,
  plan: Plan,
  span: HeldDays,
  needs: Text,
  due_back_on: Text,  // the version that the device should be on when it's returned
  warning: Text?,
}

pub Summary is fields.Fields

// As its own page shows it. One that has ended has just its saved days, so that page never changes.
fn summary(db: State, booking: Booking, today: Day) -> Summary {
  span = if booking.stage.is_open { days_held(db, booking, today) } else { booking.span.as_held() }
  summary_with(db, booking, span, today)
}

fn summary_with(db: State, booking: Booking, span: HeldDays, today: Day) -> Summary {
  Summary {
    number: booking.number,
    reference: "B{booking.number}",
    seen: booking.as_seen(),
    status: if request_for(db, booking, today) is none {
      status_of(booking, today)
    } else {
      :waiting
    },
    tester: name_of(db, booking.tester_id),
    model: db.model_of(db.device_of(booking)).details.name,
    plan: Plan.like(booking, booking.tag, booking.span),
    span,
    needs: booking.needs,
    due_back_on: booking.version_due_back(),
    warning: warnings.warning_for(db, booking, today).map(it => warnings.explain(it, booking)),
  }
}

// The earliest comes first.
pub fn summaries(db: State, bookings: [Booking], today: Day) -> List<Summary> {
  bookings.sorted_by(it => it.span.first).map(booking => summary(db, booking, today))
}

// The same, but a returned loan also has the days that have come free since its check-in, since a
// keeper has to restore the device on those.
pub fn summaries_for_desk(db: State, bookings: [Booking], today: Day) -> List<Summary> {
  in_order = bookings.sorted_by(it => it.span.first)
  in_order.map(booking => summary_with(db, booking, days_held(db, booking, today), today))
}

fn status_of(booking: Booking, today: Day) -> Status {
  if booking.is_missed(today) { return :missed }
  match booking.stage {
    :waiting => :waiting
    :confirmed => if booking.span.first <= today { :due_out } else { :confirmed }
    :on_loan => if booking.is_overdue(today) { :overdue } else { :on_loan }
    :returned => :returned
    :displaced => :displaced
    :declined => :declined
    :canceled => :canceled
  }
}

// Those in `to_record` are in `ended` too.
pub data OwnBookings { open: List<Summary>, to_record: List<Summary>, ended: List<Summary> }

export query mine(user: User, db: State, now: Now) -> OwnBookings {
  (own, today) = (access.own_bookings(db, user), db.day_at(now))
  ended = summaries(db, own.filter(it => not it.stage.is_open), today).reversed()
  OwnBookings {
    open: summaries(db, own.filter(it => it.stage.is_open), today),
    to_record: ended.filter(it => it.status is :returned and not db.results.has(it.number)),
    ended,
  }
}

// `substitutes` and `as_it_is` are only offered to someone who could take them. `stranded` is
// only for a keeper, and isn't part of the request, so that no result gets in the way of approving
// it.
pub data Record {
  summary: Summary,
  today: Day,
  may_change: Bool,
  request: Request?,
  stranded: List<Listed>,
  substitutes: List<Offer>,
  as_it_is: Offer?,
  test_result: ShownResult?,
  recording: Recording,
  may_record: Bool,
  history: List<Entry>,
}

export query one(user: User, db: State, now: Now, number: Int) -> Record {
  (booking, today) = (access.booking(db, number), db.day_at(now))
  (shown, may_change) = (summary(db, booking, today), access.may_change(user, booking))
  has_offers = may_change and shown.warning is not none
  request = request_for(db, booking, today)
  is_reviewing = request is not none and access.is_keeper(user)
  Record {
    summary: shown,
    today,
    may_change,
    request,
    stranded: if is_reviewing { patches.stranded_by(db, booking, today) } else { [] },
    substitutes: if has_offers { warnings.substitutes(db, booking, today) } else { [] },
    as_it_is: if has_offers { warnings.as_it_is(db, booking, today) } else { none },
    test_result: db.results.get(number).map(it => results.shown(db, it)),
    recording: results.latest_recording(db, number),
    may_record: access.may_record(user, booking),
    history: history.of_booking(db, number),
  }
}
