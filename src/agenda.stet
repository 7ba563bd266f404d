// What needs a keeper's attention today.
import server/backend { Now, Staff }
import ../share/days { Day }
import ./records { Summary }
import ./state { State }

pub data Agenda {
  today: Day,
  to_approve: List<Summary>,
  to_check_out: List<Summary>,
  on_loan: List<Summary>,  // in the order that they're due back
  with_problems: List<Summary>,
  restoring: List<Summary>,
}

export query for_today(_: Staff, db: State, now: Now) -> Agenda {
  today = db.day_at(now)
  current = records.summaries_for_desk(db, db.current_bookings(today), today)
  Agenda {
    today,
    to_approve: current.filter(it => it.status is :waiting),
    to_check_out: current.filter(it => it.status is :due_out),
    on_loan: current.filter(it => it.status is :on_loan | :overdue).sorted_by(it => it.span.last),
    with_problems: current.filter(it => it.warning is not none or it.status is :missed),
    restoring: current.filter(it => it.status is :returned and it.span.restored >= today),
  }
}
