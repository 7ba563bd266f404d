// Loads the sample lab.
import calls
import server/backend { Staff, Tx }
import ../share/days { Day }
import ./access
import ./booking { Booking }
import ./bookings
import ./desk { Reading }
import ./equipment { Device, Model, ModelDetails, OfficeCount, Patch }
import ./outcome { TestResult }
import ./sample_data { SampleLoan, SampleModel, SampleResult }
import ./state { Event, State }

export mutation load(_: Staff, edit db: State, edit tx: Tx) {
  if db.models.size() > 0 {
    fail calls.invalid("The sample lab can only be loaded while the inventory is empty.")
  }

  for model in sample_data.models { add_model(edit db, edit tx, model) }
  for loan in sample_data.loans {
    booking = booking_of(db, loan, tx.now)
    db.names.put(booking.tester_id, loan.tester)
    db.save_booking(booking)
    play_out(edit db, tx, booking, loan.found)
  }

  for sample in sample_data.results { add_result(edit db, sample) }
}

fn add_model(edit db: State, edit tx: Tx, sample: SampleModel) {
  claim if (old db).is_well_filed() { db.is_well_filed() }

  (id, added_on) = (tx.new_id(), db.day_at(tx.now) - 90)
  SampleModel { name, kind, software, restore_days, .. } = sample
  details = ModelDetails { name, kind, software, restore_days }
  patches = sample.patches.map(patch => Patch { name: patch.0, installs: patch.1 })
  db.models.insert(id, Model { id, details, patches })

  var counts = List<OfficeCount>()
  for i, (version, machines) in sample.offices {
    counts.push(OfficeCount { id: i, version, machines })
  }

  db.set_office_counts(id, counts)

  for (tag, version) in sample.devices {
    db.devices.insert(tag, Device { tag, model_id: id, added_on, version })
    text = "Added to the library on {version}"
    db.add_event(Event { day: added_on, user_id: tx.user_id, tag, booking: none, text })
  }
}

fn booking_of(db: State, loan: SampleLoan, now: Moment) -> Booking {
  schedule = access.schedule(db, loan.tag, now)

  // The sample leaves no room for holidays, so a loan may have to wait for the one before it.
  planned = schedule.today + loan.days.0
  first = max(planned, schedule.bookings.map(it => it.span.restored + 1).max() else planned)
  last = first + loan.days.1 - loan.days.0
  patches = db.model_of(schedule.device).patches
  Booking {
    number: db.next_number(),
    tester_id: "sample {loan.tester}",
    tag: loan.tag,
    span: schedule.full_span(first, last),
    needs: loan.versions.0,
    patch: patches.first_where(it => it.installs == loan.versions.1) else panic("it's listed"),
    is_permanent: loan.is_permanent,
    stage: loan.stage,
  }
}

// Writes the history that would have brought a booking to its stage.
fn play_out(edit db: State, tx: Tx, booking: Booking, found: Text?) {
  claim if (old db).is_well_filed() { db.is_well_filed() }

  booked_on = min(booking.span.first, db.day_at(tx.now)) - 6
  note(edit db, booking, booked_on, booking.tester_id, bookings.booking_text(booking))
  if booking.is_reserved() { return }

  note(edit db, booking, booking.span.first, tx.user_id, "Checked out on {booking.needs}")
  if booking.stage is :on_loan { return }

  reading = Reading { version: found else booking.version_due_back(), condition: :working }
  note(edit db, booking, booking.span.last, tx.user_id, desk.check_in_text(booking, reading))
  _ = desk.record(edit db, db.device_of(booking), reading, booking.span.last)
}

// Its borrower records it on the day that they return the device.
fn add_result(edit db: State, sample: SampleResult) {
  loan = access.booking(db, sample.number)
  if loan.stage is not :returned { panic("each result is for a returned loan") }
  (day, user_id, entry) = (loan.span.last, loan.tester_id, db.events.size())

  // allow(slow-guard): it only reads a few short notes, once.
  recorded = TestResult { outcome: sample.outcome, note: sample.note, day, user_id, entry }
  db.results.put(loan.number, recorded)
  note(edit db, loan, day, user_id, recorded.text())
}

fn note(edit db: State, about: Booking, day: Day, user_id: Str, text: Str) {
  db.add_event(Event { day, user_id, tag: about.tag, booking: about.number, text })
}
