// Who may see and do what. Queries and mutations get their rows from these functions, and don't
// test the user themselves. An export that's only for keepers takes `Staff` in place of `User`.
import calls
import server/backend { Staff, User }
import server/private_rows { Private }
import ./approval { Fleet }
import ./booking { Booking }
import ./equipment { Device, Model, OfficeCount }
import ./roles { Role }
import ./schedule { Schedule }
import ./state { Message, State }

// Everyone who is signed in sees the whole catalog.
pub fn devices(db: State, _user: User) -> List<Device> { db.devices.all().values() }

pub fn model(db: State, id: Str) -> Model {
  db.models.get(id) else fail calls.not_found("There's no such model.")
}

pub fn device(db: State, tag: Str) -> Device {
  db.devices.get(tag) else fail calls.not_found("There's no device with that tag.")
}

pub fn schedule(db: State, tag: Str, now: Moment) -> Schedule {
  today = db.day_at(now)
  db.schedule(device(db, tag), today, since: today)
}

pub fn fleet(db: State, tag: Str, now: Moment) -> Fleet {
  db.fleet(device(db, tag).tag, db.day_at(now))
}

pub fn is_keeper(user: User) -> Bool { user.role >= Role.keeper.rank() }

pub fn booking(db: State, number: Int) -> Booking {
  saved = db.bookings.get(number) else fail calls.not_found("There's no booking with that number.")
  if saved.number != number { panic("a booking is saved under its number") }
  saved
}

pub fn own_bookings(db: State, user: User) -> List<Booking> {
  db.bookings.all_with_key(it => it.tester, user.id).values()
}

pub fn may_change(user: User, saved: Booking) -> Bool {
  claim if result and saved.tester_id != user.id { user.role > Role.tester.rank() }

  saved.stage.is_open and (saved.tester_id == user.id or is_keeper(user))
}

pub fn booking_to_change(db: State, user: User, number: Int) -> Booking {
  saved = open_booking(db, number)
  if not may_change(user, saved) {
    fail calls.forbidden("You can only change your own bookings.")
  }

  saved
}

pub fn open_booking(db: State, number: Int) -> Booking {
  saved = booking(db, number)
  if not saved.stage.is_open { fail calls.invalid("That booking has already ended.") }
  saved
}

pub fn may_record(user: User, saved: Booking) -> Bool {
  saved.was_collected() and (saved.tester_id == user.id or is_keeper(user))
}

pub fn loan_to_record(db: State, user: User, number: Int) -> Booking {
  saved = booking(db, number)
  if not saved.was_collected() {
    fail calls.invalid("Only a loan that has been collected can have a result.")
  }

  if not may_record(user, saved) {
    fail calls.forbidden("You can only record the results of your own loans.")
  }

  saved
}

// Only the server can supply a `Staff`, and it does so only for a keeper.
pub fn office_counts(db: State, _keeper: Staff, model_id: Str) -> List<OfficeCount> {
  stored = db.offices.get(model_id) else return []
  stored.read(private_rows.read_as(state.keepers))?.counts else []
}

// Anyone may learn which versions offices still run, since that's why a patch may need approval.
pub fn versions_in_service(db: State, model_id: Str) -> List<Text> {
  claim every version: Text { result.has(version) == is_in_service(db, model_id, version) }
  claim result == versions_run(saved_counts(db, model_id))

  stored = db.offices.get(model_id) else return []
  offices = stored.read(private_rows.read_as(state.keepers)) else return []
  offices.counts.filter(it => it.machines > 0).map(it => Text(it.version))
}

spec fn versions_run(counts: [OfficeCount]) -> [Text] {
  counts.filter(it => it.machines > 0).map(it => Text(it.version))
}

// So that list is the same for any two censuses that differ only in their numbers above 0.
pub proof fn counts_stay_hidden(a: [OfficeCount], b: [OfficeCount]) {
  require a.size == b.size
  require every i in 0..a.size {
    a[i].version == b[i].version and (a[i].machines == 0) == (b[i].machines == 0)
  }

  claim versions_run(a) == versions_run(b)

  if a.size > 0 { counts_stay_hidden(a[..a.size - 1], b[..b.size - 1]) }
}

// At least one office machine runs it.
pub spec fn is_in_service(db: State, model_id: Str, version: Str) -> Bool {
  any count in saved_counts(db, model_id) { count.version == version and count.machines >= 1 }
}

pub spec fn saved_counts(db: State, model_id: Str) -> [OfficeCount] {
  stored = db.offices.row(model_id) else return []
  offices = stored.read(private_rows.read_as(state.keepers)) else return []
  offices.counts
}

// Returns none if the message is someone else's.
pub fn own_message(user: User, stored: Private<Message>) -> Message? {
  claim if result is not none { stored.owner == user.id }

  copy stored.read(private_rows.read_as(user.id))
}
