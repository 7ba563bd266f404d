// What the server saves. Rows are held in memory, and each change is synced to a log on disk before
// the reply is sent.
part rules
part state_claims

import calls
import tzdata
import server/members
import server/private_rows { Private }
import server/saved_state
import server/store
import ../share/days { Day, HolidayName, working_days_between }
import ./access
import ./approval { Fleet }
import ./booking { Booking, Concern }
import ./equipment { Device, Model, OfficeCount, PatchId }
import ./inbox
import ./outcome { TestResult }
import ./roles { Role }
import ./schedule { Schedule, same_patches_give_same_version }
import ./short_periods { KeptPeriod, is_lacking, work_out_shortfall }
import ./terms { is_awaited, is_late, is_late_patch, is_lasting, is_orderly, start_of }

// A form shows the message that follows each `where`.
pub type UserName = Text
  where not it.is_blank() and it.char_count() <= 100, "Enter a name of up to 100 characters."

pub type State {
  // By user id. Show these to others, and not email addresses.
  pub names: store.Table<Text, UserName> = store.Table(),
  pub models: store.Table<Text, Model> = store.Table(),                                   // by id
  pub devices: store.Table<Text, Device, store.InMemory, DeviceIndexes> = store.Table(),  // by tag
  pub bookings: store.Table<Int, Booking, store.InMemory, BookingIndexes> = store.Table(),
  pub events: store.Table<Int, Event, store.InMemory, EventIndexes> = store.Table(),
  pub offices: store.Table<Text, Private<Offices>> = store.Table(),  // by model id
  pub messages: store.Table<(Text, Text), Private<Message>> = store.Table(),  // by user and id
  pub read_through: store.Table<Text, Text> = store.Table(),  // the newest message each user read
  pub last_warnings: store.Table<Int, Text> = store.Table(),  // by booking number
  pub last_concerns: store.Table<Int, List<Concern>> = store.Table(),  // by booking number
  pub results: store.Table<Int, TestResult> = store.Table(),  // by booking number
  // by PatchId.on
  pub exclusions: store.Table<(Text, Text, Text, Text), Exclusion> = store.Table(),
  pub holidays: store.Table<Day, HolidayName> = store.Table(),
  pub kept_periods: store.Table<Int, KeptPeriod> = store.Table(),  // by booking number
  pub time_zone: Text = "UTC",
}

pub State is store.Tables

pub data DeviceIndexes { model: store.Index<Text> }

pub DeviceIndexes is store.Indexes<Text, Device> {
  fn add_keys(edit self, _tag: Text, device: Device) { @model.add(device.model_id) }
}

// `matters_through` is the last day on which a booking may be of concern to a keeper. For a restore
// period that was cut short, that depends on the holidays, which an index can't see. `patch` has a
// name's key and the version that it installs, which patches of several models may share.
pub data BookingIndexes {
  device: store.Index<Text>,
  tester: store.Index<Text>,
  matters_through: store.Index<Day>,
  patch: store.Index<(Text, Text)>,
}

pub BookingIndexes is store.Indexes<Int, Booking> {
  fn add_keys(edit self, _number: Int, booking: Booking) {
    @device.add(booking.tag)
    @tester.add(booking.tester_id)
    if booking.stage.is_open { @matters_through.add(Int.max_value()) }
    if booking.stage is :returned {
      @matters_through.add(
        if booking.span.was_cut_short { Int.max_value() } else { booking.span.restored }
      )
    }

    if not booking.was_called_off() {
      @patch.add((booking.patch.name_key(), booking.patch.installs))
    }
  }
}

// These say how many machines an old flaw would still work on, so they're private to the keepers.
pub data Offices { counts: List<OfficeCount> }

pub const keepers = "keepers"

pub fn State.set_office_counts(edit self, model_id: Str, counts: [OfficeCount]) {
  @offices.put(model_id, Private(keepers, Offices { counts }))
}

// Who left a version out of a patch's rollout, and why.
pub data Exclusion { user_id: Text, reason: Text }

pub data Message { day: Day, booking: Int, text: Text }

pub data Event { day: Day, user_id: Text, tag: Text, booking: Int?, text: Text }
pub data EventIndexes { device: store.Index<Text>, booking: store.Index<Int> }

pub EventIndexes is store.Indexes<Int, Event> {
  fn add_keys(edit self, _id: Int, event: Event) {
    @device.add(event.tag)
    if event.booking is some(number) { @booking.add(number) }
  }
}

pub fn State.add_event(edit self, take event: Event) { @events.insert(@events.size(), event) }

// Bookings are never erased, so counting them gives a number that hasn't been used.
pub fn State.next_number(self) -> Int {
  number = 1001 + @bookings.size()
  if @bookings.has(number) { panic("bookings are numbered in order") }
  number
}

// Every booking is saved here. Callers look for a clash first, so that they can say what it is.
pub fn State.save_booking(edit self, booking: Booking) {
  if not @has_room_for(booking.number, booking) { fail calls.invalid("Those days are taken.") }
  revision = (@bookings.get(booking.number)?.revision else 0) + 1
  @bookings.put(booking.number, Booking { ..booking, revision })
}

// Those that are open, or whose devices may still need restoring.
pub fn State.current_bookings(self, today: Day) -> List<Booking> {
  @bookings.all_by(it => it.matters_through).from(today).values()
}

// Whether its last day has ended with its device still out on an earlier loan.
pub fn State.is_outlasted(self, booking: Booking, today: Day) -> Bool {
  claim result
    == (booking.stage is :waiting | :confirmed and booking.span.last < today and any key: Int {
      @bookings.row(key) is some(loan)
        and loan.tag == booking.tag
        and is_late(loan, booking.span.last)
    })

  booking.is_missed(today)
    and @bookings
      .all_with_key(it => it.device, booking.tag)
      .values()
      .any(it => it.stage is :on_loan and it.span.last < booking.span.last)
}

// This leaves out the bookings that were over and done with before `since`.
pub fn State.schedule(self, device: Device, today: Day, since: Day) -> Schedule {
  claim result.device == device and result.today == today
  claim result.restore_days == @models.row(device.model_id)?.details.restore_days
  claim every day: Day { result.holidays.has(day) == (@holidays.row(day) is not none) }
  claim every booking in result.bookings { booking.tag == device.tag and @is_saved(booking) }
  claim every number: Int {
    if @bookings.row(number) is some(booking) and booking.tag == device.tag {
      result.bookings.has(booking) == is_on_schedule(booking, since)
    }
  }

  claim @has_all_shortfalls(result, since)

  var bookings = @bookings.all_with_key(it => it.device, device.tag).values()
  (restore_days, holidays) = (@model_of(device).details.restore_days, @holidays.all().to_map())
  shortfalls = bookings.filter_map(
    it => work_out_shortfall(
      it,
      @kept_periods.get(it.number),
      bookings,
      restore_days,
      holidays,
      today,
      since,
    )
  )
  bookings.retain(it => it.stage.holds_days and (it.stage.is_open or it.span.restored >= since))
  Schedule { device, restore_days, holidays, bookings, shortfalls, today }
}

// The schedule of each device of a model.
pub fn State.schedules(self, model_id: Str, today: Day) -> List<Schedule> {
  claim every schedule in result {
    schedule.device.model_id == model_id and @is_schedule(schedule, today)
  }

  claim every tag: Text {
    if @devices.row(tag) is some(device) and device.model_id == model_id {
      any schedule in result { schedule.device == device }
    }
  }

  devices = @devices.all_with_key(it => it.model, model_id).values()
  devices.map(device => @schedule(device, today, since: today))
}

pub fn State.fleet(self, tag: Str, today: Day) -> Fleet {
  claim @devices.row(tag) == result.own.device and @is_schedule(result.own, today)
  claim @has_all_shortfalls(result.own, today)
  claim every other in result.others {
    other.device.tag != tag
      and other.device.model_id == result.own.device.model_id
      and @is_schedule(other, today)
  }

  claim every key: Text {
    if @devices.row(key) is some(device)
        and device.model_id == result.own.device.model_id
        and device.tag != tag {
      any other in result.others { other.device == device }
    }
  }

  claim every version: Text {
    result.in_service.has(version)
      == access.is_in_service(self, result.own.device.model_id, version)
  }

  claim every patch: Booking {
    if @is_never_double_booked()
        and @is_well_filed()
        and patch.tag == tag
        and result.is_agreed(patch) {
      @is_agreed(patch, today)
    }
  } by {
    the_fleet_shows_all_harm(self, result, patch, today)
  }

  claim every number: Int {
    if @is_well_filed() and @bookings.row(number) is none { not result.own.has_number(number) }
  }

  device = @devices.get(tag) else panic("devices are never removed")
  Fleet {
    own: @schedule(device, today, since: today),
    others: @schedules(device.model_id, today).filter(it => it.device.tag != tag),
    in_service: access.versions_in_service(self, device.model_id),
  }
}

pub fn State.device_of(self, booking: Booking) -> Device {
  @devices.get(booking.tag) else panic("devices are never removed")
}

pub fn State.patch_of(self, booking: Booking) -> PatchId {
  PatchId(@device_of(booking).model_id, booking.patch)
}

pub fn State.model_of(self, device: Device) -> Model {
  @models.get(device.model_id) else panic("models are never removed")
}

pub fn State.sorted_models(self) -> List<Model> {
  @models.all().values().sorted_by(model => (Int(model.details.kind), model.details.name[..]))
}

pub fn State.day_at(self, moment: Moment) -> Day {
  zone = tzdata.load(@time_zone) else panic("the zone was checked as the server started")
  zone.to_local(moment).date.day_number()
}

pub const database = saved_state.Database<State>.new()

// Users sign in with an email address that they've shown is theirs. Their session is in a cookie.
pub const store_options: saved_state.Options = saved_state.Options {
  members: members.Options {
    token_transport: :cookie,
    names: :confirmed_emails,
    // Any admin can demote or disable another, so that one who leaves can be removed.
    top_role: Role.admin.rank(),
  },
}
