// A booking, from when it's made until the device has been restored.
import calls { Seen }
import server/store
import ../share/days { Day, Holidays, add_working_days }
import ./equipment { Patch, RestoreDays, Tag, Version }

// The days that a booking is saved with. The loan runs from `first` through `last`, and the device
// is then restored through `restored`. It `was_cut_short` if a holiday would have taken that into
// the next booking, which may since have gone.
pub data Span { first: Day, last: Day, restored: Day, was_cut_short: Bool = false }
  where first <= last and last < restored

pub Span is store.Row { was_cut_short as "is_cut_short" }

pub fn Span.new(first: Day, last: Day, restore_days: RestoreDays, holidays: Holidays) -> Span {
  require first <= last
  claim result.first == first and result.last == last
  claim result.restored == add_working_days(last, restore_days, holidays)

  Span { first, last, restored: add_working_days(last, restore_days, holidays) }
}

pub fn Span.overlaps(self, other: Span) -> Bool {
  @first <= other.restored and other.first <= @restored
}

// The days that a booking holds now: its saved Span, and any that have since come free for a short
// restore period. If that Span was cut short, this `is_cut_short` until freed days make up for it.
pub data HeldDays { first: Day, last: Day, restored: Day, is_cut_short: Bool = false }
  where first <= last and last < restored

// Just these days, with none that have come free.
pub fn Span.as_held(self) -> HeldDays {
  HeldDays { first: @first, last: @last, restored: @restored, is_cut_short: @was_cut_short }
}

// A booking that's `displaced` has lost all of its days to a loan that was late.
pub table Stage | holds_days: Bool | is_open: Bool {
  waiting       | true             | true
  confirmed     | true             | true
  on_loan       | true             | true
  returned      | true             | false
  displaced     | false            | true
  declined      | false            | false
  canceled      | false            | false
}

// A reason why a permanent patch needs approval: it would spoil the booking with that number, or
// use up the last device on that version.
pub type Concern = spoils(Int) | uses_last(Text)

pub data Booking {
  key number: Int,
  revision: Int = 0,  // goes up at each save
  tester_id: Text,
  tag: Tag,
  span: Span,
  needs: Version,  // what the device has to be on when it's collected
  patch: Patch,
  is_permanent: Bool,
  stage: Stage,
  approved: List<Concern> = [],
  was_outlasted: Bool = false,  // it lost its place while that loan was still out
}

// A booking as it was when someone decided what to do about it.
pub data Revision { key number: Int, revision: Int }

pub fn Booking.as_seen(self) -> Revision { Revision { number: @number, revision: @revision } }

pub fn Booking.check_seen(self, seen: Seen<Revision>) { seen.check_unchanged(@as_seen()) }

pub fn Booking.clashes_with(self, other: Booking) -> Bool {
  @tag == other.tag and @stage.holds_days and other.stage.holds_days and @span.overlaps(other.span)
}

pub fn Booking.is_overdue(self, today: Day) -> Bool { @stage is :on_loan and @span.last < today }

// Whether it holds its days, and hasn't been collected.
pub fn Booking.is_reserved(self) -> Bool { @stage is :waiting | :confirmed }

pub fn Booking.was_collected(self) -> Bool { @stage is :on_loan | :returned }

pub fn Booking.was_called_off(self) -> Bool { @stage is :canceled | :declined }

// Whether all of its days have gone by without its being collected.
pub fn Booking.is_missed(self, today: Day) -> Bool { @is_reserved() and @span.last < today }

pub fn Booking.is_upcoming(self, today: Day) -> Bool { @is_reserved() and today <= @span.last }

pub fn Booking.is_upcoming_or_out(self, today: Day) -> Bool {
  @is_upcoming(today) or @stage is :on_loan
}

// Whether it's expected to leave the device on its patch's version.
pub fn Booking.will_change_device(self, today: Day) -> Bool {
  @is_permanent and (@stage is :on_loan or (@stage is :confirmed and today <= @span.last))
}

pub fn Booking.version_due_back(self) -> Version {
  if @is_permanent { @patch.installs } else { @needs }
}
