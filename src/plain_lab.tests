// A slow, plain lab with one model, written from NOTES.md and README.md for histories.tests to
// compare the server with. It borrows the server's types, but none of its logic.
import ../share/days { Day, date_of, march }
import ./booking { Booking, Concern, HeldDays, Span }
import ./equipment { Condition, Patch, RestoreDays, Tag, Version }
import ./history { Remark }
import ./outcome { Outcome }
import ./plain_patches { listed_patches, rows_of, same_patch }
import ./plans { Plan }
import ./records { Status }
import ./warnings { Offer, Warning }

pub type Person = ann | bo | kim  // Kim is the keeper.

pub type Step =
  | book(Person, Plan, needs: Version)
  | change(Person, Int, Plan, needs: Version)
  | cancel(Person, Int)
  | set_return(Person, Int, Day)
  | approve(Int)
  | decline(Int)
  | check_out(Int)
  | check_in(Int, Version, Condition)
  | record(Tag, Version, Condition)
  | count_machines(List<Text>)
  | set_restore_days(RestoreDays)
  | add_holiday(Day)
  | remove_holiday(Day)
  | disable_and_enable(Person)
  | report(Person, Int, Outcome, note: Remark)
  | leave_out(Patch, Version)
  | put_back(Patch, Version)
  | next_day
  | restart

pub fn Step.taken_by(self) -> Person {
  match self {
    :book(who, _, _) | :change(who, _, _, _) | :cancel(who, _) | :set_return(who, _, _) => who
    :report(who, _, _, _) => who
    else => :kim
  }
}

pub data PlainDevice { tag: Tag, version: Version, is_working: Bool = true }

pub data PlainResult { number: Int, outcome: Outcome, day: Day }

// It starts as `open_lab` does.
pub data PlainLab {
  today: Day = march(1),
  restore_days: RestoreDays = 2,
  holidays: List<Day> = [],
  in_service: List<Text> = [],
  devices: List<PlainDevice> = [
    PlainDevice { tag: "L1", version: "V1" },
    PlainDevice { tag: "L2", version: "V1" },
    PlainDevice { tag: "L3", version: "V2" },
  ],
  bookings: List<Booking> = [],         // by number, from 1001
  results: List<PlainResult> = [],      // oldest first
  held_through: Map<Int, Day> = Map(),  // the most that each returned loan has had
  days_at_return: Map<Int, RestoreDays> = Map(),
  left_out: List<(Patch, Version)> = [],
}

// Returns whether the step is allowed. One that isn't changes nothing.
pub fn PlainLab.take_step(edit self, step: Step) -> Bool {
  match step {
    :book(who, plan, needs) => {
      booking = @planned(plan, 1001 + @bookings.size, who.name) else return false
      if booking.needs != needs or @owes_a_device(who) { return false }
      @bookings.push(booking)
    }
    :change(who, number, plan, needs) => {
      was = @booking(number)
      booking = @planned(plan, number, was.tester_id) else return false
      if not may_rebook(who, was) or booking.needs != needs { return false }
      if was.tester_id == who.name and @owes_a_device(who) { return false }
      @save(booking)
    }
    :cancel(who, number) => {
      if not may_rebook(who, @booking(number)) { return false }
      @save(Booking { ..@booking(number), stage: :canceled })
    }
    :set_return(who, number, last) => {
      loan = @booking(number)
      if loan.stage is not :on_loan or not may_touch(who, loan) { return false }
      @save(Booking {
        ..loan,
        span: @free_span(loan.tag, loan.span.first, last, number) else return false,
      })
    }
    :approve(number) => {
      booking = @booking(number)
      shown = @request(booking) else return false
      @save(Booking { ..booking, stage: :confirmed, approved: booking.approved + shown })
    }
    :decline(number) => {
      if @request(@booking(number)) is none { return false }
      @save(Booking { ..@booking(number), stage: :declined })
    }
    :check_out(number) => return @check_out(@booking(number))
    :check_in(number, version, condition) => {
      loan = @booking(number)
      if loan.stage is not :on_loan { return false }
      @check_in(loan)
      @record(loan.tag, version, condition)
    }
    :record(tag, version, condition) => {
      if @loan_of(tag) is not none { return false }
      @record(tag, version, condition)
    }
    :count_machines(versions) => @in_service = versions
    :set_restore_days(count) => {
      if count != @restore_days { @keep_freed_days(copy @bookings) }
      @restore_days = count
    }
    :add_holiday(day) => {
      if day <= @today or @holidays.has(day) { return false }
      earlier = copy self
      @holidays.push(day)
      for booking in @bookings.filter(it => @is_awaited(it) or it.stage is :on_loan) {
        (held, span) = (earlier.days_held(booking), @counted_again(booking))
        is_included = day > held.last and day <= held.restored
        if is_included and saved_days(span) != held { @save(Booking { ..booking, span }) }
      }
    }
    :remove_holiday(day) => {
      if day <= @today or not @holidays.has(day) { return false }
      @keep_freed_days(@bookings.filter(it => it.span.last < day <= @days_held(it).restored))
      @holidays.retain(it => it != day)
    }
    :disable_and_enable(who) => for booking in @uncollected(who) {
      @save(Booking { ..booking, stage: :canceled })
    }
    :report(who, number, outcome, note) => {
      loan = @booking(number)
      if loan.stage is not :on_loan | :returned or not may_touch(who, loan) { return false }
      if outcome is :failed and note.is_blank() { return false }
      var day = @today
      for earlier in @results.filter(it => it.number == number and it.outcome is :failed) {
        if outcome is :failed and loan.stage is :returned { day = earlier.day }
      }

      @results.retain(it => it.number != number)
      @results.insert(@results.count(it => it.day <= day), PlainResult { number, outcome, day })
    }
    :leave_out(patch, version) | :put_back(patch, version) => {
      if not listed_patches(self).any(it => same_patch(it, patch)) { return false }
      if not rows_of(self, patch).any(it => it.version == version) { return false }
      @left_out.retain(it => not same_patch(it.0, patch) or it.1 != version)
      if step is :leave_out(_, _) { @left_out.push((patch, version)) }
    }
    :next_day => {
      for booking in @bookings.filter(it => @is_awaited(it) and it.span.last == @today) {
        if @loan_of(booking.tag) is some(loan) and @is_late(loan) {
          @save(Booking { ..booking, stage: :displaced, was_outlasted: true })
        }
      }

      @today += 1
    }
    :restart => {}
  }

  true
}

fn may_touch(who: Person, booking: Booking) -> Bool { who is :kim or booking.tester_id == who.name }

fn may_rebook(who: Person, booking: Booking) -> Bool {
  may_touch(who, booking) and booking.stage is :waiting | :confirmed | :displaced
}

pub fn PlainLab.uncollected(self, who: Person) -> List<Booking> {
  @bookings.filter(
    it => it.tester_id == who.name and it.stage is :waiting | :confirmed | :displaced
  )
}

fn PlainLab.check_out(edit self, booking: Booking) -> Bool {
  device = @device(booking.tag)
  if @status(booking) is not :due_out or @loan_of(booking.tag) is not none { return false }
  if not device.is_working or device.version != booking.needs { return false }
  @save(Booking { ..booking, stage: :on_loan, span: Span { ..booking.span, first: @today } })
  true
}

fn PlainLab.check_in(edit self, loan: Booking) {
  var span = Span { first: loan.span.first, last: @today, restored: @restored_after(@today) }
  latest = if loan.span.was_cut_short { @counted_again(loan).restored } else { loan.span.restored }
  if not @is_late(loan) and span.restored > latest {
    span = Span { ..span, restored: latest, was_cut_short: loan.span.was_cut_short }
  }

  @save(Booking { ..loan, stage: :returned, span })
  @days_at_return[loan.number] = @restore_days
  for booking in @queue(loan.tag, loan.number) {
    if not (span.first <= booking.span.first <= span.restored) { continue }
    if booking.span.last <= span.restored {
      @save(Booking { ..booking, stage: :displaced })
    } else {
      @save(Booking { ..booking, span: Span { ..booking.span, first: span.restored + 1 } })
    }
  }
}

fn PlainLab.record(edit self, tag: Tag, version: Version, condition: Condition) {
  for edit device in @devices {
    if device.tag == tag {
      device = PlainDevice { tag, version, is_working: condition is :working }
    }
  }
}

fn PlainLab.save(edit self, booking: Booking) {
  @bookings[booking.number - 1001] = Booking {
    ..booking,
    revision: @booking(booking.number).revision + 1,
  }
}

pub fn PlainLab.booking(self, number: Int) -> Booking { @bookings[number - 1001] }

pub fn PlainLab.outcome(self, number: Int) -> Outcome? {
  @results.first_where(it => it.number == number)?.outcome
}

fn PlainLab.device(self, tag: Str) -> PlainDevice {
  @devices.first_where(it => it.tag == tag) else panic("it's one of the three")
}

// The bookings that hold a device's days, earliest first, apart from the one numbered `ignoring`.
fn PlainLab.queue(self, tag: Str, ignoring: Int) -> List<Booking> {
  holding = @bookings.filter(it => it.stage is :waiting | :confirmed | :on_loan | :returned)
  holding.filter(it => it.tag == tag and it.number != ignoring).sorted_by(it => it.span.first)
}

fn PlainLab.loan_of(self, tag: Str) -> Booking? {
  copy @bookings.first_where(it => it.tag == tag and it.stage is :on_loan)
}

pub fn PlainLab.is_late(self, booking: Booking) -> Bool {
  booking.stage is :on_loan and @today > booking.span.last
}

pub fn PlainLab.is_awaited(self, booking: Booking) -> Bool {
  booking.stage is :waiting | :confirmed and @today <= booking.span.last
}

fn PlainLab.is_lasting(self, booking: Booking) -> Bool {
  booking.is_permanent
    and (booking.stage is :on_loan or (booking.stage is :confirmed and @is_awaited(booking)))
}

fn PlainLab.owes_a_device(self, who: Person) -> Bool {
  @bookings.any(it => it.tester_id == who.name and @is_late(it))
}

fn PlainLab.restored_after(self, last: Day, at_most: Int = 5) -> Day {
  var day = last, left = min(Int(@restore_days), at_most)
  while left > 0 {
    day += 1
    if date_of(day).weekday() <= 5 and not @holidays.has(day) { left -= 1 }
  }

  day
}

// It grows a day at a time, until it has all that it needs or meets another booking.
fn PlainLab.counted_again(self, booking: Booking) -> Span {
  var span = Span { ..booking.span, was_cut_short: false }
  while span.restored < @restored_after(span.last) {
    if @queue(booking.tag, booking.number).any(it => it.span.first == span.restored + 1) {
      return Span { ..span, was_cut_short: true }
    }

    span.restored += 1
  }

  span
}

// Whether a holiday has left its restore period without this day. Once the device has gone out
// again, it's the later loan that has to be restored.
fn PlainLab.lacks(self, booking: Booking, day: Day) -> Bool {
  span = booking.span
  if not span.was_cut_short or day <= span.restored { return false }
  if @held_through.get(booking.number) is some(through) and day <= through { return true }
  full = @restored_after(span.last, at_most: @days_at_return.get(booking.number) else 5)
  day <= full
    and (booking.stage is :on_loan | :returned or @is_awaited(booking))
    and @holidays.any(it => span.last < it <= full)
    and not @queue(booking.tag, booking.number)
      .any(it => it.stage is :on_loan | :returned and span.last < it.span.first <= day)
}

// Its saved days, and those that it lacks and that have come free. They stop at the next booking,
// unless that was never collected.
pub fn PlainLab.days_held(self, booking: Booking) -> HeldDays {
  var held = saved_days(booking.span), day = booking.span.restored + 1
  while @lacks(booking, day) {
    holders = @queue(booking.tag, 0).filter(it => it.span.first <= day <= it.span.restored)
    if holders.any(it => @status(it) is not :missed) { break }
    if holders.is_empty() {
      held = HeldDays { ..held, restored: day, is_cut_short: @lacks(booking, day + 1) }
    }

    day += 1
  }

  held
}

pub fn saved_days(span: Span) -> HeldDays {
  Span { first, last, restored, was_cut_short } = span
  HeldDays { first, last, restored, is_cut_short: was_cut_short }
}

fn PlainLab.keep_freed_days(edit self, bookings: [Booking]) {
  for booking in bookings.filter(it => @days_held(it) != saved_days(it.span)) {
    if booking.stage is :returned {
      @held_through[booking.number] = @days_held(booking).restored
    } else {
      @save(Booking { ..booking, span: @counted_again(booking) })
    }
  }
}

// Whether no loan or restore period has this day, or needs it.
pub fn PlainLab.is_vacant(self, tag: Str, day: Day) -> Bool {
  not @queue(tag, 0).any(it => @takes_any_of(it, day, day) or @lacks(it, day))
}

// Whether someone is waiting to collect the device on a day that this booking's period lacks.
pub fn PlainLab.is_listed_as_short(self, booking: Booking) -> Bool {
  @queue(booking.tag, booking.number)
    .any(it => @is_awaited(it) and @lacks(booking, max(it.span.first, @today)))
}

fn PlainLab.takes_any_of(self, booking: Booking, from: Day, through: Day) -> Bool {
  late_until = if @is_late(booking) { @restored_after(@today) } else { 0 }
  max(booking.span.first, from) <= min(max(booking.span.restored, late_until), through)
}

fn PlainLab.free_span(self, tag: Str, first: Day, last: Day, ignoring: Int) -> Span? {
  if last < max(first, @today) or last - first + 1 > 28 { return none }
  var span = Span { first, last, restored: @restored_after(last) }
  is_harmless = @keeps_to_its_days(ignoring, tag, first, last)
  if is_harmless and @booking(ignoring).span.was_cut_short {
    span = @counted_again(Booking {
      ..@booking(ignoring),
      span: Span { first, last, restored: last + 1 },
    })
  }

  if @queue(tag, ignoring).any(it => @takes_any_of(it, first, span.restored)) { return none }
  if is_harmless { return span }
  for day in first..=span.restored {
    if @queue(tag, ignoring).any(it => @lacks(it, day)) { return none }
  }

  span
}

// Whether the booking with this number holds that device, and would start no earlier and end no
// later.
fn PlainLab.keeps_to_its_days(self, number: Int, tag: Str, first: Day, last: Day) -> Bool {
  @queue(tag, 0).any(it => it.number == number and first >= it.span.first and last <= it.span.last)
}

pub fn PlainLab.version_on(self, tag: Str, day: Day, ignoring: Int = 0) -> Version {
  var version = @device(tag).version
  for booking in @queue(tag, ignoring) {
    if booking.span.first < day and @is_lasting(booking) { version = booking.patch.installs }
  }

  version
}

fn PlainLab.planned(self, plan: Plan, number: Int, tester_id: Str) -> Booking? {
  Plan { tag, first_day, last_day, patch, is_permanent } = plan
  span = try @free_span(tag, first_day.day_number(), last_day.day_number(), number)
  needs = @version_on(tag, span.first, number)
  if not @device(tag).is_working or span.first < @today or patch.installs == needs { return none }
  booking = Booking { number, tester_id, tag, span, needs, patch, is_permanent, stage: :confirmed }
  if @concerns(booking).is_empty() { booking } else { Booking { ..booking, stage: :waiting } }
}

pub fn PlainLab.concerns(self, patch: Booking) -> List<Concern> {
  if not patch.is_permanent { return [] }
  var spoiled = List<Int>()
  for later in @queue(patch.tag, patch.number) {
    if later.span.first < patch.span.first { continue }
    if @is_awaited(later) and later.needs != patch.patch.installs { spoiled.push(later.number) }
    if @is_lasting(later) { break }
  }

  var concerns = spoiled.sorted().map(number => Concern.spoils(number))
  if @in_service.has(patch.needs) and not @devices.any(it => @can_stand_in(it, patch)) {
    concerns.push(:uses_last(patch.needs))
  }

  concerns
}

fn PlainLab.can_stand_in(self, device: PlainDevice, patch: Booking) -> Bool {
  start = max(patch.span.first, @today)
  var version = @version_on(device.tag, start, patch.number)
  if device.tag == patch.tag or not device.is_working or version != patch.needs { return false }
  for next in @queue(device.tag, patch.number) {
    if @is_late(next) { return false }
    if next.span.first < @today and @is_lasting(next) and next.stage is :confirmed { return false }
    if next.span.first < start or not @is_lasting(next) { continue }
    is_agreed = next.span.first > start and next.approved.has(:uses_last(version))
    if version == patch.needs and not is_agreed { return false }
    version = next.patch.installs
  }

  true
}

// What a keeper is asked to approve, if they're asked at all.
pub fn PlainLab.request(self, booking: Booking) -> List<Concern>? {
  if not @is_awaited(booking) { return none }
  unapproved = @concerns(booking).filter(it => not booking.approved.has(it))
  if booking.stage is :waiting or not unapproved.is_empty() { unapproved } else { none }
}

pub fn PlainLab.status(self, booking: Booking) -> Status {
  if @request(booking) is not none { return :waiting }
  if @is_late(booking) { return :overdue }
  if booking.stage is :waiting | :confirmed and not @is_awaited(booking) { return :missed }
  if booking.stage is :confirmed and booking.span.first <= @today { return :due_out }
  Status.from_name(booking.stage.name) else panic("each stage is also a status")
}

pub fn PlainLab.warning(self, booking: Booking) -> Warning? {
  if booking.stage is :displaced {
    return if booking.was_outlasted { :outlasted } else { :displaced }
  }

  if not @is_awaited(booking) { return none }
  if not @device(booking.tag).is_working { return :out_of_service }
  if @loan_of(booking.tag) is some(loan)
      and @takes_any_of(loan, booking.span.first, booking.span.restored) {
    return :not_back(loan.span.last)
  }

  version = @version_on(booking.tag, max(booking.span.first, @today), booking.number)
  if version != booking.needs { return :wrong_version(version) }
  left_on = @version_without_stuck_patches(booking)
  if left_on != booking.needs { return :stuck_patch(left_on) }
  is_in_the_way =
    @queue(booking.tag, booking.number).any(it => @lacks(it, max(booking.span.first, @today)))
  if is_in_the_way { :unrestored } else { none }
}

fn PlainLab.version_without_stuck_patches(self, booking: Booking) -> Version {
  var version = @device(booking.tag).version, ready = @today
  for earlier in @queue(booking.tag, booking.number) {
    if earlier.span.first > booking.span.first { break }
    if @is_late(earlier) { ready = @restored_after(@today) + 1 }
    is_stuck =
      earlier.stage is :confirmed and (earlier.needs != version or earlier.span.last < ready)
    if @is_lasting(earlier) and not is_stuck { version = earlier.patch.installs }
  }

  version
}

pub fn PlainLab.substitutes(self, booking: Booking) -> List<Offer> {
  var offers = List<Offer>(), tried = Set<Text>()
  start = max(booking.span.first, @today)

  // A substitute's days have to be free, as they would for a new booking.
  var given_up = copy self
  given_up.save(Booking { ..booking, stage: :canceled })
  for first in start..=start + 28 {
    for device in @devices {
      if tried.has(device.tag) { continue }
      if @loan_of(device.tag) is some(loan) and @is_late(loan) { continue }
      plan = plan_for(booking, device.tag, first, first + booking.span.last - booking.span.first)
      if given_up.planned(plan, booking.number, booking.tester_id)?.needs != booking.needs {
        continue
      }

      tried.add(device.tag)
      if @offer(booking, plan, may_be_unrestored: false) is some(offer) { offers.push(offer) }
    }
  }

  offers
}

pub fn PlainLab.as_it_is(self, booking: Booking) -> Offer? {
  if @warning(booking) is not some(:wrong_version(_)) { return none }
  @offer(
    booking,
    plan_for(booking, booking.tag, max(booking.span.first, @today), booking.span.last),
    may_be_unrestored: true,
  )
}

fn PlainLab.offer(self, booking: Booking, plan: Plan, may_be_unrestored: Bool) -> Offer? {
  moved = try @planned(plan, booking.number, booking.tester_id)
  if @warning(moved) is some(warning) and not (may_be_unrestored and warning is :unrestored) {
    return none
  }

  Offer { plan, needs: moved.needs, needs_approval: moved.stage is :waiting }
}

pub fn plan_for(booking: Booking, tag: Tag, first: Day, last: Day) -> Plan {
  (first_day, last_day) = (date_of(first), date_of(last))
  Plan { tag, first_day, last_day, patch: booking.patch, is_permanent: booking.is_permanent }
}
