// Whole days, which are all that the lab counts in, and how they're written.
import time

// The number of days since January 1, 1970, so that days can be added and compared plainly.
pub type Day = Int

pub fn date_of(day: Day) -> time.Date { time.Date.from_day_number(day) }

// January 1, 1970 was a Thursday, so this counts from 0 for Monday.
fn weekday(day: Day) -> Int { (day.floor_mod(7) + 3) % 7 }

pub fn is_weekend(day: Day) -> Bool { weekday(day) >= 5 }

pub type HolidayName = Text
  where not it.is_blank() and it.char_count() <= 60, "Enter a name of up to 60 characters."

pub type Holidays = Map<Day, HolidayName>

// Returns the last of the `count` working days that follow `day`.
pub fn add_working_days(day: Day, count: Size, holidays: Holidays) -> Day {
  claim result >= day + count
  claim count == 0 or is_working_day(result, holidays)
  claim working_days_between(day, result, holidays) == count

  var last = day, done = 0
  while done < count {
    invariant last >= day + done and done <= count
    invariant if done == count { count == 0 or is_working_day(last, holidays) }
    invariant working_days_between(day, last, holidays) == done

    last += 1
    if not is_weekend(last) and not holidays.has(last) { done += 1 }
  }

  last
}

// Day 2 was a Saturday.
pub spec fn is_working_day(day: Day, holidays: Holidays) -> Bool {
  day.floor_mod(7) is not 2 | 3 and not holidays.has(day)
}

pub spec fn working_days_between(after: Day, through: Day, holidays: Holidays) -> Int {
  range_list(after + 1, through + 1).count(day => is_working_day(day, holidays))
}

// Counting up to a working day gives fewer on each day before it, and no fewer from then on.
pub proof fn only_earlier_days_count(after: Day, working: Day, through: Day, holidays: Holidays) {
  require after < working and is_working_day(working, holidays)

  claim (through < working)
    == (working_days_between(after, through, holidays)
      < working_days_between(after, working, holidays))
}

pub const weekday_names: [Str; 7] = ["Mon", "Tue", "Wed", "Thu", "Fri", "Sat", "Sun"]

// As in "Mar 1".
pub fn short_text(day: Day) -> Text {
  date = date_of(day)
  "{time.month_names[date.month - 1].first_bytes(3)} {date.day}"
}

// As in "Mon, Mar 1".
pub fn day_text(day: Day) -> Text { "{weekday_names[weekday(day)]}, {short_text(day)}" }

// As in "Mon, Mar 1, 2027".
pub fn full_text(day: Day) -> Text { "{day_text(day)}, {date_of(day).year}" }

// As in "Mar 1 to Mar 3".
pub fn range_text(first: Day, last: Day) -> Text {
  if first == last { short_text(first) } else { "{short_text(first)} to {short_text(last)}" }
}

// As in "March 2027".
pub fn month_text(month: time.YearMonth) -> Text {
  "{time.month_names[month.month - 1]} {month.year}"
}
