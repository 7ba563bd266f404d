// Scenes start on Monday, March 1, 2027. This runs on past the month's ends, so 32 is April 1.
pub fn march(day: Int) -> Day { 20_877 + day }

test "days are written as people read them" {
  expect full_text(march(1)) == "Mon, Mar 1, 2027"
  expect range_text(march(30), march(32)) == "Mar 30 to Apr 1"
  expect range_text(march(7), march(7)) == "Mar 7"
}

test "working days skip the weekend" {
  expect add_working_days(march(1), 2, Map()) == march(3)
  expect add_working_days(march(4), 2, Map()) == march(8)
  expect add_working_days(march(each(5, 6, 7)), 1, Map()) == march(8)
}

pub fn holidays_on(days: [Day]) -> Holidays { Map.of(days, day => (day, HolidayName("Fair"))) }

test "working days skip holidays, and one on a weekend costs no more" {
  holidays = holidays_on([march(3), march(6), march(8)])
  expect add_working_days(march(each(2, 3)), 1, holidays) == march(4)
  expect add_working_days(march(4), 2, holidays) == march(9)
}

test "working days agree with counting them on a calendar" (
  start: i16,
  count: u8,
  offsets: List<u8>,
) {
  listed = offsets.map(offset => Int(start) + offset)
  last = add_working_days(start, count, holidays_on(listed))
  passed = date_of(Int(start) + 1).through(date_of(last))
  expect passed.count(date => date.weekday() <= 5 and not listed.has(date.day_number())) == count
}
