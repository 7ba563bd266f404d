// Scenes start on Monday, March 1, 2027. This runs on past the month's ends, so 32 is April 1.
pub fn march(day: Int) -> Day { 20_877 + day }

test "days are written as people read them" {
  expect full_text(march(1)) == "Mon, Mar 1, 2027"
  expect range_text(march(30), march(32)) == "Mar 30 to Apr 1"
  expect range_text(march(7), march(7)) == "Mar 7"
}

test "working days skip the weekend" {
  expect add_working_days(march(1), 2) == march(3)
  expect add_working_days(march(4), 2) == march(8)
  expect add_working_days(march(each(5, 6, 7)), 1) == march(8)
}

test "working days agree with counting them on a calendar" (start: i16, count: u8) {
  last = add_working_days(start, count)
  passed = date_of(Int(start) + 1).through(date_of(last))
  expect passed.count(date => date.weekday() <= 5) == count
}
