import ./helpers { march }

expect long(march(5)) == "Friday, March 5"
expect medium(march(32)) == "Thu, Apr 1"
expect range(march(5), march(5)) == "Mar 5"
expect range(march(26), march(33)) == "Mar 26 – Apr 2"
expect [0, 1, 2, 1234].map(from_now) == ["today", "tomorrow", "in 2 days", "in 1,234 days"]

expect long_list([march(2), march(4), march(9)], "or")
  == "Tuesday, March 2; Thursday, March 4; or Tuesday, March 9"

test "a weekend gives way to the working day on either side" {
  expect working_day_from(march(each(6, 7, 8))) == march(8)
  expect working_day_until(march(each(5, 6, 7))) == march(5)
}

test "weekdays agree with the standard calendar" (date: time.Date) {
  expect weekday(date.day_number()) == date.weekday()
}
