// Days are plain numbers, so that the rules can add and compare them.
import time
import zone
import ./prose

// A count of days from Thursday, January 1, 1970.
pub type Day = Int

// A day that someone could enter, and so one that's safe to add a wait to.
pub type EnteredDay = time.DayNumber

// Monday is 1, and Sunday is 7.
pub type Weekday = Int where 1 <= it <= 7

pub fn weekday(day: Day) -> Weekday { (day.floor_mod(7) + 3) % 7 + 1 }

// Day 0 was a Thursday and each weekday follows the last, which settles all the others.
pub proof fn weekdays_follow_in_turn(day: EnteredDay) {
  claim weekday(0) == 4
  claim weekday(day + 1) == if weekday(day) == 7 { 1 } else { weekday(day) + 1 }
}

pub fn is_working_day(day: Day) -> Bool {
  claim result == (weekday(day) is not (6 | 7))

  weekday(day) <= 5
}

pub fn working_day_from(day: Day) -> Day {
  claim day <= result <= day + 2 and is_working_day(result)
  claim every skipped in day..result { not is_working_day(skipped) }

  if is_working_day(day) { day } else { day + (8 - weekday(day)) }
}

pub fn working_day_until(day: Day) -> Day {
  claim day - 2 <= result <= day and is_working_day(result)
  claim every skipped in result + 1..=day { not is_working_day(skipped) }

  if is_working_day(day) { day } else { day - (weekday(day) - 5) }
}

// Each of the days once, from first to last.
pub fn in_order(days: [Day]) -> List<Day> {
  claim every day: Day { result.has(day) == days.has(day) }
  claim every i in 1..result.size { result[i - 1] < result[i] }

  var found = days.sorted()
  found.dedup()
  found
}

// Writes a day by a strftime pattern. Dates are in English, like the sentences that they go in.
pub fn written(day: Day, pattern: Str) -> Text {
  zone.format(pattern, time.Date.from_day_number(0).start_of_day() + 24h * day)
}

pub fn long(day: Day) -> Text { written(day, "%A, %B %-d") }
pub fn medium(day: Day) -> Text { written(day, "%a, %b %-d") }
pub fn short(day: Day) -> Text { written(day, "%b %-d") }

pub fn range(first: Day, last: Day) -> Text {
  if first == last { short(first) } else { "{short(first)} – {short(last)}" }
}

pub fn long_list(days: [Day], conjunction: Str) -> Text {
  prose.listed(days.map(long), conjunction: conjunction, separator: :semicolons)
}

pub fn counted(count: Int) -> Text { count.with_noun("day", "days") }

pub fn from_now(count: Int) -> Text {
  match count {
    0 => "today"
    1 => "tomorrow"
    else => "in {counted(count)}"
  }
}
