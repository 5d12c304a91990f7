// Which days the timeline shows, and where each of them is.
import ./days { Day }
import ./plan { Standing }

const fewest_days = 28
const most_days = 120

pub data Scale { first: Day, size: Int } where fewest_days <= size <= most_days

// Runs from today to a little past the last date that matters. It grows by whole weeks, so that
// days seldom shift under the pointer while she's marking them.
pub fn fitting(standings: [Standing], today: Day, also: Day? = none) -> Scale {
  var last = also else today
  for it in standings {
    if it.answer() is some(answer) { last = max(last, answer.latest) }
    if it.promise is some(day) { last = max(last, day) }
    if it.application.live_deadline(today) is some(deadline) { last = max(last, deadline) }
  }

  Scale { first: today, size: ((last - today + 2).ceil_div(7) * 7).clamp(fewest_days, most_days) }
}

pub fn Scale.shows(self, day: Day) -> Bool { @first <= day < @first + @size }

// Places are percentages of the width, and a day that isn't shown is at the nearer edge.
pub fn Scale.start_of(self, day: Day) -> F64 {
  F64((day - @first).clamp(0, @size)) * 100.0 / F64(@size)
}

pub fn Scale.end_of(self, day: Day) -> F64 { @start_of(day + 1) }
pub fn Scale.middle_of(self, day: Day) -> F64 { (@start_of(day) + @end_of(day)) / 2.0 }
pub fn Scale.width_of(self, first: Day, last: Day) -> F64 { @end_of(last) - @start_of(first) }
