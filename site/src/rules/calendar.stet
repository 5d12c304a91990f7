// The days on which the job seeker can interview.
import ./days { Day, Weekday }

// How far ahead to look for a free day, before deciding that there's none.
pub const search_days = 366

// A usual week, and the dates that differ from it.
pub data Calendar { usual: List<Weekday> = [1, 2, 3, 4, 5], exceptions: Map<Day, Bool> = Map() }

pub fn Calendar.is_free(self, day: Day) -> Bool {
  claim if @exceptions.get(day) is some(marked) { result == marked }
  claim if not @exceptions.has(day) { result == @usual.has(days.weekday(day)) }

  @exceptions.get(day) else @usual.has(days.weekday(day))
}

pub fn Calendar.set_free(edit self, day: Day, is_free: Bool) {
  claim @is_free(day) == is_free
  claim every other: Day { other == day or @is_free(other) == (old self).is_free(other) }

  // A date that's put back as it usually is follows the usual week again.
  if is_free == @usual.has(days.weekday(day)) {
    _ = @exceptions.swap_remove(day)
  } else {
    @exceptions[day] = is_free
  }
}

pub fn Calendar.set_usual(edit self, weekday: Weekday, is_free: Bool) {
  claim @usual.has(weekday) == is_free and identical(@exceptions, old @exceptions)
  claim every other: Weekday {
    other == weekday or @usual.has(other) == (old @usual).has(other)
  }

  @usual.retain(other => other != weekday)
  if is_free { @usual.push(weekday) }
}

spec fn Calendar.is_busy_for_a_year(self, start: Day) -> Bool {
  start + 366 <= Int.max_value() and every day in start..start + 366 { not @is_free(day) }
}

pub spec fn Calendar.has_busy_year(self) -> Bool {
  opaque

  any start: Day { @is_busy_for_a_year(start) }
}

pub fn Calendar.first_free(self, from: Day) -> Day? {
  claim if result is none { @has_busy_year() }
  claim if result is some(day) { day >= from and @is_free(day) }
  claim every skipped in from..(result else from + search_days) { not @is_free(skipped) }

  for day in from..from + search_days {
    if @is_free(day) { return day }
  }

  prove @is_busy_for_a_year(from)
  none
}
