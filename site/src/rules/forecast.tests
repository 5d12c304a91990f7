import ./helpers { march }
import ./steps { Kind }

const tuesdays_and_thursdays = Calendar { usual: [2, 4] }

// Gives each step's earliest and latest day of March.
fn dates(steps: [Step], since: Int = 1, today: Int = 1) -> List<(Int, Int)> {
  found = of(steps, march(since), tuesdays_and_thursdays, march(today)) else panic("no free day")
  found.spans.map(span => (span.earliest - march(0), span.latest - march(0)))
}

test "waits add up, and a meeting waits for a free day" {
  expect dates([Step(:interview, 2, 4), Step(:decision, 1, 3)]) == [(4, 9), (5, 12)]
}

test "an answer that's due at the weekend comes on Monday" {
  expect dates([Step(:decision, 4, 5)]) == [(5, 8)]
}

test "the days already waited count, but nothing is forecast for the past" {
  expect dates([Step(:decision, 1, 10)], today: 4) == [(4, 11)]
}

test "a booking replaces the wait, even on a day that isn't usually free" {
  expect dates([Step(:interview, 9, 20, booked: march(3)), Step(:decision, 1, 2)])
    == [(3, 3), (4, 5)]
}

test "a booking is lost if the step before runs past it" {
  expect dates([Step(:exercise, 1, 4), Step(:interview, 1, 2, booked: march(3))])
    == [(2, 5), (3, 9)]
}

test "a wait is overdue from the day after its longest, and then starts over" {
  steps = [Step(:decision, 1, 2)]
  expect not is_overdue(steps[0], march(1), march(3)) and is_overdue(steps[0], march(1), march(4))
  expect dates(steps, today: 4) == [(4, 8)]
}

test "no step is overdue until the first working day from the end of its wait has gone by" {
  (longest, last_day) = each((2, 3), (4, 5), (5, 8), (6, 8), (7, 8))
  step = Step(each(Kind.all), 1, longest)
  expect not is_overdue(step, march(1), march(last_day))
  expect is_overdue(step, march(1), march(last_day + 1))
}

test "a booked step is overdue from the day after its booking, whatever its wait" {
  step = Step(:call, 1, each(1, 20), booked: march(6))
  expect not is_overdue(step, march(1), march(6)) and is_overdue(step, march(1), march(7))
}

test "a free Saturday that has gone by doesn't start the wait over" {
  found = of([Step(:call, 5, 5)], march(1), Calendar { usual: [2, 6] }, march(8))
  expect found?.answer() == Span { earliest: march(9), latest: march(9) }
}

test "there's no forecast if the slow pace misses her only free day" {
  var calendar = Calendar { usual: [] }
  calendar.set_free(march(3), true)
  expect of([Step(:interview, 1, 2)], march(1), calendar, march(1)) is not none
  expect of([Step(:interview, 1, 3)], march(1), calendar, march(1)) is none
}

type Few = Int where 0 <= it <= 9

// Walks through March a day at a time, and returns the day of the last step.
fn walk(waits: [(Kind, Int)]) -> Int {
  var day = 1
  for (kind, wait) in waits {
    day += wait
    while if kind.is_meeting { day % 7 is not (2 | 4) } else { day % 7 is 6 | 0 } { day += 1 }
  }

  day
}

test "both ends match a walk through the calendar" (drawn: List<(Kind, Few, Few)>) {
  if drawn.is_empty() { return }
  steps = drawn.map(((kind, shortest, more)) => Step(kind, shortest, shortest + more))
  earliest = walk(steps.map(step => (step.kind, Int(step.wait.shortest))))
  latest = walk(steps.map(step => (step.kind, Int(step.wait.longest))))
  expect dates(steps).last() == (earliest, latest)
}

test "at the quickest, each booked step that has gone by has happened, unless it's last or lost" {
  (call, decision) = (Step(:call, 1, 1, booked: march(2)), Step(:decision, 1, 1))
  interview = Step(:interview, 1, 1, booked: march(4))
  expect dates([call, interview, decision], today: 5) == [(2, 9), (4, 11), (5, 12)]
  expect dates([call, interview], today: 5) == [(2, 9), (9, 11)]
  expect dates([Step(:exercise, 1, 1), interview, decision], today: 5) == [(5, 8), (9, 9), (10, 10)]
  expect dates([call, decision], since: 3, today: 5) == [(9, 9), (10, 10)]
}
