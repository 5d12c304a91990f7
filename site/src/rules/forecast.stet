// When an employer could answer. Its steps are followed twice: once with every wait at its
// shortest, and once with every wait at its longest.
import ./calendar { Calendar }
import ./days { Day }
import ./steps { Step }

// The days between which a step will happen.
pub data Span { earliest: Day, latest: Day } where earliest <= latest

// There's a span for each step.
pub data Forecast { spans: List<Span> } where spans.size > 0

pub fn Forecast.answer(self) -> Span {
  claim result == @spans.last()

  @spans[@spans.size - 1]
}

// Whether a step should have happened before today, even at its slowest. It isn't given her
// calendar, which says when she's free now, and not when she was.
pub fn is_overdue(step: Step, wait_began: Day, today: Day) -> Bool {
  claim result == has_run_out(step, wait_began, today)

  (step.booking(wait_began) else days.working_day_from(wait_began + step.wait.longest)) < today
}

// Returns none if a meeting finds no free day.
pub fn of(steps: [Step], since: Day, calendar: Calendar, today: Day) -> Forecast? {
  require steps.size > 0
  claim if result is some(forecast) { leaves_room(steps, forecast.spans, since, calendar, today) }
  claim if result is some(forecast) { is_exact(steps, forecast.spans, since, calendar, today) }
  claim if result is some(forecast) { forecast.answer().earliest >= today }
  claim if steps.all(step => not step.kind.is_meeting) { result is not none }
  claim if result is none { calendar.has_busy_year() }

  spans = spans_for(steps, since, calendar, today)
  if spans.size == steps.size { Forecast { spans } } else { none }
}

// A span for each step, up to the first meeting that finds no free day.
pub fn spans_for(steps: [Step], since: Day, calendar: Calendar, today: Day) -> List<Span> {
  claim result.size <= steps.size
  claim leaves_room(steps[..result.size], result, since, calendar, today)
  claim is_exact_so_far(steps, result, since, calendar, today)
  claim every span in result { span.latest >= today }
  claim if result.size == steps.size and result.last() is some(answer) { answer.earliest >= today }
  claim if steps.get(result.size) is some(stuck) {
    stuck.kind.is_meeting and calendar.has_busy_year()
  }

  var spans = List<Span>()
  for i, step in steps {
    previous = spans.last() else Span { earliest: since, latest: since }
    spans.push(next_span(previous, step, i == steps.size - 1, calendar, today) else break)
  }

  spans
}

// `is_answer` is whether it's the last step, which ends in an offer or a no.
fn next_span(previous: Span, step: Step, is_answer: Bool, calendar: Calendar, today: Day) -> Span? {
  claim if result is some(span) {
    (if is_answer { span.earliest } else { span.latest }) >= today
      and is_late_enough(step, previous.latest, span.latest, calendar, today)
      and follows(previous.earliest, previous.latest, step, is_answer, span, calendar, today)
  }

  earliest = try earliest_day(step, previous.earliest, is_answer, calendar, today)
  latest = try latest_day(step, previous.latest, calendar, today)

  // The quick pace starts no later and waits no longer, so it never falls behind the slow one.
  prove earliest <= latest
  Span { earliest, latest }
}

fn earliest_day(
  step: Step,
  wait_began: Day,
  is_answer: Bool,
  calendar: Calendar,
  today: Day,
) -> Day? {
  booked = step.booking(wait_began)
    else return first_day_for(step, max(wait_began + step.wait.shortest, today), calendar)

  // A booked day that has gone by still counts, since the step may have happened without her
  // ticking it off. The answer can't have come without her knowing, so that's still ahead.
  if is_answer and booked < today { first_day_for(step, today, calendar) } else { booked }
}

fn latest_day(step: Step, wait_began: Day, calendar: Calendar, today: Day) -> Day? {
  if is_overdue(step, wait_began, today) {
    // Her estimate has turned out wrong, and the best guess left is that the wait starts over.
    return first_day_for(step, today + step.wait.longest, calendar)
  }

  if step.booking(wait_began) is some(booked) { return booked }
  first_day_for(step, max(wait_began + step.wait.longest, today), calendar)
}

fn first_day_for(step: Step, from: Day, calendar: Calendar) -> Day? {
  if step.kind.is_meeting { calendar.first_free(from) } else { days.working_day_from(from) }
}

spec fn can_happen_on(step: Step, day: Day, calendar: Calendar) -> Bool {
  if step.kind.is_meeting { calendar.is_free(day) } else { days.is_working_day(day) }
}

// Whether `day` allows for the step's booking, or else for its whole wait and a day that suits it.
spec fn is_late_enough(step: Step, from: Day, day: Day, calendar: Calendar, today: Day) -> Bool {
  if step.booked is some(booked) and booked >= from { return day >= booked }
  day >= max(from + step.wait.longest, today) and can_happen_on(step, day, calendar)
}

pub spec fn leaves_room(
  steps: [Step],
  spans: [Span],
  since: Day,
  calendar: Calendar,
  today: Day,
) -> Bool {
  spans.size == steps.size and every i in 0..steps.size {
    is_late_enough(
      steps[i],
      if i == 0 { since } else { spans[i - 1].latest },
      spans[i].latest,
      calendar,
      today,
    )
  }
}

spec fn is_first_chance(step: Step, from: Day, day: Day, calendar: Calendar) -> Bool {
  day >= from
    and can_happen_on(step, day, calendar)
    and every skipped in from..day { not can_happen_on(step, skipped, calendar) }
}

// Whether the step's booked day has gone by, or else a working day after its longest wait.
pub spec fn has_run_out(step: Step, from: Day, today: Day) -> Bool {
  if step.booked is some(booked) and booked >= from { return booked < today }
  any missed in from + step.wait.longest..today { days.is_working_day(missed) }
}

spec fn is_due_on(
  step: Step,
  from: Day,
  wait: Int,
  day: Day,
  calendar: Calendar,
  today: Day,
) -> Bool {
  if step.booked is some(booked) and booked >= from {
    return if booked >= today { day == booked } else { is_first_chance(step, today, day, calendar) }
  }

  is_first_chance(step, max(from + wait, today), day, calendar)
}

// Whether `span` is just right for a step whose wait begins between `quick` and `slow`.
spec fn follows(
  quick: Day,
  slow: Day,
  step: Step,
  is_answer: Bool,
  span: Span,
  calendar: Calendar,
  today: Day,
) -> Bool {
  is_latest_right = if has_run_out(step, slow, today) {
    is_first_chance(step, today + step.wait.longest, span.latest, calendar)
  } else {
    is_due_on(step, slow, step.wait.longest, span.latest, calendar, today)
  }

  is_earliest_right = if not is_answer and step.booked is some(booked) and quick <= booked < today {
    span.earliest == booked
  } else {
    is_due_on(step, quick, step.wait.shortest, span.earliest, calendar, today)
  }

  is_latest_right and is_earliest_right
}

// Whether no date is a day earlier or later than it should be.
pub spec fn is_exact(
  steps: [Step],
  spans: [Span],
  since: Day,
  calendar: Calendar,
  today: Day,
) -> Bool {
  spans.size == steps.size and is_exact_so_far(steps, spans, since, calendar, today)
}

spec fn is_exact_so_far(
  steps: [Step],
  spans: [Span],
  since: Day,
  calendar: Calendar,
  today: Day,
) -> Bool {
  spans.size <= steps.size and every i in 0..spans.size {
    follows(
      if i == 0 { since } else { spans[i - 1].earliest },
      if i == 0 { since } else { spans[i - 1].latest },
      steps[i],
      i == steps.size - 1,
      spans[i],
      calendar,
      today,
    )
  }
}

// Whether a step that really happened on `day` kept to her estimate. It did if it kept its booking,
// or if, from today on, no day that suited it went by after its longest wait.
spec fn kept_to_estimate(step: Step, from: Day, day: Day, calendar: Calendar, today: Day) -> Bool {
  if step.booked is some(booked) and booked >= from { return day <= booked }
  every missed: Day {
    not (max(from + step.wait.longest, today) <= missed < day
      and can_happen_on(step, missed, calendar))
  }
}

// `actual` has the day on which each step really happened.
pub spec fn kept_to_estimates(
  steps: [Step],
  actual: [Day],
  since: Day,
  calendar: Calendar,
  today: Day,
) -> Bool {
  actual.size == steps.size and every i in 0..steps.size {
    kept_to_estimate(
      steps[i],
      if i == 0 { since } else { actual[i - 1] },
      actual[i],
      calendar,
      today,
    )
  }
}

// However quick and slow steps are mixed, an employer that keeps to her estimates is never later
// than its forecast.
pub proof fn is_never_later(
  steps: [Step],
  spans: [Span],
  actual: [Day],
  since: Day,
  calendar: Calendar,
  today: Day,
  step: Size,
) {
  require leaves_room(steps, spans, since, calendar, today)
  require kept_to_estimates(steps, actual, since, calendar, today) and step < steps.size
  claim actual[step] <= spans[step].latest

  if step > 0 {
    is_never_later(steps, spans, actual, since, calendar, today, step - 1)
  }
}

// Nor is the forecast needlessly late. Unless it's overdue, an employer could take until each of
// its latest days, and still have kept to her estimates.
pub proof fn could_be_that_late(
  steps: [Step],
  known: Forecast,
  since: Day,
  calendar: Calendar,
  today: Day,
) {
  require is_exact(steps, known.spans, since, calendar, today)
    and not has_run_out(steps[0], since, today)
  claim kept_to_estimates(steps, known.spans.map(span => span.latest), since, calendar, today)
}
