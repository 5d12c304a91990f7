// Finds the days that several employers are counting on. Each is forecast as if it had all of her
// open days to itself, so booking one can take away the day that made another safe.
import ./application { Application }
import ./board { Board }
import ./calendar { Calendar }
import ./days { Day }
import ./forecast
import ./plan { Standing }

// The rivals are in her order of preference.
pub data SharedDay { day: Day, rivals: List<Standing> }

// Whether, at its slowest, it has a call or an interview on this day with no booking that holds.
spec fn needs(it: Application, day: Day, calendar: Calendar, today: Day) -> Bool {
  spans = forecast.spans_for(it.remaining, it.since, calendar, today)
  any i, span in spans {
    wait_began = if i == 0 { it.since } else { spans[i - 1].latest }
    span.latest == day
      and it.remaining[i].kind.is_meeting
      and not (it.remaining[i].booked is some(booked) and booked >= wait_began)
  }
}

fn days_needed(it: Application, calendar: Calendar, today: Day) -> List<Day> {
  claim every day: Day { result.has(day) == needs(it, day, calendar, today) }

  var needed = List<Day>()
  spans = forecast.spans_for(it.remaining, it.since, calendar, today)
  for i, span in spans {
    step = it.remaining[i]
    wait_began = if i == 0 { it.since } else { spans[i - 1].latest }
    if step.kind.is_meeting and step.booking(wait_began) is none { needed.push(span.latest) }
  }

  needed
}

// Only the open applications that she prefers to her best offer are safe, or to be hurried.
fn is_preferred(it: Standing) -> Bool { it.outlook == :safe or it.outlook.needs_hurry }

// Each day that a safe employer needs, along with another that she prefers to her offer.
pub fn shared_days(standings: [Standing], calendar: Calendar, today: Day) -> List<SharedDay> {
  needs_of =
    standings.filter(is_preferred).map(it => (it, days_needed(it.application, calendar, today)))
  var shared = List<SharedDay>()
  for day in Set.of(needs_of.flat_map(it => it.1)) {
    rivals = needs_of.filter(it => it.1.has(day)).map(it => it.0)
    if rivals.size >= 2 and rivals.any(it => it.outlook == :safe) {
      shared.push(SharedDay { day, rivals })
    }
  }

  shared.sorted_by(it => it.day)
}
