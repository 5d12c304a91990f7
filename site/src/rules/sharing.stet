// Finds the days that several employers are counting on. Each is forecast as if it had all of her
// open days to itself, so booking one can take away the day that made another safe.
import ./application { Application }
import ./board { Board }
import ./calendar { Calendar }
import ./days { Day }
import ./forecast
import ./plan { Standing }

// The rivals are in her order of preference.
pub data SharedDay { day: Day, rivals: List<Standing> }

// Whether, at its slowest, it has a call or an interview on this day with no booking that holds.
spec fn needs(it: Application, day: Day, calendar: Calendar, today: Day) -> Bool {
  opaque

  spans = forecast.spans_for(it.remaining, it.since, calendar, today)
  any i, span in spans {
    wait_began = if i == 0 { it.since } else { spans[i - 1].latest }
    span.latest == day
      and it.remaining[i].kind.is_meeting
      and not (it.remaining[i].booked is some(booked) and booked >= wait_began)
  }
}

fn days_needed(it: Application, calendar: Calendar, today: Day) -> List<Day> {
  claim every day: Day { result.has(day) == needs(it, day, calendar, today) }

  var needed = List<Day>()
  spans = forecast.spans_for(it.remaining, it.since, calendar, today)
  for i, span in spans {
    step = it.remaining[i]
    wait_began = if i == 0 { it.since } else { spans[i - 1].latest }
    if step.kind.is_meeting and step.booking(wait_began) is none { needed.push(span.latest) }
  }

  needed
}

// Only the open applications that she prefers to her best offer have one of these verdicts.
fn is_preferred(it: Standing) -> Bool { it.outlook is :safe | :promised or it.outlook.needs_hurry }

spec fn rivals_on(day: Day, standings: [Standing], calendar: Calendar, today: Day) -> [Standing] {
  standings.filter(it => is_preferred(it) and needs(it.application, day, calendar, today))
}

spec fn is_shared(rivals: [Standing]) -> Bool {
  rivals.size >= 2 and any it in rivals { it.outlook == :safe }
}

// Each day that a safe employer needs, along with another that she prefers to her offer.
pub fn shared_days(standings: [Standing], calendar: Calendar, today: Day) -> List<SharedDay> {
  claim every it in result {
    it.rivals == rivals_on(it.day, standings, calendar, today) and is_shared(it.rivals)
  }

  claim every day: Day {
    if is_shared(rivals_on(day, standings, calendar, today)) {
      any it in result { it.day == day }
    }
  }

  claim every i in 1..result.size { result[i - 1].day < result[i].day }

  needed = standings.map(it => days_needed(it.application, calendar, today))
  candidates = days.in_order(needed.flat_map(it => it))
  var shared = List<SharedDay>()
  for at, day in candidates {
    invariant every done in candidates[..at] {
      if is_shared(rivals_on(done, standings, calendar, today)) {
        any it in shared { it.day == done }
      }
    }

    invariant shared.is_empty() or (at > 0 and shared[shared.size - 1].day <= candidates[at - 1])

    var rivals = List<Standing>()
    for i, it in standings {
      invariant rivals == rivals_on(day, standings[..i], calendar, today)

      if is_preferred(it) and needed[i].has(day) { rivals.push(it) }
    }

    if rivals.size >= 2 and rivals.any(it => it.outlook == :safe) {
      shared.push(SharedDay { day, rivals })
    }
  }

  shared
}

// The harm to rule out is that she gives another employer the day that made one safe, unwarned.
pub proof fn no_rival_goes_unmentioned(
  board: Board,
  today: Day,
  safe: Size,
  other: Size,
  day: Day,
) {
  spec all = plan.standings(board, today)

  require safe < all.size and all[safe].outlook == :safe and other != safe
  require plan.best_offer(board, today) is some(offer) and other < offer.place
  require board.applications[other].status == :open
  require needs(board.applications[safe], day, board.open_days(), today)
  require needs(board.applications[other], day, board.open_days(), today)

  claim any it in shared_days(all, board.open_days(), today) {
    it.day == day and it.rivals.has(all[safe]) and it.rivals.has(all[other])
  }

  spec rivals = rivals_on(day, all, board.open_days(), today)
  prove all[safe].application == board.applications[safe]
    and all[other].application == board.applications[other]
  prove is_preferred(all[other])
  prove rivals.has(all[safe]) and rivals.has(all[other]) and all[safe].place != all[other].place
  prove is_shared(rivals)
}
