// What would bring a preferred employer in on time: a later deadline, a quicker answer, or another
// free day.
import ./board { Board }
import ./days { Day, EnteredDay }
import ./forecast { Span }
import ./plan { Offer, Standing }

// Few employers will hold an offer for longer, so no more days than this are suggested.
pub const usual_extension_limit = 14

// How far ahead to look for a day worth freeing.
const days_to_try = 60

// A request for more time. Only this file can make one, and it's never for no more time, or less.
pub type Extension { pub readonly deadline: EnteredDay, pub readonly until: EnteredDay }
  claim @until > @deadline

pub fn Extension.extra_days(self) -> Int {
  claim result >= 1 and @deadline + result == @until

  @until - @deadline
}

// She asks for the date that she chose, or else for the suggested one. A saved board may hold a
// choice that isn't after the deadline. That's ignored, since refusing it would cost her the board.
pub fn extension(offer: Offer, standings: [Standing]) -> Extension? {
  claim if result is some(asked) { asked.deadline == offer.deadline }

  // She's never told to trouble an employer for time that nobody needs, unless she already has.
  spec is_called_for = offer.application.asked_on is not none
    or any it in standings { it.outlook.needs_hurry }

  // Nor does she ask again once they've said no.
  claim if offer.application.is_firm or not is_called_for {
    result is none
  } else if offer.application.wanted is some(chosen) and chosen > offer.deadline {
    result?.until == chosen
  } else if suggested_deadline(standings, offer.deadline) is some(suggested) {
    result?.until == EnteredDay.of(suggested)
  } else {
    result is none
  }

  if offer.application.is_firm { return none }
  if offer.application.asked_on is none and not standings.any(it => it.outlook.needs_hurry) {
    return none
  }

  deadline = offer.deadline
  if offer.application.wanted is some(until) and until > deadline {
    return Extension { deadline, until }
  }

  Extension { deadline, until: try EnteredDay.of(try suggested_deadline(standings, deadline)) }
}

// The new deadline to suggest. It's the first working day that beats the promise, or else the
// longest estimate, of every hurried employer within reach. Otherwise it's the last one inside the
// usual limit. It's that last one too if the only employers that need more time are out of reach.
pub fn suggested_deadline(standings: [Standing], deadline: EnteredDay) -> Day? {
  spec last = days.working_day_until(deadline + usual_extension_limit)
  claim if result is some(day) { deadline < day <= deadline + 14 and days.is_working_day(day) }

  // It's long enough for everyone whom an extension inside the limit could cover.
  claim every it in standings {
    if it.outlook.needs_hurry
        and it.forecast is some(known)
        and deadline <= (it.promise else known.answer().latest) < last {
      result is some(day) and (it.promise else known.answer().latest) < day
    }
  }

  // Someone needs all of it, and wouldn't be covered by the working day before.
  claim if result is some(day) {
    any it in standings {
      it.outlook.needs_hurry
        and it.forecast is some(known)
        and (it.promise else known.answer().latest) >= days.working_day_until(day - 1)
    }
  }

  // One that's out of reach never lengthens what another calls for, and otherwise gets the most.
  claim if any it in standings { calls_for_time(it, deadline, last) } {
    result is some(day) and any it in standings {
      calls_for_time(it, deadline, last)
        and it.forecast is some(known)
        and (it.promise else known.answer().latest) >= days.working_day_until(day - 1)
    }
  } else if any it in standings { cannot_answer_before(it, last) } {
    result == last
  } else {
    result is none
  }

  if deadline_within_reach(standings, deadline) is some(day) { return day }
  limit = last_day_to_suggest(deadline)
  if standings.any(it => is_out_of_reach(it, limit)) { limit } else { none }
}

spec fn cannot_answer_before(it: Standing, day: Day) -> Bool {
  it.outlook.needs_hurry
    and it.forecast is some(known)
    and (it.promise else known.answer().earliest) >= day
}

// Whether it might miss the deadline, but could answer before `last`.
spec fn calls_for_time(it: Standing, deadline: Day, last: Day) -> Bool {
  it.outlook.needs_hurry
    and it.forecast is some(known)
    and (it.promise else known.answer().latest) >= deadline
    and (it.promise else known.answer().earliest) < last
}

fn last_day_to_suggest(deadline: Day) -> Day {
  days.working_day_until(deadline + usual_extension_limit)
}

// A promised day takes the place of both of her estimates, if there are any.
fn dates_to_go_by(standing: Standing) -> Span? {
  estimate = (try standing.forecast).answer()
  if standing.promise is some(day) { Span { earliest: day, latest: day } } else { estimate }
}

fn is_out_of_reach(standing: Standing, day: Day) -> Bool {
  standing.outlook.needs_hurry
    and dates_to_go_by(standing) is some(answer)
    and answer.earliest >= day
}

fn deadline_within_reach(standings: [Standing], deadline: Day) -> Day? {
  standings.filter_map(it => deadline_needed(it, deadline)).max()
}

fn deadline_needed(standing: Standing, deadline: Day) -> Day? {
  limit = last_day_to_suggest(deadline)
  if not standing.outlook.needs_hurry or is_out_of_reach(standing, limit) { return none }
  answer = try dates_to_go_by(standing)
  if answer.latest < deadline { return none }
  min(days.working_day_from(answer.latest + 1), limit)
}

// The employers that the suggestion is made for, though more time alone won't bring them in.
pub fn must_speed_up(standings: [Standing], asked: Extension) -> List<Standing> {
  spec last = days.working_day_until(asked.deadline + 14)
  claim if any it in standings { calls_for_time(it, asked.deadline, last) } {
    result.is_empty()
  } else {
    result == standings.filter(it => cannot_answer_before(it, max(last, asked.until)))
  }

  if deadline_within_reach(standings, asked.deadline) is not none { return [] }
  day = max(last_day_to_suggest(asked.deadline), asked.until)
  standings.filter(it => is_out_of_reach(it, day))
}

// The day by which to ask for an answer. It leaves her a night to think, unless there's no working
// day left before the deadline.
pub fn answer_by(deadline: EnteredDay, today: EnteredDay) -> Day {
  claim if today <= deadline { today <= result <= deadline }
  claim if days.working_day_from(today) < deadline {
    result < deadline and days.is_working_day(result)
  }

  eve = days.working_day_until(deadline - 1)
  if eve >= today { eve } else { deadline }
}

// The first working day that would make this employer safe, if she freed just that one.
pub fn day_worth_freeing(board: Board, standing: Standing, deadline: Day, today: Day) -> Day? {
  // It's never a day that she has promised to another interview, which freeing wouldn't open.
  claim if result is some(day) {
    today <= day < deadline
      and days.is_working_day(day)
      and not board.calendar.is_free(day)
      and not board.is_booked(day)
  }

  application = standing.application
  if not application.has_meeting() { return none }
  (open, booked) = (board.open_days(), board.booked_days())
  for day in today..min(deadline, today + days_to_try) {
    if open.is_free(day) or booked.has(day) or not days.is_working_day(day) { continue }
    var freed = copy open
    freed.set_free(day, true)
    expected = forecast.of(application.remaining, application.since, freed, today)
    if plan.judge(expected, standing.promise, standing.is_overdue, deadline) == :safe { return day }
  }

  none
}
