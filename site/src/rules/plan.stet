// Lays every application against the best offer that she holds.
import ./application { Application }
import ./board { Board }
import ./calendar { Calendar }
import ./days { Day, EnteredDay }
import ./forecast { Forecast, Span }

pub table Outlook | label: Str              | needs_hurry: Bool {
  // These six are for the open applications that she prefers to her best offer.
  safe            | "Safely in time"        | false
  promised        | "Promised in time"      | false
  uncertain       | "Could go either way"   | true
  late            | "Too late at this pace" | true
  overdue         | "Overdue"               | true
  no_free_day     | "Needs a free day"      | true
  waiting         | "In progress"           | false
  outranked       | "Below your offer"      | false
  best_offer      | "Your best offer"       | false
  other_offer     | "Backup offer"          | false
  // Once she has accepted an offer, these three take the place of all those above.
  accepted        | "Accepted"              | false
  to_decline      | "To decline"            | false
  to_withdraw     | "To withdraw"           | false
  expired         | "Offer expired"         | false
  closed          | "Closed"                | false
  declined        | "Declined"              | false
  withdrawn       | "Withdrawn"             | false
}

// `place` is its position in her ranking, from 0.
pub data Offer { place: Size, application: Application, deadline: EnteredDay }

// Where one application stands. Only an open one has a forecast or a promise, or can be overdue.
pub data Standing {
  place: Size,
  application: Application,
  // By her own estimates alone.
  forecast: Forecast?,
  // The day that they've promised, until it has gone by.
  promise: EnteredDay?,
  is_overdue: Bool,
  outlook: Outlook,
}

// The dates that she's shown for the answer.
pub fn Standing.answer(self) -> Span? { answer_dates(@forecast, @promise) }

// A promise can put off her latest date, and never brings a date forward.
fn answer_dates(forecast: Forecast?, promise: EnteredDay?) -> Span? {
  claim result?.earliest == forecast?.answer().earliest
  claim if forecast is some(known) {
    own = known.answer().latest
    result?.latest == if promise is some(day) and day > own { day } else { own }
  }

  own = (try forecast).answer()
  Span { ..own, latest: max(own.latest, promise else own.latest) }
}

pub data Withdrawal { from: Application, in_favor_of: Application }

// The offer that she ranks highest, of those that haven't expired. Once she has accepted one,
// there's none left to plan by.
pub fn best_offer(board: Board, today: Day) -> Offer? {
  claim if result is some(offer) {
    board.applications.get(offer.place) == offer.application
      and offer.deadline >= today
      and offer.application.status is :offered(deadline)
      and deadline == offer.deadline
  }

  claim if board.accepted() is none {
    every better in board.applications[..(result?.place else board.applications.size)] {
      if better.status is :offered(deadline) { deadline < today }
    }
  } else {
    result is none
  }

  if board.accepted() is not none { return none }
  for place, application in board.applications {
    if application.live_deadline(today) is some(deadline) {
      return Offer { place, application, deadline }
    }
  }

  none
}

// An answer on the deadline's own day may come too late to act on, so a tie isn't safe.
pub fn judge(
  forecast: Forecast?,
  promise: EnteredDay?,
  is_overdue: Bool,
  deadline: Day,
) -> Outlook {
  spec is_in_time = promise is some(day) and day < deadline
  claim (result == :safe)
    == (forecast is some(it)
      and it.answer().latest < deadline
      and not is_overdue
      and (promise is none or is_in_time))
  claim (result == :promised) == (is_in_time and forecast is not none and result != :safe)
  claim (result == :late)
    == (forecast is some(it) and it.answer().earliest > deadline and not is_in_time)
  claim (result == :overdue) == (is_overdue and result is not (:late | :promised))
  claim (result == :no_free_day) == (forecast is none and not is_overdue)
  claim result.needs_hurry == (result is not (:safe | :promised))

  answer = answer_dates(forecast, promise)
    else return if is_overdue { :overdue } else { :no_free_day }
  if answer.latest < deadline and not is_overdue { return :safe }
  if promise is some(day) and day < deadline { return :promised }
  if answer.earliest > deadline { return :late }
  if is_overdue { :overdue } else { :uncertain }
}

spec fn has_right_forecast(it: Standing, calendar: Calendar, today: Day) -> Bool {
  if it.application.status != :open {
    return it.forecast is none and it.promise is none and not it.is_overdue
  }

  is_broken = it.application.promised is some(day) and day < today
  if it.promise != (if is_broken { none } else { it.application.promised }) { return false }
  (steps, since) = (it.application.remaining, it.application.since)
  if it.is_overdue != (is_broken or forecast.has_run_out(steps[0], since, today)) { return false }
  known =
    it.forecast else return steps.any(step => step.kind.is_meeting) and calendar.has_busy_year()
  forecast.is_exact(steps, known.spans, since, calendar, today)
}

// Every application's standing, in her order of preference.
pub fn standings(board: Board, today: Day) -> List<Standing> {
  spec best = best_offer(board, today)
  spec has_job = board.accepted() is not none
  claim result.map(it => it.application) == board.applications
  claim every place, it in result { it.place == place }
  claim every it in result { has_right_forecast(it, board.open_days(), today) }

  // An employer is safely in time only if its longest estimate beats the deadline.
  claim every it in result {
    if it.outlook == :safe {
      best is some(offer)
        and it.forecast is some(known)
        and known.answer().latest < offer.deadline
        and forecast.leaves_room(
          it.application.remaining,
          known.spans,
          it.application.since,
          board.open_days(),
          today,
        )
    }
  }

  // Each open application that she prefers is judged by the deadline that she really has.
  claim every place, it in result {
    if best is some(offer) and place < offer.place and it.application.status == :open {
      it.outlook == judge(it.forecast, it.promise, it.is_overdue, offer.deadline)
    }
  }

  // She's told to hurry just those that are open, preferred to her offer, and neither safe nor
  // promised in time.
  claim every place, it in result {
    it.outlook.needs_hurry
      == (best is some(offer)
        and place < offer.place
        and it.application.status == :open
        and it.outlook is not (:safe | :promised))
  }

  // Only an offer that she can still accept is labeled as one, and only the best as her best.
  claim every place, it in result {
    (it.outlook == :best_offer) == (best?.place == place)
      and (it.outlook is :best_offer | :other_offer)
        == (it.application.status is :offered(deadline) and deadline >= today and not has_job)
  }

  // An accepted offer reads so on any day, and only then is anything else to be let go.
  claim every it in result {
    (it.outlook == :accepted) == it.application.is_accepted()
      and (it.outlook == :to_withdraw) == (has_job and it.application.status == :open)
      and (it.outlook == :to_decline)
        == (has_job
          and it.outlook != :accepted
          and it.application.status is :offered(deadline)
          and deadline >= today)
  }

  (held, calendar) = (best_offer(board, today), board.open_days())
  has_accepted = board.accepted() is not none
  List.filled_by(
    board.applications.size,
    place => standing(board.applications[place], place, held, has_accepted, calendar, today),
  )
}

fn standing(
  application: Application,
  place: Size,
  best: Offer?,
  has_accepted: Bool,
  calendar: Calendar,
  today: Day,
) -> Standing {
  is_open = application.status == :open
  expected = if is_open {
    forecast.of(application.remaining, application.since, calendar, today)
  } else {
    none
  }

  is_broken = application.has_broken_promise(today)
  promise = if is_open and not is_broken { application.promised } else { none }
  is_overdue = is_broken or application.has_overdue_step(today)
  outlook: Outlook = match (application.status, best) {
    (:closed, _) if application.choice == :declined => :declined
    (:closed, _) if application.choice == :withdrawn => :withdrawn
    (:closed, _) => :closed
    _ if application.is_accepted() => :accepted
    (:offered(deadline), _) if deadline < today => :expired
    _ if has_accepted => if is_open { :to_withdraw } else { :to_decline }
    (:offered(_), _) => if best?.place == place { :best_offer } else { :other_offer }
    (:open, some(offer)) => if place < offer.place {
      judge(expected, promise, is_overdue, offer.deadline)
    } else {
      :outranked
    }
    (:open, none) => :waiting
  }

  Standing { place, application, forecast: expected, promise, is_overdue, outlook }
}

spec fn is_still_going(application: Application, today: Day) -> Bool {
  match application.status {
    :open => true
    :offered(deadline) => deadline >= today
    :closed => false
  }
}

// What she could withdraw from, once she has accepted her best offer.
pub fn withdrawals(board: Board, today: Day) -> List<Withdrawal> {
  // It's only ever in favor of a job that has been offered, and can still be accepted.
  claim every it in result {
    board.applications.has(it.in_favor_of)
      and it.in_favor_of.status is :offered(deadline)
      and deadline >= today
  }

  // That job is her best offer, so she never lets one offer go for another that she likes less.
  claim every it in result { it.in_favor_of == best_offer(board, today)?.application }

  // It lists all that ranks below that offer and is still going, once each and in order.
  claim if best_offer(board, today) is some(offer) {
    result.map(it => it.from)
      == board.applications[offer.place + 1..].filter(it => is_still_going(it, today))
  }

  // Even if she follows all of it, she keeps that offer and everything that she prefers to it.
  claim if best_offer(board, today) is some(offer) {
    every kept in board.applications[..=offer.place] {
      every it in result { it.from.id != kept.id }
    }
  }

  best = best_offer(board, today) else return []
  board.applications[best.place + 1..]
    .filter(it => it.is_in_play(today))
    .map(it => Withdrawal { from: it, in_favor_of: best.application })
}

// What she ranks above this offer, and would give up by accepting it.
pub fn still_preferred(board: Board, offer: Application, today: Day) -> List<Application> {
  claim if board.accepted() is none
      and board.applications.find_where(it => it.id == offer.id) is some(place) {
    result == board.applications[..place].filter(it => is_still_going(it, today))
  }

  place = board.applications.find_where(it => it.id == offer.id) else return []
  board.applications[..place].filter(it => it.is_in_play(today))
}

// The harm to rule out is that she waits for a "safe" employer, which keeps to every estimate that
// she gave, and still answers after her offer's last day has begun.
pub proof fn waiting_is_safe(board: Board, today: Day, it: Standing, actual: [Day]) {
  require standings(board, today).has(it) and it.outlook == :safe
  require forecast.kept_to_estimates(
    it.application.remaining,
    actual,
    it.application.since,
    board.open_days(),
    today,
  )
  claim best_offer(board, today) is some(offer) and actual[actual.size - 1] < offer.deadline

  known = it.forecast else return
  forecast.is_never_later(
    it.application.remaining,
    known.spans,
    actual,
    it.application.since,
    board.open_days(),
    today,
    actual.size - 1,
  )
}

// Nor may she wait on a "safe" employer that has let a booked day go by, or a working day after its
// longest wait.
pub proof fn silence_is_not_safe(board: Board, today: Day, it: Standing) {
  require standings(board, today).has(it) and it.outlook == :safe

  spec next = it.application.remaining[0]
  claim if next.booked is some(booked) and booked >= it.application.since {
    booked >= today
  } else {
    every day in it.application.since + next.wait.longest..today { not days.is_working_day(day) }
  }
}

// Nor may she wait on their word alone. An employer that's safe would be so without its promise,
// and that promise is neither broken nor for too late a day.
pub proof fn a_promise_makes_nobody_safe(board: Board, today: Day, it: Standing) {
  require standings(board, today).has(it) and it.outlook == :safe

  spec own = it.application
  claim best_offer(board, today) is some(offer)
    and judge(it.forecast, none, own.has_overdue_step(today), offer.deadline) == :safe
    and if own.promised is some(day) { today <= day < offer.deadline }
}

// Only a change to its own card can clear an overdue employer. The two boards may differ in all
// else, including her free days and the other employers' bookings.
pub proof fn overdue_stays_unsafe(
  board: Board,
  other: Board,
  today: Day,
  before: Standing,
  after: Standing,
) {
  require standings(board, today).has(before) and before.outlook == :overdue
  require standings(other, today).has(after) and after.application == before.application
  claim after.outlook is not (:safe | :uncertain | :no_free_day)
}
