// "What to do next": her moves in order, the notes under them, and the words for each.
import ./application { Application }
import ./board { Board }
import ./days { Day, EnteredDay }
import ./farewells { Farewell }
import ./plan { Offer, Standing, Withdrawal }
import ./prose { listed }
import ./requests { Extension }
import ./sharing { SharedDay }
import ./wording { with_role }

// The ids are those of applications.
pub type Deed = tick_off(id: Int) | write_to(id: Int) | answer

pub data Move { deed: Deed, text: Text, sent_on: EnteredDay? = none }

pub fn moves(
  offer: Offer,
  extension: Extension?,
  to_hurry: [Standing],
  today: EnteredDay,
) -> List<Move> {
  var found = to_hurry.filter_map(it => ticking_off(it.application, today))
  if extension is some(asked) { found.push(asking_for_time(offer, asked)) }
  for it in to_hurry {
    found.push(asking_for_speed(it.application, offer.deadline, today))
  }

  found.push(answering(offer))
  found
}

fn ticking_off(application: Application, today: Day) -> Move? {
  booked = try application.day_to_tick_off(today)
  Move {
    deed: :tick_off(application.id),
    text: "If {application.employer}’s step on {days.medium(booked)} has happened, tick it off",
  }
}

// This heads the request's draft, and begins its move.
pub fn time_heading(offer: Offer, asked: Extension) -> Text {
  "Ask {offer.application.employer} for {asked.extra_days().with_noun("more day", "more days")}"
}

fn asking_for_time(offer: Offer, asked: Extension) -> Move {
  Move {
    deed: :write_to(offer.application.id),
    text: "{time_heading(offer, asked)}, until {days.medium(asked.until)}",
    sent_on: offer.application.sent_on(asked.until),
  }
}

fn asking_for_speed(to: Application, deadline: EnteredDay, today: EnteredDay) -> Move {
  Move {
    deed: :write_to(to.id),
    text: "Ask {to.employer} to decide by {days.medium(requests.answer_by(deadline, today))}",
    sent_on: to.sent_on(deadline),
  }
}

fn answering(offer: Offer) -> Move {
  ending = if offer.application.is_firm {
    ". That date is firm"
  } else {
    ", unless they agree to wait"
  }

  Move {
    deed: :answer,
    text: "Answer {offer.application.employer} by {days.medium(offer.deadline)}{ending}",
  }
}

// Her moves once she has accepted an offer.
pub fn farewell_moves(owed: [Farewell]) -> List<Move> {
  owed.map(it => Move { deed: :write_to(it.to.id), text: farewell(it) })
}

// This heads the farewell's draft too.
pub fn farewell(owed: Farewell) -> Text {
  match (owed.parting, owed.recipient) {
    (:withdraw, :someone_else) => "Withdraw from {owed.to.employer}"
    (:withdraw, :new_employer) => "Withdraw your other application to {with_role(owed.to)}"
    (:decline(day), :someone_else) => "Decline {owed.to.employer} by {days.medium(day)}"
    (:decline(day), :new_employer) =>
      "Decline your other offer from {with_role(owed.to)} by {days.medium(day)}"
  }
}

pub fn same_day(shared: SharedDay) -> Text {
  names = listed(shared.rivals.map(it => it.application.employer))
  "{names} are counting on the same day, {days.medium(shared.day)}. Book them early, or free another day."
}

// What she should know of the others, before she answers her best offer.
pub fn notes(board: Board, offer: Offer, today: Day) -> List<Text> {
  var found = board.applications.filter_map(it => ending_sooner(it, offer, today))
  if withdrawing_later(plan.withdrawals(board, today)) is some(note) { found.push(note) }
  found
}

fn ending_sooner(backup: Application, offer: Offer, today: Day) -> Text? {
  deadline = try backup.live_deadline(today)
  if deadline >= offer.deadline { return none }
  "Your backup offer from {backup.employer} ends sooner, on {days.medium(deadline)}."
}

// Two applications may be to one employer, so this says which role it means.
fn withdrawing_later(withdrawals: [Withdrawal]) -> Text? {
  kept = (try withdrawals.first()).in_favor_of
  names = listed(withdrawals.map(it => with_role(it.from)))
  "Only after you’ve accepted the offer from {kept.employer}, withdraw from {names}."
}
