// Takes a message from the board to its finished subject and body. The page can only show and send
// a `Message`, and only this file can make one.
import ./application { Application }
import ./board { Board }
import ./days { Day, EnteredDay }
import ./discretion { allowed }
import ./drafts { Draft }
import ./farewells { Farewell }
import ./plan { Offer }
import ./requests { Extension }

pub type Message {
  pub readonly to: Application,
  pub readonly draft: Draft,
  pub readonly has_withheld: Bool,
}

pub fn for_time(board: Board, offer: Offer, asked: Extension) -> Message {
  claim result.to == offer.application
  claim result.has_withheld == not discretion.is_all_discreet(result.to, board)

  details = discretion.details_for(offer.application, board)
  draft = drafts.ask_for_time(details, asked)
  Message { to: offer.application, draft, has_withheld: details.has_withheld }
}

pub fn for_speed(
  board: Board,
  to: Application,
  deadline: EnteredDay,
  today: EnteredDay,
) -> Message {
  claim result.to == to
  claim result.has_withheld == not discretion.is_all_discreet(to, board)

  details = discretion.details_for(to, board)
  draft = drafts.ask_for_speed(details, deadline, free_days(board, to, deadline, today), today)
  Message { to, draft, has_withheld: details.has_withheld }
}

pub fn for_accepting(board: Board, to: Application) -> Message {
  claim result.to == to
  claim result.has_withheld == not discretion.is_all_discreet(to, board)

  details = discretion.details_for(to, board)
  Message { to, draft: drafts.accept(details), has_withheld: details.has_withheld }
}

pub fn for_farewell(board: Board, farewell: Farewell, today: Day) -> Message {
  claim result.to == farewell.to
  claim result.has_withheld == not discretion.is_all_discreet(result.to, board)

  details = discretion.details_for(farewell.to, board)
  draft = if farewell.deadline is none {
    drafts.withdraw(details, meetings_to_cancel(farewell.to, today))
  } else {
    drafts.decline(details)
  }

  Message { to: farewell.to, draft, has_withheld: details.has_withheld }
}

// The employer still expects her on a booked day, even if the forecast has given that booking up.
fn meetings_to_cancel(to: Application, today: Day) -> List<Day> {
  claim every day: Day {
    result.has(day)
      == (day >= today and any step in to.remaining {
        step.kind.is_meeting and step.booked is some(booked) and booked == day
      })
  }

  var found = List<Day>()
  for step in to.remaining {
    if step.kind.is_meeting and step.booked is some(day) and day >= today { found.push(day) }
  }

  found
}

fn free_days(board: Board, to: Application, deadline: EnteredDay, today: EnteredDay) -> List<Day> {
  // She never offers a day on which she's busy, or has another interview.
  claim every day in result {
    today < day < deadline and board.calendar.is_free(day) and not board.is_booked(day)
  }

  if to.has_meeting() { drafts.days_to_offer(board.open_days(), deadline, today) } else { [] }
}

// Whether the same four details get through the screen. The boards may differ in everything else,
// including the other employers and whatever was withheld.
spec fn allow_the_same(to: Application, board: Board, other_to: Application, other: Board) -> Bool {
  allowed(to.employer, to, board) == allowed(other_to.employer, other_to, other)
    and allowed(to.role, to, board) == allowed(other_to.role, other_to, other)
    and allowed(to.contact, to, board) == allowed(other_to.contact, other_to, other)
    and allowed(board.signature, to, board) == allowed(other.signature, other_to, other)
}

// Nothing else that she typed can be in a subject or a body, since changing it changes neither.
pub proof fn asking_for_time_tells_no_more(
  board: Board,
  offer: Offer,
  other: Board,
  other_offer: Offer,
  asked: Extension,
) {
  require allow_the_same(offer.application, board, other_offer.application, other)

  spec one = for_time(board, offer, asked).draft
  spec two = for_time(other, other_offer, asked).draft
  claim one.subject == two.subject and one.body() == two.body()
}

pub proof fn asking_for_speed_tells_no_more(
  board: Board,
  to: Application,
  other: Board,
  other_to: Application,
  deadline: EnteredDay,
  today: EnteredDay,
) {
  require allow_the_same(to, board, other_to, other)
  require free_days(board, to, deadline, today) == free_days(other, other_to, deadline, today)

  spec one = for_speed(board, to, deadline, today).draft
  spec two = for_speed(other, other_to, deadline, today).draft
  claim one.subject == two.subject and one.body() == two.body()
}

pub proof fn accepting_tells_no_more(
  board: Board,
  to: Application,
  other: Board,
  other_to: Application,
) {
  require allow_the_same(to, board, other_to, other)

  spec one = for_accepting(board, to).draft
  spec two = for_accepting(other, other_to).draft
  claim one.subject == two.subject and one.body() == two.body()
}

pub proof fn a_farewell_tells_no_more(
  board: Board,
  farewell: Farewell,
  other: Board,
  other_farewell: Farewell,
  today: Day,
) {
  require allow_the_same(farewell.to, board, other_farewell.to, other)
  require (farewell.deadline is none) == (other_farewell.deadline is none)
  require meetings_to_cancel(farewell.to, today) == meetings_to_cancel(other_farewell.to, today)

  spec one = for_farewell(board, farewell, today).draft
  spec two = for_farewell(other, other_farewell, today).draft
  claim one.subject == two.subject and one.body() == two.body()
}
