// Takes a message from the board to its finished subject and body. The page can only show and send
// a `Message`, and only this file can make one.
import ./application { Application }
import ./board { Board }
import ./days { Day, EnteredDay }
import ./discretion { Details, allowed }
import ./drafts { Draft }
import ./farewells { Farewell }
import ./lines { Line, Purpose }
import ./plan { Offer }
import ./requests { Extension }

pub type Message {
  pub readonly to: Application,
  pub readonly purpose: Purpose,
  pub readonly draft: Draft,
  // Whether one of the four details is left out.
  pub readonly has_withheld: Bool,
  // The other employer that her line mentions, if it's left out for that.
  pub readonly line_points_to: Text?,
  // The draft without her line.
  plain: Draft,
}

// Whether it's the plain draft with this line before the closing, and nothing more. A line that
// mentions another employer is left out, and flagged.
spec fn Message.carries(self, line: Str, board: Board) -> Bool {
  is_discreet = discretion.is_discreet(line, @to, board)
  closing_at = @plain.paragraphs.size - 1
  @draft.subject == @plain.subject
    and (@line_points_to is none) == is_discreet
    and if is_discreet and not line.is_empty() {
      @draft.paragraphs.size == closing_at + 2
        and @draft.paragraphs[closing_at] == line
        and @draft.paragraphs.without(closing_at) == @plain.paragraphs
    } else {
      @draft.paragraphs == @plain.paragraphs
    }
}

// The message as it will be once the line that she's typing is saved.
pub fn Message.with_line(self, line: Line, board: Board) -> Message {
  claim result.carries(line, board)
  claim result == Message { ..self, draft: result.draft, line_points_to: result.line_points_to }

  screened = discretion.screen_line(line, @to, board)
  Message { ..self, draft: @plain.with_line(screened), line_points_to: screened.points_to }
}

fn finished(
  board: Board,
  to: Application,
  purpose: Purpose,
  details: Details,
  plain: Draft,
) -> Message {
  has_withheld = details.has_withheld
  bare = Message { to, purpose, draft: plain, has_withheld, line_points_to: none, plain }
  bare.with_line(to.lines.get(purpose), board)
}

pub fn for_time(board: Board, offer: Offer, asked: Extension) -> Message {
  claim result.to == offer.application and result.purpose == :time
  claim result.carries(offer.application.lines.time, board)
  claim result.has_withheld == not discretion.is_all_discreet(result.to, board)

  details = discretion.details_for(offer.application, board)
  finished(board, offer.application, :time, details, drafts.ask_for_time(details, asked))
}

pub fn for_speed(
  board: Board,
  to: Application,
  deadline: EnteredDay,
  today: EnteredDay,
) -> Message {
  claim result.to == to and result.purpose == :speed
  claim result.carries(to.lines.speed, board)
  claim result.has_withheld == not discretion.is_all_discreet(to, board)

  details = discretion.details_for(to, board)
  draft = drafts.ask_for_speed(details, deadline, free_days(board, to, deadline, today), today)
  finished(board, to, :speed, details, draft)
}

pub fn for_accepting(board: Board, to: Application) -> Message {
  claim result.to == to and result.purpose == :accepting
  claim result.carries(to.lines.accepting, board)
  claim result.has_withheld == not discretion.is_all_discreet(to, board)

  details = discretion.details_for(to, board)
  finished(board, to, :accepting, details, drafts.accept(details))
}

pub fn for_farewell(board: Board, farewell: Farewell, today: Day) -> Message {
  claim result.to == farewell.to
  claim if farewell.parting == :withdraw {
    result.purpose == :withdrawing and result.carries(farewell.to.lines.withdrawing, board)
  } else {
    result.purpose == :declining and result.carries(farewell.to.lines.declining, board)
  }

  claim result.has_withheld == not discretion.is_all_discreet(result.to, board)

  details = discretion.details_for(farewell.to, board)
  meetings = meetings_to_cancel(farewell.to, today)
  draft = drafts.farewell(details, farewell.parting, farewell.recipient, meetings)
  finished(board, farewell.to, farewell.parting.purpose(), details, draft)
}

// The employer still expects her on a booked day, even if the forecast has given that booking up.
fn meetings_to_cancel(to: Application, today: Day) -> List<Day> {
  claim every day: Day {
    result.has(day)
      == (day >= today and any step in to.remaining {
        step.kind.is_meeting and step.booked is some(booked) and booked == day
      })
  }

  var found = List<Day>()
  for step in to.remaining {
    if step.kind.is_meeting and step.booked is some(day) and day >= today { found.push(day) }
  }

  found
}

fn free_days(board: Board, to: Application, deadline: EnteredDay, today: EnteredDay) -> List<Day> {
  // She never offers a day on which she's busy, or has another interview.
  claim every day in result {
    today < day < deadline and board.calendar.is_free(day) and not board.is_booked(day)
  }

  if to.has_meeting() { drafts.days_to_offer(board.open_days(), deadline, today) } else { [] }
}

// Whether the same four details, and the same line for this kind of letter, get through the screen.
// The boards may differ in everything else, including her other lines, the other employers and
// whatever was withheld.
spec fn allow_the_same(
  purpose: Purpose,
  to: Application,
  board: Board,
  other_to: Application,
  other: Board,
) -> Bool {
  allowed(to.lines.get(purpose), to, board) == allowed(other_to.lines.get(purpose), other_to, other)
    and allowed(to.employer, to, board) == allowed(other_to.employer, other_to, other)
    and allowed(to.role, to, board) == allowed(other_to.role, other_to, other)
    and allowed(to.contact, to, board) == allowed(other_to.contact, other_to, other)
    and allowed(board.signature, to, board) == allowed(other.signature, other_to, other)
}

// Nothing else that she typed can be in a subject or a body, since changing it changes neither.
pub proof fn asking_for_time_tells_no_more(
  board: Board,
  offer: Offer,
  other: Board,
  other_offer: Offer,
  asked: Extension,
) {
  require allow_the_same(:time, offer.application, board, other_offer.application, other)

  spec one = for_time(board, offer, asked).draft
  spec two = for_time(other, other_offer, asked).draft
  claim one.subject == two.subject and one.body() == two.body()
}

pub proof fn asking_for_speed_tells_no_more(
  board: Board,
  to: Application,
  other: Board,
  other_to: Application,
  deadline: EnteredDay,
  today: EnteredDay,
) {
  require allow_the_same(:speed, to, board, other_to, other)
  require free_days(board, to, deadline, today) == free_days(other, other_to, deadline, today)

  spec one = for_speed(board, to, deadline, today).draft
  spec two = for_speed(other, other_to, deadline, today).draft
  claim one.subject == two.subject and one.body() == two.body()
}

pub proof fn accepting_tells_no_more(
  board: Board,
  to: Application,
  other: Board,
  other_to: Application,
) {
  require allow_the_same(:accepting, to, board, other_to, other)

  spec one = for_accepting(board, to).draft
  spec two = for_accepting(other, other_to).draft
  claim one.subject == two.subject and one.body() == two.body()
}

pub proof fn a_farewell_tells_no_more(
  board: Board,
  farewell: Farewell,
  other: Board,
  other_farewell: Farewell,
  today: Day,
) {
  require allow_the_same(
    if farewell.parting == :withdraw { :withdrawing } else { :declining },
    farewell.to,
    board,
    other_farewell.to,
    other,
  )
  require (farewell.parting == :withdraw) == (other_farewell.parting == :withdraw)
  require farewell.recipient == other_farewell.recipient
  require meetings_to_cancel(farewell.to, today) == meetings_to_cancel(other_farewell.to, today)

  spec one = for_farewell(board, farewell, today).draft
  spec two = for_farewell(other, other_farewell, today).draft
  claim one.subject == two.subject and one.body() == two.body()
}
