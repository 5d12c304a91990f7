// One application, and how it moves along.
import text_search
import ./days { Day, EnteredDay }
import ./forecast
import ./lines { Lines }
import ./steps { Stage, Step }

// An offer can be accepted up to the end of its deadline's day.
pub type Status = open | offered(deadline: EnteredDay) | closed

// Her own last word. She accepts an offer, and closes an application by declining or withdrawing.
pub type Choice = accepted | declined | withdrawn

pub data Application {
  // The board gives it an id when it is added.
  key id: Int = 0,
  // Drawn at random when it joins the board. One that an older page saved has none.
  stamp: Int? = none,
  employer: Text,
  role: Text = "",
  contact: Text = "",
  status: Status = :open,
  // The day on which the wait for the first remaining step began.
  since: EnteredDay,
  // The steps that remain. They outlast an answer, in case the application is opened again.
  remaining: List<Step> = steps.usual,
  // When she asked this employer for speed, or for more time.
  asked_on: EnteredDay? = none,
  // The deadline that she told them of, or asked them for. Older boards didn't record it.
  asked_about: EnteredDay? = none,
  // The new deadline that she has chosen to ask for, in place of the suggested one.
  wanted: EnteredDay? = none,
  // The day by which they've promised to decide, while it's open.
  promised: EnteredDay? = none,
  // Whether they've refused to move their offer's deadline.
  is_firm: Bool = false,
  choice: Choice? = none,
  // What she adds to each kind of letter. No change of status or date touches these.
  lines: Lines = Lines {},
} where remaining.size > 0

pub fn Application.stage(self) -> Stage {
  match @status {
    :open => @remaining[0].kind.stage
    :offered(_) => :offer
    :closed => :closed
  }
}

// An id isn't enough, since another tab may have deleted this one and given its id to the next. A
// counter wouldn't do for the stamp, since Undo or a backup would set it back.
pub fn Application.is_same_as(self, other: Application) -> Bool {
  @id == other.id and @stamp == other.stamp and @employer == other.employer
}

pub fn Application.has_same_employer(self, other: Application) -> Bool {
  text_search.equals_no_case(@employer, other.employer)
}

pub fn Application.is_accepted(self) -> Bool { @status is :offered(_) and @choice == :accepted }

pub fn Application.take_back_acceptance(edit self) {
  claim self
    == if (old self).is_accepted() { Application { ..old self, choice: none } } else { old self }

  if @is_accepted() { @choice = none }
}

pub fn Application.has_meeting(self) -> Bool { @remaining.any(step => step.kind.is_meeting) }

pub fn Application.has_overdue_step(self, today: Day) -> Bool {
  @status == :open and forecast.is_overdue(@remaining[0], @since, today)
}

// The next step's booked day, if that has gone by and the step is one that she can tick off.
pub fn Application.day_to_tick_off(self, today: Day) -> EnteredDay? {
  if @remaining.size > 1 and @remaining[0].booking(@since) is some(day) and day < today {
    day
  } else {
    none
  }
}

pub fn Application.has_broken_promise(self, today: Day) -> Bool {
  @status == :open and @promised is some(day) and day < today
}

// Returns the deadline, if this is an offer that she can still accept.
pub fn Application.live_deadline(self, today: Day) -> EnteredDay? {
  if @status is :offered(deadline) and deadline >= today and not @is_accepted() {
    deadline
  } else {
    none
  }
}

pub fn Application.is_in_play(self, today: Day) -> Bool {
  @status == :open or @live_deadline(today) is not none
}

// When she sent this employer the message that's about this deadline, if she has.
pub fn Application.sent_on(self, deadline: Day) -> EnteredDay? {
  if (@asked_about else deadline) == deadline { @asked_on } else { none }
}

// `day` is none if she hasn't sent it after all.
pub fn Application.mark_sent(edit self, deadline: EnteredDay, day: EnteredDay?) {
  claim @sent_on(deadline) == day
  claim every other: Day { other == deadline or @sent_on(other) is none }

  (@asked_on, @asked_about) = (day, deadline)

  // The date that she has asked for stays put, even if the suggestion moves afterward.
  if @status is :offered(_) { @wanted = deadline }
}

// Their no was about one deadline, and another tab may have changed that.
pub fn Application.mark_firm(edit self, deadline: EnteredDay) {
  if @status == :offered(deadline) { @is_firm = true }
}

// Any change of status, such as a new deadline, settles what she asked for and what they said. An
// acceptance lasts for as long as it's an offer.
spec fn Application.with_status(self, status: Status) -> Application {
  if status == @status { return self }
  Application {
    ..self,
    status,
    asked_on: none,
    asked_about: none,
    wanted: none,
    promised: none,
    is_firm: false,
    choice: if @is_accepted() and status is :offered(_) { Choice.accepted } else { none },
  }
}

pub fn Application.set_status(edit self, status: Status) {
  claim self == (old self).with_status(status)

  if status == @status { return }
  (@asked_on, @asked_about, @wanted) = (none, none, none)
  (@promised, @is_firm) = (none, false)
  if not (@is_accepted() and status is :offered(_)) { @choice = none }
  @status = status
}

// Whether `after` is `before`, closed by her own letter if it was still in play.
pub spec fn is_let_go(before: Application, after: Application, today: Day) -> Bool {
  closed = before.with_status(:closed)
  after == match before.status {
    :open => Application { ..closed, choice: :withdrawn }
    :offered(deadline) if deadline >= today and before.choice != :accepted => Application {
      ..closed,
      choice: :declined,
    }
    else => before
  }
}

// Closes it, as her farewell has been sent.
pub fn Application.let_go(edit self, today: Day) {
  claim is_let_go(old self, self, today)

  if not @is_in_play(today) { return }
  choice: Choice = if @status == :open { :withdrawn } else { :declined }
  @set_status(:closed)
  @choice = choice
}

// Makes the changes that turned `original` into `typed`, and keeps each other part as it is here.
pub fn Application.with_changes(self, original: Application, typed: Application) -> Application {
  // Whatever she changed is saved.
  claim result.id == @id and result.stamp == @stamp and result.employer == typed.employer
  claim typed.role == original.role or result.role == typed.role
  claim typed.contact == original.contact or result.contact == typed.contact
  claim typed.status == original.status or result.status == typed.status
  claim (typed.since == original.since and typed.remaining == original.remaining)
    or (result.since == typed.since and result.remaining == typed.remaining)

  // So is a promise, unless an offer or a closing has ended it, whichever tab recorded that.
  claim if typed.promised != original.promised and result.status == :open {
    result.promised == typed.promised
  } else {
    result.promised == if result.status == @status { @promised } else { none }
  }

  // A deadline stays firm exactly until it changes.
  claim result.is_firm == (@is_firm and result.status == @status)

  // A form accepts nothing, and ends an acceptance only by moving it out of Offer.
  claim result.is_accepted() == (@is_accepted() and result.status is :offered(_))
  claim if result.status == @status { result.choice == @choice }

  // A form has no part in her lines.
  claim result.lines == @lines

  // If nothing else has changed it, it's just as the form reads.
  claim if self == original {
    result == Application {
      ..typed,
      id: @id,
      stamp: @stamp,
      asked_on: result.asked_on,
      asked_about: result.asked_about,
      wanted: result.wanted,
      promised: result.promised,
      is_firm: result.is_firm,
      choice: result.choice,
      lines: @lines,
    }
  }

  var merged = Application { ..self, employer: typed.employer }
  if typed.role != original.role { merged.role = typed.role }
  if typed.contact != original.contact { merged.contact = typed.contact }
  if typed.status != original.status { merged.set_status(typed.status) }
  if typed.promised != original.promised and merged.status == :open {
    merged.promised = typed.promised
  }

  // The first wait is counted from `since`, so the two only make sense together.
  if typed.since != original.since or typed.remaining != original.remaining {
    (merged.since, merged.remaining) = (typed.since, typed.remaining)
  }

  merged
}

// Whether `after` is `before` at another stage, with all else that she entered as it was.
pub spec fn is_moved(
  before: Application,
  after: Application,
  stage: Stage,
  today: EnteredDay,
) -> Bool {
  if stage == before.stage() { return after == before }
  if stage == :closed { return after == before.with_status(:closed) }
  after.stage() == stage
    and steps.keeps_those_ahead(before.remaining, after.remaining, stage)
    and after
      == Application { ..before.with_status(:open), since: today, remaining: after.remaining }
}

// An offer needs a deadline, so it goes through `set_status` instead.
pub fn Application.move_to(edit self, stage: Stage, today: EnteredDay) {
  require stage != :offer
  claim is_moved(old self, self, stage, today)

  if stage == @stage() { return }
  if stage == :closed { return @set_status(:closed) }
  @set_status(:open)
  @remaining = steps.starting_at(@remaining, stage)
  @since = today
}

// Whether `after` is `before` without its first step. The next wait begins on that step's booked
// day, if that lay between the start of its own wait and today, and otherwise today.
pub spec fn is_ticked_off(before: Application, after: Application, today: EnteredDay) -> Bool {
  if before.remaining.size == 1 { return after == before }
  since = if before.remaining[0].booked is some(day) and before.since <= day <= today {
    day
  } else {
    today
  }

  after.remaining == before.remaining[1..]
    and after == Application { ..before, since, remaining: after.remaining }
}

// The last step isn't finished in this way, since it ends in an offer or a no.
pub fn Application.finish_step(edit self, today: EnteredDay) {
  claim is_ticked_off(old self, self, today)

  // A wait that began too soon would make the employer look quicker than it is.
  claim if old @since <= today { old @since <= @since <= today }

  if @remaining.size == 1 { return }
  finished = @remaining.remove(0)
  @since = if finished.booking(@since) is some(day) { min(day, today) } else { today }
}
