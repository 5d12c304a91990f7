// One application, and how it moves along.
import ./days { Day, EnteredDay }
import ./steps { Stage, Step }

// An offer can be accepted up to the end of its deadline's day.
pub type Status = open | offered(deadline: EnteredDay) | closed

pub data Application {
  // The board gives it an id when it is added.
  key id: Int = 0,
  employer: Text,
  role: Text = "",
  contact: Text = "",
  status: Status = :open,
  // The day on which the wait for the first remaining step began.
  since: EnteredDay,
  // The steps that remain. They outlast an answer, in case the application is opened again.
  remaining: List<Step> = steps.usual,
  // When she asked this employer for speed, or for more time.
  asked_on: EnteredDay? = none,
  // The new deadline that she has chosen to ask for, in place of the suggested one.
  wanted: EnteredDay? = none,
} where remaining.size > 0

pub fn Application.stage(self) -> Stage {
  match @status {
    :open => @remaining[0].kind.stage
    :offered(_) => :offer
    :closed => :closed
  }
}

pub fn Application.has_meeting(self) -> Bool { @remaining.any(step => step.kind.is_meeting) }

// Returns the deadline, if this is an offer that she can still accept.
pub fn Application.live_deadline(self, today: Day) -> EnteredDay? {
  if @status is :offered(deadline) and deadline >= today { deadline } else { none }
}

// What she last asked for is settled by any change of status, such as a new deadline.
pub fn Application.set_status(edit self, status: Status) {
  if status != @status { (@asked_on, @wanted) = (none, none) }
  @status = status
}

// An offer needs a deadline, so it goes through `set_status` instead.
pub fn Application.move_to(edit self, stage: Stage, today: EnteredDay) {
  require stage != :offer
  claim @stage() == stage

  if stage == @stage() { return }
  if stage == :closed { return @set_status(:closed) }
  @set_status(:open)
  @remaining = steps.starting_at(@remaining, stage)
  @since = today
}

// The last step isn't finished in this way, since it ends in an offer or a no.
pub fn Application.finish_step(edit self, today: EnteredDay) {
  if @remaining.size == 1 { return }
  finished = @remaining.remove(0)
  @since = min(finished.booked else today, today)
}
