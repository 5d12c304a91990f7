// The steps of a hiring process, and the stages that they belong to.
import ./days { Day, EnteredDay }

pub table Stage | label: Str {
  applied       | "Applied"
  screening     | "Screening"
  interviewing  | "Interviewing"
  deciding      | "Deciding"
  offer         | "Offer"
  closed        | "Closed"
}

// Whether the employer has yet to answer.
pub fn Stage.is_open(self) -> Bool { self is not (:offer | :closed) }

fn Stage.is_before(self, other: Stage) -> Bool { Int(self) < Int(other) }

// A meeting needs a day on which she's free.
pub table Kind | label: Str        | stage: Stage  | is_meeting: Bool {
  reply        | "First reply"     | :applied      | false
  call         | "Screening call"  | :screening    | true
  exercise     | "Take-home task"  | :interviewing | false
  interview    | "Interview"       | :interviewing | true
  final_round  | "Final interview" | :interviewing | true
  references   | "References"      | :deciding     | false
  decision     | "Decision"        | :deciding     | false
}

pub const max_wait = 365

pub type WaitDays = Int where 0 <= it <= max_wait

// Calendar days from the step before.
pub data Wait { shortest: WaitDays, longest: WaitDays } where shortest <= longest

pub fn Wait.label(self) -> Text {
  if @shortest == @longest { return days.counted(@longest) }
  "{@shortest}–{@longest} days"
}

// Once a step is booked, its date takes the place of its wait.
pub data Step { kind: Kind, wait: Wait, booked: EnteredDay? = none }

pub fn Step.new(
  kind: Kind,
  shortest: WaitDays,
  longest: WaitDays,
  booked: EnteredDay? = none,
) -> Step {
  require shortest <= longest

  Step { kind, wait: Wait { shortest, longest }, booked }
}

// A booking holds unless the step before it runs past that date.
pub fn Step.booking(self, wait_began: Day) -> EnteredDay? {
  if @booked is some(day) and day >= wait_began { day } else { none }
}

// A first guess for a new application, with one step for each open stage.
pub const usual: List<Step> = [
  Step(:reply, 5, 14),
  Step(:call, 2, 5),
  Step(:interview, 3, 7),
  Step(:decision, 2, 7),
]

// Whether `after` has all of her steps, unchanged, from the first that isn't before `stage`. In
// front of those, it has only usual steps for the stages in between.
pub spec fn keeps_those_ahead(before: [Step], after: [Step], stage: Stage) -> Bool {
  ahead = before[(before.find_where(step => Int(step.kind.stage) >= Int(stage)) else before.size)..]
  added = after.size - ahead.size
  added >= 0 and after[added..] == ahead and every step in after[..added] {
    usual.has(step) and (ahead.is_empty() or Int(step.kind.stage) < Int(ahead[0].kind.stage))
  }
}

// How many steps a move to another stage drops from the front, and which it puts there instead.
pub data StageChange { passed: Size, added: List<Step> }

// Going forward drops the steps that have been passed, and going back puts usual ones in front. It
// only needs their kinds, so it suits a form's half-typed rows too.
pub fn stage_change(kinds: [Kind], stage: Stage) -> StageChange {
  require stage.is_open()

  passed = kinds.find_where(kind => not kind.stage.is_before(stage)) else kinds.size
  reached = kinds.get(passed)?.stage else Stage.offer
  StageChange { passed, added: usual[Int(stage)..Int(reached)] }
}

// The steps that are left at another stage.
pub fn starting_at(steps: [Step], stage: Stage) -> List<Step> {
  require stage.is_open()
  claim result.size > 0 and result[0].kind.stage == stage
  claim keeps_those_ahead(steps, result, stage)

  change = stage_change(steps.map(step => step.kind), stage)
  change.added + steps[change.passed..]
}
