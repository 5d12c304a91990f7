// An application while it's in the form, where it may be half filled in.
import time { Date }
import unicode
import ./application { Application, Status }
import ./days { EnteredDay }
import ./steps { Kind, Stage, Step, WaitDays }

pub data Problem { message: Text }

pub data StepEntry { kind: Kind, shortest: Text, longest: Text, booked: Date? }

// The parts of the form that choosing a stage can change.
pub data Progress { answer: Stage?, since: Date?, rows: List<StepEntry> } where rows.size > 0

pub data Entry {
  // The application that it was opened on, or none if it's for a new one.
  original: Application?,
  day_opened: EnteredDay,
  employer: Text,
  role: Text,
  contact: Text,
  // It's the offer stage or the closed one. Otherwise the first step decides the stage.
  answer: Stage?,
  deadline: Date?,
  promised: Date?,
  since: Date?,
  rows: List<StepEntry>,
  // What those parts held before she began choosing stages.
  unmoved: Progress,
}

pub fn Entry.new(take original: Application?, today: EnteredDay) -> Entry {
  claim result.original == original and result.day_opened == today
  claim result.rows == result.start().remaining.map(row_for)

  start = original else blank(today)
  answer = if start.status == :open { none } else { some(start.stage()) }
  (since, rows) = (Date.from_day_number(start.since), start.remaining.map(row_for))
  Entry {
    original,
    day_opened: today,
    employer: start.employer,
    role: start.role,
    contact: start.contact,
    answer,
    deadline: if start.status is :offered(day) { Date.from_day_number(day) } else { none },
    promised: start.promised.map(day => Date.from_day_number(day)),
    since,
    rows,
    unmoved: Progress { answer, since, rows },
  }
}

fn blank(today: EnteredDay) -> Application { Application { employer: "", since: today } }

// What the form was filled in from.
fn Entry.start(self) -> Application {
  claim if @original is some(opened) { result == opened }

  @original else blank(@day_opened)
}

fn row_for(step: Step) -> StepEntry {
  booked = step.booked.map(day => Date.from_day_number(day))
  StepEntry {
    kind: step.kind,
    shortest: "{step.wait.shortest}",
    longest: "{step.wait.longest}",
    booked,
  }
}

// A row that she leaves alone gives back its step. Only a meeting can be booked in the form.
pub proof fn untouched_row_is_kept(step: Step) {
  require step.kind.is_meeting or step.booked is none
  claim row_for(step).finished() == step
  claim every saved: Step { row_for(step).says(saved) == (saved == step) }
}

fn Progress.stage(self) -> Stage { @answer else @rows[0].kind.stage }

fn Progress.moved_to(self, stage: Stage, today: EnteredDay) -> Progress {
  claim result.stage() == stage
  claim if stage == @stage() { result == self }
  claim if not stage.is_open() { result.rows == @rows and result.since == @since }

  // She loses only the rows that the new stage has passed.
  spec ahead = @rows[(@rows.find_where(row => Int(row.kind.stage) >= Int(stage)) else @rows.size)..]
  claim result.rows.size >= ahead.size and result.rows[result.rows.size - ahead.size..] == ahead

  if stage == @stage() { return self }
  if not stage.is_open() { return Progress { ..self, answer: stage } }
  change = steps.stage_change(@rows.map(row => row.kind), stage)
  Progress {
    answer: none,
    since: Date.from_day_number(today),
    rows: change.added.map(row_for) + @rows[change.passed..],
  }
}

fn Entry.progress(self) -> Progress { Progress { answer: @answer, since: @since, rows: @rows } }

pub fn Entry.stage(self) -> Stage { @progress().stage() }

pub fn Entry.set_stage(edit self, stage: Stage, today: EnteredDay) {
  claim self == Entry { ..old self, answer: @answer, since: @since, rows: @rows, unmoved: @unmoved }
  claim @progress() == @unmoved.moved_to(stage, today)

  // It starts from what's in the form, unless that's nothing but the result of her last choice.
  claim @unmoved == old @progress() or @unmoved.moved_to(old @stage(), today) == old @progress()

  has_typed_since = @unmoved.moved_to(@stage(), today) != @progress()
  if has_typed_since { @unmoved = @progress() }
  moved = @unmoved.moved_to(stage, today)
  (@answer, @since, @rows) = (moved.answer, moved.since, moved.rows)
}

fn Entry.after_choosing(self, stage: Stage, today: EnteredDay) -> Entry {
  var form = self
  form.set_stage(stage, today)
  form
}

// The arrow keys choose each stage on the way, so only the one that she stops at may count.
pub proof fn passing_a_stage_leaves_no_trace(
  form: Entry,
  passed: Stage,
  chosen: Stage,
  today: EnteredDay,
) {
  claim if form.after_choosing(chosen, today) returns direct {
    if form.after_choosing(passed, today) returns midway {
      if midway.after_choosing(chosen, today) returns roundabout { roundabout == direct }
    }
  }
}

// The decision always stays last.
pub fn Entry.add_step(edit self) {
  claim @rows.without(@rows.size - 2) == old @rows and self == Entry { ..old self, rows: @rows }

  @rows.insert(@rows.size - 1, row_for(Step(:interview, 2, 5)))
}

// Whether a step has the kind, the waits and the date that she typed in this row.
spec fn StepEntry.says(self, step: Step) -> Bool {
  step.kind == @kind
    and @shortest.trim().to_int() == Int(step.wait.shortest)
    and @longest.trim().to_int() == Int(step.wait.longest)
    and step.booked == if @kind.is_meeting { @booked?.day_number() } else { none }
}

spec fn Entry.has_rows_for(self, steps: [Step]) -> Bool {
  steps.size == @rows.size and every i, row in @rows { row.says(steps[i]) }
}

// Fails with the first thing that she has to put right.
pub fn Entry.finished(self, today: EnteredDay) -> Application {
  spec start = @start()
  claim if succeeds {
    result.id == start.id
      and result.employer == unicode.trim(@employer)
      and result.role == unicode.trim(@role)
      and result.contact == unicode.trim(@contact)
  }

  // It's an offer only if she says so, and then until the day that she gave.
  claim if succeeds {
    match result.status {
      :open => @answer is none
      :offered(day) => @answer is not (none | some(:closed)) and @deadline?.day_number() == day
      :closed => @answer == :closed
    }
  }

  // Each row gives one step. With an answer, the form shows no rows, and her steps are kept.
  claim if succeeds {
    if result.status == :open {
      result.since == @since?.day_number() and @has_rows_for(result.remaining)
    } else {
      result.since == start.since and result.remaining == start.remaining
    }
  }

  claim if succeeds and result.status == start.status {
    result.asked_on == start.asked_on
      and result.asked_about == start.asked_about
      and result.wanted == start.wanted
      and result.is_firm == start.is_firm
      and result.choice == start.choice
  }

  // The promise is the one in the form, and a new one is never in the past. An answer ends it.
  claim if succeeds and result.status == :open {
    result.promised == @promised?.day_number()
      and (result.promised == start.promised or (result.promised else today) >= today)
  }

  claim if succeeds and result.status != :open and start.status == :open { result.promised is none }

  var made = Application {
    ..@start(),
    employer: unicode.trim(@employer),
    role: unicode.trim(@role),
    contact: unicode.trim(@contact),
  }

  if made.employer.is_empty() { fail Problem { message: "Enter the employer’s name." } }
  made.set_status(@status(today))
  if made.status == :open {
    made.promised = @promise(today)
    (made.since, made.remaining) = @process(today)
  }

  made
}

// One that has gone by can stay, so that she can still change the rest of the form.
fn Entry.promise(self, today: EnteredDay) -> EnteredDay? {
  day = (try @promised).day_number()
  if day < today and day != @original?.promised {
    fail Problem { message: "A new promise can’t be before today." }
  }

  day
}

fn Entry.status(self, today: EnteredDay) -> Status {
  if @answer is none { return :open }
  if @answer == :closed { return :closed }
  date = @deadline else fail Problem { message: "Enter the last day on which you can accept." }
  offered = Status.offered(date.day_number())
  if date.day_number() < today and offered != @original?.status {
    fail Problem { message: "That deadline has already passed." }
  }

  offered
}

// The day on which the wait began, and the steps that follow.
fn Entry.process(self, today: EnteredDay) -> (EnteredDay, List<Step>) {
  claim if succeeds { result.0 == @since?.day_number() and @has_rows_for(result.1) }

  since = @since?.day_number() else fail Problem { message: "Enter the day that the wait began." }
  if since > today {
    fail Problem { message: "The wait can’t begin in the future." }
  }

  var remaining = List<Step>(), last_date = since
  for index, row in @rows {
    step = row.finished() catch problem {
      fail Problem { message: "Step {index + 1}: {problem.message}" }
    }

    if step.booked is some(day) {
      if day < last_date {
        fail Problem {
          message: "Step {index + 1}: it can’t be booked before {days.short(last_date)}.",
        }
      }

      last_date = day
    }

    remaining.push(step)
  }

  (since, remaining)
}

fn StepEntry.finished(self) -> Step {
  claim if succeeds { @says(result) }

  (shortest, longest) = (wait_days(@shortest), wait_days(@longest))
  if shortest > longest {
    fail Problem { message: "the shortest wait is longer than the longest." }
  }

  Step(
    @kind,
    shortest,
    longest,
    booked: if @kind.is_meeting { @booked?.day_number() } else { none },
  )
}

fn wait_days(typed: Str) -> WaitDays {
  if typed.trim().to_int() is some(number) and WaitDays.of(number) is some(wait) { return wait }
  fail Problem { message: "a wait is a whole number of days, from 0 to {steps.max_wait}." }
}
