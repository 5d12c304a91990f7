// An application while it's in the form, where it may be half filled in.
import time { Date }
import unicode
import ./application { Application, Status }
import ./days { EnteredDay }
import ./steps { Kind, Stage, Step, WaitDays }

pub data Problem { message: Text }

pub data StepEntry { kind: Kind, shortest: Text, longest: Text, booked: Date? }

pub data Entry {
  original: Application,
  employer: Text,
  role: Text,
  contact: Text,
  // It's the offer stage or the closed one. Otherwise the first step decides the stage.
  answer: Stage?,
  deadline: Date?,
  since: Date?,
  rows: List<StepEntry>,
}

pub fn Entry.new(original: Application) -> Entry {
  Entry {
    original,
    employer: original.employer,
    role: original.role,
    contact: original.contact,
    answer: if original.status == :open { none } else { original.stage() },
    deadline: if original.status is :offered(day) { Date.from_day_number(day) } else { none },
    since: Date.from_day_number(original.since),
    rows: original.remaining.map(row_for),
  }
}

fn row_for(step: Step) -> StepEntry {
  booked = step.booked.map(day => Date.from_day_number(day))
  StepEntry {
    kind: step.kind,
    shortest: "{step.wait.shortest}",
    longest: "{step.wait.longest}",
    booked,
  }
}

pub fn Entry.stage(self) -> Stage { @answer else @rows[0].kind.stage }

pub fn Entry.set_stage(edit self, stage: Stage, today: EnteredDay) {
  @answer = if stage.is_open() { none } else { stage }
  if not stage.is_open() { return }
  passed = @rows.find_where(row => not row.kind.stage.is_before(stage)) else @rows.size
  reached = @rows.get(passed)?.kind.stage else Stage.offer
  @rows = steps.usual_between(stage, reached).map(row_for) + @rows[passed..]
  @since = Date.from_day_number(today)
}

// The decision always stays last.
pub fn Entry.add_step(edit self) {
  @rows.insert(@rows.size - 1, row_for(Step(:interview, 2, 5)))
}

// Fails with the first thing that she has to put right.
pub fn Entry.finished(self, today: EnteredDay) -> Application {
  var made = Application {
    ..@original,
    employer: unicode.trim(@employer),
    role: unicode.trim(@role),
    contact: unicode.trim(@contact),
  }

  if made.employer.is_empty() { fail Problem { message: "Enter the employer’s name." } }
  made.set_status(@status(today))
  if made.status == :open { (made.since, made.remaining) = @process(today) }
  made
}

fn Entry.status(self, today: EnteredDay) -> Status {
  if @answer is none { return :open }
  if @answer == :closed { return :closed }
  date = @deadline else fail Problem { message: "Enter the last day on which you can accept." }
  offered = Status.offered(date.day_number())
  if date.day_number() < today and offered != @original.status {
    fail Problem { message: "That deadline has already passed." }
  }

  offered
}

// The day on which the wait began, and the steps that follow.
pub fn Entry.process(self, today: EnteredDay) -> (EnteredDay, List<Step>) {
  since = @since?.day_number() else fail Problem { message: "Enter the day that the wait began." }
  if since > today {
    fail Problem { message: "The wait can’t begin in the future." }
  }

  var remaining = List<Step>(), last_date = since
  for index, row in @rows {
    step = row.finished() catch problem {
      fail Problem { message: "Step {index + 1}: {problem.message}" }
    }

    if step.booked is some(day) {
      if day < last_date {
        fail Problem {
          message: "Step {index + 1}: it can’t be booked before {days.short(last_date)}.",
        }
      }

      last_date = day
    }

    remaining.push(step)
  }

  (since, remaining)
}

fn StepEntry.finished(self) -> Step {
  (shortest, longest) = (wait_days(@shortest), wait_days(@longest))
  if shortest > longest {
    fail Problem { message: "the shortest wait is longer than the longest." }
  }

  Step(
    @kind,
    shortest,
    longest,
    booked: if @kind.is_meeting { @booked?.day_number() } else { none },
  )
}

fn wait_days(typed: Str) -> WaitDays {
  if typed.trim().to_int() is some(number) and WaitDays.of(number) is some(wait) { return wait }
  fail Problem { message: "a wait is a whole number of days, from 0 to {steps.max_wait}." }
}
