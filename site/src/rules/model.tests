// A slow model of the whole plan, written from README.md. It knows days only as dates in March, and
// calls none of the rules. Few values are drawn, so that bookings and deadlines often collide.
import ./application { Application }
import ./board { Board }
import ./farewells
import ./helpers { board_of, march }
import ./lines { Lines }
import ./plan { Outlook }
import ./requests
import ./sharing
import ./steps { Kind, Step }

type Few = Int where 0 <= it <= 5
type Date = Int where 1 <= it <= 24
type Promise = Int where 1 <= it <= 40
type Answer = waiting | offer(Date) | no

data Task { kind: Kind, shortest: Few, more: Few, booked: Date? }

// Her lines change no answer, so the model never reads `has_lines`.
data Job {
  answer: Answer,
  since: Few,
  tasks: List<Task>,
  promised: Promise? = none,
  has_lines: Bool = false,
} where 1 <= tasks.size <= 3

// She's usually free on one weekday, where 0 is Sunday, and on Saturdays, or else on no day at all.
data World { jobs: List<Job>, weekday: Few?, marked: List<(Date, Bool)>, days_on: Int }
  where jobs.size <= 5 and 0 <= days_on <= 9

fn World.today(self) -> Int { 1 + @days_on }

fn World.board(self) -> Board {
  var made = board_of(@jobs.map(application))
  made.calendar.usual = if @weekday is some(day) {
    [if day == 0 { 7 } else { day }, 6]
  } else {
    []
  }

  for (day, is_free) in @marked { made.calendar.set_free(march(day), is_free) }
  made
}

fn application(job: Job) -> Application {
  line = if job.has_lines { "Hello." } else { "" }
  Application {
    employer: "Acme",
    status: match job.answer {
      :waiting => :open
      :offer(day) => :offered(march(day))
      :no => :closed
    },
    since: march(job.since),
    promised: job.promised.map(day => march(day)),
    lines: Lines { time: line, speed: line, accepting: line, declining: line, withdrawing: line },
    remaining: job.tasks.map(it => {
      Step(it.kind, it.shortest, it.shortest + it.more, booked: it.booked.map(day => march(day)))
    }),
  }
}

fn Task.is_meeting(self) -> Bool { @kind is :call | :interview | :final_round }

fn World.suits(self, task: Task, day: Int) -> Bool {
  if not task.is_meeting() { return day % 7 is 1..=5 }
  for job in @jobs {
    if job.answer == :waiting and job.tasks.any(it => it.is_meeting() and it.booked == day) {
      return false
    }
  }

  @marked.last_where(it => it.0 == day)?.1
    else (@weekday is some(usual) and (day % 7 == usual or day % 7 == 6))
}

// No day is marked or booked after March, so a longer search would find nothing new.
fn World.next_chance(self, task: Task, from: Int) -> Int? {
  for day in from..from + 40 {
    if @suits(task, day) { return day }
  }

  none
}

fn World.is_overdue(self, job: Job) -> Bool {
  (job.promised is some(day) and day < @today()) or @is_step_overdue(job)
}

fn World.promise(self, job: Job) -> Int? {
  if job.promised is some(day) and day >= @today() { day } else { none }
}

fn World.is_step_overdue(self, job: Job) -> Bool {
  task = job.tasks[0]
  if task.booked is some(booked) and booked >= job.since { return booked < @today() }
  var due: Int = job.since + task.shortest + task.more
  while due % 7 is not 1..=5 { due += 1 }
  due < @today()
}

// The day of each step at one pace, up to the first meeting that finds no day.
fn World.walk(self, job: Job, is_slow: Bool) -> List<Int> {
  var found = List<Int>()
  for task in job.tasks {
    began = found.last() else job.since
    wait = task.shortest + if is_slow { task.more } else { 0 }
    day = if is_slow and found.is_empty() and @is_step_overdue(job) {
      @next_chance(task, @today() + wait)
    } else if task.booked is some(booked) and booked >= began {
      has_happened = not is_slow and found.size < job.tasks.size - 1
      if booked >= @today() or has_happened {
        some(Int(booked))
      } else {
        @next_chance(task, @today())
      }
    } else {
      @next_chance(task, max(began + wait, @today()))
    }

    found.push(day else break)
  }

  found
}

// The earliest and the latest day of the answer.
fn World.answer(self, job: Job) -> (Int, Int)? {
  last = job.tasks.size - 1
  (earliest, latest) = (try @walk(job, false).get(last), try @walk(job, true).get(last))
  if @promise(job) is some(day) and day > latest { (earliest, day) } else { (earliest, latest) }
}

// The place and the deadline of her best offer.
fn World.best(self) -> (Int, Int)? {
  for place, job in @jobs {
    if job.answer is :offer(day) and day >= @today() { return (place, day) }
  }

  none
}

fn World.outlook(self, place: Int) -> Outlook {
  (job, by_dates) = (@jobs[place], @outlook_by_dates(place))
  if by_dates is not (:uncertain | :late | :overdue) or @answer(job) is none { return by_dates }
  if @promise(job) is some(day) and @best() is some((_, deadline)) and day < deadline {
    return :promised
  }

  by_dates
}

fn World.outlook_by_dates(self, place: Int) -> Outlook {
  job = @jobs[place]
  if job.answer == :no { return :closed }
  if job.answer is :offer(day) and day < @today() { return :expired }
  (best, deadline) = @best() else return :waiting
  if place == best { return :best_offer }
  if job.answer != :waiting { return :other_offer }
  if place > best { return :outranked }
  (earliest, latest) = @answer(job)
    else return if @is_overdue(job) { :overdue } else { :no_free_day }
  if earliest > deadline { return :late }
  if @is_overdue(job) { return :overdue }
  if latest < deadline { :safe } else { :uncertain }
}

// The first working day that beats everyone within reach, or else the last of the 14 extra days.
fn World.extension(self) -> Int? {
  (best, deadline) = try @best()
  var choices = List<Int>()
  for day in deadline + 1..=deadline + 14 {
    if day % 7 is 1..=5 { choices.push(day) }
  }

  last = try choices.last()
  var answers = List<(Int, Int)>()
  for place, job in @jobs[..best] {
    if @outlook(place) is not (:uncertain | :late | :overdue) { continue }
    own = @answer(job) else continue
    answers.push(if @promise(job) is some(day) { (day, day) } else { own })
  }

  slowest = answers.filter(it => it.0 < last and it.1 >= deadline).map(it => it.1).max()
    else return if answers.any(it => it.0 >= last) { last } else { none }
  choices.first_where(day => day > slowest) else last
}

// Whether this job, at its slowest, has a meeting on that day with no booking that holds.
fn World.needs(self, job: Job, day: Int) -> Bool {
  var began: Int = job.since
  for index, latest in @walk(job, true) {
    task = job.tasks[index]
    is_booked = task.booked is some(booked) and booked >= began
    if latest == day and task.is_meeting() and not is_booked { return true }
    began = latest
  }

  false
}

// Each day that she should be told of, with the places of those who need it.
fn World.shared_days(self) -> List<(Int, List<Int>)> {
  var found = List<(Int, List<Int>)>()
  (best, _) = @best() else return found
  for day in 1..120 {
    var places = List<Int>()
    for place, job in @jobs[..best] {
      if job.answer == :waiting and @needs(job, day) { places.push(place) }
    }

    if places.size >= 2 and places.any(place => @outlook(place) == :safe) {
      found.push((march(day), places))
    }
  }

  found
}

// Most drawn boards would have no offer, so there's always one at the bottom.
fn with_offer(drawn: World, deadline: Date) -> World {
  decision = Task { kind: :decision, shortest: 0, more: 0, booked: none }
  World {
    ..drawn,
    jobs: drawn.jobs[..min(drawn.jobs.size, 4)]
      + [Job { answer: :offer(deadline), since: 0, tasks: [decision] }],
  }
}

test "dates, verdicts and the extension agree with the model" (drawn: World, deadline: Date) {
  world = with_offer(drawn, deadline)
  (board, today) = (world.board(), march(world.today()))
  standings = plan.standings(board, today)
  for place, job in world.jobs {
    expect standings[place].outlook == world.outlook(place)
    if job.answer != :waiting { continue }
    answer = standings[place].answer()
    expect answer?.earliest == world.answer(job).map(it => march(it.0))
    expect answer?.latest == world.answer(job).map(it => march(it.1))
    expect standings[place].is_overdue == world.is_overdue(job)
  }

  offer = plan.best_offer(board, today) else return
  expect requests.suggested_deadline(standings, offer.deadline)
    == world.extension().map(day => march(day))
}

test "the shared days agree with the model" (drawn: World, deadline: Date) {
  // Few drawn boards have a day that's shared, unless they're all still open.
  reopened = World { ..drawn, jobs: drawn.jobs.map(job => Job { ..job, answer: :waiting }) }
  for world in [with_offer(drawn, deadline), with_offer(reopened, 24)] {
    (board, today) = (world.board(), march(world.today()))
    shared = sharing.shared_days(plan.standings(board, today), board.open_days(), today)
    expect shared.map(it => (it.day, it.rivals.map(rival => Int(rival.place))))
      == world.shared_days()
  }
}

test "the day worth freeing is the first that makes the model's employer safe" (
  drawn: World,
  deadline: Date,
) {
  world = with_offer(drawn, deadline)
  (board, today) = (world.board(), march(world.today()))
  (_, last_day) = world.best() else return
  for it in plan.standings(board, today).filter(it => it.outlook.needs_hurry) {
    var expected: Int? = none
    for day in reverse world.today()..last_day {
      freed = World { ..world, marked: world.marked + [(day, true)] }
      if day % 7 is 1..=5 and freed.outlook(it.place) == :safe { expected = march(day) }
    }

    expect requests.day_worth_freeing(board, it, march(last_day), today) == expected
  }
}

// How a job reads, once she has accepted the offer that's at `taken`.
fn World.outlook_after_accepting(self, place: Int, taken: Int) -> Outlook {
  if place == taken { return :accepted }
  match @jobs[place].answer {
    :waiting => :to_withdraw
    :offer(day) => if day < @today() { :expired } else { :to_decline }
    :no => :closed
  }
}

// The places of those that she then has to write to, in order.
fn World.farewells(self, taken: Int) -> List<Int> {
  var places = List<Int>()
  for day in @today()..=24 {
    for place, job in @jobs {
      if job.answer == :offer(day) and place != taken { places.push(place) }
    }
  }

  for place, job in @jobs {
    if job.answer == :waiting { places.push(place) }
  }

  places
}

test "accepting any offer gives the model's labels and farewells" (drawn: World, deadline: Date) {
  world = with_offer(drawn, deadline)
  today = march(world.today())
  for taken, job in world.jobs {
    if job.answer is not :offer(_) { continue }
    var board = world.board()
    board.accept(copy board.applications[taken])
    for it in plan.standings(board, today) {
      expect it.outlook == world.outlook_after_accepting(it.place, taken)
    }

    expect farewells.owed(board, today).map(it => it.to.id - 1) == world.farewells(taken)
  }
}

// The harm to rule out is that she gives up on an employer because she's behind with her board.
test "the earliest answer is the same before and after she ticks off a booking that has gone by" (
  drawn: World,
  kind: Kind,
  booked: Few,
) {
  world = World { ..drawn, days_on: max(drawn.days_on, booked) }
  today = march(world.today())
  for place in 0..world.jobs.size {
    var board = world.board()
    board.amend(place + 1, it => {
      it.set_status(:open)
      it.since = march(0)
      it.remaining.insert(0, Step(kind, 1, 3, booked: march(booked)))
    })

    before = plan.standings(board, today)[place].answer() else continue
    board.finish_step(place + 1, today)
    after = plan.standings(board, today)[place].answer() else continue
    expect before.earliest == after.earliest and before.earliest >= today
  }
}
