import ./helpers { march, offered, waiting }

fn form() -> Entry {
  Entry(waiting("Acme", [Step(:call, 1, 2, booked: march(5)), Step(:decision, 3, 4)]), march(3))
}

fn problem(entry: Entry) -> Text {
  _ = entry.finished(march(3)) catch found { return found.message }
  "none"
}

test "an untouched form gives back its application" {
  expect form().finished(march(3)) == form().original
}

test "a new application waits from the day that its form was opened" {
  var entry = Entry(none, march(1))
  entry.employer = "Acme"
  entry.set_stage(each(Stage.applied, Stage.closed), march(2))
  expect entry.finished(march(2)).since == march(1)
}

test "changing one wait leaves every other step as it was" (unbooked: List<(Kind, steps.Wait)>) {
  remaining = unbooked.map(((kind, wait)) => Step { kind, wait })
  original = Application {
    ..waiting("Acme", [Step(:call, 1, 2, booked: march(5))] + remaining),
    id: 7,
    asked_on: march(2),
  }

  var entry = Entry(original, march(3))
  entry.rows[0].longest = " 9 "
  expect entry.finished(march(3))
    == Application { ..original, remaining: [Step(:call, 1, 9, booked: march(5))] + remaining }
}

test "a wait has to be a whole number in range" {
  var entry = form()
  entry.rows[1].longest = each("", "-1", "366", "2.5", "a week")
  expect problem(entry) == "Step 2: a wait is a whole number of days, from 0 to 365."
}

test "dates have to be in order" {
  var entry = form()
  entry.add_step()
  entry.rows[1].booked = Date.of(2027, 3, 4)
  expect problem(entry) == "Step 2: it can’t be booked before Mar 5."
  entry.since = Date.of(2027, 3, 4)
  expect problem(entry) == "The wait can’t begin in the future."
}

test "a booking is dropped when its step stops being a meeting" {
  var entry = form()
  entry.rows[0].kind = :exercise
  expect entry.finished(march(3)).remaining[0].booked is none
}

test "an expired offer can be edited, but a past deadline can't be entered" {
  var entry = Entry(offered("Acme", march(1)), march(3))
  expect problem(entry) == "none"
  entry.deadline = Date.of(2027, 3, 2)
  expect problem(entry) == "That deadline has already passed."
}

test "choosing a stage does what moving the card does" {
  stage = each(Stage.applied, Stage.interviewing, Stage.deciding, Stage.closed)
  var entry = form(), moved = form().start()
  entry.set_stage(stage, march(3))
  moved.move_to(stage, march(3))
  expect entry.finished(march(3)) == moved
}

test "choosing a stage does what moving the card does, whichever stages she passed on the way" (
  kinds: List<Kind>,
  is_closed: Bool,
  passed: List<Stage>,
  chosen: Stage,
) {
  remaining = kinds.map(kind => Step(kind, 8, 9)) + [Step(:decision, 3, 4)]
  var moved = Application {
    ..waiting("Acme", remaining),
    status: if is_closed { :closed } else { :open },
  }

  var entry = Entry(moved, march(3))
  for stage in passed + [chosen] { entry.set_stage(stage, march(3)) }
  if chosen == :offer {
    entry.deadline = Date.of(2027, 3, 9)
    moved.set_status(:offered(march(9)))
  } else {
    moved.move_to(chosen, march(3))
  }

  expect entry.finished(march(3)) == moved
}

test "what she types between two choices of stage is kept" {
  var entry = form()
  entry.set_stage(:deciding, march(3))
  entry.rows[0].longest = "9"
  entry.set_stage(:offer, march(3))
  entry.set_stage(:deciding, march(3))
  expect entry.finished(march(3)).remaining == [Step(:decision, 3, 9)]
}
