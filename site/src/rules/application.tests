import ./helpers { march, offered, promising, waiting }

const late_rounds: List<Step> = [
  Step(:interview, 1, 2), Step(:final_round, 3, 4), Step(:decision, 5, 6),
]

test "moving forward drops the steps that were passed, and starts the next wait today" {
  var application = waiting("Acme", late_rounds)
  application.move_to(:deciding, march(9))
  expect application.remaining == [Step(:decision, 5, 6)] and application.since == march(9)
}

test "moving back puts usual steps in front of her own" {
  var application = waiting("Acme", late_rounds)
  application.move_to(:applied, march(9))
  expect application.remaining == steps.usual[..2] + late_rounds
}

test "an application that's closed and opened again keeps its steps" {
  var application = waiting("Acme", late_rounds)
  application.move_to(:closed, march(9))
  application.move_to(:interviewing, march(10))
  expect application.remaining == late_rounds
}

test "the next wait starts on the day that a step was booked for, but never in the future" {
  (booked, since) = each<(Int?, Int)>((march(3), march(3)), (march(20), march(9)), (none, march(9)))
  var application = waiting("Acme", [Step(:interview, 1, 2, booked: booked), Step(:decision, 1, 2)])
  application.finish_step(march(9))
  expect application.stage() == :deciding and application.since == since
}

test "a new deadline settles her request, and the same one doesn't" {
  var application = Application { ..offered("Acme", march(8)), asked_on: march(2) }
  application.set_status(:offered(march(8)))
  expect application.asked_on == march(2)
  application.set_status(:offered(march(12)))
  expect application.asked_on is none
}

test "a booking that the step before ran past doesn't pull the next wait back" {
  var application = waiting("Acme", [
    Step(:exercise, 1, 2),
    Step(:interview, 1, 4, booked: march(3)),
    Step(:decision, 1, 12),
  ])
  application.finish_step(march(8))
  application.finish_step(march(12))
  expect application.since == march(12)
}

test "a message that an older board marked as sent still is" {
  expect Application { ..offered("Acme", march(8)), asked_on: march(2) }.sent_on(march(12))
    == march(2)
}

test "a promise lasts through the steps and the open stages" {
  var application = promising(waiting("Acme", late_rounds), march(10))
  application.finish_step(march(2))
  application.move_to(:deciding, march(3))
  expect application.promised == march(10)
}

test "a form's promise isn't put on an application that another tab has closed" {
  opened = waiting("Acme", late_rounds)
  closed = Application { ..opened, status: :closed }
  expect closed.with_changes(opened, promising(opened, march(10))) == closed
}

test "a no to one deadline doesn't make another firm" {
  var application = offered("Acme", march(15))
  application.mark_firm(march(12))
  expect not application.is_firm
}
