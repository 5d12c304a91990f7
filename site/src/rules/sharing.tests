import ./advice
import ./helpers { board_of, march, offered, waiting }
import ./steps { Step }

const thursdays = Calendar { usual: [4] }

// Each is followed by a decision on the next day.
fn meeting(employer: Str, meetings: [Step]) -> Application {
  waiting(employer, meetings + [Step(:decision, 1, 1)])
}

fn found(preferred: [Application], calendar: Calendar = thursdays) -> List<SharedDay> {
  var board = board_of(preferred + [offered("Offer", march(31))])
  board.calendar = calendar
  shared_days(plan.standings(board, march(1)), board.open_days(), march(1))
}

// Gives each day of March with its employers, as in "4: AB".
fn brief(shared: [SharedDay]) -> List<Text> {
  shared.map(
    it => "{it.day - march(0)}: {it.rivals.map(rival => rival.application.employer).join("")}"
  )
}

test "there's a note for each day, in date order, with the names in her order" {
  shared = found([
    meeting("Z", [Step(:interview, 1, 9)]),
    meeting("B", [Step(:call, 1, 2), Step(:interview, 1, 2)]),
    meeting("A", [Step(:call, 1, 2), Step(:final_round, 1, 2)]),
  ])
  expect shared.map(advice.same_day) == [
    "B and A are counting on the same day, Thu, Mar 4. Book them early, or free another day.",
    "Z, B and A are counting on the same day, Thu, Mar 11. Book them early, or free another day.",
  ]
  expect found([]) == []
}

test "an employer doesn't share a day with itself, or with a step that isn't a meeting" {
  twice = meeting("A", [Step(:call, 1, 2), Step(:interview, 0, 0)])
  expect found([twice, meeting("B", [Step(:exercise, 3, 3)])]) == []
  expect brief(found([twice, meeting("B", [Step(:call, 3, 3)])])) == ["4: AB"]
}

test "two bookings on one day aren't a shared day, but a lost booking needs one" {
  booked = Step(:interview, 1, 2, booked: march(3))
  expect found([meeting("A", [booked]), meeting("B", [booked])]) == []
  lost = meeting("A", [Step(:exercise, 1, 3), booked])
  expect brief(found([lost, meeting("B", [Step(:call, 1, 9)])])) == ["11: AB"]
}

test "an overdue meeting needs a day, unless it was booked" {
  (booked, expected) = each<(Int?, List<Text>)>((none, ["4: AB"]), (march(-3), []))
  quiet = Application { ..meeting("A", [Step(:call, 1, 2, booked: booked)]), since: march(-9) }
  expect brief(found([quiet, meeting("B", [Step(:call, 1, 2)])])) == expected
}

test "an employer whose second meeting finds no day still needs one for its first" {
  var calendar = Calendar { usual: [] }
  calendar.set_free(march(4), true)
  stuck = meeting("B", [Step(:call, 1, 2), Step(:interview, 1, 2)])
  expect brief(found([meeting("A", [Step(:call, 1, 2)]), stuck], calendar)) == ["4: AB"]
}
