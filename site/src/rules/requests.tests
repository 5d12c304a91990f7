import ./application { Application }
import ./helpers { board_of, deciding, march, offered, waiting }
import ./steps { Step }

// The offer expires on Wednesday the 10th, and ranks below the others.
fn suggested(preferred: [Application]) -> Day? {
  board = board_of(preferred + [offered("Offer", march(10)), deciding("Lower", 1, 20)])
  suggested_deadline(plan.standings(board, march(1)), march(10))
}

test "no extension is needed for a safe employer, or for one that she likes less" {
  expect suggested([deciding("A", 1, 8)]) is none
}

test "the extension runs to the working day after the slowest answer" {
  expect suggested([deciding("A", 1, 9)]) == march(11)
  expect suggested([deciding("A", 1, 9), deciding("B", 1, 11)]) == march(15)
}

test "the extension stops at two weeks, and one that's out of reach doesn't lengthen it" {
  expect suggested([deciding("A", 22, 60)]) == march(24)
  expect suggested([deciding("A", 23, 60), deciding("B", 1, 9)]) == march(11)
}

test "if nobody else calls for time, one that's out of reach gets the last working day" {
  quiet = Application { ..deciding("Quiet", 1, 1), since: march(-9) }
  expect suggested([quiet]) is none
  expect suggested([deciding("A", each(23, 24, 60), 60), deciding("Safe", 1, 2), quiet])
    == march(24)
  board = board_of([deciding("A", 30, 40), offered("B", march(each(6, 7)))])
  offer = plan.best_offer(board, march(1)) else panic("there's an offer")
  expect extension(offer, plan.standings(board, march(1)))?.until == march(19)
}

test "the warning names those that couldn't answer before the date that she asks for" {
  (wanted, expected) =
    each<(Int?, Str)>((none, "AB"), (march(15), "AB"), (march(32), "B"), (march(60), ""))
  offer = Application { ..offered("C", march(12)), wanted }
  board = board_of([deciding("A", 30, 40), deciding("B", 50, 50), offer, deciding("D", 30, 40)])
  standings = plan.standings(board, march(1))
  best = plan.best_offer(board, march(1)) else panic("there's an offer")
  asked = extension(best, standings) else panic("there's a request")
  expect must_speed_up(standings, asked).map(it => it.application.employer).join("") == expected
}

test "an answer is wanted by the working day before the deadline, but never in the past" {
  expect answer_by(march(8), march(1)) == march(5)
  expect answer_by(march(8), march(each(6, 7, 8))) == march(8)
}

test "a day is worth freeing only if that's enough, and it isn't booked" {
  favorite = waiting("A", [Step(:interview, 1, 2), Step(:decision, 1, 1)])
  rival = waiting("C", [Step(:call, 1, 1, booked: march(3))])
  (deadline, expected) = each<(Int, Int?)>((march(8), march(4)), (march(5), none))
  var board = board_of([favorite, offered("B", deadline), rival])
  board.calendar.usual = [5]
  standings = plan.standings(board, march(1))
  expect day_worth_freeing(board, standings[0], deadline, march(1)) == expected
}

test "nothing is suggested beyond the last date that can be entered" {
  last_day = 2_932_896
  call = Step(:call, 1, 1, booked: last_day)
  board = board_of([waiting("A", [call, Step(:decision, 1, 1)]), offered("B", last_day)])
  offer = plan.best_offer(board, march(1)) else panic("there's an offer")
  expect extension(offer, plan.standings(board, march(1))) is none
}
