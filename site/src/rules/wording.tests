import ./board { Board }
import ./helpers { board_of, deciding, march, offered, waiting }
import ./steps { Step }

// On March 4, with no free day, each of the first five has a different verdict.
fn every_verdict() -> Board {
  var board = board_of([
    deciding("Safe", 3, 4),
    deciding("Unsure", 3, 14),
    deciding("Late", 21, 22),
    deciding("Quiet", 1, 2),
    waiting("Stuck", [Step(:interview, 3, 4)]),
    offered("Offer", march(10)),
    Application { ..deciding("Offer", 1, 9), role: "Analyst" },
    deciding("Lower", 3, 4),
  ])
  board.calendar.usual = []
  board
}

fn standings() -> List<Standing> { plan.standings(every_verdict(), march(4)) }

test "only a safe employer is said to answer in time" {
  expect overview(standings())
    == [
      "Safe should answer in time, even at their slowest.",
      "Unsure could answer in time, but might not.",
      "Late won’t answer in time at this pace.",
      "Quiet should have moved by now, so don’t count on them.",
      "Stuck can’t finish until you free a day to meet.",
    ].join(" ")
}

test "each employer that's hurried has its own reason" {
  expect standings()[1..5].map(it => reason(it, march(10), march(4))) == [
    "At their slowest they’d answer on Mon, Mar 15, 5 days after your deadline.",
    "Even at their quickest they’d answer on Mon, Mar 22, 12 days after your deadline.",
    "A step has run past your longest estimate. If it has happened, update their card. If it’s booked, enter the booking.",
    "You have no free day for a step, so there’s no telling when they’d answer.",
  ]
}

test "an extension is said to be enough only if it beats the longest estimate" {
  expect effect(standings()[1], march(15)) == "Unsure could go either way."
  expect standings()[1..5].map(it => effect(it, march(16))) == [
    "Unsure would answer in time, even at their slowest.",
    "Late would still be too late.",
    "Quiet could make it, but is already overdue.",
    "Stuck would still need a free day.",
  ]
}

test "an overdue employer with no dates isn't said to be able to make it" {
  expect effect(plan.standings(every_verdict(), march(8))[4], march(16))
    == "Stuck would still be overdue."
}
