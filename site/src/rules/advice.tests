import ./helpers { board_of, deciding, march, offered }

test "advice to withdraw from the offer's own employer says which role it means" {
  board = board_of([
    deciding("Higher", 3, 4),
    offered("Offer", march(10)),
    Application { ..deciding("Offer", 1, 9), role: "Analyst" },
    deciding("Lower", 3, 4),
  ])
  expect withdrawing_later(plan.withdrawals(board, march(4)))
    == "Only after you’ve accepted the offer from Offer, withdraw from Offer (Analyst) and Lower."
  expect withdrawing_later([]) is none
}
