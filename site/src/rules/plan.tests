import ./helpers { accepted, board_of, deciding, march, offered, promising, waiting }
import ./steps { Step }

fn outlooks(applications: [Application], today: Int = 1) -> List<Outlook> {
  standings(board_of(applications), march(today)).map(it => it.outlook)
}

fn let_go(applications: [Application], today: Int = 1) -> List<Text> {
  withdrawals(board_of(applications), march(today))
    .map(it => "{it.from.employer} for {it.in_favor_of.employer}")
}

test "an answer on the deadline's day is possible, but isn't safe" {
  (shortest, longest, expected) = each<(Int, Int, Outlook)>(
    (1, 8, :safe),
    (1, 9, :uncertain),
    (9, 10, :uncertain),
    (10, 10, :late),
  )
  expect outlooks([deciding("A", shortest, longest), offered("B", march(10))])
    == [expected, :best_offer]
}

test "an employer that has gone quiet isn't safe, however far off the deadline is" {
  expect outlooks([deciding("A", 1, 2), offered("B", march(300))], today: 4)
    == [:overdue, :best_offer]
}

test "being too late comes before being overdue" {
  quiet = waiting("A", [Step(:interview, 1, 2), Step(:decision, 7, 7)])
  expect outlooks([quiet, offered("B", march(10))], today: 4)[0] == :late
  expect outlooks([quiet, offered("B", march(11))], today: 4)[0] == :overdue
}

test "when the best offer expires, the next one takes over" {
  applications = [offered("A", march(3)), deciding("B", 1, 9), offered("C", march(12))]
  expect outlooks(applications, today: 3) == [:best_offer, :outranked, :other_offer]
  expect outlooks(applications, today: 4) == [:expired, :safe, :best_offer]
}

test "one employer's booking takes that day from the others, until it's closed" {
  favorite = waiting("A", [Step(:interview, 1, 1), Step(:decision, 1, 1)])
  var rival = waiting("C", [Step(:call, 1, 1, booked: march(2)), Step(:decision, 1, 1)])
  expect outlooks([favorite, offered("B", march(4)), rival])[0] == :uncertain
  rival.set_status(:closed)
  expect outlooks([favorite, offered("B", march(4)), rival])[0] == :safe
}

test "nothing is let go for a favorite that's sure to answer, or for an expired offer" {
  applications = [
    deciding("A", 1, 1), offered("B", march(5)), deciding("C", 1, 9), offered("D", march(4)),
  ]
  expect let_go(applications) == ["C for B", "D for B"]
  expect let_go(applications, today: 5) == ["C for B"]
  expect let_go(applications, today: 6) == []
}

test "with several offers, everything is let go for the highest that hasn't expired" {
  closed = Application { ..deciding("D", 1, 2), status: :closed }
  applications = [
    offered("A", march(2)),
    offered("B", march(9)),
    offered("C", march(20)),
    closed,
    deciding("E", 1, 2),
  ]
  expect let_go(applications, today: 2) == ["B for A", "C for A", "E for A"]
  expect let_go(applications, today: 3) == ["C for B", "E for B"]
  expect let_go([]) == []
}

test "a promise in time outweighs a slow estimate or an overdue step, but makes neither safe" {
  acme = promising(each(deciding("A", 30, 40), deciding("A", 1, 2)), march(9))
  expect outlooks([acme, offered("B", march(10))], today: 4)[0] == :promised
}

test "once a promise has gone by, her estimates count again, but can't make it safe" {
  (shortest, expected) = each<(Int, Outlook)>((7, :overdue), (30, :late))
  acme = promising(deciding("A", shortest, shortest), march(3))
  expect outlooks([acme, offered("B", march(10))], today: 4)[0] == expected
}

test "once she has accepted, all that's still going is to be let go, however she ranked it" {
  applications = [
    deciding("A", 1, 30), offered("B", march(9)), accepted("C", march(2)), offered("D", march(3)),
    deciding("E", 1, 2),
  ]
  expect outlooks(applications, today: 4)
    == [:to_withdraw, :to_decline, :accepted, :expired, :to_withdraw]
  expect let_go(applications) == []
}
