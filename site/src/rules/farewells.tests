import ./helpers { accepted, board_of, deciding, march, offered }

fn order(applications: [Application]) -> Text {
  owed(board_of(applications), march(3)).map(it => it.to.employer).join("")
}

test "offers are declined by deadline and then by preference, before any withdrawal" {
  others = [
    deciding("A", 1, 2),
    offered("B", march(9)),
    offered("C", march(3)),
    offered("D", march(2)),
    offered("E", march(9)),
    Application { ..deciding("F", 1, 2), status: :closed },
    deciding("G", 1, 2),
  ]
  expect order(others) == ""
  expect order(others + [accepted("H", march(each(1, 5)))]) == "CBEAG"
}

test "another application to the employer that she has accepted is let go too" {
  board = board_of([accepted("A", march(9)), deciding("A", 1, 2)])
  expect owed(board, march(1)).map(it => it.to.id) == [2]
}
