import ./helpers { accepted, board_of, deciding, march, offered, waiting }
import ./plan
import ./steps { Step }

fn described(application: Application, tag: Str) -> Application {
  Application { ..application, role: "role{tag}", contact: "contact{tag}" }
}

test "a finished message has its own employer's details, and nobody else's" {
  detail = each("Firm", "role", "contact")
  var board = board_of([
    described(deciding("Firm1", 1, 9), "1"),
    described(offered("Firm2", march(8)), "2"),
    described(deciding("Firm3", 1, 2), "3"),
  ])
  board.signature = "Ada"
  offer = plan.best_offer(board, march(1)) else panic("there's an offer")
  asked = requests.extension(offer, plan.standings(board, march(1))) else panic("Firm1 needs one")
  messages = [
    for_speed(board, board.applications[0], march(8), march(1)),
    for_time(board, offer, asked),
  ]
  for place, message in messages {
    text = "{message.draft.subject} {message.draft.body()}"
    for n in 1..=3 { expect text.contains("{detail}{n}") == (n == place + 1) }

    expect text.ends_with("Ada") and not message.has_withheld
  }
}

test "a withdrawal cancels each meeting from today on, by its date" {
  (today, expected) = each<(Int, List<Text>)>(
    (
      2,
      ["Please cancel our meetings on Tuesday, March 2; Thursday, March 4; and Tuesday, March 9."],
    ),
    (3, ["Please cancel our meetings on Thursday, March 4 and Tuesday, March 9."]),
    (9, ["Please cancel our meeting on Tuesday, March 9."]),
    (10, []),
  )
  remaining = [
    Step(:call, 1, 2, booked: march(2)),
    Step(:exercise, 20, 20),
    Step(:interview, 1, 2, booked: march(4)),
    Step(:interview, 1, 2, booked: march(4)),
    Step(:final_round, 1, 2, booked: march(9)),
    Step(:decision, 1, 2),
  ]
  board = board_of([waiting("A", remaining), accepted("B", march(9))])
  draft = for_farewell(board, farewells.owed(board, march(today))[0], march(today)).draft
  expect draft.paragraphs.filter(it => it.contains("cancel")) == expected
}
