import ./helpers { accepted, board_of, deciding, march, offered, waiting }
import ./lines { Lines }
import ./plan
import ./steps { Step }

fn described(application: Application, tag: Str) -> Application {
  Application { ..application, role: "role{tag}", contact: "contact{tag}" }
}

test "a finished message has its own employer's details, and nobody else's" {
  detail = each("Firm", "role", "contact")
  var board = board_of([
    described(deciding("Firm1", 1, 9), "1"),
    described(offered("Firm2", march(8)), "2"),
    described(deciding("Firm3", 1, 2), "3"),
  ])
  board.signature = "Ada"
  offer = plan.best_offer(board, march(1)) else panic("there's an offer")
  asked = requests.extension(offer, plan.standings(board, march(1))) else panic("Firm1 needs one")
  messages = [
    for_speed(board, board.applications[0], march(8), march(1)),
    for_time(board, offer, asked),
  ]
  for place, message in messages {
    text = "{message.draft.subject} {message.draft.body()}"
    for n in 1..=3 { expect text.contains("{detail}{n}") == (n == place + 1) }

    expect text.ends_with("Ada") and not message.has_withheld
  }
}

test "a withdrawal cancels each meeting from today on, by its date" {
  (today, expected) = each<(Int, List<Text>)>(
    (
      2,
      ["Please cancel our meetings on Tuesday, March 2; Thursday, March 4; and Tuesday, March 9."],
    ),
    (3, ["Please cancel our meetings on Thursday, March 4 and Tuesday, March 9."]),
    (9, ["Please cancel our meeting on Tuesday, March 9."]),
    (10, []),
  )
  remaining = [
    Step(:call, 1, 2, booked: march(2)),
    Step(:exercise, 20, 20),
    Step(:interview, 1, 2, booked: march(4)),
    Step(:interview, 1, 2, booked: march(4)),
    Step(:final_round, 1, 2, booked: march(9)),
    Step(:decision, 1, 2),
  ]
  board = board_of([waiting("A", remaining), accepted("B", march(9))])
  draft = for_farewell(board, farewells.owed(board, march(today))[0], march(today)).draft
  expect draft.paragraphs.filter(it => it.contains("cancel")) == expected
}

test "declining an offer cancels no meeting, though one was booked before the offer came" {
  booked = waiting("A", [Step(:interview, 1, 2, booked: march(4)), Step(:decision, 1, 2)])
  board = board_of([Application { ..booked, status: :offered(march(9)) }, accepted("B", march(9))])
  draft = for_farewell(board, farewells.owed(board, march(1))[0], march(1)).draft
  expect draft.subject == "Declining your offer" and not draft.body().contains("cancel")
}

// One letter of each kind, to Acme or to Cobalt, whose offer she passes over for Dynamo's.
fn five_letters(acme: Lines, cobalt: Lines) -> List<Message> {
  var board = board_of([
    Application { ..deciding("Acme", 5, 24), lines: acme },
    Application { ..offered("Cobalt", march(12)), lines: cobalt },
    offered("Dynamo", march(19)),
  ])
  offer = plan.best_offer(board, march(1)) else panic("there's an offer")
  asked = requests.extension(offer, plan.standings(board, march(1))) else panic("Acme needs one")
  before: List<Message> = [
    for_time(board, offer, asked),
    for_speed(board, board.applications[0], march(12), march(1)),
    for_accepting(board, offer.application),
  ]
  board.accept(copy board.applications[2])
  before + farewells.owed(board, march(1)).map(it => for_farewell(board, it, march(1)))
}

fn all_lines(tag: Str) -> Lines {
  Lines {
    time: "{tag} time",
    speed: "{tag} speed",
    accepting: "{tag} yes",
    declining: "{tag} no",
    withdrawing: "{tag} bye",
  }
}

test "each letter gains its own line before the closing, and nothing else" {
  plain = five_letters(Lines {}, Lines {})
  added = five_letters(all_lines("Acme"), all_lines("Cobalt"))
  for at, line in ["Cobalt time", "Acme speed", "Cobalt yes", "Cobalt no", "Acme bye"] {
    expect added[at].draft.subject == plain[at].draft.subject
    expect added[at].draft.body()
      == plain[at].draft.body().replace("\n\nThank you.", "\n\n{line}\n\nThank you.")
    expect added[at].draft != plain[at].draft and added[at].line_points_to is none
  }
}

test "a line that mentions another employer is left out of every kind of letter, and flagged" {
  lines = all_lines(each("I prefer you to Dynamo.", "ex-DYNAMO", "Dynamos"))
  letters = five_letters(lines, lines)
  expect letters.map(it => it.draft) == five_letters(Lines {}, Lines {}).map(it => it.draft)
  expect letters.all(it => it.line_points_to == "Dynamo" and not it.has_withheld)
}
