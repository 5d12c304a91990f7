import ./advice
import ./helpers { accepted, board_of, deciding, march, offered }
import ./outbox

fn order(applications: [Application]) -> Text {
  owed(board_of(applications), march(3)).map(it => it.to.employer).join("")
}

test "offers are declined by deadline and then by preference, before any withdrawal" {
  others = [
    deciding("A", 1, 2),
    offered("B", march(9)),
    offered("C", march(3)),
    offered("D", march(2)),
    offered("E", march(9)),
    Application { ..deciding("F", 1, 2), status: :closed },
    deciding("G", 1, 2),
  ]
  expect order(others) == ""
  expect order(others + [accepted("H", march(each(1, 5)))]) == "CBEAG"
}

test "another application to the employer that she has accepted is let go too" {
  board = board_of([accepted("A", march(9)), deciding("A", 1, 2)])
  expect owed(board, march(1)).map(it => it.to.id) == [2]
}

type Name = cobalt | shouted | acme | longer
data Other { name: Name, is_offer: Bool, has_role: Bool }

table spelled(name: Name) -> Str {
  :cobalt  => "Cobalt"
  :shouted => "COBALT"
  :acme    => "Acme"
  :longer  => "Cobalt Mining"
}

test "all that goes to her new employer says that it's about the other one, and nothing else does" (
  drawn: List<Other>,
  job: Name,
  place: Size,
) {
  var applications = drawn.map(it => Application {
    ..if it.is_offer {
      offered(spelled(it.name), march(9))
    } else {
      deciding(spelled(it.name), 1, 2)
    },
    role: if it.has_role { "Writer" } else { "" },
  })

  applications.insert(place % (drawn.size + 1), accepted(spelled(job), march(9)))
  board = board_of(applications)
  for farewell in owed(board, march(1)) {
    is_her_employer = farewell.to.employer.lower_ascii() == spelled(job).lower_ascii()
    move = advice.farewell(farewell)
    draft = outbox.for_farewell(board, farewell, march(1)).draft
    expect move.contains(" your other ") == is_her_employer
    expect move.contains("(Writer)") == (is_her_employer and farewell.to.role == "Writer")
    expect draft.subject.contains(" other ") == is_her_employer
    expect draft.body().contains("with you, and that stands.") == is_her_employer
    expect draft.body().contains("accepted another position") == not is_her_employer
  }
}
