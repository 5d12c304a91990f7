import ./helpers { board_of, deciding, march, waiting }
import ./steps { Step }

fn three() -> Board { board_of(["A", "B", "C"].map(name => deciding(name, 1, 2))) }
fn order(board: Board) -> Text { board.applications.map(it => it.employer).join("") }

test "ranking moves one application, up or down, and leaves the rest in order" {
  (id, place, expected) = each((3, 0, "CAB"), (1, 1, "BAC"), (1, 9, "BCA"), (7, 0, "ABC"))
  var board = three()
  board.rank(id, place)
  expect order(board) == expected
}

test "an update doesn't bring back an application that was removed" {
  var board = three()
  second = copy board.applications[1]
  board.remove(second)
  board.update(second)
  expect order(board) == "AC"
}

test "a board reads back as it was saved" (board: Board) {
  expect json.try_decode<Board>(json.encode(board)) == board
}

test "a saved board that repeats an id, or has a backward wait, isn't read" {
  (good, bad) = each((`"id":2`, `"id":1`), (`"shortest":1`, `"shortest":3`))
  expect json.try_decode<Board>(json.encode(three()).replace(good, bad)) is none
}

test "every booked meeting takes its day, unless its employer has answered" {
  booking = Step(:call, 1, 1, booked: march(4))
  board = board_of([
    waiting("A", [Step(:call, 1, 1, booked: march(1)), Step(:interview, 1, 1, booked: march(2))]),
    waiting("B", [Step(:exercise, 1, 1, booked: march(3)), Step(:call, 1, 1, booked: march(2))]),
    Application { ..waiting("C", [booking]), status: :offered(march(9)) },
    Application { ..waiting("D", [booking]), status: :closed },
  ])
  expect [1, 2, 3, 4, 5, 6].filter(day => board.open_days().is_free(march(day))) == [3, 4, 5]
}

test "a change to one application can't reach another by taking its id" {
  var board = three()
  board.amend(1, it => (it.id, it.employer) = (2, "X"))
  board.put(
    Application { ..board.applications[1], employer: "Y" },
    copy board.applications[2],
    none,
    stamp: 1,
  )
  expect order(board) == "XBY" and board.applications.map(it => it.id) == [1, 2, 3]
}

type Part = role | contact | status | process

fn changed(original: Application, parts: [Part], by: Int) -> Application {
  var it = original
  if parts.has(:role) { it.role = "Role {by}" }
  if parts.has(:contact) { it.contact = "Contact {by}" }
  if parts.has(:status) { it.set_status(:offered(march(10 + by))) }
  if parts.has(:process) {
    (it.since, it.remaining) = (march(-by), [Step(:decision, by, 9)])
  }

  it
}

test "a form's changes land on top of another tab's" (typed: List<Part>, saved: List<Part>) {
  var board = three()
  original = copy board.applications[1]
  other_tabs = Application { ..changed(original, saved, 1), asked_on: march(1) }
  board.update(other_tabs)
  board.save(changed(original, typed, 2), original, none, stamp: 1)
  expect board.applications[1] == changed(other_tabs, typed, 2)
}

test "a board that was saved before there were stamps still opens" {
  saved = `{"applications":[{"id":1,"employer":"A","since":20878}]}`
  expect json.try_decode<Board>(saved) == board_of([waiting("A", steps.usual)])
}

test "a form can't delete a newcomer that has its id and its employer" {
  var board = three()
  opened = copy board.applications[2]
  board.remove(opened)
  board.save(deciding("C", 1, 2), deciding("", 1, 2), none, stamp: 1)
  board.remove(opened)
  expect order(board) == "ABC" and board.applications[2].id == opened.id
}

test "a made-up offer that a form adds back to the example is still made up" {
  var board = example.on(march(1))
  offer = copy board.applications[2]
  board.remove(offer)
  board.save(offer, offer, none, stamp: 1)
  expect board.is_example and board.applications.size == 6
}

test "an application can be added whatever ids a saved board has" (drawn: Int) {
  id = each(drawn, Int.max_value(), Int.max_value() - 1, Int.min_value(), -1, 0)
  var board =
    json.try_decode<Board>(json.encode(three()).replace(`"id":2`, `"id":` + "{id}")) else return
  for name in ["D", "E"] { _ = board.add(deciding(name, 1, 2)) }
  expect order(board) == "ABCDE"
}
