import ./helpers { accepted, board_of, deciding, march, offered, waiting }
import ./steps { Step }
import ./example

fn three() -> Board { board_of(["A", "B", "C"].map(name => deciding(name, 1, 2))) }
fn order(board: Board) -> Text { board.applications.map(it => it.employer).join("") }

test "ranking moves one application, up or down, and leaves the rest in order" {
  (id, place, expected) = each((3, 0, "CAB"), (1, 1, "BAC"), (1, 9, "BCA"), (7, 0, "ABC"))
  var board = three()
  board.rank(id, place)
  expect order(board) == expected
}

test "an update doesn't bring back an application that was removed" {
  var board = three()
  second = copy board.applications[1]
  board.remove(second)
  board.update(second)
  expect order(board) == "AC"
}

test "a board reads back as it was saved" (board: Board) {
  expect json.try_decode<Board>(json.encode(board)) == board
}

test "a saved board that repeats an id, or has a backward wait, isn't read" {
  (good, bad) = each((`"id":2`, `"id":1`), (`"shortest":1`, `"shortest":3`))
  expect json.try_decode<Board>(json.encode(three()).replace(good, bad)) is none
}

test "every booked meeting takes its day, unless its employer has answered" {
  booking = Step(:call, 1, 1, booked: march(4))
  board = board_of([
    waiting("A", [Step(:call, 1, 1, booked: march(1)), Step(:interview, 1, 1, booked: march(2))]),
    waiting("B", [Step(:exercise, 1, 1, booked: march(3)), Step(:call, 1, 1, booked: march(2))]),
    Application { ..waiting("C", [booking]), status: :offered(march(9)) },
    Application { ..waiting("D", [booking]), status: :closed },
  ])
  expect [1, 2, 3, 4, 5, 6].filter(day => board.open_days().is_free(march(day))) == [3, 4, 5]
}

test "a change to one application can't reach another by taking its id" {
  var board = three()
  board.amend(1, it => (it.id, it.employer) = (2, "X"))
  expect board.save(
    Application { ..board.applications[1], employer: "Y" },
    copy board.applications[2],
    none,
    stamp: 1,
  )
  expect order(board) == "XBY" and board.applications.map(it => it.id) == [1, 2, 3]
}

type Part = role | contact | status | process

fn changed(original: Application, parts: [Part], by: Int) -> Application {
  var it = original
  if parts.has(:role) { it.role = "Role {by}" }
  if parts.has(:contact) { it.contact = "Contact {by}" }
  if parts.has(:status) { it.set_status(:offered(march(10 + by))) }
  if parts.has(:process) {
    (it.since, it.remaining) = (march(-by), [Step(:decision, by, 9)])
  }

  it
}

test "a form's changes land on top of another tab's" (typed: List<Part>, saved: List<Part>) {
  var board = three()
  original = copy board.applications[1]
  other_tabs = Application { ..changed(original, saved, 1), asked_on: march(1) }
  board.update(other_tabs)
  expect board.save(changed(original, typed, 2), original, none, stamp: 1)
  expect board.applications[1] == changed(other_tabs, typed, 2)
}

test "a board that was saved before there were stamps still opens" {
  saved = `{"applications":[{"id":1,"employer":"A","since":20878}]}`
  expect json.try_decode<Board>(saved) == board_of([waiting("A", steps.usual)])
}

test "a form can't delete a newcomer that has its id and its employer" {
  var board = three()
  opened = copy board.applications[2]
  board.remove(opened)
  expect board.save(deciding("C", 1, 2), none, none, stamp: 1)
  board.remove(opened)
  expect order(board) == "ABC" and board.applications[2].id == opened.id
}

test "a made-up offer that has been deleted isn't added back, even under a name of her own" {
  var board = example.on(march(1))
  offer = copy board.applications[2]
  board.remove(offer)
  typed = Application { ..offer, employer: each("Marlow Bank", "Quill") }
  expect not board.save(typed, offer, none, stamp: 1)
  expect board.is_example and board.applications.size == 5
}

test "an application can be added whatever ids a saved board has" (drawn: Int) {
  id = each(drawn, Int.max_value(), Int.max_value() - 1, Int.min_value(), -1, 0)
  var board =
    json.try_decode<Board>(json.encode(three()).replace(`"id":2`, `"id":` + "{id}")) else return
  for name in ["D", "E"] { _ = board.add(deciding(name, 1, 2)) }
  expect order(board) == "ABCDE"
}

fn two_offers() -> Board { board_of([offered("A", march(9)), offered("B", march(-3))]) }

test "an offer is accepted, even if it has expired, and then no other is" {
  var board = two_offers()
  (first, second) = (copy board.applications[0], copy board.applications[1])
  board.accept(second)
  board.accept(first)
  expect board.applications.map(it => it.is_accepted()) == [false, true]
  expect board.obstacle_to_accepting(first) == :accepted_another("B")
  expect board.obstacle_to_accepting(second) is none
}

test "an offer isn't accepted once it's closed, nor is a newcomer in its place" {
  var board = two_offers()
  opened = copy board.applications[1]
  board.move(opened.id, :closed, march(1))
  expect board.obstacle_to_accepting(opened) == :not_an_offer
  board.remove(opened)
  expect board.save(offered("B", march(9)), none, none, stamp: 1)
  board.accept(opened)
  expect board.obstacle_to_accepting(opened) == :removed and board.accepted() is none
}

test "a farewell closes nothing unless another offer is accepted" {
  var board = board_of([offered("A", march(9)), deciding("B", 1, 2)])
  board.let_go(2, march(1))
  board.accept(copy board.applications[0])
  board.let_go(1, march(1))
  expect board.applications.map(it => it.stage()) == [:offer, :deciding]
}

test "a saved board with two accepted offers isn't read" {
  saved = json.encode(board_of([accepted("A", march(9)), offered("B", march(9))]))
  expect json.try_decode<Board>(saved)?.accepted()?.employer == "A"
  expect json.try_decode<Board>(saved.replace(`"B"`, `"B","choice":"accepted"`)) is none
}

test "a form that was opened on an accepted offer never accepts it a second time" {
  var board = board_of([accepted("A", march(9)), offered("B", march(9))])
  opened = copy board.applications[0]
  is_removed = each(true, false)
  if is_removed { board.remove(opened) } else { board.amend(1, it => it.take_back_acceptance()) }

  board.accept(copy (board.find(2) else panic("B is still there")))
  typed = Application { ..opened, status: :offered(march(each(9, 10))) }
  expect board.save(typed, opened, none, stamp: 1) == not is_removed
  expect order(board) == (if is_removed { "B" } else { "AB" }) and board.accepted()?.employer == "B"
}

test "an acceptance outlasts a new deadline from an older form, but not a closing" {
  var board = two_offers()
  opened = copy board.applications[0]
  board.accept(opened)
  expect board.save(Application { ..opened, status: :offered(march(15)) }, opened, none, stamp: 1)
  expect board.accepted()?.status == :offered(march(15))
  board.move(opened.id, :closed, march(1))
  board.amend(opened.id, it => it.set_status(:offered(march(15))))
  expect board.accepted() is none
}
