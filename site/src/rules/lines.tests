import json
import ./application { Application }
import ./board { Board }
import ./example
import ./helpers { board_of, deciding, march, offered }

expect from_typed("  Hello,  there.\u{a0} ") == "Hello,  there."
expect from_typed(" \t ") == ""
expect from_typed("One\ntwo\u{2028}three\n") == "One two three"

test "a line has up to 300 characters, not counting the spaces at its ends" {
  character = each("a", "’", "😀")
  expect from_typed(" {character.repeat(300)} ") == character.repeat(300)
  expect from_typed(character.repeat(301)) is none
}

fn with_a_line() -> Board {
  var board = board_of([deciding("Acme", 1, 2), offered("Bolt", march(9))])
  board.write_line(copy board.applications[0], :speed, "Mine")
  board
}

test "a line is kept for one application and one kind of letter" {
  expect with_a_line().applications.map(it => it.lines) == [Lines { speed: "Mine" }, Lines {}]
}

test "a line isn't given to a newcomer that has its application's id and employer" {
  var board = with_a_line()
  opened = copy board.applications[1]
  board.remove(opened)
  expect board.save(offered("Bolt", march(9)), none, none, stamp: 1)
  board.write_line(opened, :time, "Late")
  expect board.applications[1].id == opened.id and board.applications[1].lines == Lines {}
}

test "a form keeps the line that's saved, whatever it was when the form opened" {
  var board = with_a_line()
  opened = copy board.applications[0]
  board.write_line(opened, :speed, "Newer")
  typed = Application { ..opened, employer: "Acme Ltd", status: :offered(march(5)) }
  expect board.save(typed, opened, none, stamp: 1)
  expect board.applications[0].lines == Lines { speed: "Newer" }
}

test "a line stays through another tab's renaming, and an older form makes no copy" {
  var board = with_a_line()
  opened = copy board.applications[0]
  expect board.save(Application { ..opened, employer: "Apex" }, opened, none, stamp: 1)
  expect not board.save(opened, opened, none, stamp: 2)
  expect board.applications.map(it => "{it.employer}:{it.lines.speed}") == ["Apex:Mine", "Bolt:"]
}

test "a line for a made-up employer doesn't go to the one that she puts in its place" {
  var board = example.on(march(1))
  board.write_line(copy board.applications[0], :speed, "Mine")
  opened = copy board.applications[0]
  expect board.save(Application { ..opened, employer: "Quill" }, opened, none, stamp: 1)
  expect board.applications.map(it => it.lines) == [Lines {}]
}

test "a board that was saved before there were lines opens with none" {
  saved = `{"applications":[{"id":1,"employer":"A","since":20878,"is_firm":false}]}`
  expect json.try_decode<Board>(saved)?.applications.map(it => it.lines) == [Lines {}]
}

test "a saved line that's too long, or isn't one paragraph, isn't read" {
  saved = json.encode(with_a_line())
  expect json.try_decode<Board>(saved) == with_a_line()
  expect json.try_decode<Board>(saved.replace("Mine", each("a".repeat(301), "a\\nb"))) is none
}
