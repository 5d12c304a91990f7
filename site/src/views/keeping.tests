import test_tabs { css, open_tab }
import ../rules/helpers { deciding }
import ./driver { add, change, choose_backup, clear_board, open_with, ranking }

with test_tabs

test "the example gives way to an empty board, which stays after a reload" {
  tab = open_tab("/")
  tab.click("Clear it and start my own")
  tab.reload()
  expect ranking(tab) == [] and tab.is_visible("Add your first application")
  expect tab.value("Sign as") == "" and not tab.is_visible("Clear it and start my own")
  tab.click("See an example")
  expect ranking(tab).size == 5
}

test "an example that she has added to is hers, and isn't cleared unasked" {
  tab = open_tab("/")
  add(tab, "Quill")
  expect tab.value("Sign as") == "" and not tab.is_visible("Clear it and start my own")
  tab.click("Clear the board")
  tab.click("Cancel")
  expect ranking(tab) == ["Quill"]
}

test "a backup brings back a board that was cleared" {
  tab = open_with([deciding("Acme", 1, 2)])
  tab.click("Download a backup")
  clear_board(tab)
  expect ranking(tab) == [] and tab.downloads()[0].name == "offer-board-2027-03-01.json"
  choose_backup(tab, tab.downloads()[0].body)
  expect ranking(tab) == ["Acme"]
}

test "a file that isn't a backup changes nothing" {
  tab = open_with([deciding("Acme", 1, 2)])
  choose_backup(tab, each("a résumé", `{"name":"other"}`))
  expect tab.is_visible("That file isn’t a backup of this board.") and ranking(tab) == ["Acme"]
}

test "a saved board that can't be read is reported" {
  tab = open_tab("/")
  tab.store(:local, "board", "damaged")
  tab.reload()
  expect tab.has_text(css("main > .alert"), "Your saved board couldn’t be read.")
}

test "a backup in which two applications share an id is refused" {
  tab = open_tab("/")
  tab.click("Download a backup")
  choose_backup(tab, tab.downloads()[0].text().replace(`"id":2`, `"id":1`))
  expect tab.is_visible("That file isn’t a backup of this board.")
}

test "her first application isn't withdrawn in favor of the example's made-up offer" {
  tab = open_tab("/")
  expect tab.screen().contains("withdraw")
  add(tab, "Quill")
  expect not tab.screen().contains("withdraw") and ranking(tab) == ["Quill"]
}

test "renaming an example keeps just that one, and Undo brings back the rest" {
  tab = open_tab("/")
  change(tab, "Juniper Health", [("Employer", "Quill")])
  expect ranking(tab) == ["Quill"]
  tab.click("Undo last change")
  expect ranking(tab).size == 5 and tab.is_visible("Clear it and start my own")
}

test "her name and her free days aren't replaced unasked, even with no application" {
  tab = open_with([])
  tab.click("Mondays")
  tab.type("Sign as", "Ada")
  tab.click("See an example")
  expect tab.value("Sign as") == "Ada" and tab.is_visible("Remove it all")
}

test "a notice doesn't offer to undo an earlier change, if its own changed nothing" {
  tab = open_with([deciding("Acme", 1, 2), deciding("Bolt", 1, 2)])
  tab.click("No offer from Acme")
  expect tab.is_visible("Undo")
  tab.click("Download a backup")
  choose_backup(tab, tab.downloads()[0].body)
  tab.click("Remove it all")
  expect tab.is_visible("Opened the backup.") and not tab.is_visible("Undo")
}
