// What the page tests share: ways to open the page, to work it and to read it back.
import json
import test_tabs { BrowserTab, css, open_blank_tab, open_tab, wait }
import ../rules/application { Application }
import ../rules/days { Weekday }
import ../rules/example
import ../rules/helpers { board_of, deciding, march, offered }

// Opens the page with these applications saved. Every working day is free, unless `usual` is given.
pub fn open_with(
  applications: [Application],
  zone: Str? = none,
  usual: List<Weekday> = [1, 2, 3, 4, 5],
) -> BrowserTab {
  var board = board_of(applications)
  board.calendar.usual = usual
  tab = open_blank_tab()
  if zone is some(name) { tab.set_time_zone(name) }
  tab.visit("/")
  tab.store(:local, "board", json.encode(board))
  tab
}

// The board that most tests start from. Her favorite, Acme, might miss the deadline of her second
// choice, Cobalt. The `others` rank below both.
pub fn open_acme_and_cobalt(
  acme: Application = deciding("Acme", 5, 24),
  others: List<Application> = [],
) -> BrowserTab {
  open_with([acme, offered("Cobalt", march(12))] + others)
}

// Two of the moves on that board.
pub const hurry_acme = "Ask Acme to decide by Thu, Mar 11"
pub const answer_cobalt = "Answer Cobalt by Fri, Mar 12, unless they agree to wait"

// The example's applications, on a board of her own, so that adding another leaves them there.
pub fn open_own() -> BrowserTab { open_with(example.on(march(1)).applications) }

// The page is closed meanwhile, so that its timer needn't tick through every day.
pub fn come_back_after(tab: BrowserTab, days: Int = 1) -> BrowserTab {
  tab.close()
  wait(24h * days)
  open_tab("/")
}

// A label in an application's form, and what she types or chooses there.
pub type Field = (Str, Str)

// Fills in the form that's open, and presses Save.
pub fn save_form(tab: BrowserTab, fields: [Field]) {
  for (label, text) in fields { tab.type(label, text) }
  tab.click("Save")
}

pub fn add(tab: BrowserTab, employer: Str, fields: [Field] = []) {
  tab.click("Add application")
  tab.type("Employer", employer)
  save_form(tab, fields)
}

pub fn change(tab: BrowserTab, employer: Str, fields: [Field]) {
  tab.click("Edit {employer}")
  save_form(tab, fields)
}

pub fn make_offer(tab: BrowserTab, employer: Str, deadline: Str) {
  change(tab, employer, [("Stage", "Offer"), ("Last day to accept", deadline)])
}

pub fn delete(tab: BrowserTab, employer: Str) {
  tab.click("Edit {employer}")
  tab.click("Delete")
}

pub fn clear_board(tab: BrowserTab) {
  tab.click("Clear the board")
  tab.click("Remove it all")
}

pub fn accept(tab: BrowserTab, employer: Str) {
  tab.click("Accept the offer from {employer}")
  tab.click("I’ve accepted")
}

pub fn sign(tab: BrowserTab, name: Str) {
  tab.type("Sign as", name)
  tab.press("enter")
}

pub fn choose_backup(tab: BrowserTab, contents: [u8]) {
  tab.add_file("backup.json", "application/json", contents)
  tab.type(css("input[type=file]"), "backup.json")
}

// As she goes to another tab, a browser tells the box that she has left it, but keeps the cursor
// there.
pub fn look_away(tab: BrowserTab, box: Str) {
  for event in ["change", "blur"] { tab.fire_event(box, event) }
}

// Types after what's there, wherever the cursor is.
pub fn type_on(tab: BrowserTab, text: Str) {
  for key in text.chars { tab.press("{key}") }
}

// Measuring the target takes a test to Chromium. Nothing moves in a browser that has no layout.
pub fn point_at_middle(tab: BrowserTab, target: Str) {
  place = tab.bounding_box(target)
  tab.point_at(target, place.width / 2.0, place.height / 2.0)
}

// Presses wherever the pointer is. As under a hand, the page has time to move between the two
// halves of the press, and the next press comes too late to be half of a double click.
pub fn press_slowly(tab: BrowserTab) {
  tab.pointer_down()
  wait(200ms)
  tab.pointer_up()
  wait(600ms)
}

pub fn verdicts(tab: BrowserTab) -> List<Text> { tab.texts(css(".lane .verdict")) }
pub fn bars(tab: BrowserTab) -> List<Text> { tab.texts(css(".bar")) }
pub fn moves(tab: BrowserTab) -> List<Text> { tab.texts(css(".moves li")) }
pub fn ranking(tab: BrowserTab) -> List<Text> { tab.texts(css(".lane strong")) }
pub fn headings(tab: BrowserTab) -> List<Text> { tab.texts(css(".request h3")) }
pub fn alerts(tab: BrowserTab) -> List<Text> { tab.texts(css("dialog .alert")) }
pub fn previewed(tab: BrowserTab) -> List<Text> { tab.texts(css(".preview")) }

// `letter` selects what holds a draft, such as ".for-speed" or "dialog".
pub fn line_box(letter: Str) -> Text { css("{letter} input:not([type=checkbox])") }

pub fn paragraphs(tab: BrowserTab, letter: Str) -> List<Text> {
  tab.texts(css("{letter} .letter p"))
}

pub fn email_link(tab: BrowserTab, letter: Str) -> Text {
  tab.attribute(css("{letter} a"), "href") else ""
}
