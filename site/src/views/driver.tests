import json
import test_tabs { BrowserTab, css, open_blank_tab, open_tab, wait }
import ../rules/application { Application }
import ../rules/days { Weekday }
import ../rules/helpers { board_of }

// Opens the page with these applications saved. Every working day is free, unless `usual` is given.
pub fn open_with(
  applications: [Application],
  zone: Str? = none,
  usual: List<Weekday> = [1, 2, 3, 4, 5],
) -> BrowserTab {
  var board = board_of(applications)
  board.calendar.usual = usual
  tab = open_blank_tab()
  if zone is some(name) { tab.set_time_zone(name) }
  tab.visit("/")
  tab.store(:local, "board", json.encode(board))
  tab
}

// The page is closed meanwhile, so that its timer needn't tick through every day.
pub fn come_back_after(tab: BrowserTab, days: Int = 1) -> BrowserTab {
  tab.close()
  wait(24h * days)
  open_tab("/")
}

pub fn accept(tab: BrowserTab, employer: Str) {
  tab.click("Accept the offer from {employer}")
  tab.click("I’ve accepted")
}

pub fn choose_backup(tab: BrowserTab, contents: [u8]) {
  tab.add_file("backup.json", "application/json", contents)
  tab.type(css("input[type=file]"), "backup.json")
}

// As she goes to another tab, a browser tells the box that she has left it, but keeps the cursor
// there.
pub fn look_away(tab: BrowserTab, box: Str) {
  for event in ["change", "blur"] { tab.fire_event(box, event) }
}

// Types after what's there, wherever the cursor is.
pub fn type_on(tab: BrowserTab, text: Str) {
  for key in text.chars { tab.press("{key}") }
}

pub fn verdicts(tab: BrowserTab) -> List<Text> { tab.texts(css(".lane .verdict")) }
pub fn bars(tab: BrowserTab) -> List<Text> { tab.texts(css(".bar")) }
pub fn moves(tab: BrowserTab) -> List<Text> { tab.texts(css(".moves li")) }
pub fn ranking(tab: BrowserTab) -> List<Text> { tab.texts(css(".lane strong")) }
