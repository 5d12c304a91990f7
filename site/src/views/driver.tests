import json
import test_tabs { BrowserTab, css, open_blank_tab }
import ../rules/application { Application }
import ../rules/helpers { board_of }

// Opens the page with these applications saved, and with every working day free.
pub fn open_with(applications: [Application], zone: Str? = none) -> BrowserTab {
  tab = open_blank_tab()
  if zone is some(name) { tab.set_time_zone(name) }
  tab.visit("/")
  tab.store(:local, "board", json.encode(board_of(applications)))
  tab
}

pub fn verdicts(tab: BrowserTab) -> List<Text> { tab.texts(css(".lane .verdict")) }
pub fn bars(tab: BrowserTab) -> List<Text> { tab.texts(css(".bar")) }
pub fn ranking(tab: BrowserTab) -> List<Text> { tab.texts(css(".lane strong")) }
