// An employer that has refused to give her more time.
import test_tabs { BrowserTab, css }
import ./driver { change, headings, hurry_acme, moves, open_acme_and_cobalt }

with test_tabs

// How often time is asked for in the messages and the timeline, and how many cards are marked.
fn signs(tab: BrowserTab) -> List<Int> {
  [".for-time", ".extension", ".firm"].map(selector => tab.count(css(selector)))
}

test "once they've said no, she asks for no time until the deadline changes" {
  tab = open_acme_and_cobalt()
  if each(false, true) { tab.click("Sent to Cobalt") }
  expect signs(tab) == [1, 1, 0]
  tab.click("They said no")
  tab.reload()
  expect signs(tab) == [0, 0, 1] and tab.texts(css(".firm")) == ["Deadline is firm"]
  expect moves(tab) == [hurry_acme, "Answer Cobalt by Fri, Mar 12. That date is firm"]
  expect headings(tab) == ["Hurry Acme"]
  change(tab, "Cobalt", [("Last day to accept", "2027-03-15")])
  expect moves(tab)[0] == "Ask Cobalt for 11 more days, until Fri, Mar 26"
  expect signs(tab) == [1, 1, 0]
}

test "removing the firm mark, or undoing it, brings the request back" {
  tab = open_acme_and_cobalt()
  before = moves(tab)
  tab.click("They said no")
  tab.click(each("Remove the firm mark from Cobalt", "Undo last change"))
  expect moves(tab) == before and signs(tab) == [1, 1, 0]
}

test "the firm mark outlasts a change to the rest of the form" {
  tab = open_acme_and_cobalt()
  tab.click("They said no")
  change(tab, "Cobalt", [("Role", "Designer")])
  expect signs(tab) == [0, 0, 1]
}
