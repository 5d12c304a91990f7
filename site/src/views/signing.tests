// The name that she signs her drafts with.
import test_tabs { css }
import ./driver { open_acme_and_cobalt }

with test_tabs

test "a name is one change to undo, however many keys it took" {
  tab = open_acme_and_cobalt()
  tab.type("Sign as", "Sam Lee")
  tab.press("tab")
  tab.click("Undo last change")
  expect tab.value("Sign as") == "" and tab.is_disabled("Undo last change")
  expect tab.texts(css(".letter p:last-child")) == ["Thank you.", "Thank you."]
}
