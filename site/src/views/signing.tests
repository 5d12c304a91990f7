// The name that she signs her drafts with.
import test_tabs { css }
import ./driver { open_acme_and_cobalt, paragraphs }

with test_tabs

test "a name is one change to undo, however many keys it took" {
  tab = open_acme_and_cobalt()
  tab.type("Sign as", "Sam Lee")
  tab.press("tab")
  tab.click("Undo last change")
  expect tab.value("Sign as") == "" and tab.is_disabled("Undo last change")
  expect tab.texts(css(".letter p:last-child")) == ["Thank you.", "Thank you."]
}

test "a name that she has only just typed signs her acceptance, and is one change to undo" {
  tab = open_acme_and_cobalt()
  tab.type("Sign as", "Sam Lee ")
  tab.click("Accept the offer from Cobalt")
  expect paragraphs(tab, "dialog").last() == "Thank you, Sam Lee"
  tab.click(css("dialog .send button"))
  expect (tab.copied() else "").ends_with("\n\nThank you,\nSam Lee")
  tab.click("Cancel")
  tab.click("Undo last change")
  expect tab.value("Sign as") == "" and tab.is_disabled("Undo last change")
}
