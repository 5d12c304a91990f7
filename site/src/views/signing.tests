// The name that she signs her drafts with.
import test_tabs { BrowserTab, css, wait }
import ./driver {
  email_link, look_away, open_acme_and_cobalt, point_at_middle, press_slowly, sign, type_on,
}

with test_tabs

// A browser that has scrolled past a change may hide its effect.
const tall_window = 2400

test "the first press of Copy after she types her name copies that draft, with that name" {
  set_time_limit(120s)
  (width, before, typed, ending) = each<(Int, Str, Str, Str)>(
    (1280, "", "Sam", "Thank you,\nSam"),
    (390, "", "Sam", "Thank you,\nSam"),
    (390, "Sam", "Sam Cobalt", "Thank you."),
  )
  tab = open_acme_and_cobalt()
  tab.resize(width, tall_window)
  sign(tab, before)
  tab.click("Copy message to Cobalt")
  tab.type("Sign as", typed)
  point_at_middle(tab, "Copy message to Acme")
  press_slowly(tab)
  copied = tab.copied() else ""
  expect copied.contains("the position at Acme") and copied.ends_with("useful.\n\n{ending}")
}

test "the first press of Sent counts too, and the email link has her name before it's pressed" {
  set_time_limit(120s)
  tab = open_acme_and_cobalt()
  tab.resize(each(390, 1280), tall_window)
  tab.type("Sign as", "Sam")
  expect email_link(tab, ".for-speed").ends_with("you%2C%0D%0ASam")
  point_at_middle(tab, "Sent to Acme")
  press_slowly(tab)
  tab.reload()
  expect tab.is_checked("Sent to Acme") and tab.value("Sign as") == "Sam"
}

test "a name is one change to undo, however many keys it took" {
  tab = open_acme_and_cobalt()
  tab.resize(1280, tall_window)
  tab.type("Sign as", "Sam Lee")
  tab.press("tab")
  tab.click("Undo last change")
  expect tab.value("Sign as") == "" and tab.is_disabled("Undo last change")
  expect tab.texts(css(".letter p:last-child")) == ["Thank you.", "Thank you."]
}

test "a look at another tab in the middle of her name doesn't run it together" {
  tab = open_acme_and_cobalt()
  tab.resize(1280, tall_window)
  tab.type("Sign as", "Sam ")
  look_away(tab, "Sign as")
  type_on(tab, "Lee")
  expect tab.texts(css(".letter p:last-child")) == ["Thank you, Sam Lee", "Thank you, Sam Lee"]
}
