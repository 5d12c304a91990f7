// The name that she signs her drafts with.
import test_tabs { BrowserTab, css, wait }
import ../rules/helpers { deciding, march, offered }
import ./driver { look_away, open_with, type_on }

with test_tabs

// The window is tall, since a browser that has scrolled past a change may hide its effect.
fn open_board(width: Int) -> BrowserTab {
  tab = open_with([deciding("Acme", 5, 24), offered("Cobalt", march(12))])
  tab.resize(width, 2400)
  tab
}

// The page has time to move between the two halves of the press, as it does under a hand. Measuring
// the target takes the test to Chromium, since nothing moves in a browser that has no layout.
fn press_slowly(tab: BrowserTab, target: Str) {
  place = tab.bounding_box(target)
  tab.point_at(target, place.width / 2.0, place.height / 2.0)
  tab.pointer_down()
  wait(200ms)
  tab.pointer_up()
}

test "the first press of Copy after she types her name copies that draft, with that name" {
  set_time_limit(120s)
  (width, before, typed, ending) = each<(Int, Str, Str, Str)>(
    (1280, "", "Sam", "Thank you,\nSam"),
    (390, "", "Sam", "Thank you,\nSam"),
    (390, "Sam", "Sam Cobalt", "Thank you."),
  )
  tab = open_board(width)
  tab.type("Sign as", before)
  tab.press("enter")
  tab.click("Copy message to Cobalt")
  tab.type("Sign as", typed)
  press_slowly(tab, "Copy message to Acme")
  copied = tab.copied() else ""
  expect copied.contains("the position at Acme") and copied.ends_with("useful.\n\n{ending}")
}

test "the first press of Sent counts too, and the email link has her name before it's pressed" {
  set_time_limit(120s)
  tab = open_board(each(390, 1280))
  tab.type("Sign as", "Sam")
  expect (tab.attribute(css(".for-speed a"), "href") else "").ends_with("you%2C%0D%0ASam")
  press_slowly(tab, "Sent to Acme")
  tab.reload()
  expect tab.is_checked("Sent to Acme") and tab.value("Sign as") == "Sam"
}

test "a name is one change to undo, however many keys it took" {
  tab = open_board(1280)
  tab.type("Sign as", "Sam Lee")
  tab.press("tab")
  tab.click("Undo last change")
  expect tab.value("Sign as") == "" and tab.is_disabled("Undo last change")
  expect tab.texts(css(".letter p:last-child")) == ["Thank you.", "Thank you."]
}

test "a look at another tab in the middle of her name doesn't run it together" {
  tab = open_board(1280)
  tab.type("Sign as", "Sam ")
  look_away(tab, "Sign as")
  type_on(tab, "Lee")
  expect tab.texts(css(".letter p:last-child")) == ["Thank you, Sam Lee", "Thank you, Sam Lee"]
}
