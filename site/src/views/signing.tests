// The name that she signs her drafts with.
import test_tabs { BrowserTab, wait }
import ../rules/helpers { deciding, march, offered }
import ./driver { open_with }

with test_tabs

// The window is tall, since a browser that has scrolled past a change may hide its effect.
fn open_board(width: Int) -> BrowserTab {
  tab = open_with([deciding("Acme", 5, 24), offered("Cobalt", march(12))])
  tab.resize(width, 2400)
  tab
}

// The page has time to move between the two halves of the press, as it does under a hand.
fn press_slowly(tab: BrowserTab, target: Str) {
  tab.hover(target)
  tab.pointer_down()
  wait(200ms)
  tab.pointer_up()
}

test "the first press of Copy after she types her name copies that draft, with that name" {
  set_time_limit(120s)
  (width, before, typed, ending) = each<(Int, Str, Str, Str)>(
    (1280, "", "Sam", "Thank you,\nSam"),
    (390, "", "Sam", "Thank you,\nSam"),
    (390, "Sam", "Sam Cobalt", "Thank you."),
  )
  tab = open_board(width)
  tab.type("Sign as", before)
  tab.press("enter")
  tab.click("Copy message to Cobalt")
  tab.type("Sign as", typed)
  press_slowly(tab, "Copy message to Acme")
  copied = tab.copied() else ""
  expect copied.contains("the position at Acme") and copied.ends_with("useful.\n\n{ending}")
}
