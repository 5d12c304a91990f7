// Choosing the date to ask for, with "−" and "+".
import test_tabs { BrowserTab, css, open_tab }
import ../rules/helpers { deciding, march, offered }
import ./driver {
  headings, moves, open_acme_and_cobalt, open_with, point_at_middle, press_slowly, sign,
}

with test_tabs

const less = "Ask for less time"
const more = "Ask for more time"

test "she can ask for another date, but not for a weekend or for no extra time" {
  tab = open_tab("/")
  for expected in ["Mon, Mar 15", "Fri, Mar 12", "Thu, Mar 11"] {
    tab.click(less)
    expect tab.texts(css("output")) == ["Until {expected}"]
  }

  expect tab.is_disabled(less) and tab.texts(css(".extension")) == ["+1"]
  expect tab.has_text(css(".for-time .letter"), "until Thursday, March 11?")
  expect tab.is_visible("If they agree, Halcyon Labs could go either way.")
  tab.click("Use the suggested Mar 16")
  tab.click(more)
  expect tab.texts(css(".extension")) == ["Ask for Mar 17"]
}

// The request's heading, its move, and the sentences under the heading.
fn request(tab: BrowserTab) -> List<Text> {
  [headings(tab)[0], moves(tab)[0]] + tab.texts(css(".for-time .why p"))
}

test "a step past 14 days is warned of, and can be undone and redone from the keyboard" {
  on_acme = "If they agree, Acme would answer in time, even at their slowest."
  longer: List<Text> = [
    "Ask Cobalt for 17 more days",
    "Ask Cobalt for 17 more days, until Mon, Mar 29",
    on_acme,
    "Few employers will hold an offer for that long.",
  ]
  tab = open_acme_and_cobalt()
  sign(tab, "Sam")
  tab.click(more)
  expect request(tab) == longer
  tab.press("ctrl+z")
  expect request(tab)
    == ["Ask Cobalt for 14 more days", "Ask Cobalt for 14 more days, until Fri, Mar 26", on_acme]
  tab.press("ctrl+shift+z")
  expect request(tab) == longer
}

test "each press on the same spot moves the date one working day, and does nothing else" {
  set_time_limit(240s)
  tab = open_acme_and_cobalt()
  tab.resize(each(320, 375, 390, 412, 430, 1280), 800)
  for (button, times, expected) in [(less, 2, "Until Wed, Mar 24"), (more, 5, "Until Fri, Apr 2")] {
    expect tab.texts(css("output")) == ["Until Fri, Mar 26"]
    point_at_middle(tab, button)
    for _ in 0..times { press_slowly(tab) }
    expect tab.texts(css("output")) == [expected] and tab.count(css(".firm, dialog")) == 0
    tab.click("Use the suggested Mar 26")
  }
}

// A page can't scroll past its ends to make up for a change.
type Scroll = top | middle | bottom

test "whatever a new date changes on the page, both buttons stay where they are" {
  set_time_limit(300s)
  (width, height, scroll) = each<(Int, Int, Scroll)>(
    (320, 700, :middle),
    (412, 5000, :top),
    (430, 900, :middle),
    (900, 1500, :top),
    (1280, 1800, :bottom),
  )
  tab = open_with([
    deciding("Acme", 5, 24), deciding("Borealis", 30, 35), offered("Cobalt Mining Co", march(12)),
  ])
  tab.resize(width, height)
  tab.click("Sent to Cobalt Mining Co")
  match scroll {
    :top => tab.scroll_by(css("output"), 0.0, -9000.0)
    :middle => tab.hover(css("output"))
    :bottom => tab.scroll_by(css("output"), 0.0, 9000.0)
  }

  start = tab.bounding_box(css(".stepper"))
  for (button, times, expected) in [
    (less, 11, "Until Mon, Mar 15"),
    (more, 20, "Until Mon, Apr 12"),
  ] {
    point_at_middle(tab, button)
    for _ in 0..times {
      press_slowly(tab)
      now = tab.bounding_box(css(".stepper"))
      expect (now.y - start.y).abs() < 2.0 and (now.x, now.width) == (start.x, start.width)
    }

    expect tab.texts(css("output")) == [expected]
  }
}
