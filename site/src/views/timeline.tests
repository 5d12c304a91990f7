import test_tabs { BrowserTab, css, open_tab, role, wait }
import ../rules/helpers { deciding, march, offered, promising }
import ./driver { bars, open_acme_and_cobalt, open_with, ranking, sign, verdicts }

with test_tabs

// How many days' widths from the start of March 1 a place on the screen is.
fn days_across(tab: BrowserTab, x: F64) -> Text {
  first = tab.bounding_box(css(`[data-day="Mar 1"]`))
  ((x - first.x) / first.width).abs().to_fixed(1)
}

fn middles(tab: BrowserTab, selector: Str) -> List<Text> {
  tab.bounding_boxes(css(selector)).map(box => days_across(tab, box.x + box.width / 2.0))
}

test "the lanes are in order of preference, and leave out what's closed" {
  tab = open_tab("/")
  expect ranking(tab)
    == ["Halcyon Labs", "Juniper Health", "Marlow Bank", "Tern Travel", "Copperleaf"]
  expect bars(tab)[..3] == ["Mar 5 – Mar 15", "Mar 2 – Mar 8", "Until Wed, Mar 10"]
}

test "bars, steps, free days and the deadline are drawn under their dates" {
  tab = open_tab("/")
  drawn = tab.bounding_boxes(css(".bar"))
  expect drawn.map(bar => days_across(tab, bar.x)) == ["4.0", "1.0", "0.0", "10.0", "10.0"]
  expect drawn.map(bar => days_across(tab, bar.x + bar.width))
    == ["15.0", "8.0", "10.0", "17.0", "25.0"]
  expect middles(tab, "[data-outlook=uncertain] .quick .stop") == ["1.5", "3.5"]
  expect middles(tab, "[data-outlook=uncertain] .slow .stop") == ["3.5", "8.5"]
  expect middles(tab, ".stripe.free")[..3] == ["1.5", "3.5", "8.5"]
  expect middles(tab, ".deadline") == ["10.0"]
  asked = tab.bounding_box(css(".extension"))
  expect [asked.x, asked.x + asked.width].map(x => days_across(tab, x)) == ["10.0", "16.0"]
}

test "ranking an employer above the offer gives it a verdict, whatever is closed" {
  tab = open_with([deciding("A", 1, 2), offered("B", march(5)), deciding("C", 7, 9)])
  tab.click("No offer from A")
  tab.focus(css(".ranking li:first-child .sortable-handle"))
  for key in ["space", "down", "space"] { tab.press(key) }
  expect ranking(tab) == ["C", "B"]
  expect verdicts(tab) == ["Too late at this pace", "Your best offer"]
}

test "the timeline shows 28 days, and grows by weeks to fit the longest wait, up to 120" {
  (longest, days_shown, dates) = each<(Int, Int, Text)>(
    (24, 28, "Mar 8 – Mar 25"),
    (30, 35, "Mar 8 – Mar 31"),
    (200, 120, "Mar 8 – Sep 17"),
  )
  tab = open_acme_and_cobalt(acme: deciding("Acme", 5, longest))
  sign(tab, "Sam")
  expect (tab.count(css("[data-day]")), bars(tab)[0]) == (days_shown, dates)
}

test "an answer that's beyond the timeline is written out" {
  tab = open_with([deciding("A", 200, 210)])
  expect tab.texts(css(".track")) == ["Answer Sep 17 – Sep 27"]
}

test "the keyboard can find out a step's date" {
  tab = open_tab("/")
  tab.press_in("Open Halcyon Labs", "tab")
  wait(1s)
  expect tab.texts(role(:tooltip)) == ["Interview: Tue, Mar 2 at the earliest"]
}

test "everything that has a tooltip can take the focus" {
  tab = open_tab("/")
  expect tab.count(css("[data-tip]")) > 0
  expect tab.count(css(`[data-tip]:not(button):not([tabindex="0"])`)) == 0
}

test "a promise is written in its lane, and drawn under its date while that's on the timeline" {
  tab = open_with([
    promising(deciding("A", 5, 24), march(10)),
    promising(deciding("B", 1, 3), march(40)),
    promising(deciding("C", 1, 3), march(0)),
    offered("D", march(12)),
  ])
  expect tab.texts(css(".lane .promise"))
    == ["Promised by Wed, Mar 10", "Promised by Fri, Apr 9", "Missed promise: Feb 28"]
  expect middles(tab, ".promised-day") == ["9.5", "39.5"]
  ends = tab.bounding_boxes(css(".slow .line")).map(line => days_across(tab, line.x + line.width))
  expect ends == ["24.5", "39.5", "3.5"]
}

fn open_long_board() -> BrowserTab {
  open_with(List.filled_by(25, n => deciding("Firm{n}", 8, 100)))
}

test "the dates stay just under the top bar as she scrolls down a long board" {
  set_time_limit(120s)
  tab = open_long_board()
  tab.resize(each(1300, 390), 700)
  tab.hover("Open Firm20")
  expect tab.bounding_box("Open Firm0").y < 0.0
  (bar, day) =
    (tab.bounding_box(css("header:has(nav)")), tab.bounding_box(css(`[data-day="Mar 2"]`)))
  expect day.y == bar.y + bar.height

  // Nothing covers them, and they don't cover a lane that takes the focus.
  tab.click("Free on Tuesday, March 2")
  expect tab.attribute("Free on Tuesday, March 2", "aria-pressed") == "false"
  tab.focus("Open Firm20")
  for _ in 0..24 {
    tab.press("shift+tab")
    expect tab.bounding_box(css(".lanes :focus")).y >= day.y + day.height
  }
}

test "the dates and the lanes scroll sideways together, whichever she moves" {
  set_time_limit(120s)
  tab = open_long_board()
  tab.scroll_by(each(css(".pinned"), "Open Firm0"), 300.0, 0.0)
  wait(1s)
  bar = tab.bounding_boxes(css(".bar"))[0]
  expect tab.bounding_box(css(`[data-day="Mar 1"]`)).x < 0.0 and days_across(tab, bar.x) == "8.0"
}
