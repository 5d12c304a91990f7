import test_tabs { open_tab }
import ../rules/helpers { march, waiting }
import ../rules/steps { Step }
import ./driver { bars, open_with, verdicts }

with test_tabs

test "marking a date busy moves the answer, and lasts after a reload" {
  tab = open_tab("/")
  tab.click("Free on Thursday, March 4")
  tab.reload()
  expect bars(tab)[0] == "Mar 10 – Mar 17"
}

test "freeing a weekday moves the answer, and can be undone and redone" {
  tab = open_tab("/")
  expect tab.is_disabled("Undo last change")
  tab.click("Wednesdays")
  expect bars(tab)[0] == "Mar 4 – Mar 15"
  tab.press("ctrl+z")
  expect bars(tab)[0] == "Mar 5 – Mar 15"
  tab.click("Redo")
  expect bars(tab)[0] == "Mar 4 – Mar 15"
}

test "with no free day, an employer that needs one has no answer date" {
  tab = open_tab("/")
  tab.click("Tuesdays")
  tab.click("Thursdays")
  expect verdicts(tab)[..2] == ["Needs a free day", "Safely in time"]
  expect bars(tab) == ["Mar 2 – Mar 8", "Until Wed, Mar 10"]
}

test "a day with a booked interview isn't shown as free" {
  tab = open_with([waiting("Acme", [Step(:call, 1, 2, booked: march(3)), Step(:decision, 1, 1)])])
  expect tab.attribute("Free on Tuesday, March 2", "aria-pressed") == "true"
  expect tab.attribute("Free on Wednesday, March 3", "aria-pressed") == "false"
}

test "two tabs keep each other's changes, and neither can undo the other's" {
  (one, two) = (open_tab("/"), open_tab("/"))
  one.click("Mondays")
  two.click("Fridays")
  expect one.attribute("Fridays", "aria-pressed") == "true"
  expect two.attribute("Mondays", "aria-pressed") == "true"
  expect one.is_disabled("Undo last change")
}
