import test_tabs { css, open_tab }
import ./rules/application { Application }
import ./rules/helpers { deciding, march, offered, waiting }
import ./rules/steps
import ./views/driver { open_with }

with test_tabs

test "the page and its form fit a phone, even with a very long name" {
  set_time_limit(120s)
  name = "Verylongname".repeat(8)
  tab = open_with([waiting(name, steps.usual), offered("Other{name}", march(9))])
  tab.resize(360, 800)
  expect not tab.overflows_horizontally(css("html"))
  tab.click("Edit {name}")
  expect not tab.overflows_horizontally(css("dialog"))
}

test "the first and last dates that can be entered are drawn" {
  ancient = Application { ..deciding("Acme", 0, 365), since: -719_528 }
  tab = open_with([ancient, offered("Bolt", 2_932_896)])
  expect driver.verdicts(tab) == ["Overdue", "Your best offer"]
  expect tab.count(css(".letter")) == 1
}

test "a long search gets a lane and a draft for each employer" {
  set_time_limit(120s)
  tab = open_with(
    List.filled_by(60, n => waiting("Firm{n}", steps.usual)) + [offered("Bolt", march(19))]
  )
  tab.click("Mondays")
  expect (tab.count(css(".lane")), tab.count(css(".letter"))) == (61, 61)
}

test "random use never breaks the page" {
  set_time_limit(180s)
  open_tab("/").run_random_steps(120)
}
