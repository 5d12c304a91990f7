import test_tabs { css, open_tab }
import ./rules/application { Application }
import ./rules/helpers { deciding, march, offered, waiting }
import ./rules/steps { Step }
import ./views/driver {
  add, answer_cobalt, bars, come_back_after, headings, hurry_acme, moves, open_with, ranking,
  verdicts,
}

with test_tabs

test "the worked example in README.md runs as shown, on any day of the week" {
  set_time_limit(120s)
  tab = come_back_after(open_tab("/"), days: each(0..7))
  tab.click("Clear it and start my own")
  add(tab, "Acme", fields: [
    ("Stage", "Deciding"),
    ("Waiting since", "2027-03-01"),
    ("Shortest wait for step 1", "7"),
    ("Longest wait for step 1", "14"),
  ])
  add(tab, "Cobalt", fields: [("Stage", "Offer"), ("Last day to accept", "2027-03-12")])
  expect (verdicts(tab)[0], bars(tab)[0]) == ("Could go either way", "Mar 8 – Mar 15")
  expect moves(tab) == ["Ask Cobalt for 4 more days, until Tue, Mar 16", hurry_acme, answer_cobalt]
  expect headings(tab) == ["Ask Cobalt for 4 more days", "Hurry Acme"]
  tab.click("They agreed…")
  tab.click("Save")
  expect verdicts(tab)[0] == "Safely in time"
}

test "the page and its form fit a phone, even with a very long name" {
  set_time_limit(120s)
  name = "Verylongname".repeat(8)
  tab = open_with([waiting(name, steps.usual), offered("Other{name}", march(9))])
  tab.resize(360, 800)
  expect not tab.overflows_horizontally(css("html"))
  tab.click("Edit {name}")
  expect not tab.overflows_horizontally(css("dialog"))
}

test "accepting and the farewells fit a phone, even with a very long name" {
  set_time_limit(120s)
  name = "Verylongname".repeat(8)
  tab = open_with([waiting(name, steps.usual), offered("Other{name}", march(9))])
  tab.resize(360, 800)
  tab.click("Accept the offer from Other{name}")
  expect not tab.overflows_horizontally(css("dialog"))
  tab.click("I’ve accepted")
  expect tab.count(css(".farewell")) == 1 and not tab.overflows_horizontally(css("html"))
}

test "the first and last dates that can be entered are drawn" {
  ancient = Application { ..deciding("Acme", 0, 365), since: -719_528 }
  tab = open_with([ancient, offered("Bolt", 2_932_896)])
  expect verdicts(tab) == ["Overdue", "Your best offer"]
  expect tab.count(css(".letter")) == 1
}

test "no time is asked for past the last date that can be entered" {
  last_day = 2_932_896
  remaining = [Step(:call, 1, 1, booked: last_day - 2), Step(:decision, 0, 0)]
  tab = open_with([waiting("Acme", remaining), offered("Bolt", last_day - 2)])
  tab.click("Ask for more time")
  expect tab.is_disabled("Ask for more time")
  tab.click("Sent to Bolt")
  tab.click("They agreed…")
  expect tab.value("Last day to accept") == "9999-12-31"
}

test "a saved board with the largest id can be added to" {
  tab = open_with([deciding("Acme", 1, 2)])
  saved = tab.stored(:local, "board") else panic("it was just stored")
  tab.store(:local, "board", saved.replace(`"id":1`, `"id":9223372036854775807`))
  add(tab, "Quill")
  expect ranking(tab) == ["Acme", "Quill"]
}

test "a long search gets a lane and a draft for each employer" {
  set_time_limit(120s)
  tab = open_with(
    List.filled_by(60, n => waiting("Firm{n}", steps.usual)) + [offered("Bolt", march(19))]
  )
  tab.click("Mondays")
  expect (tab.count(css(".lane")), tab.count(css(".letter"))) == (61, 61)
}

test "random use never breaks the page" {
  set_time_limit(180s)
  open_tab("/").run_random_steps(120)
}
