import test_tabs { BrowserTab, css, open_tab }
import ../rules/application { Application }
import ../rules/days
import ../rules/helpers { deciding, march, waiting }
import ../rules/steps { Step }
import ./driver { bars, open_with, ranking, save_form, verdicts }

with test_tabs

fn column(tab: BrowserTab, stage: Stage) -> List<Text> {
  tab.texts(css("[data-stage={stage.name}] h4"))
}

test "each card is in its stage's column, with its dates and verdict" {
  tab = open_tab("/")
  expect Stage.all.map(stage => column(tab, stage).join(","))
    == ["Copperleaf", "Tern Travel", "Halcyon Labs", "Juniper Health", "Marlow Bank", "Northgate"]
  expect tab.texts(css(".application .dates")) == [
    "Answer Mar 11 – Mar 25",
    "Answer Mar 11 – Mar 17",
    "Answer Mar 5 – Mar 15",
    "Answer Mar 2 – Mar 8",
    "Until Wed, Mar 10",
  ]
  expect tab.texts(css(".application .verdict")) == [
    "Below your offer",
    "Below your offer",
    "Could go either way",
    "Safely in time",
    "Your best offer",
  ]
}

test "ticking off steps moves a card along, and a double click ticks just one" {
  tab = open_tab("/")
  tab.double_click("Interview done for Halcyon Labs")
  expect tab.texts(css("[data-stage=interviewing] .next p > *"))
    == ["Final interview", "1–2 days from Mar 1"]
  tab.click("Final interview done for Halcyon Labs")
  expect column(tab, :deciding) == ["Halcyon Labs", "Juniper Health"]
  expect tab.texts(css(".stage h3 span")) == ["1", "1", "0", "2", "1", "1"]
  expect bars(tab)[0] == "Mar 2 – Mar 8"
}

test "a card that's dragged to another column keeps its rank" {
  tab = open_tab("/")
  tab.resize(1300, 2400)
  tab.drag(css("[data-stage=applied] .sortable-handle"), css("[data-stage=deciding] .application"))
  expect column(tab, :deciding) == ["Juniper Health", "Copperleaf"]
  expect (ranking(tab)[4], bars(tab)[4]) == ("Copperleaf", "Mar 3 – Mar 8")
}

test "a card isn't an offer until it has a deadline" {
  tab = open_tab("/")
  tab.focus(css("[data-stage=deciding] .sortable-handle"))
  for key in ["space", "right", "space"] { tab.press(key) }
  expect tab.is_focused("Last day to accept")
  tab.click("Cancel")
  expect column(tab, :offer) == ["Marlow Bank"]
  tab.click("Got offer from Juniper Health")
  save_form(tab, [("Last day to accept", "2027-03-16")])
  expect verdicts(tab)[..3] == ["Safely in time", "Your best offer", "Backup offer"]
}

test "a move within a column changes the ranking, unless it's canceled" {
  tab = open_with([deciding("A", 1, 2), deciding("B", 1, 2), deciding("C", 1, 2)])
  tab.click("No offer from A")
  for (last_key, expected) in [("escape", "BC"), ("space", "CB")] {
    tab.focus(css("[data-stage=deciding] li:first-child .sortable-handle"))
    for key in ["space", "down", last_key] { tab.press(key) }
    expect ranking(tab).join("") == expected
  }
}

test "a card gives its booked date, and its answer follows from that" {
  tab = open_with([waiting("Acme", [Step(:call, 1, 2, booked: march(9)), Step(:decision, 1, 3)])])
  expect tab.texts(css(".next p > *")) == ["Screening call", "Tue, Mar 9"]
  expect tab.texts(css(".dates")) == ["Answer Mar 10 – Mar 12"]
}

test "a card doesn't give a booking that has been lost" {
  interview = Step(:interview, 1, 2, booked: march(-3))
  remaining = [Step(:exercise, 1, 2), interview, Step(:decision, 1, 2)]
  tab = open_with([Application { employer: "Acme", since: march(-9), remaining }])
  tab.click("Take-home task done for Acme")
  expect tab.texts(css(".next p > *")) == ["Interview", "1–2 days from Mar 1"]
}

test "a card gives a date exactly when the timeline puts its step on that date" {
  set_time_limit(120s)
  (since, booked) = (march(each(-1, 1)), march(each(0, 1, 4)))
  remaining = [Step(:call, 8, 9, booked: booked), Step(:decision, 1, 2)]
  tab = open_with([Application { employer: "Acme", since, remaining }])
  date = days.medium(booked)
  expect (tab.texts(css(".next span")) == [date])
    == (tab.name_of(css(".slow .stop")) == "Screening call: {date} at the latest")
}
