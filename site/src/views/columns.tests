import test_tabs { BrowserTab, css, open_tab }

with test_tabs

fn column(tab: BrowserTab, stage: Stage) -> List<Text> {
  tab.texts(css("[data-stage={stage.name}] h4"))
}

test "each card is in its stage's column, with its dates and verdict" {
  tab = open_tab("/")
  expect Stage.all.map(stage => column(tab, stage).join(","))
    == ["Copperleaf", "Tern Travel", "Halcyon Labs", "Juniper Health", "Marlow Bank", "Northgate"]
  expect tab.texts(css(".application .dates")) == [
    "Answer Mar 11 – Mar 25",
    "Answer Mar 11 – Mar 17",
    "Answer Mar 5 – Mar 15",
    "Answer Mar 2 – Mar 8",
    "Until Wed, Mar 10",
  ]
  expect tab.texts(css(".application .verdict")) == [
    "Below your offer",
    "Below your offer",
    "Could go either way",
    "Safely in time",
    "Your best offer",
  ]
}
