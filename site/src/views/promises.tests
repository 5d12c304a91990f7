// The day by which an employer has promised to decide.
import test_tabs { BrowserTab, css, open_tab, role }
import ../rules/application { Application }
import ../rules/helpers { deciding, march, offered, promising }
import ./driver { open_with }

with test_tabs

fn open_above_cobalt(acme: Application) -> BrowserTab {
  open_with([acme, offered("Cobalt", march(12))])
}

fn promise(tab: BrowserTab, date: Str) {
  tab.click("Edit Acme")
  tab.type("Promised to decide by", date)
  tab.click("Save")
}

fn on_card(tab: BrowserTab) -> List<Text> { tab.texts(css(".application .promise")) }

test "a promise is recorded, changed, removed and brought back by Undo" {
  tab = open_above_cobalt(deciding("Acme", 5, 24))
  promise(tab, "2027-03-10")
  expect on_card(tab) == ["Promised by Wed, Mar 10"]
  promise(tab, "2027-03-01")
  expect on_card(tab) == ["Promised by Mon, Mar 1"]
  tab.click("Edit Acme")
  tab.click("Remove the promise")
  tab.click("Save")
  expect on_card(tab) == []
  tab.click("Undo last change")
  tab.reload()
  expect on_card(tab) == ["Promised by Mon, Mar 1"]
}

test "a new promise can't be in the past, but an old one doesn't stop her saving" {
  tab = open_above_cobalt(promising(deciding("Acme", 5, 24), march(0)))
  promise(tab, "2027-02-26")
  expect tab.texts(css("dialog .alert")) == ["A new promise can’t be before today."]
  tab.type("Promised to decide by", "2027-02-28")
  tab.type("Role", "Designer")
  tab.click("Save")
  expect not tab.is_visible(role(:dialog)) and on_card(tab) == ["Was promised by Sun, Feb 28"]
}

test "a promise ends with an offer or a closing, and doesn't come back with the application" {
  tab = open_above_cobalt(promising(deciding("Acme", 5, 24), march(10)))
  if each(true, false) {
    tab.click("No offer from Acme")
  } else {
    tab.click("Got offer from Acme")
    tab.type("Last day to accept", "2027-03-20")
    tab.click("Save")
  }

  tab.click("Edit Acme")
  tab.type("Stage", "Deciding")
  expect tab.value("Promised to decide by") == ""
  tab.click("Save")
  expect on_card(tab) == []
}

test "a form leaves alone the promise that another tab has recorded" {
  form = open_above_cobalt(deciding("Acme", 5, 24))
  form.click("Edit Acme")
  promise(open_tab("/"), "2027-03-10")
  form.type("Role", "Designer")
  form.click("Save")
  expect on_card(form) == ["Promised by Wed, Mar 10"]
}
