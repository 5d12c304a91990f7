// The day by which an employer has promised to decide.
import test_tabs { BrowserTab, css, role }
import ../rules/helpers { deciding, march, offered, promising, waiting }
import ../rules/steps { Step }
import ./driver {
  alerts, answer_cobalt, bars, change, come_back_after, hurry_acme, moves, open_acme_and_cobalt,
  open_with, previewed, save_form, verdicts,
}

with test_tabs

fn promise(tab: BrowserTab, date: Str) { change(tab, "Acme", [("Promised to decide by", date)]) }

fn on_card(tab: BrowserTab) -> List<Text> { tab.texts(css(".application .promise")) }

test "a promise is recorded, changed, removed and brought back by Undo" {
  tab = open_acme_and_cobalt()
  promise(tab, "2027-03-10")
  expect on_card(tab) == ["Promised by Wed, Mar 10"]
  promise(tab, "2027-03-01")
  expect on_card(tab) == ["Promised by Mon, Mar 1"]
  tab.click("Edit Acme")
  tab.click("Remove the promise")
  tab.click("Save")
  expect on_card(tab) == []
  tab.click("Undo last change")
  tab.reload()
  expect on_card(tab) == ["Promised by Mon, Mar 1"]
}

test "a new promise can't be in the past, but an old one doesn't stop her saving" {
  tab = open_acme_and_cobalt(acme: promising(deciding("Acme", 5, 24), march(0)))
  promise(tab, "2027-02-26")
  expect alerts(tab) == ["A new promise can’t be before today."]
  save_form(tab, [("Promised to decide by", "2027-02-28"), ("Role", "Designer")])
  expect not tab.is_visible(role(:dialog)) and on_card(tab) == ["Missed promise: Feb 28"]
}

test "a promise ends with an offer or a closing, and doesn't come back with the application" {
  tab = open_acme_and_cobalt(acme: promising(deciding("Acme", 5, 24), march(10)))
  if each(true, false) {
    tab.click("No offer from Acme")
  } else {
    tab.click("Got offer from Acme")
    save_form(tab, [("Last day to accept", "2027-03-20")])
  }

  tab.click("Edit Acme")
  tab.type("Stage", "Deciding")
  expect tab.value("Promised to decide by") == ""
  tab.click("Save")
  expect on_card(tab) == []
}

// Acme's verdict and dates.
fn acme(tab: BrowserTab) -> (Text, Text) { (verdicts(tab)[0], bars(tab)[0]) }

test "a promise before the deadline ends the hurrying, until its day has gone by" {
  var tab = open_acme_and_cobalt()
  expect acme(tab) == ("Could go either way", "Mar 8 – Mar 25")
  promise(tab, "2027-03-10")
  expect acme(tab) == ("Promised in time", "Mar 8 – Mar 25") and moves(tab) == [answer_cobalt]
  expect tab.texts(css("hgroup p"))
    == ["Acme promised to decide in time, but that’s only their word."]
  tab = come_back_after(tab, days: 9)
  expect verdicts(tab)[0] == "Promised in time"
  tab = come_back_after(tab, days: 1)
  expect acme(tab) == ("Overdue", "Mar 11 – Mar 25")
  expect moves(tab) == ["Ask Cobalt for 14 more days, until Fri, Mar 26", hurry_acme, answer_cobalt]
  expect tab.texts(css(".for-speed .why p")) == [
    "They promised to decide by Wed, Mar 10, and that day has gone by. If you’ve heard from them, change or remove the promise.",
  ]
  expect tab.texts(css(".next span")) == ["5–24 days from Mar 1"]
  promise(tab, "2027-02-26")
  expect alerts(tab) == ["A new promise can’t be before today."]
  tab.click("Remove the promise")
  tab.click("Save")
  expect verdicts(tab)[0] == "Could go either way"
}

test "the extension goes by a promise after the deadline, and brings it in time" {
  tab = open_acme_and_cobalt()
  promise(tab, "2027-03-16")
  expect verdicts(tab)[0] == "Could go either way"
  expect moves(tab)[0] == "Ask Cobalt for 5 more days, until Wed, Mar 17"
  expect tab.texts(css(".why p")) == [
    "If they agree, Acme would answer in time, if they keep their word.",
    "They’ve promised to decide by Tue, Mar 16, 4 days after your deadline.",
  ]
  tab.click("They agreed…")
  tab.click("Save")
  expect verdicts(tab)[0] == "Promised in time"
}

test "a promise for the deadline's own day isn't in time" {
  tab = open_acme_and_cobalt(acme: promising(deciding("Acme", 5, 24), march(12)))
  expect verdicts(tab)[0] == "Could go either way"
  expect moves(tab)[0] == "Ask Cobalt for 3 more days, until Mon, Mar 15"
}

test "a promise after her latest date takes its place" {
  tab = open_acme_and_cobalt(acme: deciding("Acme", 1, 3))
  expect acme(tab) == ("Safely in time", "Mar 2 – Mar 4")
  promise(tab, "2027-03-10")
  expect acme(tab) == ("Safely in time", "Mar 2 – Mar 10")
  promise(tab, "2027-03-15")
  expect acme(tab) == ("Could go either way", "Mar 2 – Mar 15")
  expect moves(tab)[0] == "Ask Cobalt for 4 more days, until Tue, Mar 16"
  expect tab.count(css(".why .warning")) == 0
  promise(tab, "2027-03-31")
  expect moves(tab)[0] == "Ask Cobalt for 14 more days, until Fri, Mar 26"
  expect tab.texts(css(".why .warning"))
    == ["To answer before Fri, Mar 26, Acme would have to speed up too."]
  expect tab.texts(css(".dates"))[0] == "Answer Mar 2 – Mar 31"
  tab.click("Edit Acme")
  expect previewed(tab) == ["Expect an answer: Mar 2 – Mar 31"]
}

test "an employer with no dates keeps its verdict, and calls for no extension" {
  stuck = waiting("Acme", [Step(:interview, 1, 2), Step(:decision, 1, 2)])
  tab = open_with([promising(stuck, march(each(10, 16))), offered("Cobalt", march(12))], usual: [])
  expect verdicts(tab)[0] == "Needs a free day" and moves(tab) == [hurry_acme, answer_cobalt]
}
