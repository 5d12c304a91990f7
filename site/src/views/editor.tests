import test_tabs { css, open_tab, role }
import ../rules/helpers { deciding, march, offered, waiting }
import ../rules/steps { Step }
import ./driver {
  add, bars, change, delete, open_acme_and_cobalt, open_own, open_with, previewed, ranking,
  save_form, sign, verdicts,
}

with test_tabs

test "a blank form is headed as new, has no Delete, and previews the usual steps" {
  (busy_days, preview) = each<(List<Str>, Text)>(
    ([], "Expect an answer: Mar 17 – Apr 5"),
    (["Mondays", "Tuesdays", "Wednesdays", "Fridays"], "Expect an answer: Mar 22 – Apr 8"),
  )
  tab = open_acme_and_cobalt()
  sign(tab, "Sam")
  for weekday in busy_days { tab.click(weekday) }
  tab.click("Add application")
  expect tab.texts(css("dialog h2")) == ["New application"] and not tab.is_visible("Delete")
  expect previewed(tab) == [preview]
}

test "a new favorite gets the dates that its form previewed" {
  tab = open_own()
  tab.click("Add application")
  tab.type("Employer", " Quill ")
  tab.type("Preference", "1. My favorite")
  tab.type("Stage", "Interviewing")
  tab.type("Date of step 1, if booked", "2027-03-03")
  tab.type("Longest wait for step 2", "6")
  expect previewed(tab) == ["Expect an answer: Mar 5 – Mar 9"]
  tab.click("Save")
  expect (ranking(tab)[0], bars(tab)[0], verdicts(tab)[0])
    == ("Quill", "Mar 5 – Mar 9", "Safely in time")
}

test "a longest estimate that lands on the deadline isn't safe" {
  tab = open_tab("/")
  for (longest, verdict) in [("11", "Safely in time"), ("12", "Could go either way")] {
    change(tab, "Juniper Health", [("Longest wait for step 1", longest)])
    expect verdicts(tab)[1] == verdict
  }
}

test "each mistake in a form is explained, and nothing is saved" {
  tab = open_tab("/")
  tab.click("Add application")
  tab.click("Save")
  expect tab.is_visible("Enter the employer’s name.")
  save_form(tab, [("Employer", "Quill"), ("Shortest wait for step 2", "9")])
  expect tab.is_visible("Step 2: the shortest wait is longer than the longest.")
  save_form(tab, [("Stage", "Offer")])
  expect tab.is_visible("Enter the last day on which you can accept.")
  tab.click("Cancel")
  expect ranking(tab).size == 5
  tab.click("Add application")
  expect tab.value("Employer") == ""
}

test "removing a step leaves the others' waits with them" {
  tab = open_tab("/")
  tab.click("Open Halcyon Labs")
  tab.click("Remove step 1")
  tab.click("Add a step")
  expect [1, 2, 3].map(n => tab.value("Longest wait for step {n}")) == ["2", "5", "6"]
  expect [1, 2, 3].map(n => tab.value("Step {n}")) == ["final_round", "interview", "decision"]
}

test "Escape asks before it discards typing" {
  tab = open_tab("/")
  tab.click("Add application")
  tab.press("escape")
  expect not tab.is_visible(role(:dialog))
  tab.click("Add application")
  tab.type("Employer", "Quill")
  tab.press("escape")
  tab.click("Keep editing")
  expect tab.value("Employer") == "Quill"
  tab.press("escape")
  tab.click("Discard")
  expect not tab.is_visible(role(:dialog))
}

test "a reload asks first, but only while a form has typing to lose" {
  tab = open_tab("/")
  tab.click("Add application")
  tab.reload()
  add(tab, "Quill")
  tab.reload()
  expect tab.browser_messages() == []
  tab.click("Edit Quill")
  tab.type("Longest wait for step 1", "20")
  tab.reload()
  expect tab.browser_messages() == ["Leave site?"]
}

test "a deletion can be undone from its notice, until something else changes" {
  tab = open_tab("/")
  delete(tab, "Juniper Health")
  expect ranking(tab)[1] == "Marlow Bank"
  tab.click("Undo")
  expect ranking(tab)[1] == "Juniper Health"
  delete(tab, "Juniper Health")
  expect tab.is_visible("Deleted Juniper Health.")
  tab.click("Mondays")
  expect not tab.is_visible("Deleted Juniper Health.")
}

test "choosing the wrong stage and going back keeps her steps, so a late employer stays late" {
  booked = Step(:interview, 10, 20, booked: march(19))
  tab = open_with([waiting("Acme", [booked, Step(:decision, 1, 2)]), offered("Bolt", march(15))])
  change(tab, "Acme", [("Stage", "Deciding"), ("Stage", "Interviewing")])
  expect (verdicts(tab)[0], bars(tab)[0]) == ("Too late at this pace", "Mar 22")
}

test "choosing the wrong stage and going back keeps the wait, so an employer stays overdue" {
  quiet = Application { ..deciding("Acme", 1, 2), since: march(-9) }
  tab = open_with([quiet, offered("Bolt", march(15))])
  change(tab, "Acme", [("Stage", "Offer"), ("Stage", "Deciding")])
  expect verdicts(tab)[0] == "Overdue"
}
