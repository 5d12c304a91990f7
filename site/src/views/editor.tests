import test_tabs { BrowserTab, css, open_tab, role }
import ../rules/example
import ../rules/helpers { deciding, march, offered, waiting }
import ../rules/steps { Step }
import ./driver { add, bars, change, delete, open_with, previewed, ranking, save_form, verdicts }

with test_tabs

// The example's applications, on a board of her own, so that adding another leaves them there.
fn open_own() -> BrowserTab { open_with(example.on(march(1)).applications) }

test "a new favorite gets the dates that its form previewed" {
  tab = open_own()
  tab.click("Add application")
  tab.type("Employer", " Quill ")
  tab.type("Preference", "1. My favorite")
  tab.type("Stage", "Interviewing")
  tab.type("Date of step 1, if booked", "2027-03-03")
  tab.type("Longest wait for step 2", "6")
  expect previewed(tab) == ["Expect an answer: Mar 5 – Mar 9"]
  tab.click("Save")
  expect (ranking(tab)[0], bars(tab)[0], verdicts(tab)[0])
    == ("Quill", "Mar 5 – Mar 9", "Safely in time")
}

test "a longest estimate that lands on the deadline isn't safe" {
  tab = open_tab("/")
  for (longest, verdict) in [("11", "Safely in time"), ("12", "Could go either way")] {
    change(tab, "Juniper Health", [("Longest wait for step 1", longest)])
    expect verdicts(tab)[1] == verdict
  }
}

test "each mistake is explained, and nothing is saved" {
  tab = open_tab("/")
  tab.click("Add application")
  tab.click("Save")
  expect tab.is_visible("Enter the employer’s name.")
  save_form(tab, [("Employer", "Quill"), ("Shortest wait for step 2", "9")])
  expect tab.is_visible("Step 2: the shortest wait is longer than the longest.")
  save_form(tab, [("Stage", "Offer")])
  expect tab.is_visible("Enter the last day on which you can accept.")
  tab.click("Cancel")
  expect ranking(tab).size == 5
  tab.click("Add application")
  expect tab.value("Employer") == ""
}

test "removing a step leaves the others' waits with them" {
  tab = open_tab("/")
  tab.click("Open Halcyon Labs")
  tab.click("Remove step 1")
  tab.click("Add a step")
  expect [1, 2, 3].map(n => tab.value("Longest wait for step {n}")) == ["2", "5", "6"]
  expect [1, 2, 3].map(n => tab.value("Step {n}")) == ["final_round", "interview", "decision"]
}

test "Escape asks before it discards typing" {
  tab = open_tab("/")
  tab.click("Add application")
  tab.press("escape")
  expect not tab.is_visible(role(:dialog))
  tab.click("Add application")
  tab.type("Employer", "Quill")
  tab.press("escape")
  tab.click("Keep editing")
  expect tab.value("Employer") == "Quill"
  tab.press("escape")
  tab.click("Discard")
  expect not tab.is_visible(role(:dialog))
}

test "a reload asks first too, but only while there's typing to lose" {
  tab = open_tab("/")
  tab.click("Add application")
  tab.reload()
  add(tab, "Quill")
  tab.reload()
  expect tab.browser_messages() == []
  tab.click("Edit Quill")
  tab.type("Longest wait for step 1", "20")
  tab.reload()
  expect tab.browser_messages() == ["Leave site?"]
}

test "a deletion can be undone from its notice, until something else changes" {
  tab = open_tab("/")
  delete(tab, "Juniper Health")
  expect ranking(tab)[1] == "Marlow Bank"
  tab.click("Undo")
  expect ranking(tab)[1] == "Juniper Health"
  delete(tab, "Juniper Health")
  expect tab.is_visible("Deleted Juniper Health.")
  tab.click("Mondays")
  expect not tab.is_visible("Deleted Juniper Health.")
}

test "a form stays open with her typing if another tab has replaced its application" {
  set_time_limit(120s)
  (one, two) = (open_own(), open_tab("/"))
  one.click("Edit Northgate")
  one.type("Stage", "Deciding")
  delete(two, "Northgate")
  add(two, "Quill")
  one.click("Save")
  expect ranking(two)[5..] == ["Quill"] and one.value("Stage") == "deciding"
}

test "a form can't delete the employer that another tab has put in its place" {
  set_time_limit(120s)
  (one, two) = (open_own(), open_tab("/"))
  one.click("Edit Northgate")
  delete(two, "Northgate")
  add(two, "Quill")
  expect not one.is_visible("Delete")
  save_form(one, [("Stage", "Deciding"), ("Preference", "7. After Quill")])
  expect ranking(two)[5..] == ["Quill"]
}

test "nor is a new application to the same employer taken for the one that she opened" {
  set_time_limit(120s)
  designer = Application { ..deciding("Acme", 1, 2), role: "Designer" }
  (one, two) = (open_with([deciding("Borealis", 1, 2), designer]), open_tab("/"))
  one.click("Edit Acme")
  delete(two, "Acme")
  add(two, "Acme", fields: [("Role", "Writer")])
  save_form(one, [("Stage", "Closed")])
  expect two.texts(css("[data-stage=closed] .application .muted")) == []
  expect two.texts(css("[data-stage=applied] .application .muted")) == ["Writer"]
  expect ranking(two) == ["Borealis", "Acme"]
  expect one.value("Role") == "Designer"
}

test "saving a form keeps what another tab did to the other applications" {
  set_time_limit(120s)
  (one, two) = (open_tab("/"), open_tab("/"))
  one.click("Edit Juniper Health")
  one.type("Longest wait for step 1", "12")
  two.click("Interview done for Halcyon Labs")
  one.click("Save")
  expect bars(two) == bars(one) and bars(two)[..2] == ["Mar 3 – Mar 10", "Mar 2 – Mar 10"]
}

test "choosing the wrong stage and going back keeps her steps, so a late employer stays late" {
  booked = Step(:interview, 10, 20, booked: march(19))
  tab = open_with([waiting("Acme", [booked, Step(:decision, 1, 2)]), offered("Bolt", march(15))])
  change(tab, "Acme", [("Stage", "Deciding"), ("Stage", "Interviewing")])
  expect (verdicts(tab)[0], bars(tab)[0]) == ("Too late at this pace", "Mar 22")
}

test "nor does it start the wait again, so an overdue employer stays overdue" {
  quiet = Application { ..deciding("Acme", 1, 2), since: march(-9) }
  tab = open_with([quiet, offered("Bolt", march(15))])
  change(tab, "Acme", [("Stage", "Offer"), ("Stage", "Deciding")])
  expect verdicts(tab)[0] == "Overdue"
}

test "a form that only changes a contact doesn't bring back an offer that another tab closed" {
  set_time_limit(120s)
  (one, two) = (open_with([offered("Acme", march(20)), deciding("Bolt", 1, 2)]), open_tab("/"))
  expect two.screen().contains("withdraw")
  one.click("Edit Acme")
  one.type("Contact’s name", "Jo")
  change(two, "Acme", [("Stage", "Closed")])
  one.click("Save")
  expect not two.screen().contains("withdraw") and ranking(two) == ["Bolt"]
  two.click("Edit Acme")
  expect two.value("Contact’s name") == "Jo"
}

test "a form previews no answer once another tab has closed its application" {
  set_time_limit(120s)
  (one, two) = (open_with([deciding("Acme", 1, 2)]), open_tab("/"))
  one.click("Edit Acme")
  expect previewed(one) == ["Expect an answer: Mar 2 – Mar 3"]
  two.click("No offer from Acme")
  expect previewed(one) == ["Another tab has moved this application to Closed."]
}
