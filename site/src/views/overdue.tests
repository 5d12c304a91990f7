// What the page says of an employer that has gone silent.
import test_tabs { BrowserTab, css, wait }
import ../rules/application { Application }
import ../rules/days { EnteredDay }
import ../rules/helpers { march, offered }
import ../rules/steps { Step }
import ./driver { open_with, verdicts }

with test_tabs

const january_11 = march(-48)
const january_5_last_year = march(-419)

fn silent_since(since: EnteredDay) -> List<Application> {
  remaining = [Step(:interview, 2, 4), Step(:decision, 1, 2)]
  [Application { employer: "Acme", since, remaining }, offered("Cobalt", march(12))]
}

// Acme's verdict, and what's written in its lane.
fn lane(tab: BrowserTab) -> (Text, Text) { (verdicts(tab)[0], tab.texts(css(".track"))[0]) }

test "an interview that was due last Friday stays overdue when she unticks Fridays" {
  tab = open_with(silent_since(march(-6)))
  expect lane(tab) == ("Overdue", "Mar 2 – Mar 8")
  tab.click("Fridays")
  expect lane(tab) == ("Overdue", "Mar 2 – Mar 10")
}

test "a long silence is overdue even with no dates, until she enters the booking" {
  set_time_limit(120s)
  tab = open_with(silent_since(each(january_11, january_5_last_year)), usual: [])
  tab.click("Free on Thursday, March 4")
  expect lane(tab) == ("Overdue", "No dates to go by")
  expect tab.texts(css(".next .overdue")) == ["Later than expected"]
  expect tab.texts(css(".why p")) == [
    "A step has run past your longest estimate. If it has happened, update their card. If it’s booked, enter the booking.",
  ]
  tab.click("Edit Acme")
  expect tab.texts(css(".preview"))
    == ["The first step is overdue, and there are no dates to go by."]
  tab.type("Date of step 1, if booked", "2027-03-04")
  tab.click("Save")
  expect lane(tab) == ("Safely in time", "Mar 5 – Mar 8")
}

test "an interview is overdue the day after its longest wait, though her free day is still ahead" {
  // At the start of a test, it's 11 at night on March 1 in Kiritimati.
  tab = open_with(silent_since(march(-3)), zone: "Pacific/Kiritimati", usual: [4])
  expect lane(tab) == ("Safely in time", "Mar 5 – Mar 8")
  wait(61m)
  expect lane(tab) == ("Overdue", "Mar 5 – Mar 15")
}
