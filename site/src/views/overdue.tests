// What the page says of an employer that has gone silent.
import test_tabs { BrowserTab, css, wait }
import ../rules/application { Application }
import ../rules/days { EnteredDay }
import ../rules/helpers { march, offered, promising, waiting }
import ../rules/steps { Step }
import ./driver {
  answer_cobalt, come_back_after, hurry_acme, moves, open_acme_and_cobalt, open_with, previewed,
  save_form, sign, verdicts,
}

with test_tabs

const january_11 = march(-48)
const january_5_last_year = march(-419)

fn silent_since(since: EnteredDay) -> List<Application> {
  remaining = [Step(:interview, 2, 4), Step(:decision, 1, 2)]
  [Application { employer: "Acme", since, remaining }, offered("Cobalt", march(12))]
}

// Acme's verdict, and what's written in its lane.
fn lane(tab: BrowserTab) -> (Text, Text) { (verdicts(tab)[0], tab.texts(css(".track"))[0]) }

test "an interview that was due last Friday stays overdue when she unticks Fridays" {
  tab = open_with(silent_since(march(-6)))
  expect lane(tab) == ("Overdue", "Mar 2 – Mar 8")
  tab.click("Fridays")
  expect lane(tab) == ("Overdue", "Mar 2 – Mar 10")
}

test "a long silence is overdue even with no dates, until she enters the booking" {
  set_time_limit(120s)
  tab = open_with(silent_since(each(january_11, january_5_last_year)), usual: [])
  tab.click("Free on Thursday, March 4")
  expect lane(tab) == ("Overdue", "No dates to go by")
  expect tab.texts(css(".next .overdue")) == ["Later than expected"]
  expect tab.texts(css(".why p")) == [
    "A step has run past your longest estimate. If it has happened, update their card. If it’s booked, enter the booking.",
  ]
  tab.click("Edit Acme")
  expect previewed(tab) == ["The first step is overdue, and there are no dates to go by."]
  save_form(tab, [("Date of step 1, if booked", "2027-03-04")])
  expect lane(tab) == ("Safely in time", "Mar 5 – Mar 8")
}

test "an interview is overdue the day after its longest wait, though her free day is still ahead" {
  // At the start of a test, it's 11 at night on March 1 in Kiritimati.
  tab = open_with(silent_since(march(-3)), zone: "Pacific/Kiritimati", usual: [4])
  expect lane(tab) == ("Safely in time", "Mar 5 – Mar 8")
  wait(61m)
  expect lane(tab) == ("Overdue", "Mar 5 – Mar 15")
}

// Acme's interview is booked for March 1, and she's free only on Mondays.
fn open_on_interview_day(shortest: Int, longest: Int) -> BrowserTab {
  remaining = [Step(:interview, 1, 3, booked: march(1)), Step(:decision, shortest, longest)]
  open_with([waiting("Acme", remaining), offered("Cobalt", march(10))], usual: [1])
}

const tick_it_off = "If Acme’s step on Mon, Mar 1 has happened, tick it off"
const last_move = "Answer Cobalt by Wed, Mar 10, unless they agree to wait"

test "the day after an interview, they could still be in time, and she's told to tick it off" {
  var tab = open_on_interview_day(4, 7)
  expect lane(tab) == ("Safely in time", "Mar 5 – Mar 8") and moves(tab) == [last_move]
  tab = come_back_after(tab)
  expect lane(tab) == ("Overdue", "Mar 5 – Mar 15")
  expect moves(tab) == [
    tick_it_off,
    "Ask Cobalt for 6 more days, until Tue, Mar 16",
    "Ask Acme to decide by Tue, Mar 9",
    last_move,
  ]
  tab.click("Interview done for Acme")
  expect lane(tab) == ("Safely in time", "Mar 5 – Mar 8") and moves(tab) == [last_move]
}

test "counting from a past interview puts no answer before today, and can still be too late" {
  (shortest, longest, days, verdict, dates) = each<(Int, Int, Int, Text, Text)>(
    (4, 7, 7, "Overdue", "Mar 8 – Mar 22"),
    (12, 15, 1, "Too late at this pace", "Mar 15 – Mar 23"),
  )
  tab = come_back_after(open_on_interview_day(shortest, longest), days: days)
  expect lane(tab) == (verdict, dates) and moves(tab)[0] == tick_it_off
}

fn met_on(employer: Str, day: Int) -> Application {
  remaining = [Step(:interview, 1, 3, booked: march(day)), Step(:decision, 1, 2)]
  Application { employer, since: march(-6), remaining }
}

test "each hurried employer whose next booking has gone by is to be ticked off, by preference" {
  tab = open_with([
    met_on("Acme", -2),
    met_on("Borealis", -4),
    met_on("Today", 1),
    promising(met_on("Promised", -2), march(1)),
    Application { ..met_on("Lost", -5), since: march(-4) },
    Application { ..met_on("Last", -2), remaining: [Step(:interview, 1, 3, booked: march(-2))] },
    offered("Cobalt", march(2)),
    met_on("Outranked", -2),
  ])
  expect moves(tab)[..2] == [
    "If Acme’s step on Fri, Feb 26 has happened, tick it off",
    "If Borealis’s step on Wed, Feb 24 has happened, tick it off",
  ]
  expect moves(tab).count(it => it.contains("tick")) == 2
}

test "an overdue step is given as the reason to hurry, unless a promise has been missed too" {
  (promised, dates, asking_for_time, reason) = each<(EnteredDay, Text, List<Text>, Str)>(
    (
      march(-2),
      "Mar 1 – Mar 8",
      [],
      "They promised to decide by Fri, Feb 26, and that day has gone by.",
    ),
    (
      march(16),
      "Mar 1 – Mar 16",
      ["Ask Cobalt for 5 more days, until Wed, Mar 17"],
      "A step has run past your longest estimate.",
    ),
  )
  tab = open_acme_and_cobalt(acme: promising(met_on("Acme", -2), promised))
  sign(tab, "Sam")
  expect lane(tab) == ("Overdue", dates)
  expect moves(tab)
    == ["If Acme’s step on Fri, Feb 26 has happened, tick it off"]
      + asking_for_time
      + [hurry_acme, answer_cobalt]
  expect tab.texts(css(".for-speed .why p"))[0].starts_with(reason)
}
