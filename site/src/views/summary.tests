import test_tabs { BrowserTab, css, open_tab, wait }
import ../rules/application { Application }
import ../rules/helpers { deciding, march, offered, promising, waiting }
import ../rules/steps { Step }
import ./driver { accept, change, headings, moves, open_acme_and_cobalt, open_with, verdicts }

with test_tabs

fn headline(tab: BrowserTab) -> List<Text> { tab.texts(css("hgroup > *")) }

test "the summary gives the deadline, each prospect and what to do" {
  tab = open_tab("/")
  tab.click("Sent to Halcyon Labs")
  expect headline(tab) == [
    "Your offer from Marlow Bank expires in 9 days.",
    "Juniper Health should answer in time, even at their slowest. Halcyon Labs could answer in time, but might not.",
  ]
  expect moves(tab) == [
    "Ask Marlow Bank for 6 more days, until Tue, Mar 16",
    "Ask Halcyon Labs to decide by Tue, Mar 9 (sent on Mar 1)",
    "Answer Marlow Bank by Wed, Mar 10, unless they agree to wait",
  ]
}

fn links(tab: BrowserTab) -> List<Text> {
  List.filled_by(
    tab.count(css(".moves a")),
    n => tab.attribute(css(".moves li:nth-child({n + 1}) a"), "href") else "",
  )
}

test "each move links to its card or its draft, except the one to answer" {
  remaining = [Step(:call, 1, 2, booked: march(-2)), Step(:decision, 5, 24)]
  tab = open_acme_and_cobalt(acme: Application { employer: "Acme", since: march(-6), remaining })
  expect links(tab) == ["#applications", "#message-2", "#message-1"] and moves(tab).size == 4
  accept(tab, "Cobalt")
  expect links(tab) == ["#message-1"] and tab.count(css("#message-1")) == 1
}

test "a backup offer's earlier deadline is pointed out" {
  tab = open_with([
    offered("A", march(9)), offered("B", march(4)), deciding("C", 1, 2), offered("D", march(9)),
  ])
  expect headline(tab)[1] == "Nothing that you rank higher is still open."
  expect tab.texts(css(".moves p")) == [
    "Your backup offer from B ends sooner, on Thu, Mar 4.",
    "Only after you’ve accepted the offer from A, withdraw from B, C and D.",
  ]
}

// An interview in 1 or 2 days, and then a decision.
fn interviewing(employer: Str, longest_decision: Int) -> Application {
  waiting(employer, [Step(:interview, 1, 2), Step(:decision, 1, longest_decision)])
}

fn open_on_thursdays(acme: Int, borealis: Int) -> BrowserTab {
  open_with(
    [interviewing("Acme", acme), interviewing("Borealis", borealis), offered("Cobalt", march(10))],
    usual: [4],
  )
}

fn notes(tab: BrowserTab) -> List<Text> { tab.texts(css(".moves .shared")) }

const same_thursday = "Acme and Borealis are counting on the same day, Thu, Mar 4. Book them early, or free another day."

test "she's told when two safe employers need one day, until she books it" {
  tab = open_on_thursdays(2, 2)
  expect verdicts(tab)[..2] == ["Safely in time", "Safely in time"]
  expect notes(tab) == [same_thursday] and tab.count(css(".request")) == 0
  change(tab, "Acme", [("Date of step 1, if booked", "2027-03-04")])
  expect verdicts(tab)[..2] == ["Safely in time", "Too late at this pace"] and notes(tab) == []
}

test "an employer that she ranks below her offer shares no day" {
  tab = open_on_thursdays(2, 2)
  change(tab, "Borealis", [("Preference", "3. After Cobalt")])
  expect verdicts(tab) == ["Safely in time", "Your best offer", "Below your offer"]
  expect notes(tab) == []
}

test "a shared day is pointed out only if one of the employers is safe" {
  tab = open_on_thursdays(9, 2)
  expect verdicts(tab)[..2] == ["Could go either way", "Safely in time"]
  expect notes(tab) == [same_thursday]
  change(tab, "Borealis", [("Longest wait for step 2", "9")])
  expect verdicts(tab)[..2] == ["Could go either way", "Could go either way"] and notes(tab) == []
}

test "an employer that has promised in time still shares its day" {
  acme = promising(interviewing("Acme", 9), march(9))
  tab = open_with([acme, interviewing("Borealis", 2), offered("Cobalt", march(10))], usual: [4])
  expect verdicts(tab)[..2] == ["Promised in time", "Safely in time"]
  expect notes(tab) == [same_thursday]
}

// At the start of a test, it's 11 at night on February 28 in Honolulu.
fn open_before_midnight(applications: [Application]) -> BrowserTab {
  open_with(applications, zone: "Pacific/Honolulu")
}

test "when the offer expires at her midnight, the advice to withdraw goes with it" {
  tab = open_before_midnight([deciding("A", 1, 2), offered("B", march(0)), deciding("C", 1, 2)])
  expect headline(tab)[0] == "Your offer from B expires today."
    and tab.screen().contains("withdraw")
  wait(61m)
  expect headline(tab)[0] == "You have no offer to answer right now."
  expect verdicts(tab) == ["In progress", "Offer expired", "In progress"]
  expect not tab.screen().contains("withdraw") and tab.count(css(".request")) == 0
}

test "when her best offer expires at midnight, the advice to withdraw moves on to the next offer" {
  tab = open_before_midnight([offered("A", march(0)), offered("B", march(9)), deciding("C", 1, 2)])
  advice = "Only after you’ve accepted the offer from"
  expect tab.texts(css(".moves p")) == ["{advice} A, withdraw from B and C."]
  wait(61m)
  expect tab.texts(css(".moves p")) == ["{advice} B, withdraw from C."]
}

test "a safe employer stops being safe on the night that it becomes overdue" {
  call = Step(:call, 1, 2, booked: march(0))
  tab = open_before_midnight([
    Application { employer: "A", since: march(0), remaining: [call, Step(:decision, 1, 2)] },
    offered("B", march(20)),
  ])
  expect verdicts(tab)[0] == "Safely in time"
  wait(61m)
  expect headline(tab)[1] == "A should have moved by now, so don’t count on them."
  expect verdicts(tab)[0] == "Overdue" and headings(tab) == ["Hurry A"]
  expect tab.texts(css(".next .overdue")) == ["Later than expected"]
}
