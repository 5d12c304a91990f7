// The requests for time and for speed, and their "Sent" marks.
import test_tabs { BrowserTab, css, open_tab }
import ../rules/application { Application }
import ../rules/helpers { deciding, march, offered, waiting }
import ../rules/steps { Step }
import ./driver {
  change, come_back_after, email_link, headings, make_offer, moves, open_acme_and_cobalt, open_with,
  verdicts,
}

with test_tabs

test "both drafts have their dates filled in" {
  tab = open_tab("/")
  expect headings(tab) == ["Ask Marlow Bank for 6 more days", "Hurry Halcyon Labs"]
  expect tab.texts(css(".why p")) == [
    "If they agree, Halcyon Labs would answer in time, even at their slowest.",
    "At their slowest they’d answer on Mon, Mar 15, 5 days after your deadline.",
  ]
  expect tab.has_text(
    css(".for-time .letter"),
    "my answer by Wednesday, March 10. Would it be possible to have until Tuesday, March 16?",
  )
  link = email_link(tab, ".for-time")
  expect link.starts_with("mailto:?subject=Timing%20of%20my%20decision")
    and link.contains("&body=Hi%20Daniel")
  tab.click("Copy message to Halcyon Labs")
  expect tab.copied() == """
    Hi Priya,

    I’ve received an offer for another role, and I need to answer it by Wednesday, March 10. I’m still very keen on the Senior Product Designer position at Halcyon Labs, so I’d like to hear from you first.

    Would it be possible to reach a decision by Tuesday, March 9? If not, knowing your likely timing would be very useful.

    If it helps, I’m free to talk on Tuesday, March 2; Thursday, March 4; or Tuesday, March 9.

    Thank you,
    Maya Okafor
    """
}

test "an extension makes nobody safe until it's agreed" {
  tab = open_tab("/")
  tab.click("Sent to Marlow Bank")
  expect tab.is_visible("Sent on Mar 1") and verdicts(tab)[0] == "Could go either way"
  tab.click("They agreed…")
  expect tab.value("Last day to accept") == "2027-03-16"
  tab.click("Save")
  expect verdicts(tab)[0] == "Safely in time" and tab.count(css(".request")) == 0
}

test "a date that has been sent stays put when the suggestion moves" {
  tab = open_tab("/")
  tab.click("Sent to Marlow Bank")
  tab.click("Free on Thursday, March 4")
  expect tab.texts(css("output")) == ["Until Tue, Mar 16"]
    and tab.is_visible("Use the suggested Mar 18")
}

test "unticking Sent keeps the date that was asked for" {
  tab = open_acme_and_cobalt(acme: deciding("Acme", 5, 14))
  for _ in 0..2 { tab.click("Sent to Cobalt") }
  change(tab, "Acme", [("Longest wait for step 1", "21")])
  expect not tab.is_checked("Sent to Cobalt") and tab.is_visible("Use the suggested Mar 23")
  expect moves(tab)[0] == "Ask Cobalt for 4 more days, until Tue, Mar 16"
}

test "a missed promise leaves Sent ticked" {
  var tab = open_acme_and_cobalt()
  tab.click("Sent to Acme")
  change(tab, "Acme", [("Promised to decide by", "2027-03-05")])
  tab = come_back_after(tab, days: 7)
  expect verdicts(tab)[0] == "Overdue" and tab.is_checked("Sent to Acme")
}

test "an employer that was told of a later deadline still has to be told of an earlier one" {
  tab = open_with([deciding("Acme", 30, 40), offered("Bolt", march(12))])
  tab.click("Sent to Acme")
  change(tab, "Bolt", [("Last day to accept", "2027-03-04")])
  expect moves(tab)[1] == "Ask Acme to decide by Wed, Mar 3"
  expect not tab.is_checked("Sent to Acme")
}

type Event = earlier_deadline | later_deadline | better_offer | more_time | less_time | busier_day

fn happen(tab: BrowserTab, event: Event) {
  match event {
    :earlier_deadline => make_offer(tab, "Marlow Bank", "2027-03-05")
    :later_deadline => make_offer(tab, "Marlow Bank", "2027-03-12")
    :better_offer => make_offer(tab, "Juniper Health", "2027-03-04")
    :more_time => tab.click("Ask for more time")
    :less_time => tab.click("Ask for less time")
    :busier_day => tab.click("Free on Thursday, March 4")
  }
}

test "a message is marked as sent exactly while it asks for what she sent" {
  set_time_limit(120s)
  tab = open_tab("/")
  for employer in ["Marlow Bank", "Halcyon Labs"] { tab.click("Sent to {employer}") }
  sent = tab.texts(css(".moves a"))
  happen(tab, each(Event.all))
  still_sent = tab.texts(css(".moves a")).filter(it => sent.has(it))
  expect tab.texts(css(".moves .sent a")) == still_sent
  expect tab.count(css(".send input:checked")) == still_sent.size
}

test "a date that she chose but never sent asks for nothing once nobody needs more time" {
  tab = open_with([deciding("Acme", 1, 9), offered("Bolt", march(8))])
  tab.click("Ask for more time")
  tab.click("No offer from Acme")
  expect moves(tab) == ["Answer Bolt by Mon, Mar 8, unless they agree to wait"]
}

test "a request that has been sent waits for its answer, until she unmarks it" {
  tab = open_with([deciding("Acme", 1, 9), offered("Bolt", march(8))])
  tab.click("Sent to Bolt")
  tab.click("No offer from Acme")
  expect tab.is_visible("They agreed…")
  tab.click("Sent to Bolt")
  expect tab.count(css(".request")) == 0
}

test "a saved date that isn't after the deadline gives way to the suggestion" {
  offer = Application { ..offered("Cobalt", march(8)), wanted: march(each(3, 8)) }
  tab = open_with([deciding("Acme", 1, 9), offer])
  expect headings(tab) == ["Ask Cobalt for 3 more days", "Hurry Acme"]
  expect moves(tab)[0] == "Ask Cobalt for 3 more days, until Thu, Mar 11"
  expect tab.has_text(css(".for-time .letter"), "until Thursday, March 11?")
  expect tab.texts(css(".extension")) == ["+3"]
}

test "a saved date that isn't after the deadline asks for nothing if nobody needs more time" {
  tab = open_with([Application { ..offered("Cobalt", march(8)), wanted: march(3) }])
  expect tab.count(css(".request")) == 0 and tab.count(css(".extension")) == 0
  expect moves(tab) == ["Answer Cobalt by Mon, Mar 8, unless they agree to wait"]
}

test "an employer that no extension could reach is hurried, and she asks for time too" {
  tab = open_with([deciding("Acme", 30, 40), deciding("Bolt", 1, 2), offered("Cove", march(5))])
  expect headings(tab) == ["Ask Cove for 14 more days", "Hurry Acme"]
  expect tab.is_visible(
    "Even at their quickest they’d answer on Wed, Mar 31, 26 days after your deadline."
  )
  expect not tab.texts(css(".letter")).any(it => it.contains("free to talk"))
}

test "a favorite beyond 14 days gets them all, with a warning, until another calls for fewer" {
  tab = open_acme_and_cobalt(acme: deciding("Acme", 30, 40), others: [deciding("Borealis", 5, 14)])
  expect moves(tab)[0] == "Ask Cobalt for 14 more days, until Fri, Mar 26"
  expect tab.has_text(css(".for-time .letter"), "until Friday, March 26?")
  expect tab.texts(css(".for-time .why p")) == [
    "If they agree, Acme would still be too late.",
    "To answer before Fri, Mar 26, Acme would have to speed up too.",
  ]
  change(tab, "Borealis", [("Preference", "2. After Acme")])
  expect moves(tab)[0] == "Ask Cobalt for 4 more days, until Tue, Mar 16"
  expect tab.texts(css(".for-time .why p")) == [
    "If they agree, Acme would still be too late.",
    "If they agree, Borealis would answer in time, even at their slowest.",
  ]
}

test "freeing the suggested day makes the employer safe" {
  tab = open_with([
    waiting("Acme", [Step(:interview, 1, 2), Step(:decision, 1, 1)]),
    offered("Cove", march(5)),
  ])
  tab.click("Wednesdays")
  expect tab.is_visible(
    "At their slowest they’d answer on Fri, Mar 5, the very day of your deadline."
  )
  tab.click("Free up Wed, Mar 3")
  expect verdicts(tab)[0] == "Safely in time"
}

test "a draft doesn't offer a day that another employer has booked" {
  tab = open_with([
    waiting("Acme", [Step(:interview, 1, 9), Step(:decision, 1, 1)]),
    offered("Bolt", march(5)),
    waiting("Cove", [Step(:call, 1, 1, booked: march(3)), Step(:decision, 1, 1)]),
  ])
  expect tab.is_visible("If it helps, I’m free to talk on Tuesday, March 2 or Thursday, March 4.")
}
