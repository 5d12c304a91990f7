import test_tabs { BrowserTab, css }
import ../rules/helpers { march, offered, six_employers }
import ./driver { accept, moves, open_with, verdicts }

with test_tabs

fn drafts(tab: BrowserTab) -> List<Text> { tab.texts(css(".farewell .letter")) }

test "only once she has accepted is she to decline and withdraw, with a draft for each" {
  tab = open_with(six_employers())
  tab.click("Accept the offer from Cobalt")
  expect drafts(tab) == []
  tab.click("I’ve accepted")
  expect moves(tab) == [
    "Decline Dynamo by Fri, Mar 5",
    "Decline Borealis by Fri, Mar 19",
    "Withdraw from Acme",
    "Withdraw from Fathom",
  ]
  expect tab.texts(css(".request h3")) == moves(tab) and tab.count(css(".withheld")) == 1
  expect drafts(tab).map(it => it.contains("Cobalt")) == [false, false, false, false]
  expect drafts(tab).map(it => it.contains("cancel")) == [false, false, true, false]
  expect tab.attribute(css("#message-4 a"), "href") is some(link)
    and link.starts_with("mailto:?subject=Declining%20your%20offer&body=Hello")
  tab.click("Copy message to Dynamo")
  expect tab.copied() == """
    Hello,

    Thank you for offering me the position at Dynamo. I’ve accepted another position, so I have to decline.

    I’m grateful for the time you’ve given me.

    Thank you.
    """
  tab.click("Copy message to Acme")
  expect tab.copied() == """
    Hello,

    Thank you for considering me for the position at Acme. I’ve accepted another position, so I’m withdrawing my application.

    Please cancel our meeting on Thursday, March 4.

    I’m grateful for the time you’ve given me.

    Thank you.
    """
}

test "an expired offer can be accepted, and taking that back leaves the page as it was" {
  tab = open_with(six_employers())
  tab.click("Sent to Borealis")
  before = (tab.texts(css("main")), tab.stored(:local, "board"))
  accept(tab, "Evergreen")
  expect verdicts(tab)[4] == "Accepted"
  expect moves(tab)[..3] == [
    "Decline Dynamo by Fri, Mar 5",
    "Decline Cobalt by Fri, Mar 12",
    "Decline Borealis by Fri, Mar 19",
  ]
  tab.click("Take back accepting Evergreen")
  expect (tab.texts(css("main")), tab.stored(:local, "board")) == before
  expect verdicts(tab)[4] == "Offer expired"
}

test "she's done at once if nobody else is waiting" {
  tab = open_with([offered("A", march(0)), offered("B", march(9))])
  accept(tab, "B")
  expect tab.texts(css(".done")) == ["You’re done. There’s nobody left to write to."]
}
