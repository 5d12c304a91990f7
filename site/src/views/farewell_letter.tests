import test_tabs { BrowserTab, css }
import ../rules/application { Application }
import ../rules/helpers { deciding, march, offered, six_employers, waiting }
import ../rules/steps { Step }
import ./driver {
  accept, change, come_back_after, email_link, headings, moves, open_acme_and_cobalt, open_with,
  paragraphs, ranking, sign, verdicts,
}

with test_tabs

fn drafts(tab: BrowserTab) -> List<Text> { tab.texts(css(".farewell .letter")) }

test "only once she has accepted is she to decline and withdraw, with a draft for each" {
  tab = open_with(six_employers())
  tab.click("Accept the offer from Cobalt")
  expect drafts(tab) == []
  tab.click("I’ve accepted")
  expect moves(tab) == [
    "Decline Dynamo by Fri, Mar 5",
    "Decline Borealis by Fri, Mar 19",
    "Withdraw from Acme",
    "Withdraw from Fathom",
  ]
  expect headings(tab) == moves(tab) and tab.count(css(".withheld")) == 1
  expect drafts(tab).map(it => it.contains("Cobalt")) == [false, false, false, false]
  expect drafts(tab).map(it => it.contains("cancel")) == [false, false, true, false]
  expect email_link(tab, "#message-4")
    .starts_with("mailto:?subject=Declining%20your%20offer&body=Hello")
  tab.click("Copy message to Dynamo")
  expect tab.copied() == """
    Hello,

    Thank you for offering me the position at Dynamo. I’ve accepted another position, so I have to decline.

    I’m grateful for the time you’ve given me.

    Thank you.
    """
  tab.click("Copy message to Acme")
  expect tab.copied() == """
    Hello,

    Thank you for considering me for the position at Acme. I’ve accepted another position, so I’m withdrawing my application.

    Please cancel our meeting on Thursday, March 4.

    I’m grateful for the time you’ve given me.

    Thank you.
    """
}

test "a withdrawal cancels two meetings on one day, and gives that day once" {
  acme = waiting("Acme", [
    Step(:call, 1, 2, booked: march(4)),
    Step(:interview, 1, 2, booked: march(4)),
    Step(:decision, 5, 24),
  ])
  tab = open_acme_and_cobalt(acme: acme)
  sign(tab, "Sam")
  accept(tab, "Cobalt")
  expect paragraphs(tab, ".farewell").has("Please cancel our meetings on Thursday, March 4.")
}

test "she's congratulated while a letter is owed, and then there's nothing left to send" {
  tab = open_acme_and_cobalt()
  sign(tab, "Sam")
  accept(tab, "Cobalt")
  expect tab.texts(css("hgroup p")) == [
    "Congratulations. All that’s left is to tell the others. Ticking “Sent” under a letter closes its application.",
  ]
  tab.click("Sent to Acme")
  expect tab.texts(css("hgroup p")) == []
  expect tab.texts(css("#messages .nothing")) == ["There’s nothing left to send."]
}

test "an expired offer can be accepted, and taking that back leaves the page as it was" {
  tab = open_with(six_employers())
  tab.click("Sent to Borealis")
  before = (tab.texts(css("main")), tab.stored(:local, "board"))
  accept(tab, "Evergreen")
  expect verdicts(tab)[4] == "Accepted"
  expect moves(tab)[..3] == [
    "Decline Dynamo by Fri, Mar 5",
    "Decline Cobalt by Fri, Mar 12",
    "Decline Borealis by Fri, Mar 19",
  ]
  tab.click("Take back accepting Evergreen")
  expect (tab.texts(css("main")), tab.stored(:local, "board")) == before
  expect verdicts(tab)[4] == "Offer expired"
}

test "she's done at once if nobody else is waiting" {
  tab = open_with([offered("A", march(0)), offered("B", march(9))])
  accept(tab, "B")
  expect tab.texts(css(".done")) == ["You’re done. There’s nobody left to write to."]
}

fn closed(tab: BrowserTab) -> List<Text> { tab.texts(css("[data-stage=closed] :is(h4, .verdict)")) }

test "a letter that's sent closes its application, which stays closed if the job falls through" {
  var tab = open_with(six_employers())
  accept(tab, "Cobalt")
  tab.click("Sent to Dynamo")
  expect closed(tab) == ["Dynamo", "Declined"] and not ranking(tab).has("Dynamo")
  expect moves(tab)
    == ["Decline Borealis by Fri, Mar 19", "Withdraw from Acme", "Withdraw from Fathom"]
  tab = come_back_after(tab, days: 14)
  expect verdicts(tab)[..3] == ["To withdraw", "To decline", "Accepted"]
  tab.click("It fell through with Cobalt")
  expect (ranking(tab)[1], verdicts(tab)[1]) == ("Borealis", "Your best offer")
  expect closed(tab) == ["Cobalt", "Dynamo", "Declined"] and drafts(tab) == []
}

test "she's done when every farewell is sent, and Undo brings it back unticked" {
  tab = open_with(six_employers())
  accept(tab, "Cobalt")
  for employer in ["Fathom", "Borealis", "Dynamo"] { tab.click("Sent to {employer}") }
  expect tab.count(css(".done")) == 0
  tab.click("Sent to Acme")
  expect tab.count(css(".done")) == 1 and moves(tab) == [] and drafts(tab) == []
  expect closed(tab)
    == ["Acme", "Withdrawn", "Borealis", "Declined", "Dynamo", "Declined", "Fathom", "Withdrawn"]
  tab.click("Undo last change")
  expect moves(tab) == ["Withdraw from Acme"] and not tab.is_checked("Sent to Acme")
}

test "a card reads Declined through a change to its form, until it's opened again" {
  tab = open_with(six_employers())
  accept(tab, "Cobalt")
  tab.click("Sent to Dynamo")
  for (stage, expected) in [("Closed", "Dynamo Declined"), ("Deciding", ""), ("Closed", "Dynamo")] {
    change(tab, "Dynamo", [("Role", "Designer {expected.size}"), ("Stage", stage)])
    expect closed(tab).join(" ") == expected
  }
}

test "a double click on Sent closes just one application, though the next takes its place" {
  set_time_limit(120s)
  tab = open_with([
    offered("A", march(9)), offered("B", march(9)), offered("C", march(9)), offered("D", march(9)),
  ])
  accept(tab, "A")
  tab.resize(1300, 500)
  target = each("Sent to B", css("#message-2 .sent-mark"))
  tab.hover(target)
  place = tab.bounding_box("Sent to B")
  tab.double_click(target)
  expect closed(tab) == ["B", "Declined"]
  expect tab.bounding_box("Sent to C") == place
}

test "withdrawing another application to her new employer doesn't read as quitting" {
  tab = open_acme_and_cobalt(others: [deciding("Cobalt", 1, 2)])
  accept(tab, "Cobalt")
  expect moves(tab) == ["Withdraw from Acme", "Withdraw your other application to Cobalt"]
  expect headings(tab) == moves(tab)
  expect paragraphs(tab, "#message-3") == [
    "Withdrawing my other application",
    "Hello,",
    "Thank you for considering me for the position at Cobalt. I’ve accepted a different position with you, and that stands. I’m withdrawing only my other application.",
    "I’m grateful for the time you’ve given me.",
    "Thank you.",
  ]
  expect paragraphs(tab, "#message-1")[..3] == [
    "Withdrawing my application",
    "Hello,",
    "Thank you for considering me for the position at Acme. I’ve accepted another position, so I’m withdrawing my application.",
  ]
}

test "declining her new employer's other offer doesn't read as quitting, and closes just that one" {
  tab = open_acme_and_cobalt(others: [
    Application { ..offered("COBALT", march(10)), role: "Writer" },
  ])
  accept(tab, "Cobalt")
  expect moves(tab)
    == ["Decline your other offer from COBALT (Writer) by Wed, Mar 10", "Withdraw from Acme"]
  expect headings(tab) == moves(tab)
  expect paragraphs(tab, "#message-3")[..3] == [
    "Declining your other offer: Writer",
    "Hello,",
    "Thank you for offering me the Writer position at COBALT. I’ve accepted a different position with you, and that stands. I’m declining only your other offer.",
  ]
  tab.click("Sent to COBALT")
  expect closed(tab) == ["COBALT", "Declined"] and verdicts(tab) == ["To withdraw", "Accepted"]
}
