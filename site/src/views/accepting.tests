import test_tabs { BrowserTab, css, open_tab, role }
import ../rules/helpers { deciding, march, offered, six_employers, waiting }
import ../rules/steps { Step }
import ./driver { accept, alerts, change, choose_backup, come_back_after, open_with, verdicts }

with test_tabs

fn accepted(tab: BrowserTab) -> List<Text> {
  tab.texts(css("[data-stage=offer] [data-outlook=accepted] h4"))
}

test "accepting shows a draft and what she'd give up, and changes nothing until she confirms it" {
  tab = open_with(six_employers())
  saved = tab.stored(:local, "board")
  tab.click("Accept the offer from Cobalt")
  expect alerts(tab) == ["Still open or on offer, and higher in your ranking: Acme and Borealis."]
  tab.click("Copy message to Cobalt")
  expect tab.copied() == """
    Hello,

    Thank you for offering me the position at Cobalt. I’m delighted to accept.

    Would you please confirm this in writing, and let me know what you need from me?

    Thank you.
    """
  expect tab.stored(:local, "board") == saved
  tab.click("I’ve accepted")
  expect not tab.is_visible(role(:dialog)) and accepted(tab) == ["Cobalt"]
  expect tab.texts(css("h1")) == ["You’ve accepted the offer from Cobalt."]
  expect verdicts(tab)
    == ["To withdraw", "To decline", "Accepted", "To decline", "Offer expired", "To withdraw"]
}

test "accepting doesn't warn of a higher offer that has expired, or of a closed application" {
  tab = open_with([offered("A", march(0)), deciding("B", 1, 2), offered("C", march(9))])
  tab.click("No offer from B")
  tab.click("Accept the offer from C")
  expect alerts(tab) == [] and tab.count(css("dialog .letter")) == 1
}

test "accepting ends the requests and the notes, and Undo brings them back" {
  steps: List<Step> = [Step(:interview, 1, 2), Step(:decision, 1, 2)]
  tab = open_with([
    waiting("A", steps),
    waiting("B", steps),
    deciding("C", 1, 20),
    offered("D", march(10)),
    offered("E", march(5)),
  ])
  tab.click("Sent to D")
  signs = [".for-time", ".for-speed", ".extension", ".moves .shared", ".moves p"]
  expect signs.map(it => tab.count(css(it))) == [1, 1, 1, 1, 3]
  accept(tab, "D")
  expect signs.map(it => tab.count(css(it))) == [0, 0, 0, 0, 0]
  tab.click("Undo last change")
  expect signs.map(it => tab.count(css(it))) == [1, 1, 1, 1, 3]
}

test "an offer isn't accepted if another tab has accepted another, closed it or deleted it" {
  set_time_limit(120s)
  (presses, reason, expected) = each<(List<Str>, Str, List<Text>)>(
    (
      ["Accept the offer from Cobalt", "I’ve accepted"],
      "You’ve already accepted the offer from Cobalt. Take that back first.",
      ["Cobalt"],
    ),
    (
      ["Accept the offer from Borealis", "I’ve accepted", "It fell through with Borealis"],
      "Borealis is no longer an offer.",
      [],
    ),
    (["Edit Borealis", "Delete"], "This offer from Borealis is no longer on your board.", []),
  )
  (tab, other) = (open_with(six_employers()), open_tab("/"))
  tab.click("Accept the offer from Borealis")
  for button in presses { other.click(button) }
  expect alerts(tab) == [reason] and tab.count(css("dialog .letter")) == 0
  tab.click("I’ve accepted")
  expect alerts(tab) == ["That wasn’t recorded. {reason}"] and accepted(other) == expected
}

test "Undo can't bring back an acceptance once another tab has made one" {
  (tab, other) = (open_with(six_employers()), open_tab("/"))
  accept(tab, "Borealis")
  tab.click("Take back accepting Borealis")
  accept(other, "Cobalt")
  tab.press("ctrl+z")
  expect accepted(tab) == ["Cobalt"] and tab.is_disabled("Undo last change")
}

test "a backup keeps an acceptance, and one with two is refused" {
  tab = open_with(six_employers())
  accept(tab, "Cobalt")
  tab.click("Download a backup")
  tab.click("Take back accepting Cobalt")
  backup = tab.downloads()[0].text()
  choose_backup(tab, backup.replace(`"Borealis"`, `"Borealis","choice":"accepted"`))
  expect tab.is_visible("That file isn’t a backup of this board.") and accepted(tab) == []
  choose_backup(tab, backup)
  tab.click("Remove it all")
  expect accepted(tab) == ["Cobalt"]
}

test "an accepted offer never expires, and its form can still be saved" {
  var tab = open_with([offered("Cobalt", march(12))])
  accept(tab, "Cobalt")
  tab = come_back_after(tab, days: 14)
  change(tab, "Cobalt", [("Role", "Designer")])
  expect not tab.is_visible(role(:dialog)) and verdicts(tab) == ["Accepted"]
  expect tab.texts(css(".dates")) == ["No deadline to meet"]
  tab.click("Take back accepting Cobalt")
  expect verdicts(tab) == ["Offer expired"]
}
