// Keeping other employers' names out of a draft's details. own_line.tests does so for her line.
import test_tabs { css, open_tab }
import ../rules/application { Application }
import ../rules/helpers { deciding, march, offered }
import ./driver { change, email_link, open_with }

with test_tabs

test "a role that names another employer is left out of the draft, its copy and its link" {
  tab = open_tab("/")
  expect tab.count(css(".withheld")) == 0
  change(tab, "Halcyon Labs", [("Role", "Designer (pays more than marlow)")])
  tab.type("Sign as", "Ada")
  tab.click("Copy message to Halcyon Labs")
  shown = tab.texts(css(".for-speed .letter"))[0]
  for text in [shown, tab.copied() else "", email_link(tab, ".for-speed")] {
    expect text.contains("Halcyon")
      and text.ends_with("Ada")
      and not text.lower_ascii().contains("marlow")
  }

  expect tab.count(css(".withheld")) == 1
}

test "a name that's run together, or cut to a later word, is left out of both drafts" {
  (role, contact) = ("Analyst (ex-Disney)", "Jo from JPMorgan")
  tab = open_with([
    Application { ..deciding("Acme", 1, 9), role, contact },
    Application { ..offered("Cobalt", march(8)), role, contact },
    deciding("J.P. Morgan", 1, 2),
    deciding("The Walt Disney Company", 1, 2),
  ])
  expect tab.texts(css(".subject")) == ["Timing of my decision", "Timing of my application"]
  expect tab.texts(css(".subject + p")) == ["Hello,", "Hello,"]
  expect tab.has_text(css(".for-time .letter"), "offering me the position at Cobalt.")
  expect tab.has_text(css(".for-speed .letter"), "keen on the position at Acme,")
  expect tab.count(css(".withheld")) == 2
}

test "a name that's shortened, lengthened or spaced out is left out of a draft" {
  (contact, other) = each(
    ("Jo (ex-Exxon)", "ExxonMobil"),
    ("Jo (ex-Googler)", "Google"),
    ("Jo (ex-BCG)", "Boston Consulting Group"),
    ("Jo (삼성 전자)", "삼성전자"),
  )
  tab = open_with([
    Application { ..deciding("Acme", 1, 40), contact },
    offered("Cobalt", march(8)),
    deciding(other, 1, 2),
  ])
  expect tab.texts(css(".for-speed .subject + p")) == ["Hello,"]
}
