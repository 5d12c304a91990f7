// The line that she adds to a draft.
import test_tabs { BrowserTab, css, open_tab, role }
import ../rules/helpers { march, offered }
import ./driver {
  accept, add, change, choose_backup, clear_board, delete, email_link, line_box, make_offer,
  open_acme_and_cobalt, paragraphs, save_form, sign, verdicts,
}

with test_tabs

const enjoyed = "I really enjoyed meeting the design team."

fn before_closing(tab: BrowserTab, letter: Str) -> Text {
  all = paragraphs(tab, letter)
  all[all.size - 2]
}

fn write(tab: BrowserTab, letter: Str, line: Str) {
  tab.type(line_box(letter), line)
  tab.press("enter")
}

test "a line is in what she copies straight after typing it, and outlasts a reload" {
  tab = open_acme_and_cobalt()
  sign(tab, "Sam")
  (acme, cobalt) = (paragraphs(tab, ".for-speed"), paragraphs(tab, ".for-time"))
  expect tab.name_of(line_box(".for-speed")) == "Add a line of your own"
  tab.type(line_box(".for-speed"), "  {enjoyed} ")
  tab.click("Copy message to Acme")
  expect tab.copied() is some(text) and text.ends_with("useful.\n\n{enjoyed}\n\nThank you,\nSam")
  tab.reload()
  expect paragraphs(tab, ".for-speed") == acme[..acme.size - 1] + [enjoyed, "Thank you, Sam"]
  expect acme[0] == "Timing of my application" and paragraphs(tab, ".for-time") == cobalt
  expect tab.value(line_box(".for-speed")) == enjoyed
}

test "a line is whole in the email link, and outlasts a change of dates" {
  tab = open_acme_and_cobalt()
  sign(tab, "Sam")
  line = "I’m 100% keen on the R&D work, and have #1 question: when?"
  tab.type(line_box(".for-time"), line)
  expect email_link(tab, ".for-time").ends_with(
    "%0D%0A%0D%0AI%E2%80%99m%20100%25%20keen%20on%20the%20R%26D%20work%2C%20and%20have%20%231%20question%3A%20when%3F%0D%0A%0D%0AThank%20you%2C%0D%0ASam"
  )
  tab.click("Ask for less time")
  expect tab.has_text(css(".for-time .letter"), "until Thursday, March 25?")
  expect before_closing(tab, ".for-time") == line
}

test "a line leaves the Sent mark alone, an empty box adds nothing, and Undo brings it back" {
  tab = open_acme_and_cobalt()
  sign(tab, "Sam")
  start = paragraphs(tab, ".for-speed")
  tab.click("Sent to Acme")
  write(tab, ".for-speed", enjoyed)
  expect tab.is_visible("Sent on Mar 1") and before_closing(tab, ".for-speed") == enjoyed
  write(tab, ".for-speed", each("", "   "))
  tab.press("tab")
  expect paragraphs(tab, ".for-speed") == start and tab.value(line_box(".for-speed")) == ""
  tab.click("Undo last change")
  expect before_closing(tab, ".for-speed") == enjoyed
    and tab.value(line_box(".for-speed")) == enjoyed
  tab.click("Undo last change")
  expect paragraphs(tab, ".for-speed") == start and tab.is_visible("Sent on Mar 1")
}

test "a request that goes and comes back has its line" {
  tab = open_acme_and_cobalt()
  sign(tab, "Sam")
  tab.type(line_box(".for-time"), enjoyed)
  tab.click("They said no")
  expect tab.count(css(".for-time")) == 0
  tab.click("Remove the firm mark from Cobalt")
  expect before_closing(tab, ".for-time") == enjoyed
}

test "each kind of letter has its own line, and one for an acceptance accepts nothing" {
  tab = open_acme_and_cobalt()
  sign(tab, "Sam")
  write(tab, ".for-speed", "For speed.")
  write(tab, ".for-time", "For time.")
  tab.click("Accept the offer from Cobalt")
  expect tab.value(line_box("dialog")) == "" and tab.is_focused(css("dialog h2"))
  tab.type(line_box("dialog"), "I can start in April.")
  tab.press(each("enter", "shift+enter"))
  expect before_closing(tab, "dialog") == "I can start in April."
  expect (tab.stored(:local, "board") else "").contains("I can start in April.")
  expect verdicts(tab) == ["Could go either way", "Your best offer"]
  tab.click("Cancel")
  tab.click("Accept the offer from Cobalt")
  expect before_closing(tab, "dialog") == "I can start in April."
  tab.click("I’ve accepted")
  expect before_closing(tab, ".farewell") == "I’m grateful for the time you’ve given me."
  expect tab.value(line_box(".farewell")) == ""
  tab.click("Take back accepting Cobalt")
  expect before_closing(tab, ".for-speed") == "For speed."
  expect before_closing(tab, ".for-time") == "For time."
}

test "a line for an acceptance is kept if she closes the dialog straight after typing it" {
  tab = open_acme_and_cobalt()
  sign(tab, "Sam")
  tab.click("Accept the offer from Cobalt")
  tab.type(line_box("dialog"), "I can start in April.")
  if each(true, false) { tab.click("Cancel") } else { tab.press("escape") }
  expect not tab.is_visible(role(:dialog))
  tab.reload()
  tab.click("Accept the offer from Cobalt")
  expect before_closing(tab, "dialog") == "I can start in April."
}

test "a line of 300 characters is whole, and comes back from a backup" {
  set_time_limit(120s)
  tab = open_acme_and_cobalt()
  sign(tab, "Sam")
  line = "é😀" + "a".repeat(298)
  write(tab, ".for-speed", line)
  expect before_closing(tab, ".for-speed") == line and tab.count(css(".too-long")) == 0
  tab.click("Download a backup")
  clear_board(tab)
  choose_backup(tab, tab.downloads()[0].body)
  expect before_closing(tab, ".for-speed") == line
}

test "the box for a line takes no 301st character, typed or pasted, and says so" {
  set_time_limit(120s)
  tab = open_acme_and_cobalt()
  sign(tab, "Sam")
  tab.paste(line_box(".for-speed"), "a".repeat(301))
  expect tab.value(line_box(".for-speed")) == ""
  expect tab.texts(css(".too-long")) == ["A line can have up to 300 characters."]
  tab.type(line_box(".for-speed"), "a".repeat(301))
  tab.click("Copy message to Acme")
  expect tab.value(line_box(".for-speed")) == "a".repeat(300) and tab.count(css(".too-long")) == 1
  tab.reload()
  expect before_closing(tab, ".for-speed") == "a".repeat(300)
}

test "a line that names another employer stays in its box, and out of the draft, copy and link" {
  tab = open_acme_and_cobalt()
  sign(tab, "Sam")
  start = (paragraphs(tab, ".for-speed"), email_link(tab, ".for-speed"))
  tab.type(line_box(".for-speed"), "I like you more than cobalt.")
  expect (paragraphs(tab, ".for-speed"), email_link(tab, ".for-speed")) == start
  tab.click("Copy message to Acme")
  expect tab.copied() is some(text) and text.ends_with("useful.\n\nThank you,\nSam")
  expect (paragraphs(tab, ".for-speed"), email_link(tab, ".for-speed")) == start
  expect tab.texts(css(".withheld"))
    == ["Your line is left out, because it might point to Cobalt. Try other words."]
  expect tab.value(line_box(".for-speed")) == "I like you more than cobalt."
  write(tab, ".for-speed", "I like Acme.")
  expect before_closing(tab, ".for-speed") == "I like Acme." and tab.count(css(".withheld")) == 0
}

test "a line is screened again when an employer is added or deleted" {
  tab = open_acme_and_cobalt()
  sign(tab, "Sam")
  write(tab, ".for-speed", "I used to work at Quill.")
  add(tab, "Quill")
  expect not tab.has_text(css(".for-speed .letter"), "Quill") and tab.count(css(".withheld")) == 1
  delete(tab, "Quill")
  expect tab.has_text(css(".for-speed .letter"), "Quill") and tab.count(css(".withheld")) == 0
}

test "a line that she's typing goes with its letter, when another tab puts another in its place" {
  tab = open_acme_and_cobalt(others: [offered("Dynamo", march(9))])
  other = open_tab("/")
  tab.type(line_box(".for-time"), enjoyed)
  change(other, "Dynamo", [("Preference", "2. After Acme")])
  expect tab.has_text(css(".for-time h3"), "Dynamo") and tab.value(line_box(".for-time")) == ""
  expect not tab.screen().contains(enjoyed)
  delete(other, "Dynamo")
  expect tab.has_text(css(".for-time h3"), "Cobalt") and before_closing(tab, ".for-time") == enjoyed
}

test "a line for withdrawing isn't in the letter that declines the same employer, nor the reverse" {
  set_time_limit(120s)
  tab = open_acme_and_cobalt()
  sign(tab, "Sam")
  accept(tab, "Cobalt")
  write(tab, ".farewell", "For withdrawing.")
  make_offer(tab, "Acme", "2027-03-19")
  expect before_closing(tab, ".farewell") == "I’m grateful for the time you’ve given me."
  write(tab, ".farewell", "For declining.")
  expect paragraphs(tab, ".farewell")[0] == "Declining your offer"
  expect before_closing(tab, ".farewell") == "For declining."
  tab.click("Sent to Acme")
  change(tab, "Acme", [("Stage", "Deciding")])
  expect before_closing(tab, ".farewell") == "For withdrawing."
}

test "two tabs keep each other's lines, through a box or a form that was open meanwhile" {
  set_time_limit(120s)
  (tab, other, form) = (open_acme_and_cobalt(), open_tab("/"), open_tab("/"))
  sign(tab, "Sam")
  form.click("Edit Acme")
  tab.type(line_box(".for-time"), "From one.")
  other.focus(line_box(".for-time"))
  tab.press("enter")
  write(other, ".for-speed", "From the other.")
  save_form(form, [("Role", "Designer")])
  for it in [tab, other, form] {
    expect (before_closing(it, ".for-time"), before_closing(it, ".for-speed"))
      == ("From one.", "From the other.")
  }
}

test "writing lines changes nothing on the page but the drafts" {
  tab = open_tab("/")
  tab.click("Sent to Marlow Bank")
  rest = css("main > :not(#messages), .request > :not(.letter)")
  before = tab.texts(rest)
  for letter in [".for-time", ".for-speed"] { write(tab, letter, enjoyed) }
  expect tab.count(css(".letter p", text: enjoyed)) == 2
  expect tab.texts(rest) == before and before.has("Copy Open in email Sent on Mar 1")
}
