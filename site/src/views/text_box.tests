// What holds of every box on the page that's saved as she leaves it, including any that's added.
import test_tabs { BrowserTab, css, open_tab }
import ./driver {
  accept, email_link, line_box, look_away, open_acme_and_cobalt, point_at_middle, press_slowly,
  sign, type_on,
}

with test_tabs

type Screen = requests | accepting | farewells

fn open_on(screen: Screen) -> BrowserTab {
  tab = open_acme_and_cobalt()
  match screen {
    :requests => {}
    :accepting => tab.click("Accept the offer from Cobalt")
    :farewells => accept(tab, "Cobalt")
  }

  tab
}

// A target for each box that she can type in.
fn boxes(tab: BrowserTab, screen: Screen) -> List<Text> {
  field = "input:not([type=checkbox], [type=file])"
  if screen == :accepting { return [css("dialog {field}")] }
  letters = List.filled_by(tab.count(css(".request")), n => ".request:nth-child({n + 1})")
  found = (["#messages header"] + letters).map(it => css("{it} {field}"))
  expect found.size == tab.count(css(field))
  found
}

// A press takes her out of the box before it lands, so whatever moves then is missed.
test "leaving a box moves no control, and changes no draft" {
  set_time_limit(240s)
  screen = each(Screen.all)
  tab = open_on(screen)
  tab.resize(each(390, 1280), 3000)
  controls = css(".send > *")
  for box in boxes(tab, screen) {
    for text in ["Sam ", "Acme Cobalt", "", "Some words that wrap. ".repeat(4)] {
      tab.type(box, text)
      before = (tab.bounding_boxes(controls), tab.texts(css(".letter")))
      tab.press("tab")
      expect (tab.bounding_boxes(controls), tab.texts(css(".letter"))) == before
    }
  }
}

// A browser that has scrolled past a change may hide its effect.
const tall_window = 2400

test "the first press of Copy after she types her name copies that draft, with that name" {
  set_time_limit(120s)
  (width, before, typed, ending) = each<(Int, Str, Str, Str)>(
    (1280, "", "Sam", "Thank you,\nSam"),
    (390, "", "Sam", "Thank you,\nSam"),
    (390, "Sam", "Sam Cobalt", "Thank you."),
  )
  tab = open_acme_and_cobalt()
  tab.resize(width, tall_window)
  sign(tab, before)
  tab.click("Copy message to Cobalt")
  tab.type("Sign as", typed)
  point_at_middle(tab, "Copy message to Acme")
  press_slowly(tab)
  copied = tab.copied() else ""
  expect copied.contains("the position at Acme") and copied.ends_with("useful.\n\n{ending}")
}

test "the first press of Sent after she types her name counts, and the email link has that name" {
  set_time_limit(120s)
  tab = open_acme_and_cobalt()
  tab.resize(each(390, 1280), tall_window)
  tab.type("Sign as", "Sam")
  expect email_link(tab, ".for-speed").ends_with("you%2C%0D%0ASam")
  point_at_middle(tab, "Sent to Acme")
  press_slowly(tab)
  tab.reload()
  expect tab.is_checked("Sent to Acme") and tab.value("Sign as") == "Sam"
}

test "the first press of Copy after she types a line copies that line" {
  set_time_limit(120s)
  tab = open_acme_and_cobalt()
  sign(tab, "Sam")
  letter = each(".for-speed", "dialog")
  if letter == "dialog" { tab.click("Accept the offer from Cobalt") }
  tab.resize(1280, 1200)
  line = "I really enjoyed meeting the design team."
  tab.type(line_box(letter), "{line} {line}")
  point_at_middle(tab, css("{letter} .send button"))
  press_slowly(tab)
  expect tab.copied() is some(text) and text.ends_with("{line}\n\nThank you,\nSam")
}

type Pause = looking_away | working_elsewhere | pressing_enter

test "a box is as she left it for as long as it has the cursor, and is then tidied" {
  set_time_limit(240s)
  (screen, pause) = (each(Screen.all), each(Pause.all))
  (tab, other) = (open_on(screen), open_tab("/"))
  for box in boxes(tab, screen) {
    var typed = ""
    tab.focus(box)
    for words in [" ", "so ", " glad", "\u{a0}"] {
      type_on(tab, words)
      typed += words
      if pause == :pressing_enter { tab.press("enter") } else { look_away(tab, box) }
      if pause == :working_elsewhere { other.click("Saturdays") }
      expect tab.value(box) == typed and tab.is_focused(box)
    }

    tab.press("tab")
    expect tab.value(box) == "so  glad"
  }
}

test "a box is saved as she goes to another tab, and doesn't undo what she then writes there" {
  set_time_limit(120s)
  (tab, other) = (open_on(:farewells), open_tab("/"))
  for box in boxes(tab, :farewells) {
    tab.type(box, "First ")
    look_away(tab, box)
    expect other.value(box) == "First"
    other.type(box, "Second")
    other.press("enter")
    expect tab.value(box) == "Second"
    tab.press("tab")
    expect (tab.value(box), other.value(box)) == ("Second", "Second")
  }
}

test "a look at another tab in the middle of her name doesn't run it together" {
  tab = open_acme_and_cobalt()
  tab.type("Sign as", "Sam ")
  look_away(tab, "Sign as")
  type_on(tab, "Lee")
  expect tab.texts(css(".letter p:last-child")) == ["Thank you, Sam Lee", "Thank you, Sam Lee"]
}

test "a look at another tab in the middle of a line doesn't run her words together" {
  tab = open_acme_and_cobalt()
  sign(tab, "Sam")
  tab.type(line_box(".for-speed"), "I really enjoyed meeting ")
  look_away(tab, line_box(".for-speed"))
  type_on(tab, "Priya.")
  tab.click("Copy message to Acme")
  expect (tab.copied() else "").contains("\n\nI really enjoyed meeting Priya.\n\n")
}
