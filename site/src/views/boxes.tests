// What holds of every box on the page that's saved as she leaves it, including any that's added.
import test_tabs { BrowserTab, css, open_tab }
import ./driver { accept, look_away, open_acme_and_cobalt, type_on }

with test_tabs

type Screen = requests | accepting | last_letters

fn open_on(screen: Screen) -> BrowserTab {
  tab = open_acme_and_cobalt()
  match screen {
    :requests => {}
    :accepting => tab.click("Accept the offer from Cobalt")
    :last_letters => accept(tab, "Cobalt")
  }

  tab
}

// A target for each box that she can type in.
fn boxes(tab: BrowserTab, screen: Screen) -> List<Text> {
  field = "input:not([type=checkbox], [type=file])"
  if screen == :accepting { return [css("dialog {field}")] }
  letters = List.filled_by(tab.count(css(".request")), n => ".request:nth-child({n + 1})")
  found = (["#messages header"] + letters).map(it => css("{it} {field}"))
  expect found.size == tab.count(css(field))
  found
}

// A press takes her out of the box before it lands, so whatever moves then is missed.
test "leaving a box moves no control, and changes no draft" {
  set_time_limit(240s)
  screen = each(Screen.all)
  tab = open_on(screen)
  tab.resize(each(390, 1280), 3000)
  controls = css(".send > *")
  for box in boxes(tab, screen) {
    for text in ["Sam ", "Acme Cobalt", "", "Some words that wrap. ".repeat(4)] {
      tab.type(box, text)
      before = (tab.bounding_boxes(controls), tab.texts(css(".letter")))
      tab.press("tab")
      expect (tab.bounding_boxes(controls), tab.texts(css(".letter"))) == before
    }
  }
}

type Pause = looking_away | working_elsewhere | pressing_enter

test "a box is as she left it for as long as it has the cursor, and is then tidied" {
  set_time_limit(240s)
  (screen, pause) = (each(Screen.all), each(Pause.all))
  (tab, other) = (open_on(screen), open_tab("/"))
  for box in boxes(tab, screen) {
    var typed = ""
    tab.focus(box)
    for words in [" ", "so ", " glad", "\u{a0}"] {
      type_on(tab, words)
      typed += words
      if pause == :pressing_enter { tab.press("enter") } else { look_away(tab, box) }
      if pause == :working_elsewhere { other.click("Saturdays") }
      expect tab.value(box) == typed and tab.is_focused(box)
    }

    tab.press("tab")
    expect tab.value(box) == "so  glad"
  }
}

test "a box is saved as she goes to another tab, and doesn't undo what she then writes there" {
  set_time_limit(120s)
  (tab, other) = (open_on(:last_letters), open_tab("/"))
  for box in boxes(tab, :last_letters) {
    tab.type(box, "First ")
    look_away(tab, box)
    expect other.value(box) == "First"
    other.type(box, "Second")
    other.press("enter")
    expect tab.value(box) == "Second"
    tab.press("tab")
    expect (tab.value(box), other.value(box)) == ("Second", "Second")
  }
}
