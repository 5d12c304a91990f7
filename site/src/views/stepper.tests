// Pressing "−" or "+" again and again, without moving her hand.
import test_tabs { BrowserTab, css, wait }
import ../rules/helpers { deciding, march, offered }
import ./driver { open_with }

with test_tabs

const less = "Ask for less time"
const more = "Ask for more time"

fn press_on_one_spot(tab: BrowserTab, button: Str, times: Int) {
  place = tab.bounding_box(button)
  tab.point_at(button, place.width / 2.0, place.height / 2.0)
  for _ in 0..times {
    tab.pointer_down()
    tab.pointer_up()
    wait(600ms)
  }
}

test "each press on the same spot moves the date one working day, and does nothing else" {
  set_time_limit(240s)
  tab = open_with([deciding("Acme", 5, 24), offered("Cobalt", march(12))])
  tab.resize(each(320, 375, 390, 412, 430, 1280), 800)
  for (button, times, expected) in [(less, 2, "Until Wed, Mar 24"), (more, 5, "Until Fri, Apr 2")] {
    expect tab.texts(css("output")) == ["Until Fri, Mar 26"]
    press_on_one_spot(tab, button, times)
    expect tab.texts(css("output")) == [expected] and tab.count(css(".firm, dialog")) == 0
    tab.click("Use the suggested Mar 26")
  }
}
