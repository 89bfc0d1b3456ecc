// The notices that answer Undo, Keep and Remove.
import test_tabs { BrowserTab, css, wait }
import ./app { open_shore, press_times }

with test_tabs

fn expect_clear_buttons(tab: BrowserTab, width: Int, height: Int) {
  words = tab.texts(css(".toast"))
  expect Set.of(words).size == words.size
  buttons = tab.bounding_boxes(css("button:not(.toast *)"))
  for notice in tab.bounding_boxes(css(".toast")) {
    expect notice.x >= 0 and notice.x + notice.width <= F64(width)
    expect notice.y >= 0 and notice.y + notice.height <= F64(height)
    expect not buttons.any(button => button.overlaps(notice))
  }
}

test "on a phone, three refused Undos show one notice, and no notice covers a button" {
  set_time_limit(5m)
  for (width, height) in [(320, 568), (360, 640), (390, 800)] {
    tab = open_shore(width: width, height: height)
    press_times(tab, "u", 3)
    wait(400ms)
    expect tab.count(css(".toast")) == 1 and tab.count(css(".bar button")) == 14
    expect_clear_buttons(tab, width, height)
    press_times(tab, "k", 2)
    wait(400ms)
    expect_clear_buttons(tab, width, height)
    tab.close()
  }
}
