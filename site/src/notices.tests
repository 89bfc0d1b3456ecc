// The notices that answer Undo, Keep and Remove.
import test_tabs { BrowserTab, css, in_row, wait }
import ./page_helpers { open_shore, press_times }
import ./sketchbook { store_full_book }

with test_tabs

fn expect_clear_buttons(tab: BrowserTab, width: Int, height: Int) {
  words = tab.texts(css(".toast"))
  expect Set.of(words).size == words.size

  // Any of a dialog's buttons may be scrolled to any part of it.
  buttons = tab.bounding_boxes(css(".bar button, dialog"))
  for notice in tab.bounding_boxes(css(".toast")) {
    expect notice.x >= 0 and notice.x + notice.width <= F64(width)
    expect notice.y >= 0 and notice.y + notice.height <= F64(height)
    expect not buttons.any(button => button.overlaps(notice))
  }
}

test "on a phone, three refused Undos show one notice, and no notice covers a button" {
  set_time_limit(5m)
  for (width, height) in [(320, 568), (360, 640), (390, 800)] {
    tab = open_shore(width: width, height: height)
    press_times(tab, "u", 3)
    wait(400ms)
    expect tab.count(css(".toast")) == 1 and tab.count(css(".bar button")) == 14
    expect_clear_buttons(tab, width, height)
    press_times(tab, "k", 2)
    wait(400ms)
    expect_clear_buttons(tab, width, height)
    tab.close()
  }
}

test "in any window, no notice covers a button of the shore, the book or Remove's question" {
  set_time_limit(10m)
  tab = open_shore(width: 190, height: 460)
  store_full_book(tab)
  tab.set_storage_full(true)
  for width in [320, 340, 359, 390, 520, 521, 568, 761, 1001, 1280] {
    for height in [320, 568, 800] {
      tab.resize(width, height)
      for keys in [["u", "k", "u"], ["k", "b"], ["k", "k"]] {
        for key in keys { tab.press(key) }
        wait(100ms)
        expect_clear_buttons(tab, width, height)
      }

      tab.click(in_row("Sketch 1", "Remove"))
      expect_clear_buttons(tab, width, height)
      tab.click("Yes, remove it")
      wait(100ms)

      // These are the longest words.
      expect tab.has_text(css(".toast"), "Not removed: this browser can't save")
      expect_clear_buttons(tab, width, height)
      tab.click("Close")
      expect_clear_buttons(tab, width, height)
    }
  }
}

test "a notice shows just once and in full, though the last was dismissed, held or about to go" {
  set_time_limit(5m)
  tab = open_shore(width: 320, height: 568)
  for last in ["none", "dismissed", "about to go", "held"] {
    if last == "dismissed" { tab.click("Dismiss") }
    if last == "held" {
      tab.hover(css(".toast"))
      wait(6s)
    }

    tab.press("u")
    wait(100ms)
    expect tab.count(css(".toast")) == 1
    wait(4.5s)
    expect tab.count(css(".toast")) == 1
  }

  tab.hover("Calm")
  wait(6s)
  expect tab.count(css(".toast")) == 0
}
