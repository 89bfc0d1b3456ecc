// Undo on the page.
import test_tabs { BrowserTab, css, wait }
import ./page_helpers {
  answer_to, column, drag, draw_a_frame, furrows_in, is_gold, listed, open_bare_shore, press_keep,
  press_times, rake_first_again, survived, verdict_on, watch_tide,
}

with test_tabs

const no_stroke = "Nothing taken back: you have no stroke from this low tide."

fn tally(tab: BrowserTab) -> Text { tab.texts(css(".survival")).join("") }

fn rake_the_line(tab: BrowserTab) {
  tab.press("2")
  drag(tab, (20, 230), (170, 230))
}

fn rake_the_slip(tab: BrowserTab) {
  tab.press("3")
  drag(tab, (95, 170), (95, 290))
}

test "U, Ctrl+Z and the button each take a stroke out of the sand, the outline and the drawing" {
  set_time_limit(5m)
  tab = open_bare_shore()
  tab.press("o")
  draw_a_frame(tab)
  bare = column(tab, 95, 210, 250, 2)
  for way in ["u", "ctrl+z", "Undo"] {
    rake_the_line(tab)
    wait(1s)
    draw_a_frame(tab)
    expect survived(tab) == 100 and column(tab, 95, 210, 250, 2).any(is_gold)
    if way == "Undo" { tab.click(way) } else { tab.press(way) }
    wait(300ms)
    draw_a_frame(tab)
    expect tally(tab) == "Nothing is drawn yet" and tab.count(css(".toast")) == 0

    // The morning's light is still changing.
    for k, pixel in column(tab, 95, 210, 250, 2) { expect (pixel.g - bare[k].g).abs() < 8 }
  }

  expect answer_to(tab, "k") == "Not kept: there's no stroke in the sand today."
  expect answer_to(tab, "u") == no_stroke
}

test "an eleventh Undo says that it only goes back ten strokes" {
  set_time_limit(5m)
  tab = open_bare_shore(height: 560)
  for y in 120..=320 by 20 { drag(tab, (20, y), (170, y)) }
  press_times(tab, "u", 9)
  expect answer_to(tab, "u") == ""
  expect answer_to(tab, "u") == "Nothing taken back: Undo only reaches your last 10 strokes."
  draw_a_frame(tab)
  expect furrows_in(tab, 95, 100, 340) == 2 and furrows_in(tab, 95, 100, 135) == 2
}

test "Undo leaves the book alone, does nothing while it's open, and is disabled while the sea is in" {
  set_time_limit(5m)
  tab = open_bare_shore()
  rake_the_line(tab)
  rake_the_slip(tab)
  for name in ["k", "u"] { tab.press(name) }
  wait(6s)
  tab.press("b")
  expect answer_to(tab, "u") == "" and answer_to(tab, "ctrl+z") == ""
  tab.press("b")
  expect press_keep(tab) == "Kept in the sketchbook."
  tab.press("b")
  pictures = [1, 2].map(k => tab.attribute(css(".book li:nth-child({k}) > svg"), "aria-label"))
  expect pictures == [some("2 strokes and 0 stones"), some("1 stroke and 0 stones")]
  tab.press("b")

  for (call, lasts) in [("t", 57s), ("s", 18s)] {
    expect not tab.is_disabled("Undo")
    expect answer_to(tab, call) == "" and tab.is_disabled("Undo")
    expect answer_to(tab, "u") == "Nothing taken back: Undo only works at low tide."
    wait(lasts)
    expect tab.is_disabled("Undo") and survived(tab) >= 0
    wait(1s)
    expect not tab.is_disabled("Undo") and answer_to(tab, "u") == no_stroke
  }
}

test "a stroke that's taken back spoils neither a sketch's trial nor its evening's gold" {
  set_time_limit(10m)
  tab = open_bare_shore()
  rake_the_line(tab)
  expect press_keep(tab) == "Kept in the sketchbook."
  rake_first_again(tab)
  expect answer_to(tab, "u") == no_stroke and survived(tab) == 100
  tab.click("Dismiss")
  rake_the_slip(tab)
  tab.press("u")
  watch_tide(tab)
  figure = survived(tab)
  expect verdict_on(tab) == "Noted in the sketchbook." and listed(tab) == ["– {figure}% –"]

  rake_the_slip(tab)
  wait(5s)
  draw_a_frame(tab)
  expect survived(tab) < figure and not column(tab, 95, 215, 245, 1).any(is_gold)
  expect answer_to(tab, "u") == ""
  draw_a_frame(tab)
  expect survived(tab) == figure and column(tab, 95, 215, 245, 1).any(is_gold)
  expect listed(tab) == ["– {figure}% –"]
}

test "with only a keyboard, U takes back the stroke that's under way, and lifts the rake" {
  set_time_limit(5m)
  tab = open_bare_shore(width: 400, height: 300)
  tab.focus(css("canvas"))
  tab.press("space")
  expect answer_to(tab, "u") == no_stroke and tab.count(css(".ring.down")) == 1
  press_times(tab, "right", 10)
  draw_a_frame(tab)
  expect furrows_in(tab, 250, 128, 172) == 2
  tab.press("u")
  wait(100ms)
  expect tab.count(css(".ring.down")) == 0
  press_times(tab, "right", 6)
  wait(1s)
  draw_a_frame(tab)
  expect [250, 330].all(x => furrows_in(tab, x, 128, 172) == 0)
  expect tally(tab) == "Nothing is drawn yet"

  // One press of Space lowers it again.
  for name in ["space", "left"] { tab.press(name) }
  wait(1s)
  expect survived(tab) == 100
}

test "on a phone, a tap reaches Undo, and no button overlaps another or runs off the side" {
  set_time_limit(5m)
  tab = open_bare_shore(width: 390, height: 800)
  tab.finger_down(css("canvas"), 50, 400)
  tab.finger_move(css("canvas"), 300, 400)
  tab.finger_up()
  wait(1s)
  expect survived(tab) == 100
  tab.tap("Undo")
  wait(300ms)
  expect tally(tab) == "Nothing is drawn yet"
  buttons = tab.bounding_boxes(css("button"))
  for k, button in buttons {
    expect button.x >= 0 and button.x + button.width <= 390 and button.y + button.height <= 800
    expect not buttons[..k].any(other => other.overlaps(button))
  }

  expect tab.bounding_box(css(".bar.bottom")).height < 110
}

test "U takes back what a rake that was down as the tide ended has raked since" {
  set_time_limit(5m)
  tab = open_bare_shore()
  rake_the_line(tab)
  for name in ["3", "t"] { tab.press(name) }
  wait(57s)
  tab.point_at(css("canvas"), 95, 170)
  tab.pointer_down()
  tab.point_at(css("canvas"), 95, 180)
  wait(2s)
  figure = survived(tab)
  tab.point_at(css("canvas"), 95, 290)
  wait(1s)
  expect survived(tab) < figure
  expect answer_to(tab, "u") == "" and survived(tab) == figure
  expect answer_to(tab, "u") == no_stroke
}
