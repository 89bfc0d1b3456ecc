// What the keys do to a rake that's already down.
import test_tabs { BrowserTab, css, wait }
import ./page_helpers { drag, draw_a_frame, furrows_in, open_bare_shore, press_keep }

with test_tabs

// Pulls from (100, 250) to (300, 250), and presses these keys halfway.
fn pull_through_keys(keys: [Str]) -> BrowserTab {
  tab = open_bare_shore(width: 640, height: 440)
  tab.point_at(css("canvas"), 100, 250)
  tab.pointer_down()
  tab.point_at(css("canvas"), 200, 250)
  wait(100ms)
  for key in keys { tab.press(key) }
  tab.point_at(css("canvas"), 300, 250)
  tab.pointer_up()
  wait(100ms)
  tab
}

// Presses K, and returns what the book says is in the sketch.
fn kept_counts(tab: BrowserTab) -> Text? {
  expect press_keep(tab) == "Kept in the sketchbook."
  tab.press("b")
  tab.attribute(css(".book li > svg"), "aria-label")
}

test "a tool that's chosen in the middle of a stroke is for the next one" {
  set_time_limit(5m)
  tab = pull_through_keys(["3"])
  drag(tab, (400, 250), (500, 250))
  draw_a_frame(tab)
  expect [150, 250, 450].map(x => furrows_in(tab, x, 228, 272)) == [2, 2, 1]
  expect kept_counts(tab) == "2 strokes and 0 stones"
}

test "opening the book ends a stroke, and the waves can be chosen from inside it" {
  set_time_limit(5m)
  tab = pull_through_keys(["b", "l", "b"])
  draw_a_frame(tab)
  expect [150, 250].map(x => furrows_in(tab, x, 228, 272)) == [2, 0]
  expect tab.attribute("Lively", "aria-pressed") == "true"
  expect kept_counts(tab) == "1 stroke and 0 stones"
}
