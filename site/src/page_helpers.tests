// Helpers for the tests that play the page in a tab.
import test_tabs { BrowserTab, TestColor, becomes_true, css, open_blank_tab, role, wait }

// The software GPU is slow, so the window is small, and it only draws when a test looks.
pub fn open_shore(width: Int = 640, height: Int = 440) -> BrowserTab {
  tab = open_blank_tab()
  tab.add_gpu()
  tab.resize(width, height)
  tab.set_frame_rate(20)
  tab.set_gpu_drawing(false)
  tab.visit("/")
  wait(200ms)
  tab
}

// A small shore, the morning after a storm, with the artist sent away.
pub fn open_bare_shore(width: Int = 190, height: Int = 460) -> BrowserTab {
  tab = open_shore(width: width, height: height)
  for name in ["a", "s"] { tab.press(name) }
  wait(20s)
  tab
}

pub fn reload(tab: BrowserTab) {
  tab.reload()
  wait(200ms)
}

// ## What the viewer does

pub fn drag(tab: BrowserTab, from: (Int, Int), to: (Int, Int)) {
  tab.point_at(css("canvas"), F64(from.0), F64(from.1))
  tab.pointer_down()
  tab.point_at(css("canvas"), F64(to.0), F64(to.1))
  tab.pointer_up()
}

pub fn press_times(tab: BrowserTab, key: Str, times: Int) {
  for _ in 0..times { tab.press(key) }
}

// Presses T, and waits until the evening.
pub fn watch_tide(tab: BrowserTab) {
  tab.press("t")
  wait(58.5s)
  expect caption(tab).contains("Low tide.")
}

// Chooses the first sketch by the keys alone, and waits until the artist has raked it.
pub fn rake_first_again(tab: BrowserTab) {
  for name in ["b", "tab", "enter"] { tab.press(name) }
  wait(500ms)
  expect tab.count(css(".book")) == 0 and caption(tab).contains("A storm")
  wait(19s)
  expect caption(tab).ends_with("The artist is raking your sketch.")
  expect becomes_true(39s, () => caption(tab).contains("Drag to rake the sand"))
}

// ## What the page says

pub fn survived(tab: BrowserTab) -> Int {
  tab.texts(css(".survival strong"))[0].strip_suffix("%")?.to_int() else panic("not a percentage")
}

pub fn caption(tab: BrowserTab) -> Text { tab.texts(role(:status))[0] }

pub fn verdict_on(tab: BrowserTab) -> Text { tab.texts(css(".verdict")).join("") }

// The window has 386 by 268 cells, and each starts with 1,600 pale grains and 400 black ones.
pub const all_the_grains = "165,516,800 pale and 41,379,200 black grains"

// It's empty if no notice is showing.
pub fn notice_on(tab: BrowserTab) -> Text { tab.texts(css(".toast")).join(" ").replace(" ×", "") }

// Dismisses any earlier notice, presses a key, and returns what the page says to it.
pub fn answer_to(tab: BrowserTab, key: Str) -> Text {
  for _ in 0..tab.count(css(".toast")) { tab.click(css(".toast:first-of-type button")) }
  tab.press(key)
  wait(400ms)
  notice_on(tab)
}

// Waits until any earlier notice has gone by itself, presses K, and returns what the page says.
pub fn press_keep(tab: BrowserTab) -> Text {
  wait(6s)
  tab.press("k")
  wait(100ms)
  notice_on(tab)
}

// Opens the book, reads each sketch's figures for Calm, Gentle and Lively, and closes it.
pub fn listed(tab: BrowserTab) -> List<Text> {
  tab.press("b")
  figures = tab.texts(css(".book dd")).chunks(3).map(three => three.join(" "))
  tab.press("b")
  figures
}

// ## What the picture shows

pub fn draw_a_frame(tab: BrowserTab) {
  tab.set_gpu_drawing(true)
  wait(100ms)
  tab.set_gpu_drawing(false)
}

pub fn color(tab: BrowserTab, x: Int, y: Int) -> TestColor {
  tab.color_at(css("canvas"), F64(x), F64(y))
}

// Single grains are light or dark, so this averages a few pixels in a row.
pub fn brightness(tab: BrowserTab, x: Int, y: Int) -> Int {
  [-3, 0, 3].sum(dx => color(tab, x + dx, y).g) / 3
}

// The colors down one column of the window.
pub fn column(tab: BrowserTab, x: Int, from: Int, to: Int, apart: Int) -> List<TestColor> {
  List.filled_by((to - from) / apart, k => color(tab, x, from + k * apart))
}

// How many separate dark lines a walk down a column crosses.
pub fn furrows_in(tab: BrowserTab, x: Int, from: Int, to: Int) -> Int {
  flat = brightness(tab, x, from)
  is_furrow = List.filled_by(to - from, k => brightness(tab, x, from + k) < flat - 25)
  List.filled_by(to - from - 1, k => is_furrow[k + 1] and not is_furrow[k]).count(starts => starts)
}

pub fn is_gold(pixel: TestColor) -> Bool { pixel.r > 235 and pixel.g > 190 and pixel.b < 150 }
