import test_tabs { BrowserTab, TestColor, becomes_true, css, open_blank_tab, open_tab, role, wait }

with test_tabs

// The software GPU is slow, so the window is small, and it only draws when a test looks.
fn open_shore() -> BrowserTab {
  tab = open_blank_tab()
  tab.add_gpu()
  tab.resize(640, 440)
  tab.set_frame_rate(20)
  tab.set_gpu_drawing(false)
  tab.visit("/")
  wait(200ms)
  tab
}

fn draw_a_frame(tab: BrowserTab) {
  tab.set_gpu_drawing(true)
  wait(100ms)
  tab.set_gpu_drawing(false)
}

fn color(tab: BrowserTab, x: Int, y: Int) -> TestColor {
  tab.color_at(css("canvas"), F64(x), F64(y))
}

// Single grains are light or dark, so this averages a few pixels in a row.
fn brightness(tab: BrowserTab, x: Int, y: Int) -> Int {
  [-3, 0, 3].sum(dx => color(tab, x + dx, y).g) / 3
}

fn drag(tab: BrowserTab, from: (Int, Int), to: (Int, Int)) {
  tab.point_at(css("canvas"), F64(from.0), F64(from.1))
  tab.pointer_down()
  tab.point_at(css("canvas"), F64(to.0), F64(to.1))
  tab.pointer_up()
}

test "without a GPU, the page says so" {
  expect open_tab("/").is_visible("This page needs WebGPU.")
}

test "a drag rakes two dark furrows with a pale bank between them" {
  set_time_limit(3m)
  tab = open_shore()
  drag(tab, (20, 300), (100, 300))
  draw_a_frame(tab)
  (flat, bank) = (brightness(tab, 60, 340), brightness(tab, 60, 300))
  expect flat > 150 and bank > flat - 15
  expect brightness(tab, 60, 292) < flat - 40 and brightness(tab, 60, 308) < flat - 40
}

fn is_water(pixel: TestColor) -> Bool { pixel.b > pixel.r + 15 and pixel.g > pixel.r + 15 }
fn is_sand(pixel: TestColor) -> Bool { pixel.r > pixel.b + 15 }
fn is_foam(pixel: TestColor) -> Bool { min(pixel.r, min(pixel.g, pixel.b)) > 205 }

// The colors down one column of the window.
fn column(tab: BrowserTab, x: Int, from: Int, to: Int, apart: Int) -> List<TestColor> {
  List.filled_by((to - from) / apart, k => color(tab, x, from + k * apart))
}

test "the tide comes in from the top, behind a line of foam" {
  set_time_limit(3m)
  tab = open_shore()
  draw_a_frame(tab)
  expect is_sand(color(tab, 40, 110))
  wait(26s)
  draw_a_frame(tab)
  expect is_water(color(tab, 40, 110)) and is_sand(color(tab, 40, 400))
  expect column(tab, 40, 220, 380, 2).any(is_foam)
}

test "the drawing is still there after the browser has taken its GPU away" {
  set_time_limit(3m)
  tab = open_shore()
  drag(tab, (20, 300), (100, 300))
  tab.lose_gpu(missing_for: 1s)
  wait(3s)
  draw_a_frame(tab)
  expect brightness(tab, 60, 292) < brightness(tab, 60, 340) - 40
}

// How many points of a grid over part of the window have a certain kind of color.
fn count_in(
  tab: BrowserTab,
  from: (Int, Int),
  to: (Int, Int),
  apart: Int,
  is_kind: fn(TestColor) -> Bool,
) -> Int {
  var found = 0
  for x in from.0..to.0 by apart { found += column(tab, x, from.1, to.1, apart).count(is_kind) }
  found
}

fn is_dark(pixel: TestColor) -> Bool { pixel.g < 130 }
fn is_smock(pixel: TestColor) -> Bool { pixel.r > 130 and pixel.r > pixel.g * 2 }

test "the first picture has a labyrinth, and the artist at work in it" {
  set_time_limit(3m)
  tab = open_shore()
  draw_a_frame(tab)
  expect count_in(tab, (170, 220), (470, 224), 4, is_dark) >= 8
  expect count_in(tab, (220, 130), (420, 330), 7, is_smock) >= 1
}

fn survived(tab: BrowserTab) -> Int {
  tab.texts(css(".survival strong"))[0].strip_suffix("%")?.to_int() else panic("not a percentage")
}

fn caption(tab: BrowserTab) -> Text { tab.texts(role(:status))[0] }

fn is_gold(pixel: TestColor) -> Bool { pixel.r > 235 and pixel.g > 190 and pixel.b < 150 }

// The window has 386 by 268 cells, and each starts with 1,600 pale grains and 400 black ones.
const all_the_grains = "165,516,800 pale and 41,379,200 black grains"

test "a whole day passes, and the evening light shows what survived" {
  set_time_limit(10m)
  tab = open_shore()
  expect caption(tab) == "Day 1. The artist is raking. Drag to add lines of your own."
  expect survived(tab) == 100 and tab.texts(css(".grains")) == [all_the_grains]
  expect becomes_true(40s, () => caption(tab) == "Day 1. The tide is rising.")
  wait(30s)
  expect caption(tab) == "Day 1. The waves rock the grains to and fro."
  wait(20s)
  expect caption(tab) == "Day 1. The tide is going out."
  wait(14s)
  expect caption(tab) == "Day 1. Low tide. What survived is lit in gold."
  expect 10 < survived(tab) < 60 and tab.texts(css(".grains")) == [all_the_grains]

  // The top of the labyrinth lay along the waves. Nothing was drawn below the spirals, where there
  // are now only ripples.
  draw_a_frame(tab)
  expect count_in(tab, (300, 80), (340, 160), 4, is_gold) >= 10
  ripples = column(tab, 130, 325, 375, 2)
  expect ripples.count(is_gold) == 0
  expect ripples.count(pixel => pixel.g < 110) >= 3 and ripples.count(pixel => pixel.g > 150) >= 3
}
