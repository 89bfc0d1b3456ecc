import math
import test_tabs { BrowserTab, TestColor, becomes_true, css, open_tab, wait }
import ./page_helpers {
  all_the_grains, brightness, caption, color, column, drag, draw_a_frame, furrows_in, is_gold,
  open_shore, press_times, survived,
}

with test_tabs

test "without a GPU, the page says so" {
  expect open_tab("/").is_visible("This page needs WebGPU.")
}

test "a drag rakes two dark furrows with a pale bank between them" {
  set_time_limit(3m)
  tab = open_shore()
  drag(tab, (20, 300), (100, 300))
  draw_a_frame(tab)
  (flat, bank) = (brightness(tab, 60, 340), brightness(tab, 60, 300))
  expect flat > 150 and bank > flat - 15
  expect brightness(tab, 60, 292) < flat - 40 and brightness(tab, 60, 308) < flat - 40
}

fn is_water(pixel: TestColor) -> Bool { pixel.b > pixel.r + 15 and pixel.g > pixel.r + 15 }
fn is_sand(pixel: TestColor) -> Bool { pixel.r > pixel.b + 15 }
fn is_foam(pixel: TestColor) -> Bool { min(pixel.r, min(pixel.g, pixel.b)) > 205 }

test "the tide comes in from the top, behind a line of foam, and lifts grains" {
  set_time_limit(3m)
  tab = open_shore()
  draw_a_frame(tab)
  expect is_sand(color(tab, 40, 110))
  tab.click("Call the tide")
  wait(11s)
  draw_a_frame(tab)
  expect is_water(color(tab, 40, 110)) and is_sand(color(tab, 40, 400))
  expect column(tab, 40, 200, 380, 2).any(is_foam)

  // Nothing is drawn here, so what's dark is black grains that the wave has lifted.
  expect 1 <= count_in(tab, (80, 155), (155, 195), 1, pixel => pixel.g < 145) < 60
}

test "the drawing is still there after the browser has taken its GPU away" {
  set_time_limit(3m)
  tab = open_shore()
  drag(tab, (20, 300), (100, 300))
  tab.lose_gpu(missing_for: 1s)
  wait(3s)
  draw_a_frame(tab)
  expect brightness(tab, 60, 292) < brightness(tab, 60, 340) - 40
}

// How many points of a grid over part of the window have a certain kind of color.
fn count_in(
  tab: BrowserTab,
  from: (Int, Int),
  to: (Int, Int),
  apart: Int,
  is_kind: fn(TestColor) -> Bool,
) -> Int {
  var found = 0
  for x in from.0..to.0 by apart { found += column(tab, x, from.1, to.1, apart).count(is_kind) }
  found
}

fn is_dark(pixel: TestColor) -> Bool { pixel.g < 130 }
fn is_smock(pixel: TestColor) -> Bool { pixel.r > 130 and pixel.r > pixel.g * 2 }

test "the first picture has a labyrinth, the artist at work in it, and birds by the water" {
  set_time_limit(3m)
  tab = open_shore()
  draw_a_frame(tab)
  expect count_in(tab, (170, 220), (470, 224), 4, is_dark) >= 8
  expect count_in(tab, (220, 130), (420, 330), 7, is_smock) >= 1
  expect count_in(tab, (470, 268), (500, 292), 3, pixel => pixel.g < 165) >= 10  // Her shadow.
  expect count_in(tab, (60, 84), (180, 100), 2, is_foam) >= 6  // The birds' white breasts.
  expect count_in(tab, (480, 84), (600, 100), 4, is_foam) == 0
}

fn is_frost(pixel: TestColor) -> Bool { pixel.b > 200 and pixel.b > pixel.r + 25 }

test "a whole day passes, and the evening light shows what survived" {
  set_time_limit(10m)
  tab = open_shore()
  expect caption(tab) == "Day 1. The artist is raking. Drag to add lines of your own."
  expect survived(tab) == 100 and tab.texts(css(".grains")) == [all_the_grains]
  expect becomes_true(40s, () => caption(tab) == "Day 1. The tide is rising.")
  expect tab.is_disabled("Call the tide") and tab.is_disabled("Smooth the sand")
  wait(30s)
  expect caption(tab) == "Day 1. The waves rock the grains to and fro."
  wait(20s)
  expect caption(tab) == "Day 1. The tide is going out."
  wait(14s)
  expect caption(tab) == "Day 1. Low tide. What survived is lit in gold."
  expect 10 < survived(tab) < 60 and tab.texts(css(".grains")) == [all_the_grains]

  // The top of the labyrinth lay along the waves. Nothing was drawn above the spirals, where there
  // are now only ripples.
  draw_a_frame(tab)
  expect count_in(tab, (300, 80), (340, 160), 4, is_gold) >= 10
  ripples = column(tab, 135, 100, 150, 2)
  expect ripples.count(is_gold) == 0
  expect ripples.count(pixel => pixel.g < 110) >= 3 and ripples.count(pixel => pixel.g > 150) >= 3

  // The sides of the labyrinth ran across the waves, so the outline shows them as lost.
  expect count_in(tab, (168, 230), (200, 234), 2, is_frost) == 0
  tab.click("Outline")
  draw_a_frame(tab)
  expect count_in(tab, (168, 230), (200, 234), 2, is_frost) >= 2
}

// Even the faint gold in a furrow has far less blue than the dim sand around it.
fn is_gilded(pixel: TestColor) -> Bool { pixel.g * 10 > pixel.b * 14 }

// How many points on a circle around a phone's labyrinth are gilded. They leave a gap at its foot,
// where her line leads out.
fn gilded_around(tab: BrowserTab, radius: F64) -> Int {
  angles = List.filled_by(84, k => F64(k + 28) / 90 * math.tau)
  angles.count(angle => {
    is_gilded(tab.color_at(css("canvas"), 195 + angle.cos() * radius, 424 + angle.sin() * radius))
  })
}

test "after a calm tide, the gold keeps to the artist's lines, and off the sand beside them" {
  set_time_limit(10m)
  tab = open_shore(width: 390, height: 800)
  tab.press("c")
  wait(30s)
  tab.press("t")
  wait(64s)
  draw_a_frame(tab)
  expect survived(tab) == 47 and gilded_around(tab, 136) > 50
  expect [157.0, 160.0, 164.0].map(radius => gilded_around(tab, radius)) == [0, 0, 0]

  // Nor was the way in to the stone raked.
  expect count_in(tab, (194, 484), (208, 498), 3, is_gilded) == 0
}

test "a storm leaves a blank shore, where each tool makes its own furrows" {
  set_time_limit(10m)
  tab = open_shore()
  tab.click("Artist")
  tab.click("Smooth the sand")
  wait(10s)
  draw_a_frame(tab)
  expect caption(tab) == "Day 1. A storm smooths the shore for tomorrow."
  night = color(tab, 320, 200)
  expect night.r < 110 and night.b > night.r + 30

  wait(20s)
  expect caption(tab) == "Day 2. Drag to rake the sand, and then call the tide."
  expect tab.texts(css(".survival")) == ["Nothing is drawn yet"]
  expect tab.texts(css(".grains")) == [all_the_grains]
  for k, tool in ["Fine rake", "Medium rake", "Broad hoe"] {
    tab.click(tool)
    drag(tab, (100 + k * 150, 250), (200 + k * 150, 250))
  }

  wait(1s)
  draw_a_frame(tab)
  expect [150, 300, 450].map(x => furrows_in(tab, x, 228, 272)) == [4, 2, 1]
  expect survived(tab) == 100
}

fn is_white(pixel: TestColor) -> Bool { min(pixel.r, min(pixel.g, pixel.b)) > 235 }

test "a line that's raked in the evening waits, in white, and counts when the tide is called" {
  set_time_limit(10m)
  tab = open_shore()
  for label in ["Artist", "Smooth the sand"] { tab.click(label) }
  wait(20s)
  tab.click("Call the tide")
  wait(62s)
  expect tab.texts(css(".survival")) == ["Nothing is drawn yet"]
  drag(tab, (200, 300), (400, 300))
  wait(1s)
  expect tab.texts(css(".survival")) == ["Your lines are waiting for the tide"]
  draw_a_frame(tab)
  expect column(tab, 300, 280, 320, 1).count(pixel => is_gold(pixel) or is_white(pixel)) == 0

  tab.click("Outline")
  draw_a_frame(tab)
  expect [292, 300, 308].map(y => is_white(color(tab, 300, y))) == [true, false, true]

  tab.click("Call the tide")
  wait(1s)
  draw_a_frame(tab)
  expect survived(tab) == 100 and [292, 308].all(y => is_gold(color(tab, 300, y)))
}

test "keys work the controls, and a second finger doesn't take the rake from the first" {
  set_time_limit(3m)
  tab = open_shore()
  for key in ["3", "l"] { tab.press(key) }
  expect tab.count(css("[aria-pressed=true]")) == 3
  for label in ["Broad hoe", "Lively", "Artist"] {
    expect tab.attribute(label, "aria-pressed") == "true"
  }

  tab.finger_down(css("canvas"), 20, 300)
  tab.finger_down(css("canvas"), 20, 200, finger: 2)
  tab.finger_move(css("canvas"), 100, 200, finger: 2)
  tab.finger_up(finger: 2)
  tab.finger_move(css("canvas"), 100, 300)
  tab.finger_up()
  draw_a_frame(tab)
  expect brightness(tab, 60, 300) < 130 and brightness(tab, 60, 200) > 150
}

test "holding A down sends the artist away, and doesn't ask her back" {
  set_time_limit(3m)
  tab = open_shore()
  tab.key_down("a")
  tab.key_repeat("a")
  expect tab.attribute("Artist", "aria-pressed") == "false"
}

test "no shortcut does more when it's held than when it's pressed" {
  set_time_limit(3m)
  tab = open_shore()
  for key in ["1", "2", "3", "4", "c", "g", "l", "o", "a", "u", "k", "t", "s", "b"] {
    tab.key_down(key)
    pressed = tab.screen()
    tab.key_repeat(key)
    tab.key_up(key)
    expect tab.screen() == pressed
  }
}

test "the panels fit a phone, and don't overlap" {
  set_time_limit(3m)
  tab = open_shore()
  tab.resize(360, 700)
  panels = tab.bounding_boxes(css(".panel"))
  for k, panel in panels {
    expect panel.x >= 0 and panel.x + panel.width <= 360 and panel.y + panel.height <= 700
    expect not panels[..k].any(other => other.overlaps(panel))
  }

  // The buttons take two rows, and leave the rest to the shore.
  expect tab.bounding_box(css(".bar.bottom")).height < 110
}

fn is_stone(pixel: TestColor) -> Bool { pixel.g < 150 and pixel.r < pixel.b + 25 }

test "a touch sets a stone down, with its shadow, and another lifts it" {
  set_time_limit(3m)
  tab = open_shore()
  tab.click("Stone")
  drag(tab, (100, 110), (100, 110))
  wait(300ms)
  draw_a_frame(tab)
  expect count_in(tab, (96, 106), (108, 118), 4, is_stone) >= 6
  expect column(tab, 121, 113, 123, 2).all(pixel => pixel.g < 165)
  drag(tab, (100, 110), (100, 110))
  wait(600ms)
  draw_a_frame(tab)
  expect count_in(tab, (96, 106), (124, 122), 4, pixel => pixel.g < 165) == 0
}

test "lively waves leave broad ripples, whose crests cast shadows in the evening" {
  set_time_limit(10m)
  tab = open_shore()
  tab.click("Lively")
  tab.click("Call the tide")
  wait(80s)
  draw_a_frame(tab)

  // Only the blue sky lights sand that's in shadow, so there it has more blue than red.
  is_shaded = column(tab, 560, 100, 340, 1).map(pixel => pixel.b > pixel.r)
  is_sunlit = column(tab, 560, 100, 340, 2).map(pixel => pixel.r > 150)
  crests = List.filled_by(119, k => is_sunlit[k + 1] and not is_sunlit[k]).count(starts => starts)
  expect 8 <= crests <= 11  // The column is 141 cells long, and gentle waves would leave 17.
  expect is_shaded.count(shaded => shaded) >= 40  // Slopes that face away only come to 31.
}

// ## With only a keyboard

// The ring starts in the middle of the window, at (320, 220), and a press moves it ten pixels.
fn drag_by_keys(tab: BrowserTab) {
  press_times(tab, "left", 26)
  press_times(tab, "down", 8)
  tab.press("space")
  press_times(tab, "right", 4)
  tab.press("space")
}

test "the arrow keys and Space rake a line" {
  set_time_limit(3m)
  tab = open_shore()
  drag_by_keys(tab)
  press_times(tab, "right", 4)
  draw_a_frame(tab)
  expect [30, 80, 130].map(x => furrows_in(tab, x, 278, 322)) == [0, 2, 0]
}

// What a drag from (60, 300) to (100, 300) leaves, as whether each point down a column went dark.
fn marks_of(tool: Str, by_keys: Bool) -> List<Bool> {
  tab = open_shore()
  tab.click(tool)
  if by_keys { drag_by_keys(tab) } else { drag(tab, (60, 300), (100, 300)) }
  wait(300ms)
  draw_a_frame(tab)
  marks = column(tab, 68, 280, 320, 1).map(pixel => pixel.g < 150)
  tab.close()
  marks
}

test "each tool leaves the same marks by the keys as by the pointer" {
  set_time_limit(10m)
  for tool in ["Fine rake", "Medium rake", "Broad hoe", "Stone"] {
    marks = marks_of(tool, false)
    expect marks.has(true) and marks_of(tool, true) == marks
  }
}

test "the keys give the rake up to a pointer, to a move of the focus, and to the storm" {
  set_time_limit(3m)
  tab = open_shore()
  for cause in ["pointer", "tab", "s"] {
    tab.press("left")
    tab.key_down("space")
    tab.key_repeat("space")
    tab.key_up("space")
    expect tab.count(css(".ring.down")) == 1
    if cause == "pointer" { drag(tab, (20, 300), (100, 300)) } else { tab.press(cause) }
    wait(200ms)
    expect tab.count(css(".ring.down")) == 0
  }
}

test "two arrows move the ring diagonally, and it stops at the window's edge" {
  set_time_limit(3m)
  tab = open_shore()
  tab.key_down("left")
  tab.key_down("up")
  for _ in 0..60 { tab.key_repeat("up") }
  ring = tab.bounding_box(css(".ring"))
  expect (ring.x + ring.width / 2, ring.y + ring.height / 2) == (0, 0)
}
