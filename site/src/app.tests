import test_tabs { BrowserTab, TestColor, css, open_blank_tab, open_tab, wait }

with test_tabs

// The software GPU is slow, so the window is small, and it only draws when a test looks.
fn open_shore() -> BrowserTab {
  tab = open_blank_tab()
  tab.add_gpu()
  tab.resize(640, 440)
  tab.set_frame_rate(20)
  tab.set_gpu_drawing(false)
  tab.visit("/")
  wait(200ms)
  tab
}

fn draw_a_frame(tab: BrowserTab) {
  tab.set_gpu_drawing(true)
  wait(100ms)
  tab.set_gpu_drawing(false)
}

fn color(tab: BrowserTab, x: Int, y: Int) -> TestColor {
  tab.color_at(css("canvas"), F64(x), F64(y))
}

// Single grains are light or dark, so this averages a few pixels in a row.
fn brightness(tab: BrowserTab, x: Int, y: Int) -> Int {
  [-3, 0, 3].sum(dx => color(tab, x + dx, y).g) / 3
}

fn drag(tab: BrowserTab, from: (Int, Int), to: (Int, Int)) {
  tab.point_at(css("canvas"), F64(from.0), F64(from.1))
  tab.pointer_down()
  tab.point_at(css("canvas"), F64(to.0), F64(to.1))
  tab.pointer_up()
}

test "without a GPU, the page says so" {
  expect open_tab("/").is_visible("This page needs WebGPU.")
}

test "a drag rakes two dark furrows with a pale bank between them" {
  tab = open_shore()
  drag(tab, (20, 300), (100, 300))
  draw_a_frame(tab)
  (flat, bank) = (brightness(tab, 60, 340), brightness(tab, 60, 300))
  expect flat > 150 and bank > flat - 15
  expect brightness(tab, 60, 292) < flat - 40 and brightness(tab, 60, 308) < flat - 40
}
