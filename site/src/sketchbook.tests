// The sketchbook on the page.
import shading { vec2 }
import test_tabs { BrowserTab, becomes_true, css, wait }
import ./app { caption, drag, open_shore }
import ./shores { bare_shore, rake_line, run_tide }

with test_tabs

// A small shore, the morning after a storm, with the artist sent away.
fn open_bare_shore(width: Int = 190, height: Int = 460) -> BrowserTab {
  tab = open_shore(width: width, height: height)
  for name in ["a", "s"] { tab.press(name) }
  wait(20s)
  tab
}

// Presses K, and returns what the page says to that.
fn press_keep(tab: BrowserTab) -> Text {
  wait(6s)
  tab.press("k")
  wait(100ms)
  tab.texts(css(".toast")).join(" ").replace(" ×", "")
}

// Opens the book, reads each sketch's figures for Calm, Gentle and Lively, and closes it.
fn listed(tab: BrowserTab) -> List<Text> {
  tab.press("b")
  figures = tab.texts(css(".book dd")).chunks(3).map(three => three.join(" "))
  tab.press("b")
  figures
}

fn reload(tab: BrowserTab) {
  tab.reload()
  wait(200ms)
}

// Each of its sketches is a line on a row of its own, whose figure under Gentle is that row.
fn saved_book(rows: [Int]) -> Text {
  pages = rows.map(row => {
    line = `{"rake":"medium","start":{"x":0,"y":ROW},"moves":[[64,0],[64,0]]}`
    sketch = `{"shore":{"columns":120,"rows":376},"lines":[LINE],"stones":[]}`.replace("LINE", line)
    `{"sketch":SKETCH,"figures":[["gentle",ROW]]}`.replace("SKETCH", sketch).replace("ROW", "{row}")
  })

  `{"pages":[PAGES]}`.replace("PAGES", pages.join(","))
}

fn figures_for(rows: [Int]) -> List<Text> { rows.map(row => "– {row}% –") }

const eight: List<Int> = [1, 2, 3, 4, 5, 6, 7, 8]

test "K keeps nothing, and says why, with no stroke, no room in the browser, or no room in the book" {
  set_time_limit(5m)
  tab = open_bare_shore()
  tab.press("4")
  drag(tab, (90, 150), (90, 150))
  expect press_keep(tab) == "Not kept: there's no stroke in the sand today."
  tab.press("b")
  expect tab.has_text(css(".book"), "The book is empty.")
  tab.press("b")

  tab.store(:unsent, saved_key, saved_book(eight[..7]))
  tab.press("2")
  drag(tab, (20, 180), (170, 180))
  tab.set_storage_full(true)
  expect press_keep(tab) == "Not kept: this browser can't save, and its storage may be full."
  tab.set_storage_full(false)
  expect listed(tab) == figures_for(eight[..7])
  reload(tab)
  expect listed(tab) == figures_for(eight[..7])

  tab.store(:unsent, saved_key, saved_book(eight))
  expect press_keep(tab) == "Not kept: the sketchbook has 8 sketches, so remove one first."
  reload(tab)
  expect listed(tab) == figures_for(eight)
}

test "K says when the strokes are too long" {
  set_time_limit(5m)
  tab = open_bare_shore()
  tab.press("1")
  tab.point_at(css("canvas"), 90, 200)
  tab.pointer_down()

  // Each pass is over 250 cells.
  for k in 0..81 {
    tab.point_at(css("canvas"), 90, if k % 2 == 0 { 10.0 } else { 450.0 })
  }

  tab.pointer_up()
  expect press_keep(tab) == "Not kept: the strokes total over 20,000 cells."
  reload(tab)
  expect listed(tab).is_empty()
}

test "if what's saved can't be read, the shore plays, and the book is empty and says so" {
  set_time_limit(5m)
  tab = open_shore(width: 190, height: 460)
  for damaged in ["\{\"pages\":[", saved_book(eight + [9]), saved_book([101])] {
    tab.store(:unsent, saved_key, damaged)
    reload(tab)
    expect caption(tab) == "Day 1. The artist is raking. Drag to add lines of your own."
    tab.press("b")
    expect tab.is_visible("What was saved couldn't be read, so the book is empty.")
    tab.press("escape")
    drag(tab, (20, 180), (170, 180))
    expect press_keep(tab) == "Kept in the sketchbook." and listed(tab) == ["– – –"]
    expect tab.stored(:unsent, unread_key) == damaged
  }
}

test "two tabs share one book, and neither loses what the other has kept" {
  set_time_limit(5m)
  tabs = [open_shore(width: 190, height: 460), open_shore(width: 200, height: 460)]
  for k, tab in tabs { drag(tab, (20, 150 + k * 30), (170, 180)) }
  for tab in tabs { tab.press("k") }
  wait(200ms)
  for tab in tabs { expect listed(tab) == ["– – –", "– – –"] }
}

test "the sea waits while the book is open at low tide, and goes on during a tide or a storm" {
  set_time_limit(5m)
  tab = open_shore(width: 190, height: 460)
  for name in ["t", "b"] {
    tab.press(name)
    wait(100ms)
  }

  wait(59s)
  expect caption(tab).starts_with("Day 1. Low tide.")
  for name in ["t", "s"] { tab.press(name) }
  wait(60s)
  expect caption(tab).starts_with("Day 1. Low tide.")
  tab.click("Close")
  expect becomes_true(7s, () => caption(tab) == "Day 1. A storm smooths the shore for tomorrow.")
  tab.press("b")
  wait(20s)
  expect caption(tab).starts_with("Day 2.") and tab.is_visible("Your sketchbook")
}
