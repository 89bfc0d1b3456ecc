// The sketchbook on the page.
import test_tabs { BrowserTab, becomes_true, css, in_row, wait }
import ./book_helpers { saved_page, saved_pages }
import ./page_helpers {
  all_the_grains, answer_to, caption, drag, listed, notice_on, open_bare_shore, open_shore,
  press_keep, rake_first_again, reload, survived, verdict_on, watch_tide,
}

with test_tabs

// Each of its sketches is a line on a row of its own, whose figure under Gentle is that row.
fn saved_book(rows: [Int]) -> Text {
  saved_pages(rows.map(row => saved_page((0, row), [(64, 0), (64, 0)], row)))
}

fn figures_for(rows: [Int]) -> List<Text> { rows.map(row => "– {row}% –") }

const eight: List<Int> = [1, 2, 3, 4, 5, 6, 7, 8]

pub fn store_full_book(tab: BrowserTab) { tab.store(:unsent, saved_key, saved_book(eight)) }

test "K keeps nothing, and says why, with no stroke, no room in the browser, or no room in the book" {
  set_time_limit(5m)
  tab = open_bare_shore()
  tab.press("4")
  drag(tab, (90, 150), (90, 150))
  expect press_keep(tab) == "Not kept: there's no stroke in the sand today."
  tab.press("b")
  expect tab.has_text(css(".book"), "The book is empty.")
  tab.press("b")

  tab.store(:unsent, saved_key, saved_book(eight[..7]))
  tab.press("2")
  drag(tab, (20, 180), (170, 180))
  tab.set_storage_full(true)
  expect press_keep(tab) == "Not kept: this browser can't save, and its storage may be full."
  tab.set_storage_full(false)
  expect listed(tab) == figures_for(eight[..7])
  reload(tab)
  expect listed(tab) == figures_for(eight[..7])

  tab.store(:unsent, saved_key, saved_book(eight))
  expect press_keep(tab) == "Not kept: the sketchbook has 8 sketches, so remove one first."
  reload(tab)
  expect listed(tab) == figures_for(eight)
}

test "K says when the strokes are too long" {
  set_time_limit(5m)
  tab = open_bare_shore()
  tab.press("1")
  tab.point_at(css("canvas"), 90, 200)
  tab.pointer_down()

  // Each pass is over 250 cells.
  for k in 0..81 {
    tab.point_at(css("canvas"), 90, if k % 2 == 0 { 10.0 } else { 450.0 })
  }

  tab.pointer_up()
  expect press_keep(tab) == "Not kept: the strokes total over 20,000 cells."
  reload(tab)
  expect listed(tab).is_empty()
}

test "if what's saved can't be read, the shore plays, and the book is empty and says so" {
  set_time_limit(5m)
  tab = open_shore(width: 190, height: 460)
  for damaged in ["\{\"pages\":[", saved_book(eight + [9]), saved_book([101])] {
    tab.store(:unsent, saved_key, damaged)
    reload(tab)
    expect caption(tab) == "Day 1. The artist is raking. Drag to add lines of your own."
    tab.press("b")
    expect tab.is_visible("What was saved couldn't be read, so the book is empty.")
    tab.press("escape")
    drag(tab, (20, 180), (170, 180))
    expect press_keep(tab) == "Kept in the sketchbook." and listed(tab) == ["– – –"]
    expect tab.stored(:unsent, unread_key) == damaged
  }
}

test "two tabs share one book, and neither loses what the other has kept" {
  set_time_limit(5m)
  tabs = [open_shore(width: 190, height: 460), open_shore(width: 200, height: 460)]
  for k, tab in tabs { drag(tab, (20, 150 + k * 30), (170, 180)) }
  for tab in tabs { tab.press("k") }
  wait(200ms)
  for tab in tabs { expect listed(tab) == ["– – –", "– – –"] }
}

test "the sea waits while the book is open at low tide, and goes on during a tide or a storm" {
  set_time_limit(5m)
  tab = open_shore(width: 190, height: 460)
  tab.store(:unsent, saved_key, saved_book([1]))
  for name in ["t", "b"] {
    tab.press(name)
    wait(500ms)
  }

  expect tab.is_disabled("Rake again")
  wait(58s)
  expect caption(tab).starts_with("Day 1. Low tide.") and not tab.is_disabled("Rake again")
  for name in ["t", "s"] { tab.press(name) }
  wait(60s)
  expect caption(tab).starts_with("Day 1. Low tide.")
  tab.click("Close")
  expect becomes_true(7s, () => caption(tab) == "Day 1. A storm smooths the shore for tomorrow.")
  tab.press("b")
  expect tab.is_disabled("Rake again")
  wait(20s)
  expect caption(tab).starts_with("Day 2.") and tab.is_visible("Your sketchbook")
}

test "Remove asks first, and leaves the others in order, with room for another" {
  set_time_limit(5m)
  tab = open_shore(width: 190, height: 460)
  tab.store(:unsent, saved_key, saved_book(eight))
  tab.press("b")
  for (answer, left) in [("No", 8), ("Yes, remove it", 7)] {
    tab.click(in_row("Sketch 3", "Remove"))
    tab.click(answer)
    expect tab.count(css(".book li")) == left
  }

  // Another tab removes the first while this one is asking about the last.
  tab.click(in_row("Sketch 7", "Remove"))
  expect tab.texts(css(".book dd")).filter(text => text != "–").join("") == "1%2%4%5%6%7%8%"
  tab.store(:unsent, saved_key, saved_book([2, 4, 5, 6, 7, 8, 9]))
  tab.click("Yes, remove it")
  tab.press("b")
  drag(tab, (20, 180), (170, 180))
  expect press_keep(tab) == "Kept in the sketchbook."
  reload(tab)
  expect listed(tab) == figures_for([2, 4, 5, 6, 7, 9]) + ["– – –"]
}

test "with the storage full, Remove says so, and the sketch stays" {
  set_time_limit(5m)
  tab = open_bare_shore(width: 640, height: 440)
  drag(tab, (100, 250), (200, 250))
  expect press_keep(tab) == "Kept in the sketchbook."
  tab.set_storage_full(true)
  tab.press("b")
  tab.click(in_row("Sketch 1", "Remove"))
  tab.click("Yes, remove it")
  wait(100ms)
  expect notice_on(tab) == "Not removed: this browser can't save, and its storage may be full."
  expect tab.count(css(".book li")) == 1
  reload(tab)
  expect listed(tab) == ["– – –"]
}

test "on a phone, every button of eight sketches can be reached, and nothing runs off the side" {
  set_time_limit(5m)
  tab = open_shore(width: 390, height: 800)
  tab.store(:unsent, saved_key, saved_book(eight))
  tab.click("Sketchbook")
  expect not tab.overflows_horizontally(css("html"))
    and not tab.overflows_horizontally(css(".book"))
  for box in tab.bounding_boxes(css("button, .book, .book li")) {
    expect box.x >= 0 and box.x + box.width <= 390
  }

  for number in eight {
    tab.hover(in_row("Sketch {number}", "Rake again"))
    tab.click(in_row("Sketch {number}", "Remove"))
    tab.click("No")
  }

  tab.click("Close")
  expect tab.count(css(".book")) == 0
}

test "on a phone, the picture of a sketch drawn there shows a shore at least 128 pixels wide" {
  set_time_limit(5m)
  tab = open_shore(width: 390, height: 800)
  expect press_keep(tab) == "Kept in the sketchbook."
  tab.press("b")
  wait(1s)
  (shore, picture) = (tab.bounding_box(css(".book rect")), tab.bounding_box(css(".book li > svg")))
  expect shore.width >= 128 and shore.height > shore.width * 1.9
  expect shore.height <= picture.height + 1 and not tab.overflows_horizontally(css(".book"))
}

// ## Raking again

test "README.md's example runs as shown" {
  set_time_limit(10m)
  tab = open_bare_shore(width: 640, height: 440)
  drag(tab, (120, 220), (520, 220))
  wait(1s)
  expect tab.texts(css(".survival")) == ["100% of the drawing survives"]
  watch_tide(tab)
  gentle = survived(tab)
  expect 50 <= gentle <= 70 and caption(tab).ends_with("What survived is lit in gold.")
  expect answer_to(tab, "k") == "Kept in the sketchbook."
  tab.press("c")
  rake_first_again(tab)
  watch_tide(tab)
  expect verdict_on(tab) == "Noted in the sketchbook." and 5 <= survived(tab) <= 15
  expect listed(tab) == ["{survived(tab)}% {gentle}% –"]
}

test "a labyrinth, a stroke and two stones come back after a reload, to be tried under each wave" {
  set_time_limit(20m)
  tab = open_shore()
  expect becomes_true(40s, () => caption(tab).ends_with("before the tide turns."))
  tab.press("3")
  drag(tab, (20, 130), (140, 130))
  tab.press("4")
  drag(tab, (560, 130), (560, 130))
  tab.press("k")
  wait(100ms)
  reload(tab)
  expect listed(tab) == ["– – –"]

  // The picture's places are in cells, of which there are 386 by 268.
  tab.press("b")
  expect tab.attribute(css(".book li > svg"), "aria-label") == "4 strokes and 2 stones"
  expect [tab.count(css(".book li path")), tab.count(css(".book li circle"))] == [3, 2]
  expect (tab.attribute(css(".book li path:last-of-type"), "d") else "").contains("M17,81 21,81 ")
  tab.press("b")

  var figures = List<Int>()
  for waves in ["c", "g", "l"] {
    tab.press(waves)
    rake_first_again(tab)
    tab.press("k")
    wait(100ms)
    expect tab.has_text(css(".toast"), "Not kept: this drawing is already kept.")
    expect verdict_on(tab) == ""
    watch_tide(tab)
    expect verdict_on(tab) == "Noted in the sketchbook."
    expect tab.texts(css(".grains")) == [all_the_grains]
    figures.push(survived(tab))
  }

  tab.press("s")
  wait(20s)
  expect caption(tab) == "Day 5. The artist is raking. Drag to add lines of your own."
  reload(tab)
  expect listed(tab) == [figures.map(figure => "{figure}%").join(" ")]
  expect figures[2] < min(figures[0], figures[1])
}

test "only a first evening speaks of the book, and it says why a tide wasn't noted" {
  set_time_limit(10m)
  tab = open_bare_shore()
  drag(tab, (20, 200), (170, 200))
  watch_tide(tab)
  kept = ["– {survived(tab)}% –"]
  expect verdict_on(tab) == ""
    and press_keep(tab) == "Kept in the sketchbook."
    and listed(tab) == kept

  rake_first_again(tab)
  for name in ["t", "l"] {
    tab.press(name)
    wait(1s)
  }

  wait(57s)
  expect verdict_on(tab) == "Not noted: the waves were changed during the tide."
  watch_tide(tab)
  expect verdict_on(tab) == "" and listed(tab) == kept

  rake_first_again(tab)
  tab.set_storage_full(true)
  watch_tide(tab)
  expect verdict_on(tab) == "Not noted: this browser can't save, and its storage may be full."
  expect listed(tab) == kept
}

test "the evening says when other waves had already worn a sketch, and K then notes nothing" {
  set_time_limit(10m)
  tab = open_bare_shore()
  for name in ["1", "l"] { tab.press(name) }
  drag(tab, (20, 60), (170, 60))
  expect press_keep(tab) == "Kept in the sketchbook."
  rake_first_again(tab)
  wait(10s)
  expect survived(tab) < 95
  tab.press("c")
  watch_tide(tab)
  expect verdict_on(tab) == "Not noted: other waves had already worn the drawing."
  expect press_keep(tab) == "Not kept: this drawing is already kept." and listed(tab) == ["– – –"]
}

test "a sketch's picture has only what was on its shore" {
  set_time_limit(5m)
  tab = open_shore(width: 190, height: 460)

  // Both cells of this stroke are in the last two columns, or else one is past them.
  for (start, path) in [(3680, "M117,188 119,188 "), (3744, "M118,188 119,188 ")] {
    tab.store(:unsent, saved_key, saved_pages([saved_page((start, 1), [(64, 0), (64, 0)], 1)]))
    tab.press("b")
    expect tab.attribute(css(".book li path"), "d") == path
    tab.press("b")
  }
}
