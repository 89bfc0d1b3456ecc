// What the book keeps and refuses. trials.tests has the figures that it notes.
import shading { vec2 }
import ./book_helpers { keep_today }
import ./shores { bare_shore, rake_row, run_until, small_shore }
import ./world { World }

test "the book refuses a bare shore, a drawing that it has, and a ninth, until one is removed" {
  var book = Book(), bare = bare_shore(24, 64, :gentle)
  bare.toggle_stone(vec2(12, 30))
  expect keep_today(edit book, bare) fails Refusal.no_stroke
  for row in 20..28 { keep_today(edit book, small_shore(row)) }
  before = copy book
  expect keep_today(edit book, small_shore(22)) fails Refusal.already_kept
  expect keep_today(edit book, small_shore(28)) fails Refusal.full
  expect book == before
  book.remove(before.pages[2].sketch)
  expect book.pages == before.pages[..2] + before.pages[3..]
  keep_today(edit book, small_shore(28))
  expect book.pages[7].sketch == small_shore(28).journal.drawing()
}

test "the book takes 200 strokes of 100 cells, and not 201" {
  set_time_limit(2m)
  var world = bare_shore(120, 376, :gentle), book = Book()
  for _ in 0..200 { rake_row(edit world, :medium, 190) }
  keep_today(edit book, world)
  rake_row(edit world, :medium, 190)
  expect keep_today(edit book, world) fails Refusal.too_long
  expect book.pages.map(page => page.sketch.cells()) == [20_000]
}

test "a book reads back just as it was saved" {
  var world = World.new(90, 90, 1), book = Book()
  run_until(edit world, :evening)
  keep_today(edit book, world)
  expect book.pages[0].figures.size == 1 and json.try_decode<Book>(json.encode(book)) == book
}
