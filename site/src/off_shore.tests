// What the book, the artist and Undo make of a stroke that ran off the shore.
import json
import shading { Vec2, vec2 }
import ./book { Book, Refusal }
import ./book_helpers { figures, finish_tide, keep_today, saved_page, saved_pages }
import ./shores { bare_shore, rake_again, rake_line, rake_path, run_tide, strip }
import ./world { World }

fn is_raked_in(world: World, low: Vec2, high: Vec2) -> Bool {
  for cell, left in world.bed.drawing {
    at = vec2(F32(cell % world.bed.columns), F32(cell / world.bed.columns))
    if left is not none and at.max(low).min(high) == at { return true }
  }

  false
}

// A shore of 200 columns, where she has raked the book's first sketch, which is already kept.
fn raked_wider(edit book: Book) -> World {
  var world = bare_shore(200, 376, :gentle)
  rake_again(edit world, book.pages[0].sketch)
  expect keep_today(edit book, world) fails Refusal.already_kept
  world
}

// As the page saved it when it compared strokes by their whole paths.
fn older_book() -> Book {
  moves = List<(Int, Int)>.filled(120, (64, 0)) + List<(Int, Int)>.filled(130, (0, -64))
  json.decode<Book>(saved_pages([saved_page((-3168, 160), moves, 65)]))
}

test "on a wider shore she leaves out a leg that was off the shore, and the tide is noted" {
  set_time_limit(4m)
  var world = strip(:gentle), book = Book()
  rake_path(edit world, :medium, [vec2(10, 190), vec2(130, 190), vec2(130, 60)])
  run_tide(edit world)
  keep_today(edit book, world)
  expect book == older_book()

  var wide = raked_wider(edit book)
  drawing = wide.journal.drawing()
  expect drawing.lines.map(line => drawing.shore.place_of(line.start)) == [vec2(50, 190)]
  expect is_raked_in(wide, vec2(158, 190), vec2(158, 190))
  expect not is_raked_in(wide, vec2(0, 0), vec2(199, 165))
  expect not is_raked_in(wide, vec2(181, 0), vec2(199, 375))
  expect finish_tide(edit book, edit wide) and 60 <= (figures(book)[1] else 0) <= 72
  expect figures(book) == [none, wide.findings.survived, none]
  expect book.pages[0].sketch == older_book().pages[0].sketch
}

test "a stroke that comes back onto the shore is one for Undo, and two lines on a wider shore" {
  set_time_limit(4m)
  var world = strip(:gentle), book = Book()
  before = copy world.bed
  rake_path(edit world, :medium, [vec2(10, 190), vec2(130, 190), vec2(130, 60), vec2(10, 60)])
  keep_today(edit book, world)
  world.undo()
  expect world.bed == before

  var wide = raked_wider(edit book)
  for x in [F32(52), 158] {
    for y in [F32(60), 190] { expect is_raked_in(wide, vec2(x, y), vec2(x, y)) }
  }

  expect not is_raked_in(wide, vec2(0, 85), vec2(199, 165))
  expect finish_tide(edit book, edit wide) and 53 <= (figures(book)[1] else 0) <= 66
}

test "a drawing that only differs off the shore is already kept, and one that stops short isn't" {
  var first = strip(:gentle), longer = strip(:gentle), shorter = strip(:gentle), book = Book()
  rake_path(edit first, :medium, [vec2(10, 190), vec2(130, 190), vec2(130, 60)])
  keep_today(edit book, first)
  rake_line(edit longer, :medium, vec2(10, 190), vec2(160, 190))
  expect keep_today(edit book, longer) fails Refusal.already_kept
  rake_line(edit shorter, :medium, vec2(10, 190), vec2(115, 190))
  expect keep_today(edit book, shorter) succeeds
}
