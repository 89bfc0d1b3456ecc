// Which tides the book notes. sketchbook.tests has what the page makes of them.
import shading { vec2 }
import ./book { Book }
import ./book_helpers { figures, finish_tide, keep_today }
import ./report { why_not_noted }
import ./sea { Swell }
import ./shores {
  bare_shore, begin_again, line_sketch, rake_again, rake_line, rake_row, run_for, run_tide,
  run_until, small_shore, strip,
}
import ./sketch { Sketch }
import ./survival { Percent }
import ./world { World }

// A strip in the evening after a gentle tide over the line, and a book that has just kept it.
fn kept_line() -> (World, Book) {
  var world = strip(:gentle), book = Book()
  rake_row(edit world, :medium, 190)
  expect not finish_tide(edit book, edit world)
  keep_today(edit book, world)
  (world, book)
}

test "a line is kept with its tide's figure, and each later trial notes its own" {
  set_time_limit(4m)
  var (world, book) = kept_line()
  gentle = world.findings.survived
  expect gentle == 64 and book.pages.size == 1 and figures(book) == [none, gentle, none]

  world.swell = :calm
  rake_again(edit world, book.pages[0].sketch)
  expect finish_tide(edit book, edit world)
  calm = world.findings.survived
  expect 5 <= (calm else 0) <= 15 and figures(book) == [calm, gentle, none]
  _ = finish_tide(edit book, edit world)
  expect figures(book) == [calm, gentle, none]

  world.swell = :gentle
  rake_again(edit world, book.pages[0].sketch)
  expect finish_tide(edit book, edit world)
  expect world.findings.survived != gentle
    and figures(book) == [calm, world.findings.survived, none]
}

test "a tide that was interfered with isn't noted, and the evening says why" {
  set_time_limit(5m)
  var (world, book) = kept_line()
  (before, sketch) = (copy book, copy book.pages[0].sketch)
  var reasons = List<Text>()
  for meddling in ["stroke", "early tide", "stone", "waves", "late stroke"] {
    begin_again(edit world, sketch)
    cells = if meddling == "early tide" { 50 } else { 100 }
    while world.journal.drawing().cells() < cells { world.step() }
    if meddling == "stroke" { rake_line(edit world, :medium, vec2(50, 300), vec2(55, 300)) }
    world.call_tide()
    run_for(edit world, 20)
    if meddling == "stone" {
      for _ in 0..2 { world.toggle_stone(vec2(60, 300)) }
    }

    if meddling == "waves" { world.swell = :lively }
    run_for(edit world, 1)
    world.swell = :gentle
    run_for(edit world, 34)
    if meddling == "late stroke" { rake_row(edit world, :medium, 300) }
    expect not finish_tide(edit book, edit world) and book == before
    reasons.push(why_not_noted(world, sketch))
  }

  expect reasons == [
    "the strokes and stones weren't exactly the sketch's",
    "the artist was stopped before she had finished",
    "a stone was set down or lifted during the tide",
    "the waves were changed during the tide",
    "the sand was raked during the tide",
  ]
}

test "a drawing that's kept in the storm has its evening's stroke and stone, and no figure" {
  set_time_limit(3m)
  var world = strip(:gentle), book = Book()
  rake_row(edit world, :medium, 190)
  run_tide(edit world)
  rake_row(edit world, :medium, 300)
  world.toggle_stone(vec2(60, 100))
  world.call_storm()
  run_for(edit world, 15)
  keep_today(edit book, world)
  sketch = copy book.pages[0].sketch
  expect sketch.lines.map(line => sketch.shore.place_of(line.start).y) == [190, 300]
  expect sketch.stones.map(stone => sketch.shore.place_of(stone.at)) == [vec2(60, 100)]
  expect figures(book) == [none, none, none]

  run_until(edit world, :morning)
  rake_again(edit world, sketch)
  expect world.findings.survived == 100 and not world.findings.has_waiting
  expect [190, 300].all(y => world.bed.drawing[world.bed.cell(60, y)] is not none)
  expect finish_tide(edit book, edit world)
  expect figures(book) == [none, world.findings.survived, none]
}

test "a tide is noted on a shore that holds the whole sketch, and not on one that loses a tine" {
  set_time_limit(4m)
  for (columns, rows, is_whole) in [(200, 400, true), (80, 376, false), (120, 14, false)] {
    var world = bare_shore(columns, rows, :gentle), book = Book()
    book.keep(line_sketch(), none)
    rake_again(edit world, line_sketch())
    expect finish_tide(edit book, edit world) == is_whole
    expect book.pages[0].sketch == line_sketch()
    expect figures(book) == [none, if is_whole { world.findings.survived } else { none }, none]
    if not is_whole {
      expect why_not_noted(world, line_sketch()) == "part of the sketch fell off this shore"
    }
  }
}

test "of thirteen stones a sketch has the last twelve, and they're all down for its trial" {
  set_time_limit(3m)
  var world = strip(:gentle), book = Book()
  places = List.filled_by(13, k => vec2(60, F32(60 + k * 25)))
  for at in places { world.toggle_stone(at) }
  rake_row(edit world, :medium, 190)
  keep_today(edit book, world)
  sketch = copy book.pages[0].sketch
  expect sketch.stones.map(stone => sketch.shore.place_of(stone.at))[..] == places[1..]

  rake_again(edit world, sketch)
  expect finish_tide(edit book, edit world) and figures(book) == [none, 77, none]
  expect world.stones.all.map(stone => stone.at)[..] == places[1..]
}

test "whenever a drawing is kept that day, it gets the first tide's figure" {
  set_time_limit(2m)
  var world = small_shore(30), early = Book(), late = Book()
  keep_today(edit early, world)
  expect finish_tide(edit early, edit world)
  first = world.findings.survived
  world.swell = :lively
  run_tide(edit world)
  world.call_storm()
  run_for(edit world, 15)
  keep_today(edit late, world)
  expect figures(early) == [none, first, none] and late == early
}

test "a sketch that's removed while it's being tried isn't noted" {
  var world = small_shore(30), book = Book()
  keep_today(edit book, world)
  sketch = world.journal.drawing()
  rake_again(edit world, sketch)
  book.remove(sketch)
  expect not finish_tide(edit book, edit world) and book.pages.is_empty()
  expect why_not_noted(world, sketch) == "the sketch has been removed"
}

// ## Waves that were chosen before the tide

// A strip where a fine line has been left to the low tide's waves for a minute.
fn waited_over(row: Int, swell: Swell) -> World {
  var world = strip(swell)
  rake_row(edit world, :fine, row)
  run_for(edit world, 60)
  world
}

fn waited_again(sketch: Sketch, swell: Swell) -> World {
  var world = strip(swell)
  rake_again(edit world, sketch)
  run_for(edit world, 60)
  world
}

fn is_about(figure: Percent?, expected: Int) -> Bool {
  figure is some(percent) and (percent - expected).abs() <= 2
}

test "a sketch that Lively has worn isn't noted under Calm, and is under Lively" {
  set_time_limit(5m)
  var drawn = strip(:gentle), book = Book()
  rake_row(edit drawn, :fine, 50)
  keep_today(edit book, drawn)
  sketch = drawn.journal.drawing()
  var calm = waited_again(sketch, :calm)
  expect finish_tide(edit book, edit calm) and is_about(figures(book)[0], 72)

  var lively = waited_again(sketch, :lively)
  expect is_about(lively.findings.survived, 25)
  var calmed = copy lively
  before = copy book
  calmed.swell = :calm
  expect not finish_tide(edit book, edit calmed) and book == before
  expect why_not_noted(calmed, sketch) == "other waves had already worn the drawing"
  expect finish_tide(edit book, edit lively)
  expect figures(book) == [calm.findings.survived, none, lively.findings.survived]
}

test "a drawing is kept with the figure of waves that were chosen late, unless others had worn it" {
  set_time_limit(5m)
  var dry = waited_over(190, :lively), worn = waited_over(50, :lively), book = Book()
  expect dry.findings.survived == 100 and is_about(worn.findings.survived, 34)
  for world in [dry, worn] {
    var calmed = copy world
    calmed.swell = :calm
    run_tide(edit calmed)
    keep_today(edit book, calmed)
  }

  expect is_about(figures(book)[0], 74) and figures(book)[1..] == [none, none]
  expect figures(book, page: 1) == [none, none, none]
}

test "other waves may leave 95% of a drawing before its trial, and not 94%" {
  set_time_limit(3m)
  for (row, left, noted) in [(50, 95, some(63)), (54, 94, none)] {
    var world = strip(:lively), book = Book()
    rake_row(edit world, :fine, row)
    while (world.findings.survived else 100) > left { world.step() }
    expect world.findings.survived == left
    world.swell = :calm
    run_tide(edit world)
    keep_today(edit book, world)
    expect figures(book) == [noted.map(figure => Percent(figure)), none, none]
  }
}
