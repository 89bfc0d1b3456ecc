// Sketches, as the artist rakes them again.
import ./rake { Scrape, Stroke }
import ./report { Report }
import ./shores {
  bare_shore, begin_again, line_sketch, rake_again, rake_line, rake_path, run_for, run_until,
}
import ./world { World }

fn is_furrow(world: World, x: Int, y: Int) -> Bool {
  (world.bed.drawing[world.bed.cell(x, y)] else 2000) < 1750
}

// Both of a medium rake's furrows run from one column to another, and end within a tine's width.
fn expect_line(world: World, from: Int, to: Int, row: Int) {
  for x in 0..world.bed.columns {
    for y in [row - 4, row + 5] {
      if from < x < to { expect is_furrow(world, x, y) }
      if x < from - 3 or x > to + 3 { expect not is_furrow(world, x, y) }
    }

    expect not is_furrow(world, x, row)
  }
}

test "though she was sent away, she comes and really rakes a sketch, and then the sea waits" {
  var world = bare_shore(120, 376, :calm)
  begin_again(edit world, line_sketch())
  expect world.bed.drawing.all(left => left is none)
  expect Report.of(world).caption == "The artist is raking your sketch."
  run_for(edit world, 20)
  expect world.day.phase == :morning and not world.artist.is_here() and world.stones.all.is_empty()
  expect Report.of(world).caption == "Drag to rake the sand, and then call the tide."
  expect_line(world, 10, 110, 190)
  expect world.findings.survived == 100 and world.journal.drawing() == line_sketch()
  for cell, left in world.bed.drawing { expect left is none or left == world.bed.height(cell) }
}

test "on a shore of another size a sketch is centered, and whatever falls off is left out" {
  set_time_limit(2m)
  var wide = bare_shore(200, 400, :gentle), narrow = bare_shore(80, 376, :gentle)
  rake_again(edit wide, line_sketch())
  expect_line(wide, 50, 150, 202)
  expect wide.journal.drawing().lines == line_sketch().lines
  rake_again(edit narrow, line_sketch())
  expect_line(narrow, 0, 79, 190)
  expect narrow.journal.drawing().cells() == 79
}

test "a stroke that falls off and comes back is cut in two, and a stone that falls off is left out" {
  var world = bare_shore(100, 60, :gentle)
  world.lower_rake(:fine, vec2(50, 20))
  for corner in [vec2(95, 20), vec2(95, 40), vec2(50, 40)] { world.pull_rake(corner) }
  for at in [vec2(9, 30), vec2(50, 30)] { world.toggle_stone(at) }
  left = world.journal.drawing().moved_to(Shore { columns: 60, rows: 60 })
  expect left.lines.map(line => left.shore.place_of(line.start)) == [vec2(30, 20), vec2(59, 40)]
  expect left.cells() == 58
  expect left.stones.map(stone => left.shore.place_of(stone.at)) == [vec2(30, 30)]
}

type Place = (u8, u8)
type Mark = stroke(Rake, [Place; 3]) | stone(Place)
type Marks = List<Mark> where it.size <= 5
type Growth = Int where 0 <= it <= 9

// Most of these are between cells, and some are off the shore.
fn place(at: Place) -> Vec2 { vec2(F32(at.0), F32(at.1)) * 0.21 - 7 }

test "any drawing's marks come back exactly, on its own shore or a larger one" (
  marks: Marks,
  growth: (Growth, Growth),
) {
  set_time_limit(2m)
  var world = bare_shore(40, 40, :gentle)
  for mark in marks {
    match mark {
      :stroke(rake, corners) => {
        world.lower_rake(rake, place(corners[0]))
        for corner in corners { world.pull_rake(place(corner)) }
      }
      :stone(at) => world.toggle_stone(place(at))
    }
  }

  sketch = world.journal.drawing()
  var later = bare_shore(40 + growth.0, 40 + growth.1, :gentle)
  rake_again(edit later, sketch)
  again = later.journal.drawing()
  expect again.lines == sketch.marks() and again.stones == sketch.stones
  expect sketch.fits(again.shore)
}

// How far a place is outside a shore of 40 by 40, across and down.
fn beyond_shore(at: Vec2) -> Vec2 { (at - 19.5).map(F32.abs) - 20 }

// A sketch's moves are rounded, so she can't tell to within a fifth of a cell.
fn had_tine_on_shore(scrape: Scrape) -> Bool {
  List.filled_by(scrape.rake.tines, tine => scrape.rake.tine_offset(tine)).any(offset => {
    beyond = beyond_shore(scrape.to + scrape.heading.perpendicular() * offset)
    max(beyond.x, beyond.y) < 0.2
  })
}

// In a corner, a rake's middle can be on the shore with no tine.
fn was_well_on_shore(scrape: Scrape) -> Bool {
  beyond = beyond_shore(scrape.to)
  max(beyond.x, beyond.y) < -0.1 and min(beyond.x, beyond.y) < -5
}

type Pulls = List<(Rake, [Place; 4])> where 1 <= it.size <= 2

test "on any shore she rakes where the rake was on its own shore, and nowhere else" (
  pulls: Pulls,
  growth: (Growth, Growth),
) {
  set_time_limit(2m)
  var world = bare_shore(40, 40, :gentle), made = List<Scrape>()
  for (rake, places) in pulls {
    corners = places.map(at => vec2(F32(at.0), F32(at.1)) * 0.31 - 20)
    rake_path(edit world, rake, corners)
    var stroke = Stroke { rake, at: corners[0] }
    for corner in corners { made.append(stroke.pull_to(corner)) }
  }

  sketch = world.journal.drawing()
  var later = bare_shore(40 + growth.0 * 5, 40 + growth.1 * 5, :gentle)
  rake_again(edit later, sketch)
  again = later.journal.drawing()
  raked = again.lines.flat_map(line => line.points()[1..].map(point => (line.rake, point)))
  on_shore =
    made.filter(had_tine_on_shore).map(scrape => (scrape.rake, sketch.shore.point_at(scrape.to)))
  for move in raked { expect on_shore.has(move) }
  for scrape in made.filter(was_well_on_shore) {
    expect raked.has((scrape.rake, sketch.shore.point_at(scrape.to)))
  }

  // Her journal has all that she did to the sand, which is within half a rake's width.
  for cell, left in later.bed.drawing {
    if left is none { continue }
    at = vec2(F32(cell % later.bed.columns), F32(cell / later.bed.columns))
    expect raked.any(((_, point)) => (again.shore.place_of(point) - at).length() < 16)
  }

  expect again.is_same_drawing(sketch) and sketch.fits(again.shore)
}

test "a stroke that's scrubbed on and off the shore many times comes back as the same drawing" {
  set_time_limit(2m)
  for rake in Rake.all {
    for ends in [[vec2(30, 20), vec2(52, 20)], [vec2(-4, -3.45), vec2(-2, 5.9)]] {
      var world = bare_shore(40, 40, :gentle), later = bare_shore(40, 40, :gentle)
      rake_path(edit world, rake, List.filled_by(400, k => ends[k % 2]))
      rake_again(edit later, world.journal.drawing())
      expect later.journal.drawing().is_same_drawing(world.journal.drawing())
    }
  }
}

test "her own labyrinth comes back as it was, with its stone, and the morning after is ordinary" {
  set_time_limit(2m)
  var world = World.new(150, 150, 1)
  while world.artist.is_here() { world.step() }
  (sketch, first) = (world.journal.drawing(), copy world)
  rake_again(edit world, sketch)
  expect world.journal.drawing() == sketch
  expect world.stones.all[0].radius.is_near(first.stones.all[0].radius, 0.01)
  for cell, left in first.bed.drawing {
    if (left else 2000) < 1650 { expect (world.bed.drawing[cell] else 2000) < 1800 }
  }

  world.call_storm()
  run_until(edit world, :morning)
  while world.artist.is_here() { world.step() }
  expect world.sketch is none and world.stones.all.size == 1
  expect world.journal.drawing().cells() > 100 and world.journal.drawing().lines != sketch.lines
}

test "she rakes 20,000 cells within 40 seconds, in long strokes or in dabs that are far apart" {
  set_time_limit(3m)
  for length in [100, 1] {
    var world = bare_shore(120, 120, :gentle)
    for k in 0..20_000 / length {
      from = vec2(F32(k * 37 % (120 - length)), F32(k * 59 % 120))
      rake_line(edit world, :fine, from, from + vec2(F32(length), 0))
    }

    sketch = world.journal.drawing()
    rake_again(edit world, sketch)
    expect sketch.cells() == 20_000 and world.journal.drawing() == sketch
  }
}

fn cells_raked(world: World) -> Int { world.journal.drawing().cells() }

// A narrow shore, where she's partway along the line.
fn half_raked() -> World {
  var world = bare_shore(120, 60, :gentle)
  begin_again(edit world, line_sketch())
  while cells_raked(world) < 50 { world.step() }
  world
}

test "the tide, the storm and sending her away each stop her" {
  for cause in ["tide", "storm", "away"] {
    var world = half_raked()
    raked = cells_raked(world)
    match cause {
      "tide" => world.call_tide()
      "storm" => world.call_storm()
      else => for is_invited in [true, false] { world.invite_artist(is_invited) }
    }

    run_for(edit world, 5)
    expect cells_raked(world) == raked and world.artist.was_stopped
  }
}

test "on a sketch's morning, inviting her adds nothing, unless she was stopped and starts again" {
  for seconds in [0, 10] {
    var world = half_raked()
    run_for(edit world, seconds)
    world.invite_artist(true)
    run_until(edit world, :tide)
    expect world.journal.drawing().lines == line_sketch().lines and world.stones.all.is_empty()
  }

  var world = half_raked()
  for is_invited in [true, false, true] { world.invite_artist(is_invited) }
  run_until(edit world, :tide)
  expect world.journal.drawing().lines[1..] == line_sketch().lines
}

test "a sketch can't be chosen during a tide or a storm" {
  var world = bare_shore(24, 60, :gentle)
  world.call_tide()
  expect not world.rake_again(line_sketch())
  run_until(edit world, :evening)
  world.call_storm()
  expect not world.rake_again(line_sketch())
  run_until(edit world, :morning)
  expect not world.artist.is_here()
}

test "a sketch doesn't fit a shore that loses a stone, the end of a stroke, or just one tine" {
  expect [100, 101, 102].map(columns => line_sketch().fits(Shore { columns, rows: 376 }))
    == [false, false, true]

  // Just its first point falls off.
  var short = bare_shore(120, 60, :gentle)
  rake_line(edit short, :medium, vec2(10, 30), vec2(60, 30))
  expect not short.journal.drawing().fits(Shore { columns: 98, rows: 60 })

  // The line's tines are 2 rows above the middle and 7 below.
  expect [14, 15].map(rows => line_sketch().fits(Shore { columns: 120, rows })) == [false, true]

  var world = bare_shore(100, 60, :gentle)
  world.toggle_stone(vec2(9, 30))
  expect [80, 82].map(columns => world.journal.drawing().fits(Shore { columns, rows: 60 }))
    == [false, true]
}
