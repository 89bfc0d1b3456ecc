// Helpers for the tests that rake a shore. To a whole world, they only do what a viewer could.
import shading { Vec2, vec2 }
import ./day { Phase }
import ./rake { Rake, Stroke }
import ./sand { Bed }
import ./sea { Swell }
import ./sketch { Sketch }
import ./world { World }

// Flat sand, with no artist and no stone.
pub fn bare_shore(columns: sand.Side, rows: sand.Side, swell: Swell, seed: u16 = 1) -> World {
  var world = World.new(columns, rows, seed)
  world.invite_artist(false)
  world.toggle_stone(world.stones.all[0].at)
  world.swell = swell
  world
}

// A strip of a laptop's shore, whose waves have had time to settle.
pub fn strip(swell: Swell, seed: u16 = 1) -> World {
  var world = bare_shore(120, 376, swell, seed: seed)
  run_for(edit world, 5)
  world
}

// A shore whose tides are quick to run, with a medium line along one row.
pub fn small_shore(row: Int) -> World {
  var world = bare_shore(24, 64, :gentle)
  rake_line(edit world, :medium, vec2(2, F32(row)), vec2(22, F32(row)))
  world
}

// Pulls a rake through a bed that belongs to no world.
pub fn pull_through(edit bed: Bed, edit stroke: Stroke, to: Vec2) {
  for scrape in stroke.pull_to(to) { scrape.dig(edit bed) }
}

// Rakes a line along a strip.
pub fn rake_row(edit world: World, rake: Rake, row: Int) {
  rake_line(edit world, rake, vec2(10, F32(row)), vec2(110, F32(row)))
}

pub fn rake_line(edit world: World, rake: Rake, from: Vec2, to: Vec2) {
  rake_path(edit world, rake, [from, to])
}

pub fn rake_path(edit world: World, rake: Rake, corners: [Vec2]) {
  world.lower_rake(rake, corners[0])
  for corner in corners[1..] { world.pull_rake(corner) }
  world.lift_rake()
}

pub fn run_for(edit world: World, seconds: Int) {
  for _ in 0..seconds * 60 { world.step() }
}

pub fn run_until(edit world: World, phase: Phase) {
  while world.day.phase != phase { world.step() }
}

pub fn run_tide(edit world: World) {
  world.call_tide()
  run_until(edit world, :evening)
}

// Chooses a sketch, and waits out the storm.
pub fn begin_again(edit world: World, sketch: Sketch) {
  expect world.rake_again(sketch)
  run_until(edit world, :morning)
}

// The same, and then waits until the artist has gone, which takes 40 seconds at most.
pub fn rake_again(edit world: World, sketch: Sketch) {
  begin_again(edit world, sketch)
  var steps = 0
  while world.artist.is_here() {
    world.step()
    steps += 1
  }

  expect steps <= 40 * 60
}

// A medium line on row 190 of a strip.
pub fn line_sketch() -> Sketch {
  var world = bare_shore(120, 376, :gentle)
  rake_row(edit world, :medium, 190)
  world.journal.drawing()
}

// How far from level the sand is, on average.
pub fn roughness(bed: Bed) -> Int {
  List.filled_by(bed.size(), cell => Int(bed.height(cell) - sand.level).abs()).sum() / bed.size()
}
