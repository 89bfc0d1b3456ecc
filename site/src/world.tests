import ./report { Report }
import ./shores { bare_shore, rake_row, roughness, run_for, run_tide, run_until, strip }
import ./survival

// ## The window

test "a window gets a shore of its own shape, and a large one gets no more cells" {
  (laptop, wall) = (World.for_window(vec2(1440, 900), 1), World.for_window(vec2(3840, 2400), 1))
  expect (laptop.bed.columns, laptop.bed.rows) == (596, 376)
  expect wall.bed.size() == laptop.bed.size()
}

test "a window of any shape shows only the shore, and doesn't stretch it" (width: u8, height: u8) {
  window = vec2(F32(width), F32(height)) * 10 + 1
  camera = World.new(160, 100, 1).camera(window)
  corner = camera.top_left + camera.size
  expect camera.top_left.x > 4 and camera.top_left.y > 4 and corner.x < 156 and corner.y < 96
  expect (camera.size.x / window.x).is_near(camera.size.y / window.y, 0.001)
}

test "a phone that's turned on its side still shows the middle of the labyrinth" {
  world = World.for_window(vec2(390, 750), 1)
  camera = world.camera(vec2(800, 340))
  expect camera.top_left.y < world.stones.all[0].at.y < camera.top_left.y + camera.size.y
}

test "however the window changes shape, the labyrinth's middle stays near the middle of it" (
  shore: (u8, u8),
  window: (u8, u8),
) {
  world = World.new(80 + Int(shore.0), 80 + Int(shore.1), 1)
  camera = world.camera(vec2(F32(window.0), F32(window.1)) * 10 + 1)
  middle = (world.stones.all[0].at - camera.top_left) / camera.size
  expect middle.x.is_near(0.5, 0.01) and 0.4 < middle.y < 0.7
  expect camera.top_left.y >= 5 and camera.top_left.y + camera.size.y < world.sea.size.y - 4.9

  // A window that's only a little lower than it was still shows the sea.
  expect world.camera((world.sea.size - 10) * vec2(1, 0.85)).top_left.y == 5
}

// ## A pull of the rake

test "the rake only digs while it's lowered" {
  var world = World.new(80, 80, 1)
  world.lower_rake(:medium, vec2(10, 40))
  world.pull_rake(vec2(40, 40))
  world.lift_rake()
  world.pull_rake(vec2(70, 40))
  expect world.bed.height(world.bed.cell(25, 40)) > 2300
  expect world.bed.height(world.bed.cell(60, 40)) == sand.level
}

test "the artist and the viewer can rake the same sand at once" {
  var world = World.new(150, 150, 1)
  world.lower_rake(:broad, vec2(75, 80))
  for k in 0..400 {
    world.pull_rake(vec2(75, 80) + shading.direction(F32(k) * 0.1) * 28)
    world.step()
  }

  for cell in 150 * 55..150 * 150 {
    expect world.bed.height(cell) == (world.bed.drawing[cell] else sand.level)
  }
}

test "no rake or stone marks the shore during the storm" {
  var world = World.new(80, 160, 1)
  world.lower_rake(:medium, vec2(10, 140))
  world.call_storm()
  world.pull_rake(vec2(70, 140))
  world.toggle_stone(vec2(40, 140))
  expect world.bed == Bed.flat(80, 160) and world.stones.all.size == 1
}

test "a waiting stroke of any rake, going any way, caps the patches that it reaches and no others" (
  rake: Rake,
  corners: [(u8, u8); 4],
) {
  set_time_limit(2m)
  var world = bare_shore(64, 64, :gentle)
  world.call_tide()
  world.bed.make_strokes_wait()
  places = corners.map(((x, y)) => vec2(F32(x), F32(y)) * 0.33 - 10)
  world.lower_rake(rake, places[0])
  for place in places { world.pull_rake(place) }

  // Nothing was drawn, so every patch scored 0.
  var ceilings = List<survival.Percent>.filled(64, 100)
  for cell, left in world.bed.waiting {
    if left is none { continue }
    for patch in 0..64 {
      if (patch % 8 - cell % 64 / 8).abs() <= 1 and (patch / 8 - cell / 64 / 8).abs() <= 1 {
        ceilings[patch] = 0
      }
    }
  }

  expect world.bed.ceilings == ceilings
}

// ## The turns of the day

test "in a day the artist draws, the tide makes ripples, and the storm smooths them away" {
  set_time_limit(2m)
  var world = World.new(150, 150, 1)
  run_until(edit world, :tide)
  expect not world.artist.is_here() and world.bed.drawing.count(left => left is not none) > 2500
  run_until(edit world, :evening)
  expect roughness(world.bed) > 200
  run_until(edit world, :morning)
  expect roughness(world.bed) < 30
  expect world.artist.is_here() and world.bed.drawing.all(left => left is none)
  expect world.bed.pale.sum(count => Int(count)) == 150 * 150 * 1600
  expect world.bed.black.sum(count => Int(count)) == 150 * 150 * 400
}

test "without the artist, the sea waits to be called" {
  var world = World.new(80, 80, 1)
  world.invite_artist(false)
  run_for(edit world, 30)
  expect world.day.phase == :morning and not world.artist.is_here()
  world.invite_artist(true)
  expect world.artist.is_here()
}

test "an artist who's invited in the evening lets the storm come, and rakes the next morning" {
  set_time_limit(2m)
  var world = strip(:gentle), steps = 0
  rake_row(edit world, :medium, 190)
  run_tide(edit world)
  run_for(edit world, 60)
  world.invite_artist(true)
  while world.day.phase == :evening {
    expect not world.artist.is_here()
    world.step()
    steps += 1
  }

  expect steps == 6 * 60 and world.day.phase == :night and world.findings.survived == 64
  run_until(edit world, :morning)
  expect Report.of(world).caption == "The artist is raking. Drag to add lines of your own."
}
