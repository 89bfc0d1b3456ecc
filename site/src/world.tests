import ./report { Report }
import ./shores { bare_shore, rake_line, rake_row, run_for, run_tide, run_until, strip }
import ./survival

test "a window gets a shore of its own shape, and a large one gets no more cells" {
  (laptop, wall) = (World.for_window(vec2(1440, 900), 1), World.for_window(vec2(3840, 2400), 1))
  expect (laptop.bed.columns, laptop.bed.rows) == (596, 376)
  expect wall.bed.size() == laptop.bed.size()
}

test "a window of any shape shows only the shore, and doesn't stretch it" (width: u8, height: u8) {
  window = vec2(F32(width), F32(height)) * 10 + 1
  camera = World.new(160, 100, 1).camera(window)
  corner = camera.top_left + camera.size
  expect camera.top_left.x > 4 and camera.top_left.y > 4 and corner.x < 156 and corner.y < 96
  expect (camera.size.x / window.x).is_near(camera.size.y / window.y, 0.001)
}

test "a phone that's turned on its side still shows the middle of the labyrinth" {
  world = World.for_window(vec2(390, 750), 1)
  camera = world.camera(vec2(800, 340))
  expect camera.top_left.y < world.stones.all[0].at.y < camera.top_left.y + camera.size.y
}

test "however the window changes shape, the labyrinth's middle stays near the middle of it" (
  shore: (u8, u8),
  window: (u8, u8),
) {
  world = World.new(80 + Int(shore.0), 80 + Int(shore.1), 1)
  camera = world.camera(vec2(F32(window.0), F32(window.1)) * 10 + 1)
  middle = (world.stones.all[0].at - camera.top_left) / camera.size
  expect middle.x.is_near(0.5, 0.01) and 0.4 < middle.y < 0.7
  expect camera.top_left.y >= 5 and camera.top_left.y + camera.size.y < world.sea.size.y - 4.9

  // A window that's only a little lower than it was still shows the sea.
  expect world.camera((world.sea.size - 10) * vec2(1, 0.85)).top_left.y == 5
}

test "the rake only digs while it's lowered" {
  var world = World.new(80, 80, 1)
  world.lower_rake(:medium, vec2(10, 40))
  world.pull_rake(vec2(40, 40))
  world.lift_rake()
  world.pull_rake(vec2(70, 40))
  expect world.bed.height(world.bed.cell(25, 40)) > 2300
  expect world.bed.height(world.bed.cell(60, 40)) == sand.level
}

fn roughness(bed: Bed) -> Int {
  List.filled_by(bed.size(), cell => Int(bed.height(cell) - sand.level).abs()).sum() / bed.size()
}

test "in a day the artist draws, the tide makes ripples, and the storm smooths them away" {
  set_time_limit(2m)
  var world = World.new(150, 150, 1)
  run_until(edit world, :tide)
  expect not world.artist.is_here() and world.bed.drawing.count(left => left is not none) > 2500
  run_until(edit world, :evening)
  expect roughness(world.bed) > 200
  run_until(edit world, :morning)
  expect roughness(world.bed) < 30
  expect world.artist.is_here() and world.bed.drawing.all(left => left is none)
  expect world.bed.pale.sum(count => Int(count)) == 150 * 150 * 1600
  expect world.bed.black.sum(count => Int(count)) == 150 * 150 * 400
}

test "the artist and the viewer can rake the same sand at once" {
  var world = World.new(150, 150, 1)
  world.lower_rake(:broad, vec2(75, 80))
  for k in 0..400 {
    world.pull_rake(vec2(75, 80) + shading.direction(F32(k) * 0.1) * 28)
    world.step()
  }

  for cell in 150 * 55..150 * 150 {
    expect world.bed.height(cell) == (world.bed.drawing[cell] else sand.level)
  }
}

test "without the artist, the sea waits to be called" {
  var world = World.new(80, 80, 1)
  world.invite_artist(false)
  run_for(edit world, 30)
  expect world.day.phase == :morning and not world.artist.is_here()
  world.invite_artist(true)
  expect world.artist.is_here()
}

test "the artist comes back if she's asked while she's still walking away" {
  var world = World.new(150, 150, 1)
  run_for(edit world, 2)
  world.invite_artist(false)
  world.step()
  world.invite_artist(true)
  drawing = copy world.bed.drawing
  run_until(edit world, :tide)
  expect world.bed.drawing != drawing
}

test "an artist who's invited in the evening lets the storm come, and rakes the next morning" {
  set_time_limit(2m)
  var world = strip(:gentle), steps = 0
  rake_row(edit world, :medium, 190)
  run_tide(edit world)
  run_for(edit world, 60)
  world.invite_artist(true)
  while world.day.phase == :evening {
    expect not world.artist.is_here()
    world.step()
    steps += 1
  }

  expect steps == 6 * 60 and world.day.phase == :night and world.findings.survived == 64
  run_until(edit world, :morning)
  expect Report.of(world).caption == "The artist is raking. Drag to add lines of your own."
}

fn step_without_a_jump(edit world: World, edit last_seen: Vec2?) {
  world.step()
  seen = world.artist.pose()?.rake_head
  if seen is some(now) and last_seen is some(before) { expect (now - before).length() < 4 }
  last_seen = seen
}

test "however she's sent away and asked back, the artist walks back and rakes it all" (
  pauses: [(u8, u8); 2],
  seed: u16,
) {
  set_time_limit(3m)
  var world = World.new(90, 90, seed), last_seen: Vec2? = none
  for (at_work, away) in pauses {
    for _ in 0..at_work { step_without_a_jump(edit world, edit last_seen) }
    world.invite_artist(false)
    for _ in 0..away { step_without_a_jump(edit world, edit last_seen) }
    expect not Report.of(world).caption.contains("is raking")
    world.invite_artist(true)
  }

  while world.artist.is_here() { step_without_a_jump(edit world, edit last_seen) }
  for point in design.figures(world.sea.size, seed)[0].points[2..] {
    if world.bed.cell_at(point) is some(cell) { expect world.bed.drawing[cell] is not none }
  }
}

// How much survives of some lines along the shore, after one tide.
fn survival_of(rake: Rake, swell: Swell) -> Int {
  var world = World.new(80, 160, 1)
  world.invite_artist(false)
  world.stones.clear()
  world.swell = swell
  for y in [F32(70), 104, 138] {
    world.lower_rake(rake, vec2(0, y))
    world.pull_rake(vec2(79, y))
  }

  world.lift_rake()
  world.call_tide()
  run_until(edit world, :evening)
  world.findings.survived else panic("something was drawn")
}

test "each rake's lines do best under the waves that suit it" {
  set_time_limit(3m)
  expect survival_of(:fine, :calm) > survival_of(:fine, :gentle) + 20
  expect survival_of(:medium, :gentle) > survival_of(:medium, :lively) + 20
  expect survival_of(:broad, :lively) > survival_of(:broad, :gentle) + 20
}

test "a line lasts behind a stone, and not out in the open" {
  set_time_limit(3m)
  var world = World.new(160, 160, 1)
  world.invite_artist(false)
  for x in [F32(28), 140] {
    world.lower_rake(:fine, vec2(x, 100))
    world.pull_rake(vec2(x, 125))
  }

  world.lift_rake()
  world.toggle_stone(vec2(28, 90))
  world.call_tide()
  run_until(edit world, :evening)
  found = survival.survey(world.bed)
  expect found.patches[14 * found.columns + 3] > 70 and found.patches[14 * found.columns + 17] < 15

  world.call_storm()
  run_until(edit world, :morning)
  expect world.stones.all.is_empty() and roughness(world.bed) < 30
}

test "no rake or stone marks the shore during the storm" {
  var world = World.new(80, 160, 1)
  world.lower_rake(:medium, vec2(10, 140))
  world.call_storm()
  world.pull_rake(vec2(70, 140))
  world.toggle_stone(vec2(40, 140))
  expect world.bed == Bed.flat(80, 160) and world.stones.all.size == 1
}

// Runs for some seconds, in which pale grains have to move and black ones mustn't.
fn expect_calm(edit world: World, seconds: Int) {
  before = copy world.bed
  for _ in 0..seconds * 60 {
    world.step()
    expect world.bed.black == before.black
  }

  expect world.bed.pale != before.pale
}

test "calm water lifts no black grain in the morning after a storm" {
  set_time_limit(2m)
  var world = bare_shore(80, 376, :calm)
  world.call_storm()
  run_until(edit world, :morning)
  rake_line(edit world, :medium, vec2(0, 12), vec2(79, 12))
  expect_calm(edit world, 6)
}

test "black grains stop as soon as Calm is chosen, at any step of a sweep" {
  set_time_limit(2m)
  var lively = bare_shore(80, 80, :lively)
  lively.call_tide()
  run_for(edit lively, 25)
  for _ in 0..ripples.steps_per_sweep {
    black = copy lively.bed.black
    lively.step()
    expect lively.bed.black != black
    var calmed = copy lively
    calmed.swell = :calm
    expect_calm(edit calmed, 4)
  }
}

test "a storm's ebb moves no sand that it has already left dry" {
  var world = bare_shore(24, 376, :gentle)
  world.call_storm()
  run_for(edit world, 14)
  for _ in 0..120 {
    before = copy world.bed
    world.step()
    for y in 0..376 {
      cell = before.cell(12, y)
      if world.sea.cover(vec2(12, F32(y))) <= 0 {
        expect world.bed.height(cell) == before.height(cell)
      }
    }
  }
}

// ## Whatever the viewer does

type Spot = Int where 0 <= it < 12
type Tenths = Int where 1 <= it <= 40

type Wish =
  | wait(Tenths)
  | press(Rake, Spot, Spot)
  | drag(Spot, Spot)
  | release
  | stone(Spot, Spot)
  | waves(Swell)
  | artist(Bool)
  | tide
  | storm

type Wishes = List<Wish> where it.size <= 12

// Some of these are off the shore.
fn place_of(x: Spot, y: Spot) -> Vec2 { vec2(F32(x), F32(y)) * 9 - 9 }

// How hard the water that's drawn runs at a place, with room for a wave's bend being rounded to a
// row.
fn force_at(sea: Sea, at: Vec2) -> F32 {
  if sea.cover(at) <= 0 { return 0 }
  (sea.surge(sea.inland(at)).abs() + sea.power * 0.03) * min(sea.cover(at) / 24, 1)
}

// Judges a step by the sea that the shaders are given, and not by the world's own flows.
fn expect_fair_step(edit world: World) {
  (before, day, was_artist_here) = (copy world.bed, world.day, world.artist.is_here())
  world.step()
  if was_artist_here and day.phase == :morning { return }

  bed = world.bed
  if world.day.number == day.number {
    expect bed.drawing == before.drawing and bed.waiting == before.waiting
  }

  for cell in 0..bed.size() {
    if bed.pale[cell] == before.pale[cell] and bed.black[cell] == before.black[cell] { continue }
    at = vec2(F32(cell % bed.columns), F32(cell / bed.columns))
    is_black_lifted = bed.black[cell] < before.black[cell]
    needed: F32 = if is_black_lifted {
      45
    } else if bed.pale[cell] < before.pale[cell] {
      20
    } else {
      1
    }

    expect force_at(world.sea, at) >= needed
    expect bed.height(cell) <= max(before.height(cell), 4000)
    if is_black_lifted { expect world.swell != :calm or world.day.phase == :night }
  }
}

fn grant(edit world: World, wish: Wish) {
  (before, was_evening) = (copy world.bed, world.day.phase == :evening)
  match wish {
    :wait(tenths) => {
      for _ in 0..tenths * 6 { expect_fair_step(edit world) }
      return
    }
    :press(rake, x, y) => world.lower_rake(rake, place_of(x, y))
    :drag(x, y) => world.pull_rake(place_of(x, y))
    :release => world.lift_rake()
    :stone(x, y) => world.toggle_stone(place_of(x, y))
    :waves(swell) => world.swell = swell
    :artist(is_invited) => world.invite_artist(is_invited)
    :tide => world.call_tide()
    :storm => world.call_storm()
  }

  if wish == :tide and was_evening {
    expect world.bed.pale == before.pale and world.bed.black == before.black
    for cell, left in world.bed.drawing {
      expect left
        == if before.waiting[cell] is none { before.drawing[cell] } else { before.waiting[cell] }
    }
  } else if wish is not :drag(_, _) or world.day.phase == :night {
    expect world.bed == before
  }
}

test "whatever the viewer does, sand only moves under a rake or the water that's drawn" (
  start: day.Phase,
  wishes: Wishes,
  seed: u16,
) {
  set_time_limit(3m)
  var world = World.new(80, 80, seed)
  world.give_head_start()
  if start == :night { world.call_storm() } else if start != :morning { world.call_tide() }
  run_until(edit world, start)
  for wish in wishes {
    grant(edit world, wish)
    grant(edit world, :wait(5))
  }

  report = Report.of(world)
  expect (report.pale, report.black) == (80 * 80 * 1600, 80 * 80 * 400)
}

test "on a tall shore, sand only moves under the water that's drawn, through a tide and a storm" {
  set_time_limit(3m)
  var world = bare_shore(24, 376, :lively)
  world.call_tide()
  while world.day.number == 1 {
    expect_fair_step(edit world)
    if world.day.phase == :evening { world.call_storm() }
  }
}

test "the figure on the page is never more than a third of a second old" {
  var world = bare_shore(80, 80, :lively), surveys = List<survival.Percent?>()
  rake_line(edit world, :fine, vec2(0, 30), vec2(79, 30))
  world.call_tide()
  for _ in 0..1500 {
    world.step()
    surveys.push(survival.survey(world.bed).whole)
    expect surveys[max(surveys.size - 20, 0)..].has(Report.of(world).survived)
  }

  expect surveys[0] == 100 and (surveys[1499] else 100) < 20
}

test "a waiting stroke of any rake, going any way, caps the patches that it reaches and no others" (
  rake: Rake,
  corners: [(u8, u8); 4],
) {
  set_time_limit(2m)
  var world = bare_shore(64, 64, :gentle)
  world.call_tide()
  world.bed.make_strokes_wait()
  places = corners.map(((x, y)) => vec2(F32(x), F32(y)) * 0.33 - 10)
  world.lower_rake(rake, places[0])
  for place in places { world.pull_rake(place) }

  // Nothing was drawn, so every patch scored 0.
  var ceilings = List<survival.Percent>.filled(64, 100)
  for cell, left in world.bed.waiting {
    if left is none { continue }
    for patch in 0..64 {
      if (patch % 8 - cell % 64 / 8).abs() <= 1 and (patch / 8 - cell / 64 / 8).abs() <= 1 {
        ceilings[patch] = 0
      }
    }
  }

  expect world.bed.ceilings == ceilings
}
