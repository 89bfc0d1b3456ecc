import shading { Vec2, vec2 }
import ./day { Phase }
import ./rake { Rake }
import ./shores { bare_shore, rake_again, rake_line, run_for, run_tide, run_until, small_shore }
import ./world { World }

// The rake, the ends and the length of each of the day's strokes.
fn strokes(world: World) -> List<(Rake, Vec2, Vec2, Int)> {
  drawing = world.journal.drawing()
  drawing.lines.map(line => {
    places = line.points().map(point => drawing.shore.place_of(point))
    (line.rake, places[0], places[places.size - 1], Int(line.moves.size))
  })
}

fn stone_places(world: World) -> List<Vec2> {
  world.journal.drawing().stones.map(stone => world.journal.shore.place_of(stone.at))
}

test "the day's drawing has each stroke that moved sand, counted or waiting, in order" {
  var world = bare_shore(40, 60, :gentle)
  rake_line(edit world, :fine, vec2(5, 30), vec2(25, 30))
  rake_line(edit world, :fine, vec2(25, 30), vec2(25, 70))
  rake_line(edit world, :broad, vec2(9, 40), vec2(9, 40))
  rake_line(edit world, :broad, vec2(0, 80), vec2(39, 80))
  run_tide(edit world)
  rake_line(edit world, :medium, vec2(30, 50), vec2(20, 50))
  expect strokes(world) == [
    (:fine, vec2(5, 30), vec2(25, 30), 20),
    (:fine, vec2(25, 30), vec2(25, 70), 40),
    (:medium, vec2(30, 50), vec2(20, 50), 10),
  ]
}

test "when the artist and the viewer rake at once, neither's stroke is broken or mixed up" {
  var alone = World.new(150, 150, 1), together = World.new(150, 150, 1)
  while alone.artist.is_here() { alone.step() }
  run_for(edit together, 2)
  together.lower_rake(:broad, vec2(10, 140))
  for x in 11..=130 {
    together.pull_rake(vec2(F32(x), 140))
    together.step()
  }

  while together.artist.is_here() { together.step() }
  expect strokes(together) == strokes(alone) + [(:broad, vec2(10, 140), vec2(130, 140), 120)]
  expect together.journal.drawing().lines[0] == alone.journal.drawing().lines[0]
}

test "the drawing has the stones now down, keeps them through the storm, and goes in the morning" {
  var world = bare_shore(80, 60, :gentle)
  for at in [vec2(70, 50), vec2(40, 30), vec2(10, 10), vec2(41, 31)] { world.toggle_stone(at) }
  rake_line(edit world, :fine, vec2(5, 30), vec2(25, 30))
  expect stone_places(world) == [vec2(10, 10), vec2(70, 50)]
  drawing = world.journal.drawing()
  world.call_storm()
  run_for(edit world, 15)
  expect world.stones.all.is_empty() and world.journal.drawing() == drawing
  run_until(edit world, :morning)
  expect strokes(world).is_empty() and stone_places(world).is_empty()
}

test "a rake that's held still all night starts a new stroke in the morning" {
  var world = bare_shore(40, 60, :gentle)
  world.lower_rake(:medium, vec2(5, 30))
  world.pull_rake(vec2(15, 30))
  world.call_storm()
  run_until(edit world, :morning)
  world.pull_rake(vec2(35, 30))
  expect strokes(world) == [(:medium, vec2(15, 30), vec2(35, 30), 20)]
}

test "a rake's head keeps its facing through a night, and loses it as a tide ends" {
  for turn in [Phase.night, :tide] {
    var held = bare_shore(40, 60, :gentle)
    held.lower_rake(:medium, vec2(5, 30))
    held.pull_rake(vec2(15, 30))
    if turn == :night { held.call_storm() } else { held.call_tide() }
    while not held.day.is_low_tide() { held.step() }
    var lowered = copy held
    lowered.lower_rake(:medium, vec2(15, 30))
    held.pull_rake(vec2(15, 50))
    lowered.pull_rake(vec2(15, 50))
    expect strokes(held) == strokes(lowered) and (held.bed == lowered.bed) == (turn == :tide)
  }
}

test "a stroke of the artist's is in the drawing even if it moved no sand, and the viewer's isn't" {
  var world = bare_shore(40, 60, :gentle)
  rake_line(edit world, :fine, vec2(20, 30), vec2(21, 30))
  dab = world.journal.drawing()
  scrubbed = Sketch { ..dab, lines: List.filled(600, dab.lines[0]) }
  for _ in 1..600 { rake_line(edit world, :fine, vec2(20, 30), vec2(21, 30)) }
  expect strokes(world).size < 600
  rake_again(edit world, scrubbed)
  expect world.journal.drawing() == scrubbed
}

// ## The first tide

test "a first tide is a trial whether it's called or comes by itself, and a second never is" {
  set_time_limit(2m)
  var called = small_shore(30), waited = World.new(80, 80, 1)
  run_tide(edit called)
  run_until(edit waited, :evening)
  for world in [called, waited] {
    trial = world.journal.trial() else panic("nobody interfered")
    expect trial.is_of(world.journal.drawing())
    expect trial.swell == :gentle and trial.figure == world.findings.survived
    var later = copy world
    later.swell = :lively
    run_tide(edit later)
    expect later.journal.trial() == trial and later.findings.survived != trial.figure
  }
}

type Meddling = stroke | stone | waves | touch | artist | calls

// The last of these steps is the one that ends the tide.
type Moment = Int where 0 <= it < 3480

test "at any moment, a stroke, a stone or other waves spoil a trial, and nothing else does" (
  meddling: Meddling,
  moment: Moment,
) {
  set_time_limit(2m)
  var world = small_shore(30)
  world.call_tide()
  for _ in 0..moment { world.step() }
  match meddling {
    :stroke => rake_line(edit world, :fine, vec2(5, 55), vec2(6, 55))
    :stone => for _ in 0..2 { world.toggle_stone(vec2(5, 55)) }
    :waves => world.swell = :lively
    :touch => rake_line(edit world, :fine, vec2(5, 55), vec2(5.5, 55))
    :artist => world.invite_artist(true)
    :calls => {
      world.call_tide()
      world.call_storm()
    }
  }

  world.step()
  world.swell = :gentle
  run_until(edit world, :evening)
  expect match meddling {
    :stroke => world.journal.first_tide == :spoiled(:raking)
    :stone => world.journal.first_tide == :spoiled(:stones)
    :waves => world.journal.first_tide == :spoiled(:waves)
    :touch | :artist | :calls => world.journal.trial()?.figure == world.findings.survived
  }
}

test "a tide over a blank shore is no trial, and nor is the next, whatever is raked between them" {
  var world = bare_shore(24, 64, :gentle)
  run_tide(edit world)
  rake_line(edit world, :medium, vec2(2, 30), vec2(22, 30))
  run_tide(edit world)
  expect world.journal.trial() is none and world.findings.survived is not none
}

// ## Waves that were chosen before it

type Waves = Swell where it != :storm
type Errand = rake_in_wash | rake_on_dry_sand | undo | artist
type Pause = Int where 0 <= it <= 3
type Morning = List<(Errand, Waves, Pause)> where 1 <= it.size <= 4

// The model has a list of the waves since each of the viewer's strokes that still stands, and one
// of those since the artist began.
data Model { strokes: List<List<Swell>> = [], hers: List<Swell> = [], figure: Percent? = none }

fn Model.follow(edit self, world: World) {
  for edit since in @strokes { since.push(world.swell) }
  if world.journal.drawing().lines.size > @strokes.size { @hers.push(world.swell) }
  @figure = world.findings.survived
}

fn Model.wait(edit self, edit world: World, steps: Int) {
  for _ in 0..steps {
    world.step()
    if world.day.phase != :morning { return }
    @follow(world)
  }
}

// Each errand is run under its own waves, and followed by a pause. Returns whether it's a trial.
fn expect_fair_start(morning: [(Errand, Waves, Pause)], last: Waves, is_called: Bool) -> Bool {
  var world = bare_shore(40, 200, :gentle), model = Model {}
  for k, (errand, waves, pause) in morning {
    world.swell = waves
    match errand {
      :rake_in_wash | :rake_on_dry_sand => {
        row = F32(k) + if errand == :rake_in_wash { 12 } else { 170 }
        rake_line(edit world, :fine, vec2(2, row), vec2(38, row))
        model.strokes.push([waves])
      }
      :undo => if model.strokes.pop() is not none { world.undo() }
      :artist => world.invite_artist(true)
    }

    // A stroke counts the waves that it began under, even if they don't last a step.
    model.wait(edit world, pause * 100 + if errand is :undo | :artist { 1 } else { 0 })
    world.invite_artist(false)
  }

  world.swell = last
  if is_called { world.call_tide() } else { world.invite_artist(true) }
  while world.day.phase == :morning { model.wait(edit world, 1) }
  since_first = model.hers + model.strokes.flat_map(since => since)
  is_worn = since_first.any(swell => swell != last) and (model.figure else 100) < 95
  expect (world.journal.first_tide is :running(_, _)) == not is_worn
  not is_worn
}

test "a tide starts as a trial unless other waves stood over the drawing and it's under 95%" (
  morning: Morning,
  last: Waves,
  is_called: Bool,
) {
  set_time_limit(3m)
  _ = expect_fair_start(morning, last, is_called)
}

test "waves only count from the first stroke that still stands, even if a later one is taken back" {
  set_time_limit(2m)
  worn = (Errand.rake_in_wash, Waves(:lively), Pause(3))
  slip = (Errand.rake_on_dry_sand, Waves(:calm), Pause(1))
  undo = (Errand.undo, Waves(:lively), Pause(0))
  expect expect_fair_start([worn], :lively, true)
  expect not expect_fair_start([worn], :calm, false)
  expect expect_fair_start([slip, undo, worn], :lively, true)
  expect not expect_fair_start([worn, slip, undo], :lively, true)
}
