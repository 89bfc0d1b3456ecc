// The figure and the gold that a viewer is shown, through whole tides.
import shading { vec2 }
import ./rake { Rake }
import ./report { Report }
import ./sea { Swell }
import ./shores { bare_shore, rake_line, rake_row, run_for, run_tide, run_until, strip }
import ./world { World }

fn expect_no_better(now: Findings, earlier: Findings) {
  expect (now.survived else 0) <= (earlier.survived else 0)
  for k, share in now.kept { expect share <= earlier.kept[k] }
}

// Each of these steps, nothing may score more than any of the day's tides left. The list gets what
// each further tide leaves.
fn step_under(edit world: World, edit tides_left: List<Findings>) {
  before = world.day
  world.step()
  if world.day.number != before.number { tides_left.clear() }
  for earlier in tides_left { expect_no_better(world.findings, earlier) }
  if before.phase == :tide and world.day.phase == :evening { tides_left.push(world.findings) }
}

test "over six gentle tides a line is lost, and it never comes back" {
  set_time_limit(5m)
  var world = strip(:gentle), tides_left = List<Findings>()
  rake_row(edit world, :medium, 190)
  for _ in 0..6 {
    world.call_tide()
    for _ in 0..62 * 60 { step_under(edit world, edit tides_left) }
  }

  figures = tides_left.map(left => left.survived else panic("a line was drawn"))
  expect figures[0] >= 45 and figures[2..] == [0, 0, 0, 0]
  expect tides_left[0].shows_gold() and not tides_left[5].shows_gold()
}

type Row = Int where 0 <= it < 64

test "whatever the waves do, no patch scores more than an earlier tide left, until the next day" (
  rake: Rake,
  rows: (Row, Row),
  swells: [Swell; 4],
  seed: u16,
) {
  set_time_limit(2m)
  var world = bare_shore(24, 64, :gentle, seed: seed), tides_left = List<Findings>()
  rake_line(edit world, rake, vec2(0, F32(rows.0)), vec2(23, F32(rows.1)))
  for swell in swells {
    world.swell = swell
    world.call_tide()
    for _ in 0..62 * 60 { step_under(edit world, edit tides_left) }
  }

  world.call_storm()
  while world.day.number == 1 { step_under(edit world, edit tides_left) }
}

test "the figure on the page is never more than a third of a second old" {
  var world = bare_shore(80, 80, :lively), surveys = List<survival.Percent?>()
  rake_line(edit world, :fine, vec2(0, 30), vec2(79, 30))
  world.call_tide()
  for _ in 0..1500 {
    world.step()
    surveys.push(survival.survey(world.bed).whole)
    expect surveys[max(surveys.size - 20, 0)..].has(Report.of(world).survived)
  }

  expect surveys[0] == 100 and (surveys[1499] else 100) < 20
}

// ## Raking after the ebb

test "seven strokes of the hoe in the evening earn no figure and no gold" {
  set_time_limit(5m)
  var world = World.for_window(vec2(640, 440), 1)
  run_until(edit world, :evening)
  var tides_left: List<Findings> = [world.findings]
  for y in 50..=230 by 30 {
    rake_line(edit world, :broad, vec2(0, F32(y)), vec2(385, F32(y)))
  }

  while world.day.phase == :evening { step_under(edit world, edit tides_left) }
  expect (world.findings.survived else 0) < (tides_left[0].survived else 0)
  while world.day.phase == :night { step_under(edit world, edit tides_left) }

  // The next morning starts afresh.
  expect world.findings.survived is none and world.bed.ceilings.all(ceiling => ceiling == 100)
  expect not world.findings.has_waiting
  while world.artist.is_here() { world.step() }
  expect (world.findings.survived else 0) >= 99
}

type Column = Int where 0 <= it < 24
data Line { rake: Rake, from: (Column, Row), to: (Column, Row) }
type Lines = List<Line> where it.size <= 3

fn Line.rake_into(self, edit world: World) {
  rake_line(edit world, @rake, vec2(F32(@from.0), F32(@from.1)), vec2(F32(@to.0), F32(@to.1)))
}

test "no stroke in the evening lifts any patch, even one that goes over the morning's again" (
  morning: Lines,
  evening: Lines,
  swell: Swell,
) {
  set_time_limit(2m)
  var world = bare_shore(24, 64, swell)
  for line in morning { line.rake_into(edit world) }
  run_tide(edit world)
  var tides_left: List<Findings> = [world.findings]
  for line in evening + morning {
    line.rake_into(edit world)
    for _ in 0..30 { step_under(edit world, edit tides_left) }
  }

  world.call_storm()
  while world.day.number == 1 { step_under(edit world, edit tides_left) }
}

test "a lost line that's raked again in the evening counts from the next tide" {
  set_time_limit(5m)
  var world = strip(:gentle)
  rake_row(edit world, :medium, 190)
  for _ in 0..3 { run_tide(edit world) }
  rake_row(edit world, :medium, 190)
  run_for(edit world, 2)
  expect world.findings.survived == 0 and not world.findings.shows_gold()

  // Both furrows are outlined in white, though they lie just where the lost ones did.
  for x in 15..105 {
    expect [186, 194].all(y => world.findings.waiting_relief[y * 120 + x] < -310)
  }

  world.call_tide()
  run_for(edit world, 2)
  expect (world.findings.survived else 0) > 80
}

// A strip whose tide had been running for some seconds when a line was raked, a second ago.
fn raked_during_tide(seconds: Int) -> World {
  var world = strip(:gentle)
  world.call_tide()
  run_for(edit world, seconds)
  rake_row(edit world, :medium, 300)
  run_for(edit world, 1)
  world
}

test "a stroke counts at once before the ebb, and waits for the next tide after it" {
  set_time_limit(2m)
  expect raked_during_tide(2).findings.survived == 100
  expect raked_during_tide(39).findings.survived is not none
  expect raked_during_tide(40).findings.survived is none

  // A tide can't be called while one is running, so asking for it counts nothing.
  var world = raked_during_tide(55)
  world.call_tide()
  run_until(edit world, :evening)
  expect_only_waiting(edit world)
}

test "a line that's raked in the evening on a blank shore waits, and then counts in full" {
  set_time_limit(2m)
  var world = strip(:gentle)
  run_tide(edit world)
  expect not world.findings.has_waiting
  rake_row(edit world, :medium, 190)
  run_for(edit world, 1)
  expect_only_waiting(edit world)
}

fn expect_only_waiting(edit world: World) {
  expect world.findings.has_waiting and world.findings.survived is none
  expect not world.findings.shows_gold()
  world.call_tide()
  run_for(edit world, 2)
  expect world.findings.survived == 100 and not world.findings.has_waiting
}

// A strip whose line has had 52 seconds of a lively tide.
fn worn_line() -> World {
  var world = strip(:lively)
  rake_row(edit world, :medium, 190)
  world.call_tide()
  run_for(edit world, 52)
  world
}

fn evening_figure(take world: World, raked_row: Int?) -> Int {
  if raked_row is some(row) { rake_row(edit world, :medium, row) }
  run_until(edit world, :evening)
  world.findings.survived else panic("a line was drawn")
}

test "raking over a worn line as the tide goes out earns nothing, and raking elsewhere costs nothing" {
  set_time_limit(2m)
  world = worn_line()
  expect world.findings.survived == 21
  expect evening_figure(world, 190) <= 21
  expect evening_figure(world, 300) == 21 and evening_figure(world, none) == 21
}

test "a second waiting stroke can't win back what the water has taken since the first" {
  set_time_limit(2m)
  var world = bare_shore(24, 64, :lively)
  world.call_tide()
  run_for(edit world, 39)
  rake_line(edit world, :fine, vec2(0, 30), vec2(23, 30))
  run_for(edit world, 1)
  world.lower_rake(:fine, vec2(0, 30))
  first = survival.survey(world.bed).whole else 0
  world.pull_rake(vec2(23, 30))
  run_for(edit world, 10)
  worn = Findings.of(world.bed)
  expect (worn.survived else 0) < first - 20

  // It's even the same stroke, which never left the sand.
  world.pull_rake(vec2(0, 30))
  expect_no_better(Findings.of(world.bed), worn)
}
