// What whole tides do to a drawing, with the sea that the page has.
import shading { vec2 }
import ./rake { Rake }
import ./sand { Bed }
import ./sea { Swell }
import ./shores { bare_shore, rake_line, rake_row, roughness, run_for, run_tide, run_until, strip }
import ./survival
import ./world { World }

fn heights(bed: Bed) -> List<Int> { List.filled_by(bed.size(), cell => Int(bed.height(cell))) }

// A strip of a laptop's shore, which has 376 rows, with a line along row 190.
fn with_line_along(rake: Rake, swell: Swell) -> World {
  var world = bare_shore(80, 376, swell)
  rake_line(edit world, rake, vec2(0, 190), vec2(79, 190))
  world
}

// How far above level a row is on average, away from the ends of the line.
fn row_height(bed: Bed, y: Int) -> Int {
  List.filled_by(60, k => Int(bed.height(bed.cell(10 + k, y))) - sand.level).sum() / 60
}

// How far the line's floors lie below level, and how far its banks stand above it.
data Section { floors: Int, banks: Int }

fn Section.of(bed: Bed) -> Section {
  columns = List.filled_by(60, k => {
    List.filled_by(19, y => Int(bed.height(bed.cell(10 + k, 181 + y))) - sand.level)
  })

  Section {
    floors: -columns.sum(column => column.min() else 0) / 60,
    banks: columns.sum(column => column.max() else 0) / 60,
  }
}

fn Section.relief(self) -> Int { @floors + @banks }

// The section as it's raked, and then every six seconds until the tide has gone out.
fn sections_through_tide(edit world: World) -> List<Section> {
  var sections: List<Section> = [Section.of(world.bed)]
  world.call_tide()
  while world.day.phase == :tide {
    run_for(edit world, 6)
    sections.push(Section.of(world.bed))
  }

  sections
}

// The medium rake digs about as deep as gentle ripples ever get, so its line can't grow for long.
test "under a gentle tide a medium line's banks grow, and its floors slowly get shallower" {
  set_time_limit(2m)
  var world = with_line_along(:medium, :gentle)
  sections = sections_through_tide(edit world)
  (raked, left) = (sections[0], sections[10])
  expect raked == Section { floors: 454, banks: 463 } and sections[1] == raked

  // The water arrives before the third section, and is leaving by the ninth.
  for section in sections[2..8] {
    expect section.banks > raked.banks + 100 and section.relief() > raked.relief() + 75
  }

  expect sections[2].floors > raked.floors and 340 < left.floors < 390
  expect left.banks > raked.banks + 30 and (left.relief() - raked.relief()).abs() < 60

  // These are still the rake's furrows, and not new ripples that happen to be as deep.
  expect row_height(world.bed, 186) < -300 and row_height(world.bed, 195) < -300
  expect row_height(world.bed, 190) > 400
}

test "fine lines under a calm tide, and a hoe's under a lively one, grow both deeper and higher" {
  set_time_limit(2m)
  for (rake, swell) in [(Rake.fine, Swell.calm), (:broad, :lively)] {
    var world = with_line_along(rake, swell)
    sections = sections_through_tide(edit world)
    for section in sections[2..] {
      expect section.floors > sections[0].floors and section.banks > sections[0].banks + 30
    }

    expect (world.findings.survived else 0) > 40
  }
}

test "a gentle tide forks a hoe's furrow into two, and gathers black grains in both" {
  set_time_limit(2m)
  var world = with_line_along(:broad, :gentle)
  expect row_height(world.bed, 190) < row_height(world.bed, 187) < row_height(world.bed, 185)
  run_tide(edit world)
  bed = world.bed
  black_in = [187, 190, 194].map(y => List.filled_by(80, x => Int(bed.black[bed.cell(x, y)])).sum())
  for y in [187, 194] { expect row_height(bed, y) < row_height(bed, 190) - 300 }
  expect black_in[0] > 80 * 500 and black_in[2] > 80 * 500
}

// In how many columns there's no furrow along this row or the next.
fn break_in_furrow(bed: Bed, y: Int) -> Int {
  floors = List.filled_by(bed.columns, x => {
    min(bed.height(bed.cell(x, y)), bed.height(bed.cell(x, y + 1)))
  })

  floors.count(height => height >= sand.level - 150)
}

test "two lines that stop short of each other join up" {
  set_time_limit(2m)
  var world = bare_shore(100, 376, :gentle), unraked = bare_shore(100, 376, :gentle)
  rake_line(edit world, :medium, vec2(0, 190), vec2(43, 190))
  rake_line(edit world, :medium, vec2(99, 190), vec2(57, 190))
  expect [185, 194].map(y => break_in_furrow(world.bed, y)) == [11, 11]
  run_tide(edit world)
  expect [185, 194].map(y => break_in_furrow(world.bed, y)) == [0, 0]

  // The ripples that grow by themselves don't run unbroken along those rows.
  run_tide(edit unraked)
  expect [185, 194].all(y => break_in_furrow(unraked.bed, y) > 20)
}

fn survival_after_tide(edit world: World) -> Int {
  run_tide(edit world)
  world.findings.survived else panic("something was drawn")
}

// How much one tide leaves of a line along the shore, and of one that runs from the sea to the
// land.
fn along_and_across(rake: Rake, swell: Swell) -> (Int, Int) {
  var along = with_line_along(rake, swell), across = bare_shore(80, 376, swell)
  rake_line(edit across, rake, vec2(40, 130), vec2(40, 250))
  (survival_after_tide(edit along), survival_after_tide(edit across))
}

test "under the waves that suit a rake, its lines last best along the shore" {
  set_time_limit(3m)
  for (rake, swell) in [(Rake.fine, Swell.calm), (:medium, :gentle), (:broad, :lively)] {
    (along, across) = along_and_across(rake, swell)
    expect along > 40 and across < 20
  }
}

test "under waves that are too fine for a rake, its lines last best across the shore" {
  set_time_limit(3m)
  for (rake, swell) in [(Rake.medium, Swell.calm), (:broad, :calm), (:broad, :gentle)] {
    (along, across) = along_and_across(rake, swell)
    expect across > along + 10
  }
}

// How much survives of some lines along a short shore, after one tide.
fn survival_of(rake: Rake, swell: Swell) -> Int {
  var world = bare_shore(80, 160, swell)
  for y in [F32(70), 104, 138] { rake_line(edit world, rake, vec2(0, y), vec2(79, y)) }
  survival_after_tide(edit world)
}

test "each rake's lines do best under the waves that suit it" {
  set_time_limit(3m)
  expect survival_of(:fine, :calm) > survival_of(:fine, :gentle) + 20
  expect survival_of(:medium, :gentle) > survival_of(:medium, :lively) + 20
  expect survival_of(:broad, :lively) > survival_of(:broad, :gentle) + 20
}

// A strip after one tide, which was called some steps into a wave. A wave takes 192.
fn after_first_tide(rake: Rake, row: Int, steps: Int, seed: u16 = 1) -> World {
  var world = strip(suited_swell(rake), seed: seed)
  for _ in 0..steps { world.step() }
  rake_row(edit world, rake, row)
  run_tide(edit world)
  world
}

table suited_swell(rake: Rake) -> Swell {
  :fine   => :calm
  :medium => :gentle
  :broad  => :lively
}

fn expect_steady_figures(rake: Rake) {
  for row in [100, 190, 300] {
    figures = List.filled_by(12, k => after_first_tide(rake, row, k * 16).findings.survived else 0)
    (least, most) = (figures.min() else 0, figures.max() else 0)
    expect least >= 45 and most - least <= 20
  }
}

test "a fine line scores about the same at twelve moments for calling a calm tide" {
  set_time_limit(10m)
  expect_steady_figures(:fine)
}

test "a medium line scores about the same at twelve moments for calling a gentle tide" {
  set_time_limit(10m)
  expect_steady_figures(:medium)
}

test "a hoe's line scores about the same at twelve moments for calling a lively tide" {
  set_time_limit(10m)
  expect_steady_figures(:broad)
}

// How well the sand fits the record if it's looked for this many rows toward the land.
fn fit_at(bed: Bed, slide: Int) -> Int {
  var fit = 0
  for cell, record in bed.drawing {
    left = record else continue
    now = bed.height(bed.cell(cell % bed.columns, cell / bed.columns + slide))
    fit += (Int(left) - sand.level) * (Int(now) - sand.level)
  }

  fit
}

// Rows that the sea passes quickly. It lingers on those before them, and the bed ends after them.
type OpenRow = Int where 80 <= it <= 340

test "wherever and whenever a suited line is raked, its first tide leaves it within a cell" (
  rake: Rake,
  row: OpenRow,
  steps: u8,
  seed: u16,
) {
  set_time_limit(10m)
  world = after_first_tide(rake, row, steps, seed: seed)
  slide = List.filled_by(9, k => k - 4).max_by(rows => fit_at(world.bed, rows)) else 9
  expect slide.abs() <= 1 and (world.findings.survived else 0) >= 45
}

test "over six gentle tides a line's figure falls to nothing, though a crest comes to its place" {
  set_time_limit(3m)
  var world = with_line_along(:medium, :gentle), figures = List<Int>(), bank = List<Int>()
  drawing = copy world.bed.drawing
  for _ in 0..6 {
    figures.push(survival_after_tide(edit world))
    bank.push(row_height(world.bed, 190))
  }

  expect figures[0] > 55 and figures[2..] == [0, 0, 0, 0]

  // The ripples creep, so a trough passes over the line's middle bank, and then another crest.
  expect bank[0] > 400 and bank[2..4].any(height => height < -300) and bank[4] > 100
  expect world.bed.drawing == drawing
}

test "a line lasts behind a stone, and not out in the open" {
  set_time_limit(3m)
  var world = bare_shore(160, 160, :gentle)
  for x in [F32(28), 140] { rake_line(edit world, :fine, vec2(x, 100), vec2(x, 125)) }
  world.toggle_stone(vec2(28, 90))
  run_tide(edit world)
  found = survival.survey(world.bed)
  expect found.patches[14 * found.columns + 3] > 70 and found.patches[14 * found.columns + 17] < 15

  world.call_storm()
  run_until(edit world, :morning)
  expect world.stones.all.is_empty() and roughness(world.bed) < 30
}

// Water that slows behind a stone drops its grains there, and is too weak to take them away again.
test "eight lively tides round a stone build no spike, and one storm clears what they leave" {
  set_time_limit(5m)
  var world = bare_shore(120, 240, :lively)
  rake_line(edit world, :broad, vec2(0, 190), vec2(119, 190))
  world.toggle_stone(vec2(60, 100))
  drawing = copy world.bed.drawing
  for _ in 0..8 {
    run_tide(edit world)
    expect (heights(world.bed).max() else 0) <= 4000
    expect world.day.number == 1 and world.bed.drawing == drawing
  }

  expect heights(world.bed).count(height => height > 3500) > 100
  expect world.bed.pale.sum(count => Int(count)) == 120 * 240 * 1600
  expect world.bed.black.sum(count => Int(count)) == 120 * 240 * 400

  world.call_storm()
  run_until(edit world, :morning)

  // The last five rows are ragged, which is why they lie outside the window.
  expect heights(world.bed)[..120 * 235].all(height => 1900 < height <= 2100)
}
