import random
import shading { vec2 }
import ./deeds { Deed, do_deed }
import ./rake { Stroke }
import ./sea { Swell }
import ./shores { bare_shore, pull_through, run_for, run_until }
import ./world { World }

// Rakes a furrow 400 deep along each fourth row, and heaps its sand two rows on.
fn furrowed() -> Bed {
  var bed = Bed.flat(64, 16)
  for y in 0..16 by 4 {
    for x in 0..64 { bed.rake(:pale, bed.cell(x, y), bed.cell(x, y + 2), 400) }
  }

  bed
}

// Washes grains from each bank back into its furrow, in the columns before `end`.
fn fill_in(edit bed: Bed, grains: u16, end: Int = 64) {
  flows = List<sand.Flow>.filled(bed.size(), 99)
  for y in 0..16 by 4 {
    for x in 0..end {
      bed.carry(flows, :pale, bed.cell(x, y + 2), bed.cell(x, y), grains)
    }
  }
}

test "a shore that nobody has raked has nothing to measure" {
  expect survey(Bed.flat(20, 20)).whole is none
}

test "a fresh drawing has wholly survived" { expect survey(furrowed()).whole == 100 }

test "a drawing survives as far as its furrows keep their depth" {
  for (grains, percent) in [(100, 75), (300, 25), (400, 0)] {
    var bed = furrowed()
    fill_in(edit bed, u16(grains))
    expect survey(bed).whole == percent
  }
}

test "ridges where the furrows were don't count, however deep they are" {
  var bed = furrowed()
  fill_in(edit bed, 800)
  expect survey(bed).whole == 0
}

test "furrows that have grown count in full, and ones that are crossed by new ripples don't" {
  var grown = furrowed(), crossed = furrowed()
  flows = List<sand.Flow>.filled(grown.size(), 99)
  for y in 0..16 by 4 {
    for x in 0..64 {
      grown.carry(flows, :pale, grown.cell(x, y), grown.cell(x, y + 2), 400)
    }
  }

  for cell in 0..crossed.size() by 2 { crossed.carry(flows, :pale, cell, cell + 1, 400) }
  expect survey(grown).whole == 100 and survey(crossed).whole == 50
}

test "the patches say where it survived" {
  var bed = furrowed()
  fill_in(edit bed, 400, end: 32)
  found = survey(bed)
  expect found.columns == 8 and found.whole == 49
  expect found.patches[..8] == [0, 0, 0, 33, 66, 100, 100, 100]
  expect found.patches[8..] == found.patches[..8]
}

test "a patch that has nothing drawn in it hasn't survived, whatever its neighbor has" {
  var bed = Bed.flat(24, 8)
  bed.rake(:pale, 0, 1, 400)
  expect survey(bed).patches == [100, 0, 0]
}

test "sand that's raked again is measured against its new heights" {
  var bed = furrowed()
  fill_in(edit bed, 300)
  for y in 0..16 by 4 {
    for x in 0..64 { bed.rake(:pale, bed.cell(x, y), bed.cell(x, y + 2), 10) }
  }

  expect survey(bed).whole == 100
}

test "a patch scores the lesser of its ceiling and today's figure, until it's raked again" {
  var bed = furrowed()
  fill_in(edit bed, 100)
  bed.set_ceilings()
  var worn = copy bed
  fill_in(edit worn, 200)
  expect survey(worn).whole == 25

  // The water digs the furrows out again, to the very heights that the rake left.
  flows = List<sand.Flow>.filled(bed.size(), 99)
  for y in 0..16 by 4 {
    for x in 0..64 {
      bed.carry(flows, :pale, bed.cell(x, y), bed.cell(x, y + 2), 100)
    }
  }

  expect survey(bed).whole == 75
  bed.rake(:pale, bed.cell(8, 0), bed.cell(15, 2), 1)
  bed.rake(:pale, bed.cell(40, 0), bed.cell(40, 2), 0)
  expect survey(bed).patches == List.filled_by(16, k => Percent(if k == 1 { 100 } else { 75 }))
}

// ## Against a plain model

// How far from level a cell was left and is now, with the column and row of its patch.
data Mark { column: Int, row: Int, left: Int, now: Int }

fn marks_on(bed: Bed, drawing: [i32?]) -> List<Mark> {
  var marks = List<Mark>()
  for cell, record in drawing {
    left = record else continue
    marks.push(Mark {
      column: cell % bed.columns / 8,
      row: cell / bed.columns / 8,
      left: Int(left) - 2000,
      now: Int(bed.pale[cell]) + bed.black[cell] - 2000,
    })
  }

  marks
}

// Depth is the slope of the line that best fits today's heights to the recorded ones, and shape is
// the square of their correlation.
fn plain_score(marks: [Mark]) -> Int {
  products = marks.sum(mark => mark.left * mark.now)
  if products <= 0 { return 0 }
  left_squares = marks.sum(mark => mark.left * mark.left)
  now_squares = marks.sum(mark => mark.now * mark.now)
  depth = products * 100 / left_squares
  [depth, depth * products / now_squares, 100].min() else 0
}

fn plain_survey(bed: Bed, drawing: [i32?], ceilings: [Percent]) -> Survey {
  (marks, columns, rows) = (marks_on(bed, drawing), (bed.columns + 7) / 8, (bed.rows + 7) / 8)
  var patches = List<Percent>(), total_weight = 0, weighted = 0
  for row in 0..rows {
    for column in 0..columns {
      near = marks.filter(mark => (mark.column - column).abs() <= 1 and (mark.row - row).abs() <= 1)
      own = near.filter(mark => mark.column == column and mark.row == row)
      weight = own.sum(mark => mark.left * mark.left)
      score = if weight == 0 { 0 } else { min(plain_score(near), ceilings[patches.size]) }
      patches.push(Percent(score))
      total_weight += weight
      weighted += weight * score
    }
  }

  whole = if total_weight == 0 { none } else { Percent.of(weighted / total_weight) }
  Survey { columns, patches, whole }
}

type SmallSide = Int where 1 <= it <= 40

test "the survey agrees with a plain model, on a shore of any shape" (
  columns: SmallSide,
  rows: SmallSide,
  strokes: u8,
  washes: u8,
  seed: u16,
) {
  var bed = Bed.flat(columns, rows), rng = random.new(seed)
  flows = List<sand.Flow>.filled(bed.size(), 99)
  for k in 0..Int(strokes) + Int(washes) * 4 {
    grain = if rng.chance(0.7) { sand.Grain.pale } else { :black }
    (from, to, wanted) = (rng.below(bed.size()), rng.below(bed.size()), u16(rng.below(700)))
    if k < strokes {
      bed.rake(grain, from, to, wanted)
    } else {
      bed.carry(flows, grain, from, to, wanted)
    }
  }

  expect survey(bed) == plain_survey(bed, bed.drawing, bed.ceilings)
}

test "the survey agrees with a plain model on the artist's work, all through a tide" {
  set_time_limit(3m)
  for swell in [Swell.calm, :gentle, :lively] {
    var world = World.new(157, 150, 1), figures = Set<Percent>()
    world.swell = swell
    run_until(edit world, :tide)
    for _ in 0..4 {
      run_for(edit world, 15)
      found = survey(world.bed)
      expect found == plain_survey(world.bed, world.bed.drawing, world.bed.ceilings)
      expect 0 < (found.whole else 0) < 100
      for percent in found.patches { figures.add(percent) }
    }

    expect figures.size > 60  // So it's not just the extremes that were compared.
  }
}

// The model's own record of a day, on a shore of 20 by 60. Each of `strokes` is the cells that one
// changed, with the heights that it left.
data Diary {
  drawing: List<i32?> = List.filled(1200, none),
  ceilings: List<Percent> = List.filled(24, 100),
  strokes: List<List<i32?>> = [],
  has_ebbed: Bool = false,
}

fn Diary.count_strokes(edit self) {
  for stroke in replace(edit @strokes, []) {
    for cell, left in stroke {
      if left is none { continue }
      @drawing[cell] = left
      @ceilings[cell / 20 / 8 * 3 + cell % 20 / 8] = 100
    }
  }
}

// Once a waiting stroke touches a patch or one of its eight neighbors, that patch scores no more
// than it did on the bed as it was just before.
fn Diary.cap(edit self, before: Bed, stroke: [i32?]) {
  marks = marks_on(before, stroke)
  for patch, score in plain_survey(before, @drawing, @ceilings).patches {
    if marks.any(
      mark => (mark.column - patch % 3).abs() <= 1 and (mark.row - patch / 3).abs() <= 1
    ) {
      @ceilings[patch] = score
    }
  }
}

// `world` is as it is just before the deed.
fn Diary.foresee(edit self, world: World, deed: Deed) {
  if deed == :tide and world.day.is_low_tide() { @has_ebbed = false }
  if deed is :cross(rake, from, to) and world.day.phase != :night {
    var blank = copy world.bed, stroke = Stroke { rake, at: vec2(0, F32(from)) }
    blank.forget_drawing()
    pull_through(edit blank, edit stroke, vec2(19, F32(to)))
    if @has_ebbed { @cap(world.bed, blank.drawing) }
    @strokes.push(blank.drawing)
  }
}

fn Diary.follow_step(edit self, edit world: World) {
  (before, sea_level) = (world.day, world.sea.level)
  world.step()
  if world.day.phase == :tide and world.sea.level < sea_level { @has_ebbed = true }
  if world.day.number != before.number { self = Diary {} }
  if before.phase == :tide and world.day.phase == :evening {
    left = plain_survey(world.bed, @drawing, @ceilings)
    expect world.findings.survived == left.whole
    @ceilings = left.patches
  }
}

// The diary knows of whole strokes and the sea, and not of Undo or the artist.
type DiaryDeed = Deed where it is :cross(_, _, _) | :tide | :storm | :waves(_)
type Pause = Int where 0 <= it <= 60
type Deeds = List<(DiaryDeed, Pause)> where it.size <= 12

test "the survey agrees with a plain model, whenever the viewer rakes and calls the sea" (
  deeds: Deeds,
) {
  set_time_limit(3m)
  var world = bare_shore(20, 60, :gentle), diary = Diary {}
  for (deed, pause) in deeds {
    diary.foresee(world, deed)
    do_deed(edit world, deed)
    if not diary.has_ebbed { diary.count_strokes() }
    expect world.bed.ceilings == diary.ceilings
    expect survey(world.bed) == plain_survey(world.bed, diary.drawing, diary.ceilings)
    for _ in 0..pause * 60 { diary.follow_step(edit world) }
    expect survey(world.bed) == plain_survey(world.bed, diary.drawing, diary.ceilings)
  }
}

test "a rake that moved nothing has drawn nothing" {
  var bed = Bed.flat(8, 8)
  bed.rake(:pale, 0, 1, 0)
  expect survey(bed) == Survey { columns: 1, patches: [0], whole: none }
}

test "a rake that moved nothing doesn't bring a lost drawing back" {
  var bed = furrowed()
  fill_in(edit bed, 800)
  for cell in 0..bed.size() { bed.rake(:pale, 0, cell, 0) }
  expect survey(bed).whole == 0
}

test "the tallest heap that a rake could leave is surveyed like any other" {
  var bed = Bed.flat(24, 24)
  for cell in 1..bed.size() {
    for grain in sand.Grain.all { bed.rake(grain, cell, 0, 1600) }
  }

  expect bed.height(0) == 131_070 and survey(bed).whole == 100
}

test "a stain of black grains changes no figure" {
  var bed = furrowed()
  fill_in(edit bed, 100)
  (before, flows) = (survey(bed), List<sand.Flow>.filled(bed.size(), 99))
  for cell in 0..64 {
    bed.carry(flows, :black, cell + 64, cell, 300)
    bed.carry(flows, :pale, cell, cell + 64, 300)
  }

  expect bed.black[0] == 700 and survey(bed) == before
}
