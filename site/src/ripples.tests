import shading { vec2 }
import ./rake { Rake, Stroke }
import ./shores { pull_through }

const side = 64
const straight_in = Waves { spacing: 9, heading: 1.5708 }

// Rocks the whole bed back and forth, with a flow that peaks at `power`.
fn wash(edit bed: Bed, power: Flow, sweeps: Int, waves: Waves = straight_in) {
  for step in 0..sweeps * steps_per_sweep {
    flow = (F64(power) * (F64(step) / 30).sin()).round().to_int_clamped(-120, 120)
    rock(edit bed, List.filled(bed.size(), Flow(flow)), waves, u32(step))
  }
}

fn raked(rake: Rake, from: Vec2, to: Vec2) -> Bed {
  var bed = Bed.flat(side, side), stroke = Stroke { rake, at: from }
  pull_through(edit bed, edit stroke, to)
  bed
}

fn raked_along_shore(rake: Rake) -> Bed { raked(rake, vec2(0, 32), vec2(63, 32)) }

fn row_height(bed: Bed, y: Int) -> Int {
  List.filled_by(side, x => Int(bed.height(bed.cell(x, y)))).sum() / side
}

// How many crests a walk from the sea to the land crosses, on average.
fn crests_per_column(bed: Bed) -> Int {
  var crests = 0
  for x in 0..side {
    var is_in_trough = false
    for y in 0..side {
      height = bed.height(bed.cell(x, y))
      if height < 1900 { is_in_trough = true }
      if height > 2100 and replace(edit is_in_trough, false) { crests += 1 }
    }
  }

  (crests + side / 2) / side
}

test "flat sand grows ripples, and longer waves make fewer of them" {
  var short = Bed.flat(side, side), long = Bed.flat(side, side)
  wash(edit short, 70, 700)
  wash(edit long, 85, 900, Waves { ..straight_in, spacing: 14 })
  expect 6 <= crests_per_column(short) <= 8
  expect 4 <= crests_per_column(long) <= 5
}

test "furrows that suit the waves' spacing grow, and finer ones fade" {
  var suited = raked_along_shore(:medium), fine = raked_along_shore(:fine)
  (suited_before, fine_before) = (row_height(suited, 32), row_height(fine, 32))
  wash(edit suited, 70, 150)
  wash(edit fine, 70, 150)
  expect row_height(suited, 32) > suited_before
  expect (row_height(fine, 32) - sand.level) < (fine_before - sand.level) / 3
}

test "each half of a wave rocks a bank the way that it runs" {
  var bed = raked_along_shore(:medium)
  for half in 0..6 {
    (way, lean) = (if half % 2 == 0 { 1 } else { -1 }, row_height(bed, 34) - row_height(bed, 30))
    for step in half * 96..half * 96 + 96 {
      rock(edit bed, List.filled(bed.size(), Flow(70 * way)), straight_in, u32(step))
    }

    expect (row_height(bed, 34) - row_height(bed, 30) - lean) * way > 150
  }
}

test "a broad furrow forks, so there are more crests than the rake left" {
  var bed = raked_along_shore(:broad)
  before = crests_per_column(bed)
  wash(edit bed, 70, 300)
  expect crests_per_column(bed) > before + 1
}

test "furrows that run the same way as the waves fade" {
  var bed = raked(:medium, vec2(32, 0), vec2(32, 63))
  wash(edit bed, 70, 600)
  middle_bank = List.filled_by(side, y => Int(bed.height(bed.cell(32, y)))).sum() / side
  expect (middle_bank - sand.level).abs() < 150
}

test "black grains collect in the troughs" {
  var bed = Bed.flat(side, side)
  wash(edit bed, 70, 700)
  cells = List.filled_by(bed.size(), cell => cell)
  troughs = cells.filter(cell => bed.height(cell) < 1800)
  crests = cells.filter(cell => bed.height(cell) > 2200)
  expect troughs.sum(cell => Int(bed.black[cell])) / troughs.size > 450
  expect crests.sum(cell => Int(bed.black[cell])) / crests.size < 350
}

test "weak water moves only pale grains, and weaker water moves none" {
  before = raked_along_shore(:medium)
  var weak = copy before, weaker = copy before
  wash(edit weak, 44, 50)
  wash(edit weaker, 19, 50)
  expect weak.black == before.black and weak.pale != before.pale
  expect weaker == before
}

test "rough water planes a drawing flat, and mixes its grains again" {
  var bed = raked_along_shore(:broad)
  for step in 0..160 {
    rock(edit bed, List.filled(bed.size(), 120), straight_in, u32(step))
  }

  expect bed.pale.all(count => 1590 < count < 1610) and bed.black.all(count => 390 < count < 410)
}

test "water carries no grain more than ten rows from where it's strong enough to lift one" {
  set_time_limit(2m)
  var bed = Bed.flat(200, 200)
  flows = List.filled_by(bed.size(), cell => Flow(if 100 <= cell / 200 <= 103 { 70 } else { 10 }))
  for step in 0..2000 { rock(edit bed, flows, straight_in, u32(step)) }

  changed = List
    .filled_by(bed.size(), cell => cell)
    .filter(cell => bed.pale[cell] != 1600 or bed.black[cell] != 400)
    .map(cell => cell / 200)
  expect 90 <= (changed.min() else 0) < 100 and 103 < (changed.max() else 0) <= 113
}

type Row = Int where 0 <= it < 40
type Spacing = Int where 6 <= it <= 18

test "a wash is only repeated on a bed that the water would have treated just the same" (
  wet_rows: Row,
  spacing: Spacing,
  step: u16,
) {
  flows = List.filled_by(16 * 60, cell => Flow(if cell < wet_rows * 16 + 5 { 90 } else { 0 }))
  waves = Waves { spacing: F32(spacing), heading: 1.5 }
  var first = Bed.flat(16, 60), repeats = 0
  wash = Wash.of(edit first, shallow_cells(flows, 16, waves), flows, waves, step)
  for row in 0..59 {
    var bed = Bed.flat(16, 60)
    for x in 0..16 { bed.rake(:pale, bed.cell(x, row), bed.cell(x, 59), 900) }
    var rocked = copy bed
    rock(edit rocked, flows, waves, step)
    if wash.repeat(edit bed, flows) {
      expect bed == rocked
      repeats += 1
    }
  }

  expect repeats >= 59 - wet_rows - 12
}
