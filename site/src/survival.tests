// Rakes a furrow 400 deep along each fourth row, and heaps its sand two rows on.
fn furrowed() -> Bed {
  var bed = Bed.flat(64, 16)
  for y in 0..16 by 4 {
    for x in 0..64 { bed.rake(:pale, bed.cell(x, y), bed.cell(x, y + 2), 400) }
  }

  bed
}

// Washes grains from each bank back into its furrow, in the columns before `end`.
fn fill_in(edit bed: Bed, grains: u16, end: Int = 64) {
  flows = List<sand.Flow>.filled(bed.size(), 99)
  for y in 0..16 by 4 {
    for x in 0..end {
      bed.carry(flows, :pale, bed.cell(x, y + 2), bed.cell(x, y), grains)
    }
  }
}

test "a shore that nobody has raked has nothing to measure" {
  expect survey(Bed.flat(20, 20)).whole is none
}

test "a fresh drawing has wholly survived" { expect survey(furrowed()).whole == 100 }

test "a drawing survives as far as its furrows keep their depth" {
  for (grains, percent) in [(100, 75), (300, 25), (400, 0)] {
    var bed = furrowed()
    fill_in(edit bed, u16(grains))
    expect survey(bed).whole == percent
  }
}

test "ridges where the furrows were don't count, however deep they are" {
  var bed = furrowed()
  fill_in(edit bed, 800)
  expect survey(bed).whole == 0
}

test "furrows that have grown count in full, and ones that are crossed by new ripples don't" {
  var grown = furrowed(), crossed = furrowed()
  flows = List<sand.Flow>.filled(grown.size(), 99)
  for y in 0..16 by 4 {
    for x in 0..64 {
      grown.carry(flows, :pale, grown.cell(x, y), grown.cell(x, y + 2), 400)
    }
  }

  for cell in 0..crossed.size() by 2 { crossed.carry(flows, :pale, cell, cell + 1, 400) }
  expect survey(grown).whole == 100 and survey(crossed).whole == 50
}

test "the patches say where it survived" {
  var bed = furrowed()
  fill_in(edit bed, 400, end: 32)
  found = survey(bed)
  expect found.columns == 8 and found.whole == 49
  expect found.patches[..8] == [0, 0, 0, 33, 66, 100, 100, 100]
  expect found.patches[8..] == found.patches[..8]
}

test "a patch that has nothing drawn in it hasn't survived, whatever its neighbor has" {
  var bed = Bed.flat(24, 8)
  bed.rake(:pale, 0, 1, 400)
  expect survey(bed).patches == [100, 0, 0]
}

test "sand that's raked again is measured against its new heights" {
  var bed = furrowed()
  fill_in(edit bed, 300)
  for y in 0..16 by 4 {
    for x in 0..64 { bed.rake(:pale, bed.cell(x, y), bed.cell(x, y + 2), 10) }
  }

  expect survey(bed).whole == 100
}
