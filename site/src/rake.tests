import ./shores { pull_through }

fn raked(rake: Rake, from: Vec2, to: Vec2) -> Bed {
  var bed = Bed.flat(80, 80), stroke = Stroke { rake, at: from }
  pull_through(edit bed, edit stroke, to)
  bed
}

// The rows in the middle column that are well below level, and no higher than their neighbors.
fn furrow_rows(bed: Bed) -> List<Int> {
  heights = List.filled_by(80, y => bed.height(bed.cell(40, y)))
  var rows = List<Int>()
  for y in 1..79 {
    if heights[y] < min(1800, heights[y - 1]) and heights[y] <= heights[y + 1] { rows.push(y) }
  }

  rows
}

test "each tine leaves a furrow, at the rake's spacing" {
  (from, to) = (vec2(10, 40.5), vec2(70, 40.5))
  expect furrow_rows(raked(:fine, from, to)) == [33, 38, 43, 48]
  expect furrow_rows(raked(:medium, from, to)) == [36, 45]
  expect furrow_rows(raked(:broad, vec2(10, 40), vec2(70, 40))) == [40]
}

test "a furrow is darker than level sand, and its banks are higher and paler" {
  bed = raked(:medium, vec2(10, 40.5), vec2(70, 40.5))
  (furrow, bank) = (bed.cell(40, 36), bed.cell(40, 40))
  expect bed.height(furrow) < 1600 and bed.height(bank) > 2300
  expect Int(bed.black[furrow]) * 100 / bed.height(furrow) >= 25
  expect Int(bed.black[bank]) * 100 / bed.height(bank) <= 18
}

test "no furrow is deeper than its rake reaches" (rake: Rake) {
  bed = raked(rake, vec2(10, 40), vec2(70, 45))
  for cell in 0..bed.size() { expect F32(sand.level - bed.height(cell)) <= rake.depth + 20 }
}

test "sand away from the stroke isn't touched" {
  bed = raked(:medium, vec2(10, 40.5), vec2(70, 40.5))
  for x in 0..80 {
    expect bed.height(bed.cell(x, 26)) == sand.level and bed.drawing[bed.cell(x, 26)] is none
  }
}

test "any stroke, even off the shore, records exactly the heights that it leaves" (
  rake: Rake,
  corners: [(i8, i8); 3],
) {
  var bed = Bed.flat(40, 40), stroke = Stroke { rake, at: vec2(20, 20) }
  for (x, y) in corners {
    pull_through(edit bed, edit stroke, vec2(F32(x), F32(y)) / 4 + 20)
  }

  for cell, left in bed.drawing { expect bed.height(cell) == (left else sand.level) }
  expect bed.pale.sum(n => Int(n)) == 1600 * 1600 and bed.black.sum(n => Int(n)) == 1600 * 400
}

test "a stroke's scrapes make the same marks when they're made again in another bed" (
  rake: Rake,
  corners: [(u8, u8); 3],
) {
  places = corners.map(((x, y)) => vec2(F32(x), F32(y)) * 0.2 - 10)
  var bed = Bed.flat(32, 32), other = Bed.flat(32, 32), stroke = Stroke { rake, at: places[0] }
  for place in places {
    scrapes = stroke.pull_to(place)
    for scrape in scrapes { expect scrape.dig(edit bed) == scrape.dig(edit other) }
  }

  expect other == bed
}
