// What the figures mean. None of this runs. It's written apart from the code that it checks, and
// with its own numbers, so that one slip can't change both.
part of survival

// No patch scores more than it did. If the sand has changed in a patch or one of the eight around
// it, that old score is now its ceiling.
pub spec fn earns_nothing(before: Bed, after: Bed) -> Bool {
  every k, ceiling in after.ceilings {
    is_reached = any cell in 0..after.size() {
      after.height(cell) != before.height(cell)
        and (cell % after.columns / 8 - k % patches_across(after)).abs() <= 1
        and (cell / after.columns / 8 - k / patches_across(after)).abs() <= 1
    }

    figure_of(after, k) <= figure_of(before, k)
      and ceiling <= if is_reached { figure_of(before, k) } else { before.ceilings[k] }
  }
}

pub spec fn is_near_touched(bed: Bed, k: Int) -> Bool {
  (column, row) = (k % patches_across(bed), k / patches_across(bed))
  any dy in [-1, 0, 1] {
    any dx in [-1, 0, 1] { is_touched(bed, column + dx, row + dy) }
  }
}

spec fn is_touched(bed: Bed, column: Int, row: Int) -> Bool {
  0 <= column < patches_across(bed) and bed.touched.get(row * patches_across(bed) + column) == true
}

pub spec fn is_blank(bed: Bed) -> Bool {
  every left in bed.drawing { left is none or left == sand.level }
}

spec fn is_drawn_in(bed: Bed, column: Int, row: Int) -> Bool {
  any y in row * 8..min(row * 8 + 8, bed.rows) {
    any x in column * 8..min(column * 8 + 8, bed.columns) { is_marked(bed, x, y) }
  }
}

spec fn is_marked(bed: Bed, x: Int, y: Int) -> Bool {
  bed.drawing.get(y * bed.columns + x) is some(some(left)) and left != sand.level
}

spec fn is_as_left(bed: Bed) -> Bool {
  every cell, left in bed.drawing { left is none or left == bed.height(cell) }
}

pub spec fn has_no_ceiling(bed: Bed) -> Bool {
  every ceiling in bed.ceilings { ceiling == 100 }
}

// This is how a tide leaves the bed.
pub spec fn is_at_ceilings(bed: Bed) -> Bool {
  every k, ceiling in bed.ceilings { figure_of(bed, k) == ceiling }
}

spec fn is_flat(bed: Bed) -> Bool {
  every cell in 0..bed.size() { bed.height(cell) == sand.level }
}

pub spec fn is_survey_of(bed: Bed, found: Survey) -> Bool {
  (across, count) = (patches_across(bed), patches_across(bed) * patches_down(bed))
  weights = range_list(0, count).sum(k => weight_of(bed, k))
  weighted = range_list(0, count).sum(k => weight_of(bed, k) * figure_of(bed, k))
  found.columns == across
    and found.patches.size == count
    and every k, percent in found.patches { percent == figure_of(bed, k) }
    and if weights > 0 { found.whole == weighted / weights } else { found.whole is none }
}

spec fn patches_across(bed: Bed) -> Int { (bed.columns + 7) / 8 }

spec fn patches_down(bed: Bed) -> Int { (bed.rows + 7) / 8 }

// How much was drawn in patch k.
spec fn weight_of(bed: Bed, k: Int) -> Int {
  patch_sum(bed, :drawn, k % patches_across(bed), k / patches_across(bed))
}

// How much survives in patch k.
spec fn figure_of(bed: Bed, k: Int) -> Int { min(likeness_of(bed, k), bed.ceilings.get(k) else 0) }

// How well the sand in patch k matches the record today.
spec fn likeness_of(bed: Bed, k: Int) -> Int {
  if weight_of(bed, k) == 0 { return 0 }
  (column, row) = (k % patches_across(bed), k / patches_across(bed))
  score(
    block_sum(bed, :drawn, column, row),
    block_sum(bed, :now, column, row),
    block_sum(bed, :shared, column, row),
  )
}

spec fn score(drawn: Int, now: Int, shared: Int) -> Int {
  if drawn <= 0 or now <= 0 or shared <= 0 { return 0 }
  depth = 100 * shared / drawn
  min(100, min(depth, depth * shared / now))
}

type Product = drawn | now | shared

// Over a patch and the eight around it.
spec fn block_sum(bed: Bed, product: Product, column: Int, row: Int) -> Int {
  strip_sum(bed, product, column, row - 1)
    + strip_sum(bed, product, column, row)
    + strip_sum(bed, product, column, row + 1)
}

spec fn strip_sum(bed: Bed, product: Product, column: Int, row: Int) -> Int {
  patch_sum(bed, product, column - 1, row)
    + patch_sum(bed, product, column, row)
    + patch_sum(bed, product, column + 1, row)
}

spec fn patch_sum(bed: Bed, product: Product, column: Int, row: Int) -> Int {
  opaque
  if not (0 <= column < patches_across(bed) and 0 <= row < patches_down(bed)) { return 0 }
  range_list(row * 8, min(row * 8 + 8, bed.rows)).sum(y => line_sum(bed, product, column, y))
}

spec fn line_sum(bed: Bed, product: Product, column: Int, y: Int) -> Int {
  range_list(column * 8, min(column * 8 + 8, bed.columns)).sum(x => term(bed, product, x, y))
}

// A cell that no rake has touched counts for nothing.
spec fn term(bed: Bed, product: Product, x: Int, y: Int) -> Int {
  cell = y * bed.columns + x
  if not (0 <= cell < bed.size()) { return 0 }
  record = bed.drawing[cell] else return 0
  (left, height) = (record - sand.level, bed.pale[cell] + bed.black[cell] - sand.level)
  match product {
    :drawn => left * left
    :now => height * height
    :shared => left * height
  }
}

spec fn Tally.of(self, product: Product) -> Int {
  match product {
    :drawn => @drawn
    :now => @now
    :shared => @shared
  }
}

spec fn Tally.is_exact(self) -> Bool { @now == @drawn and @shared == @drawn }

spec fn Tally.is_of(self, bed: Bed, column: Int, row: Int) -> Bool {
  @drawn == patch_sum(bed, :drawn, column, row)
    and @now == patch_sum(bed, :now, column, row)
    and @shared == patch_sum(bed, :shared, column, row)
}

// It's exact if the sand is just as the rake left it, and shares nothing if the sand is flat.
spec fn Tally.keeps_extremes_of(self, bed: Bed) -> Bool {
  (@is_exact() or not is_as_left(bed)) and (@shared == 0 or not is_flat(bed))
}

// They're those of the bed's first patches.
spec fn are_tallies_of(bed: Bed, tallies: [Tally]) -> Bool {
  every k, tally in tallies {
    tally.is_of(bed, k % patches_across(bed), k / patches_across(bed))
      and tally.keeps_extremes_of(bed)
  }
}
