// Lemmas about the figures. None of this runs.
part of survival

// ## A tide's figure is never beaten

// Until another stroke counts, nothing that happens to the sand can lift a patch or the whole
// figure above what a tide left.
pub proof fn nothing_beats_the_tide(left: Bed, later: Bed, then: Survey, now: Survey) {
  require is_at_ceilings(left) and is_survey_of(left, then) and is_survey_of(later, now)
  require later.columns == left.columns and later.rows == left.rows
  require later.drawing == left.drawing
  require every k, ceiling in later.ceilings { ceiling <= left.ceilings[k] }
  claim every k, percent in now.patches { percent <= then.patches[k] }
  claim (now.whole else 0) <= (then.whole else 0)

  // The weights come from the record alone, so they're the same, and no patch scores more.
  spec patches = range_list(0, left.ceilings.size)
  prove every k in patches { 0 <= weight_of(later, k) == weight_of(left, k) } by {
    same_record_same_weight(left, later, k % patches_across(left), k / patches_across(left))
  }

  prove every k in patches { figure_of(later, k) <= figure_of(left, k) }
  sum_same(patches, k => weight_of(later, k), k => weight_of(left, k))
  sum_le(
    patches,
    k => weight_of(later, k) * figure_of(later, k),
    k => weight_of(left, k) * figure_of(left, k),
  )
}

proof fn same_record_same_weight(left: Bed, later: Bed, column: Int, row: Int) {
  require later.columns == left.columns and later.rows == left.rows
  require later.drawing == left.drawing
  claim 0 <= patch_sum(later, :drawn, column, row) == patch_sum(left, :drawn, column, row)

  prove every y: Int {
    0 <= line_sum(later, :drawn, column, y) == line_sum(left, :drawn, column, y)
  }
}

// ## A waiting stroke earns nothing

// A patch is judged by its own sand and its neighbors', so where a rake has altered none of that,
// it matches the drawing as well as it did.
pub proof fn capping_is_enough(before: Bed, raked: Bed, after: Bed) {
  require before.strokes_wait and sand.is_rake_work(before, raked)
  require sand.differs_only_in_ceilings(raked, after)
  require every k, ceiling in after.ceilings {
    ceiling == if is_near_touched(raked, k) { figure_of(before, k) } else { before.ceilings[k] }
  }

  claim earns_nothing(before, after)

  prove every k in 0..after.ceilings.size {
    is_near_touched(raked, k) or likeness_of(after, k) == likeness_of(before, k)
  } by {
    (column, row) = (k % patches_across(before), k / patches_across(before))
    prove every y in row - 1..=row + 1 {
      every x in column - 1..=column + 1 {
        every product: Product {
          is_touched(raked, x, y)
            or patch_sum(after, product, x, y) == patch_sum(before, product, x, y)
        }
      }
    } by {
      untouched_same_sum(before, raked, after, product, x, y)
    }
  }

  prove every cell in 0..after.size() {
    after.height(cell) == before.height(cell)
      or is_touched(raked, cell % after.columns / 8, cell / after.columns / 8)
  } by {
    prove patch_of(before, cell)
      == cell / after.columns / 8 * patches_across(after) + cell % after.columns / 8
  }
}

proof fn untouched_same_sum(
  before: Bed,
  raked: Bed,
  after: Bed,
  product: Product,
  column: Int,
  row: Int,
) {
  require before.strokes_wait and sand.is_rake_work(before, raked)
  require sand.differs_only_in_ceilings(raked, after)
  claim is_touched(raked, column, row)
    or patch_sum(after, product, column, row) == patch_sum(before, product, column, row)

  if is_touched(raked, column, row) { return }
  if not (0 <= column < patches_across(before) and 0 <= row < patches_down(before)) { return }
  prove every y in row * 8..min(row * 8 + 8, before.rows) {
    every x in column * 8..min(column * 8 + 8, before.columns) {
      term(after, product, x, y) == term(before, product, x, y)
    }
  } by {
    cell = y * before.columns + x
    prove cell % before.columns == x and cell / before.columns == y
    prove patch_of(before, cell) == row * patches_across(before) + column
    prove not raked.touched[patch_of(before, cell)]
    prove after.height(cell) == before.height(cell)
  }

  prove every y in row * 8..min(row * 8 + 8, before.rows) {
    line_sum(after, product, column, y) == line_sum(before, product, column, y)
  }
}

// ## Every cell is in a patch

proof fn patches_cover_the_shore(bed: Bed) {
  claim is_blank(bed) == every k in 0..patches_across(bed) * patches_down(bed) {
    not is_drawn_in(bed, k % patches_across(bed), k / patches_across(bed))
  }

  prove every cell, left in bed.drawing {
    if left is not none and left != sand.level {
      (column, row) = (cell % bed.columns / 8, cell / bed.columns / 8)
      k = row * patches_across(bed) + column
      0 <= k < patches_across(bed) * patches_down(bed)
        and is_drawn_in(bed, k % patches_across(bed), k / patches_across(bed))
    }
  } by {
    patch_has_cell(bed, cell)
  }
}

proof fn patch_has_cell(bed: Bed, cell: Int) {
  require 0 <= cell < bed.size()
    and bed.drawing[cell] is not none
    and bed.drawing[cell] != sand.level

  spec (x, y) = (cell % bed.columns, cell / bed.columns)
  spec k = y / 8 * patches_across(bed) + x / 8
  claim 0 <= k < patches_across(bed) * patches_down(bed)
  claim is_drawn_in(bed, k % patches_across(bed), k / patches_across(bed))

  prove is_marked(bed, x, y)
}
