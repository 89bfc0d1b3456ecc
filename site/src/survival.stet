// How much of a drawing survives. The heights that the rake left are compared with the heights
// that are there now, one small patch of the shore at a time.
import shading { Vec2, vec2 }
import ./sand { Bed, Side }

pub const patch_side = 8

pub type Percent = Int where 0 <= it <= 100

pub fn patch_count(columns: Side, rows: Side) -> Size {
  columns.ceil_div(patch_side) * rows.ceil_div(patch_side)
}

pub fn patch_of(bed: Bed, cell: Size) -> Size {
  claim result % patches_across(bed) == cell % bed.columns / 8
  claim result / patches_across(bed) == cell / bed.columns / 8

  (x, y) = (cell % bed.columns, cell / bed.columns)
  y / patch_side * bed.columns.ceil_div(patch_side) + x / patch_side
}

// `patches` come in rows of `columns`. `whole` is their average, in which each counts for as much
// as was drawn in it. It's none if nothing was drawn.
pub data Survey { columns: Size, patches: List<Percent>, whole: Percent? }

pub fn survey(bed: Bed) -> Survey {
  claim is_survey_of(bed, result)

  // There's a figure whenever a rake has left any cell above or below level.
  claim (result.whole is none) == is_blank(bed)

  // No patch scores more than its ceiling.
  claim every k, percent in result.patches { percent <= bed.ceilings[k] }

  // Short of that, a drawing that's just as the rake left it has wholly survived. None survives on
  // flat sand.
  claim if is_as_left(bed) and has_no_ceiling(bed) { result.whole is none or result.whole == 100 }
  claim if is_flat(bed) { result.whole is none or result.whole == 0 }

  // The same goes for each patch, and there's never gold in one where nothing was drawn.
  claim every k, percent in result.patches {
    is_drawn = is_drawn_in(bed, k % patches_across(bed), k / patches_across(bed))
    (percent == bed.ceilings[k] or not (is_drawn and is_as_left(bed)))
      and (percent == 0 or (is_drawn and not is_flat(bed)))
  }

  (columns, rows) = (bed.columns.ceil_div(patch_side), bed.rows.ceil_div(patch_side))
  var tallies = List<Tally>()
  for k in 0..columns * rows { tallies.push(tally_patch(bed, k % columns, k / columns)) }

  proof patches_cover_the_shore(bed)
  judge(bed, tallies, columns)
}

// The figures of just those patches that are judged by sand in a box, since a whole survey is too
// slow for each move of a rake.
pub fn survey_near(bed: Bed, low: Vec2, high: Vec2) -> List<Percent?> {
  claim result.size == bed.ceilings.size
  claim every k, percent in result { percent is none or percent == figure_of(bed, k) }

  columns = bed.columns.ceil_div(patch_side)
  List.filled_by(bed.ceilings.size, patch => {
    corner = vec2(F32(patch % columns), F32(patch / columns)) * patch_side
    (first, last) = (corner - patch_side, corner + 2 * patch_side)
    is_near = first.x <= high.x and first.y <= high.y and low.x <= last.x and low.y <= last.y
    if is_near { some(survey_patch(bed, patch)) } else { none }
  })
}

fn survey_patch(bed: Bed, patch: Size) -> Percent {
  proved require patch < bed.ceilings.size
  claim result == figure_of(bed, patch)

  columns = bed.columns.ceil_div(patch_side)
  (column, row) = (patch % columns, patch / columns)
  if tally_patch(bed, column, row).drawn == 0 { return 0 }
  var around = Tally {}
  for dy in [-1, 0, 1] {
    for dx in [-1, 0, 1] { around.add(tally_if_on_shore(bed, column + dx, row + dy)) }
  }

  min(around.percent(), bed.ceilings[patch])
}

// Until another stroke counts, nothing that happens to the sand can lift a patch or the whole
// figure above what a tide left.
pub proof fn nothing_beats_the_tide(left: Bed, later: Bed, then: Survey, now: Survey) {
  require is_at_ceilings(left) and is_survey_of(left, then) and is_survey_of(later, now)
  require later.columns == left.columns and later.rows == left.rows
  require later.drawing == left.drawing
  require every k, ceiling in later.ceilings { ceiling <= left.ceilings[k] }
  claim every k, percent in now.patches { percent <= then.patches[k] }
  claim (now.whole else 0) <= (then.whole else 0)

  // The weights come from the record alone, so they're the same, and no patch scores more.
  spec patches = range_list(0, left.ceilings.size)
  prove every k in patches { 0 <= weight_of(later, k) == weight_of(left, k) } by {
    same_record_same_weight(left, later, k % patches_across(left), k / patches_across(left))
  }

  prove every k in patches { figure_of(later, k) <= figure_of(left, k) }
  sum_same(patches, k => weight_of(later, k), k => weight_of(left, k))
  sum_le(
    patches,
    k => weight_of(later, k) * figure_of(later, k),
    k => weight_of(left, k) * figure_of(left, k),
  )
}

proof fn same_record_same_weight(left: Bed, later: Bed, column: Int, row: Int) {
  require later.columns == left.columns and later.rows == left.rows
  require later.drawing == left.drawing
  claim 0 <= patch_sum(later, :drawn, column, row) == patch_sum(left, :drawn, column, row)

  prove every y: Int {
    0 <= line_sum(later, :drawn, column, y) == line_sum(left, :drawn, column, y)
  }
}

// A patch is judged by its own sand and its neighbors', so where a rake has altered none of that,
// it matches the drawing as well as it did.
pub proof fn capping_is_enough(before: Bed, raked: Bed, after: Bed) {
  require before.strokes_wait and sand.is_rake_work(before, raked)
  require sand.differs_only_in_ceilings(raked, after)
  require every k, ceiling in after.ceilings {
    ceiling == if is_near_touched(raked, k) { figure_of(before, k) } else { before.ceilings[k] }
  }

  claim earns_nothing(before, after)

  prove every k in 0..after.ceilings.size {
    is_near_touched(raked, k) or likeness_of(after, k) == likeness_of(before, k)
  } by {
    (column, row) = (k % patches_across(before), k / patches_across(before))
    prove every y in row - 1..=row + 1 {
      every x in column - 1..=column + 1 {
        every product: Product {
          is_touched(raked, x, y)
            or patch_sum(after, product, x, y) == patch_sum(before, product, x, y)
        }
      }
    } by {
      untouched_same_sum(before, raked, after, product, x, y)
    }
  }

  prove every cell in 0..after.size() {
    after.height(cell) == before.height(cell)
      or is_touched(raked, cell % after.columns / 8, cell / after.columns / 8)
  } by {
    prove patch_of(before, cell)
      == cell / after.columns / 8 * patches_across(after) + cell % after.columns / 8
  }
}

proof fn untouched_same_sum(
  before: Bed,
  raked: Bed,
  after: Bed,
  product: Product,
  column: Int,
  row: Int,
) {
  require before.strokes_wait and sand.is_rake_work(before, raked)
  require sand.differs_only_in_ceilings(raked, after)
  claim is_touched(raked, column, row)
    or patch_sum(after, product, column, row) == patch_sum(before, product, column, row)

  if is_touched(raked, column, row) { return }
  if not (0 <= column < patches_across(before) and 0 <= row < patches_down(before)) { return }
  prove every y in row * 8..min(row * 8 + 8, before.rows) {
    every x in column * 8..min(column * 8 + 8, before.columns) {
      term(after, product, x, y) == term(before, product, x, y)
    }
  } by {
    cell = y * before.columns + x
    prove cell % before.columns == x and cell / before.columns == y
    prove patch_of(before, cell) == row * patches_across(before) + column
    prove not raked.touched[patch_of(before, cell)]
    prove after.height(cell) == before.height(cell)
  }

  prove every y in row * 8..min(row * 8 + 8, before.rows) {
    line_sum(after, product, column, y) == line_sum(before, product, column, y)
  }
}

// ## What the figures mean

// No patch scores more than it did. If the sand has changed in a patch or one of the eight around
// it, that old score is now its ceiling.
pub spec fn earns_nothing(before: Bed, after: Bed) -> Bool {
  every k, ceiling in after.ceilings {
    is_reached = any cell in 0..after.size() {
      after.height(cell) != before.height(cell)
        and (cell % after.columns / 8 - k % patches_across(after)).abs() <= 1
        and (cell / after.columns / 8 - k / patches_across(after)).abs() <= 1
    }

    figure_of(after, k) <= figure_of(before, k)
      and ceiling <= if is_reached { figure_of(before, k) } else { before.ceilings[k] }
  }
}

pub spec fn is_near_touched(bed: Bed, k: Int) -> Bool {
  (column, row) = (k % patches_across(bed), k / patches_across(bed))
  any dy in [-1, 0, 1] {
    any dx in [-1, 0, 1] { is_touched(bed, column + dx, row + dy) }
  }
}

spec fn is_touched(bed: Bed, column: Int, row: Int) -> Bool {
  0 <= column < patches_across(bed) and bed.touched.get(row * patches_across(bed) + column) == true
}

pub spec fn is_blank(bed: Bed) -> Bool {
  every left in bed.drawing { left is none or left == sand.level }
}

spec fn is_drawn_in(bed: Bed, column: Int, row: Int) -> Bool {
  any y in row * 8..min(row * 8 + 8, bed.rows) {
    any x in column * 8..min(column * 8 + 8, bed.columns) { is_marked(bed, x, y) }
  }
}

spec fn is_marked(bed: Bed, x: Int, y: Int) -> Bool {
  bed.drawing.get(y * bed.columns + x) is some(some(left)) and left != sand.level
}

spec fn is_as_left(bed: Bed) -> Bool {
  every cell, left in bed.drawing { left is none or left == bed.height(cell) }
}

pub spec fn has_no_ceiling(bed: Bed) -> Bool {
  every ceiling in bed.ceilings { ceiling == 100 }
}

// This is how a tide leaves the bed.
pub spec fn is_at_ceilings(bed: Bed) -> Bool {
  every k, ceiling in bed.ceilings { figure_of(bed, k) == ceiling }
}

spec fn is_flat(bed: Bed) -> Bool {
  every cell in 0..bed.size() { bed.height(cell) == sand.level }
}

pub spec fn is_survey_of(bed: Bed, found: Survey) -> Bool {
  (across, count) = (patches_across(bed), patches_across(bed) * patches_down(bed))
  weights = range_list(0, count).sum(k => weight_of(bed, k))
  weighted = range_list(0, count).sum(k => weight_of(bed, k) * figure_of(bed, k))
  found.columns == across
    and found.patches.size == count
    and every k, percent in found.patches { percent == figure_of(bed, k) }
    and if weights > 0 { found.whole == weighted / weights } else { found.whole is none }
}

spec fn patches_across(bed: Bed) -> Int { (bed.columns + 7) / 8 }

spec fn patches_down(bed: Bed) -> Int { (bed.rows + 7) / 8 }

// How much was drawn in patch k.
spec fn weight_of(bed: Bed, k: Int) -> Int {
  patch_sum(bed, :drawn, k % patches_across(bed), k / patches_across(bed))
}

// How much survives in patch k.
spec fn figure_of(bed: Bed, k: Int) -> Int { min(likeness_of(bed, k), bed.ceilings.get(k) else 0) }

// How well the sand in patch k matches the record today.
spec fn likeness_of(bed: Bed, k: Int) -> Int {
  if weight_of(bed, k) == 0 { return 0 }
  (column, row) = (k % patches_across(bed), k / patches_across(bed))
  score(
    block_sum(bed, :drawn, column, row),
    block_sum(bed, :now, column, row),
    block_sum(bed, :shared, column, row),
  )
}

spec fn score(drawn: Int, now: Int, shared: Int) -> Int {
  if drawn <= 0 or now <= 0 or shared <= 0 { return 0 }
  depth = 100 * shared / drawn
  min(100, min(depth, depth * shared / now))
}

type Product = drawn | now | shared

// Over a patch and the eight around it.
spec fn block_sum(bed: Bed, product: Product, column: Int, row: Int) -> Int {
  strip_sum(bed, product, column, row - 1)
    + strip_sum(bed, product, column, row)
    + strip_sum(bed, product, column, row + 1)
}

spec fn strip_sum(bed: Bed, product: Product, column: Int, row: Int) -> Int {
  patch_sum(bed, product, column - 1, row)
    + patch_sum(bed, product, column, row)
    + patch_sum(bed, product, column + 1, row)
}

spec fn patch_sum(bed: Bed, product: Product, column: Int, row: Int) -> Int {
  opaque
  if not (0 <= column < patches_across(bed) and 0 <= row < patches_down(bed)) { return 0 }
  range_list(row * 8, min(row * 8 + 8, bed.rows)).sum(y => line_sum(bed, product, column, y))
}

spec fn line_sum(bed: Bed, product: Product, column: Int, y: Int) -> Int {
  range_list(column * 8, min(column * 8 + 8, bed.columns)).sum(x => term(bed, product, x, y))
}

// A cell that no rake has touched counts for nothing.
spec fn term(bed: Bed, product: Product, x: Int, y: Int) -> Int {
  cell = y * bed.columns + x
  if not (0 <= cell < bed.size()) { return 0 }
  record = bed.drawing[cell] else return 0
  (left, height) = (record - sand.level, bed.pale[cell] + bed.black[cell] - sand.level)
  match product {
    :drawn => left * left
    :now => height * height
    :shared => left * height
  }
}

spec fn Tally.of(self, product: Product) -> Int {
  match product {
    :drawn => @drawn
    :now => @now
    :shared => @shared
  }
}

spec fn Tally.is_of(self, bed: Bed, column: Int, row: Int) -> Bool {
  @drawn == patch_sum(bed, :drawn, column, row)
    and @now == patch_sum(bed, :now, column, row)
    and @shared == patch_sum(bed, :shared, column, row)
}

spec fn are_tallies_of(bed: Bed, tallies: [Tally], columns: Int) -> Bool {
  columns == patches_across(bed)
    and tallies.size == columns * patches_down(bed)
    and every k, tally in tallies { tally.is_of(bed, k % columns, k / columns) }
}

// ## Working them out

fn judge(bed: Bed, tallies: [Tally], columns: Size) -> Survey {
  proved require are_tallies_of(bed, tallies, columns)
  spec is_exact = every tally in tallies { tally.is_exact() }
  spec is_lost = every tally in tallies { tally.shared == 0 }
  claim is_survey_of(bed, result)
  claim (result.whole is none) == every tally in tallies { tally.drawn == 0 }
  claim if is_exact and has_no_ceiling(bed) { result.whole is none or result.whole == 100 }
  claim if is_lost { result.whole is none or result.whole == 0 }
  claim every k, percent in result.patches {
    (percent == bed.ceilings[k] or not (tallies[k].drawn > 0 and is_exact))
      and (percent == 0 or (tallies[k].drawn > 0 and not is_lost))
  }

  var patches = List<Percent>(), drawn = 0, kept = 0
  for k, own in tallies {
    invariant if is_exact and has_no_ceiling(bed) { kept == drawn * 100 }
    invariant if is_lost { kept == 0 }
    invariant drawn == range_list(0, k).sum(done => weight_of(bed, done))
    invariant kept == range_list(0, k).sum(done => weight_of(bed, done) * figure_of(bed, done))

    likeness = if own.drawn > 0 { tally_around(bed, tallies, columns, k).percent() } else { 0 }
    percent = min(likeness, bed.ceilings[k])
    patches.push(percent)
    drawn += own.drawn
    kept += own.drawn * percent
  }

  Survey { columns, patches, whole: if drawn > 0 { Percent(kept / drawn) } else { none } }
}

// Sums over raked cells, whose heights are measured from level. `drawn` sums the squares of the
// heights that were left, `now` the squares of today's, and `shared` the products of the two.
data Tally { drawn: Size = 0, now: Size = 0, shared: Int = 0 }

spec fn Tally.is_exact(self) -> Bool { @now == @drawn and @shared == @drawn }

fn Tally.add(edit self, other: Tally) {
  @drawn += other.drawn
  @now += other.now
  @shared += other.shared
}

// A furrow has to keep both its depth and its shape, so this is the lesser of the two. One that has
// grown deeper still counts in full.
fn Tally.percent(self) -> Percent {
  claim result == score(@drawn, @now, @shared)
  claim if @is_exact() and @drawn > 0 { result == 100 }
  claim if @shared == 0 { result == 0 }

  if @shared <= 0 or @drawn == 0 or @now == 0 { return 0 }
  depth = 100 * @shared / @drawn
  shape = depth * @shared / @now
  min(min(depth, shape), 100)
}

fn tally_patch(bed: Bed, column: Size, row: Size) -> Tally {
  proved require column < patches_across(bed) and row < patches_down(bed)
  claim result.is_of(bed, column, row)
  claim (result.drawn > 0) == is_drawn_in(bed, column, row)
  claim if is_as_left(bed) { result.is_exact() }
  claim if is_flat(bed) { result.shared == 0 }

  var tally = Tally {}
  for y in row * patch_side..min((row + 1) * patch_side, bed.rows) {
    invariant every product: Product {
      tally.of(product) == range_list(row * 8, y).sum(done => line_sum(bed, product, column, done))
    }

    invariant tally.drawn > 0 or every done in row * 8..y {
      every x in column * 8..min(column * 8 + 8, bed.columns) { not is_marked(bed, x, done) }
    }

    spec above = tally
    for x in column * patch_side..min((column + 1) * patch_side, bed.columns) {
      invariant every product: Product {
        tally.of(product)
          == above.of(product) + range_list(column * 8, x).sum(done => term(bed, product, done, y))
      }

      invariant tally.drawn > 0 or every done in column * 8..x { not is_marked(bed, done, y) }

      cell = bed.cell(x, y)
      left = bed.drawing[cell] else continue
      (drawn, now) = (Int(left) - sand.level, Int(bed.height(cell)) - sand.level)
      tally.add(Tally { drawn: drawn * drawn, now: now * now, shared: drawn * now })
    }
  }

  tally
}

fn tally_if_on_shore(bed: Bed, column: Int, row: Int) -> Tally {
  claim result.is_of(bed, column, row)

  (columns, rows) = (bed.columns.ceil_div(patch_side), bed.rows.ceil_div(patch_side))
  if 0 <= column < columns and 0 <= row < rows { tally_patch(bed, column, row) } else { Tally {} }
}

// One patch holds less than a ripple, which could match by luck, so it's judged with its neighbors.
// Here and below, `bed` is only for the claims.
fn tally_around(bed: Bed, tallies: [Tally], columns: Size, patch: Size) -> Tally {
  proved require are_tallies_of(bed, tallies, columns) and patch < tallies.size
  claim every product: Product {
    result.of(product) == block_sum(bed, product, patch % columns, patch / columns)
  }

  claim result.drawn >= tallies[patch].drawn
  claim if every tally in tallies { tally.is_exact() } { result.is_exact() }
  claim if every tally in tallies { tally.shared == 0 } { result.shared == 0 }

  (column, row) = (patch % columns, patch / columns)
  var tally = Tally {}
  for dy in [-1, 0, 1] {
    for dx in [-1, 0, 1] {
      tally.add(tally_at(bed, tallies, columns, column + dx, row + dy))
    }
  }

  tally
}

// Past the edge of the shore, there's nothing to count.
fn tally_at(bed: Bed, tallies: [Tally], columns: Size, column: Int, row: Int) -> Tally {
  proved require are_tallies_of(bed, tallies, columns)
  claim result.is_of(bed, column, row)
  claim if every tally in tallies { tally.is_exact() } { result.is_exact() }
  claim if every tally in tallies { tally.shared == 0 } { result.shared == 0 }

  if column < 0 or column >= columns { return Tally {} }
  tallies.get(row * columns + column) else Tally {}
}

proof fn patches_cover_the_shore(bed: Bed) {
  claim is_blank(bed) == every k in 0..patches_across(bed) * patches_down(bed) {
    not is_drawn_in(bed, k % patches_across(bed), k / patches_across(bed))
  }

  prove every cell, left in bed.drawing {
    if left is not none and left != sand.level {
      (column, row) = (cell % bed.columns / 8, cell / bed.columns / 8)
      k = row * patches_across(bed) + column
      0 <= k < patches_across(bed) * patches_down(bed)
        and is_drawn_in(bed, k % patches_across(bed), k / patches_across(bed))
    }
  } by {
    patch_has_cell(bed, cell)
  }
}

proof fn patch_has_cell(bed: Bed, cell: Int) {
  require 0 <= cell < bed.size()
    and bed.drawing[cell] is not none
    and bed.drawing[cell] != sand.level

  spec (x, y) = (cell % bed.columns, cell / bed.columns)
  spec k = y / 8 * patches_across(bed) + x / 8
  claim 0 <= k < patches_across(bed) * patches_down(bed)
  claim is_drawn_in(bed, k % patches_across(bed), k / patches_across(bed))

  prove is_marked(bed, x, y)
}
