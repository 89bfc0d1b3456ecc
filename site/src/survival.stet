// How much of a drawing survives. The heights that the rake left are compared with the heights
// that are there now, one small patch of the shore at a time.
import ./sand { Bed }

pub const patch_side = 8

pub type Percent = Int where 0 <= it <= 100

// `patches` come in rows of `columns`. `whole` is their average, in which each counts for as much
// as was drawn in it. It's none if nothing was drawn.
pub data Survey { columns: Size, patches: List<Percent>, whole: Percent? }

spec fn is_as_left(bed: Bed) -> Bool {
  every cell, left in bed.drawing { left is none or left == bed.height(cell) }
}

spec fn is_flat(bed: Bed) -> Bool {
  every cell in 0..bed.size() { bed.height(cell) == sand.level }
}

pub fn survey(bed: Bed) -> Survey {
  // A drawing that's just as the rake left it has wholly survived, and none survives on flat sand.
  claim if is_as_left(bed) { result.whole is none or result.whole == 100 }
  claim if is_flat(bed) { result.whole is none or result.whole == 0 }

  (columns, rows) = (bed.columns.ceil_div(patch_side), bed.rows.ceil_div(patch_side))
  var tallies = List<Tally>()
  for k in 0..columns * rows { tallies.push(tally_patch(bed, k % columns, k / columns)) }

  judge(tallies, columns)
}

fn judge(tallies: [Tally], columns: Size) -> Survey {
  spec is_exact = every tally in tallies { tally.is_exact() }
  spec is_lost = every tally in tallies { tally.shared == 0 }
  claim if is_exact { result.whole is none or result.whole == 100 }
  claim if is_lost { result.whole is none or result.whole == 0 }

  var patches = List<Percent>(), drawn = 0, kept = 0
  for k, own in tallies {
    invariant if is_exact { kept == drawn * 100 }
    invariant if is_lost { kept == 0 }

    percent = if own.drawn > 0 { tally_around(tallies, columns, k).percent() } else { 0 }
    patches.push(percent)
    drawn += own.drawn
    kept += own.drawn * percent
  }

  Survey { columns, patches, whole: if drawn > 0 { Percent(kept / drawn) } else { none } }
}

// Sums over raked cells, whose heights are measured from level. `drawn` sums the squares of the
// heights that were left, `now` the squares of today's, and `shared` the products of the two.
data Tally { drawn: Size = 0, now: Size = 0, shared: Int = 0 }

spec fn Tally.is_exact(self) -> Bool { @now == @drawn and @shared == @drawn }

fn Tally.add(edit self, other: Tally) {
  @drawn += other.drawn
  @now += other.now
  @shared += other.shared
}

// A furrow has to keep both its depth and its shape, so this is the lesser of the two. One that has
// grown deeper still counts in full.
fn Tally.percent(self) -> Percent {
  claim if @is_exact() and @drawn > 0 { result == 100 }
  claim if @shared == 0 { result == 0 }

  if @shared <= 0 or @drawn == 0 or @now == 0 { return 0 }
  depth = 100 * @shared / @drawn
  shape = depth * @shared / @now
  min(min(depth, shape), 100)
}

fn tally_patch(bed: Bed, column: Size, row: Size) -> Tally {
  claim if is_as_left(bed) { result.is_exact() }
  claim if is_flat(bed) { result.shared == 0 }

  var tally = Tally {}
  for y in row * patch_side..min((row + 1) * patch_side, bed.rows) {
    for x in column * patch_side..min((column + 1) * patch_side, bed.columns) {
      cell = bed.cell(x, y)
      left = bed.drawing[cell] else continue
      (drawn, now) = (Int(left) - sand.level, Int(bed.height(cell)) - sand.level)
      tally.add(Tally { drawn: drawn * drawn, now: now * now, shared: drawn * now })
    }
  }

  tally
}

// One patch holds less than a ripple, which could match by luck, so it's judged with its neighbors.
fn tally_around(tallies: [Tally], columns: Size, patch: Size) -> Tally {
  claim result.drawn >= tallies[patch].drawn
  claim if every tally in tallies { tally.is_exact() } { result.is_exact() }
  claim if every tally in tallies { tally.shared == 0 } { result.shared == 0 }

  var tally = tallies[patch]
  column = patch % columns
  for row_start in [patch - column - columns, patch - column, patch - column + columns] {
    for x in max(column - 1, 0)..min(column + 2, columns) {
      if row_start + x != patch and tallies.get(row_start + x) is some(other) { tally.add(other) }
    }
  }

  tally
}
