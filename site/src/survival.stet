// How much of a drawing survives. The heights that the rake left are compared with the heights
// that are there now, one small patch of the shore at a time.
//
// This file has all the code that runs, and `survey` is the place to start. The words that its
// claims use are defined in survival_spec.stet, and the lemmas are in survival_proofs.stet.
import shading { Vec2, vec2 }
import ./patch_grid { patch_side }
import ./sand { Bed }

part survival_spec, survival_proofs

pub type Percent = Int where 0 <= it <= 100

// `patches` come in rows of `columns`. `whole` is their average, in which each counts for as much
// as was drawn in it. It's none if nothing was drawn.
pub data Survey { columns: Size, patches: List<Percent>, whole: Percent? }

pub fn survey(bed: Bed) -> Survey {
  claim is_survey_of(bed, result)

  // There's a figure whenever a rake has left any cell above or below level.
  claim (result.whole is none) == is_blank(bed)

  // No patch scores more than its ceiling.
  claim every k, percent in result.patches { percent <= bed.ceilings[k] }

  // Short of that, a drawing that's just as the rake left it has wholly survived. None survives on
  // flat sand.
  claim if is_as_left(bed) and has_no_ceiling(bed) { result.whole is none or result.whole == 100 }
  claim if is_flat(bed) { result.whole is none or result.whole == 0 }

  // The same goes for each patch, and there's never gold in one where nothing was drawn.
  claim every k, percent in result.patches {
    is_drawn = is_drawn_in(bed, k % patches_across(bed), k / patches_across(bed))
    (percent == bed.ceilings[k] or not (is_drawn and is_as_left(bed)))
      and (percent == 0 or (is_drawn and not is_flat(bed)))
  }

  across = bed.grid.across
  var tallies = List<Tally>()
  for k in 0..bed.grid.size() { tallies.push(tally_patch(bed, k % across, k / across)) }

  proof patches_cover_the_shore(bed)
  judge(bed, tallies)
}

// The figures of just those patches that are judged by sand in a box, since a whole survey is too
// slow for each move of a rake.
pub fn survey_near(bed: Bed, low: Vec2, high: Vec2) -> List<Percent?> {
  claim result.size == bed.ceilings.size
  claim every k, percent in result { percent is none or percent == figure_of(bed, k) }

  across = bed.grid.across
  List.filled_by(bed.ceilings.size, patch => {
    corner = vec2(F32(patch % across), F32(patch / across)) * patch_side
    (first, last) = (corner - patch_side, corner + 2 * patch_side)
    is_near = first.x <= high.x and first.y <= high.y and low.x <= last.x and low.y <= last.y
    if is_near { some(score_patch(bed, [], patch)) } else { none }
  })
}

pub fn patch_of(bed: Bed, cell: Size) -> Size {
  claim result % patches_across(bed) == cell % bed.columns / 8
  claim result / patches_across(bed) == cell / bed.columns / 8

  (x, y) = (cell % bed.columns, cell / bed.columns)
  y / patch_side * bed.grid.across + x / patch_side
}

// ## Scoring

// Scores every patch from its tally, and averages them.
fn judge(bed: Bed, tallies: [Tally]) -> Survey {
  proved require are_tallies_of(bed, tallies) and tallies.size == bed.ceilings.size
  spec is_exact = is_as_left(bed)
  spec is_lost = is_flat(bed)
  claim is_survey_of(bed, result)
  claim (result.whole is none) == every tally in tallies { tally.drawn == 0 }
  claim if is_exact and has_no_ceiling(bed) { result.whole is none or result.whole == 100 }
  claim if is_lost { result.whole is none or result.whole == 0 }
  claim every k, percent in result.patches {
    (percent == bed.ceilings[k] or not (tallies[k].drawn > 0 and is_exact))
      and (percent == 0 or (tallies[k].drawn > 0 and not is_lost))
  }

  var patches = List<Percent>(), drawn = 0, kept = 0
  for k, own in tallies {
    invariant if is_exact and has_no_ceiling(bed) { kept == drawn * 100 }
    invariant if is_lost { kept == 0 }
    invariant drawn == range_list(0, k).sum(done => weight_of(bed, done))
    invariant kept == range_list(0, k).sum(done => weight_of(bed, done) * figure_of(bed, done))

    // Most patches are blank, and a survey is quicker for not asking about those.
    percent = if own.drawn > 0 { score_patch(bed, tallies, k) } else { 0 }
    patches.push(percent)
    drawn += own.drawn
    kept += own.drawn * percent
  }

  whole: Percent? = if drawn > 0 { Percent(kept / drawn) } else { none }
  Survey { columns: bed.grid.across, patches, whole }
}

// Here and below, `known` has the tallies that have been made already, from the first patch on.
fn score_patch(bed: Bed, known: [Tally], patch: Size) -> Percent {
  proved require are_tallies_of(bed, known) and patch < bed.ceilings.size
  claim result == figure_of(bed, patch)
  claim if is_as_left(bed) and weight_of(bed, patch) > 0 { result == bed.ceilings[patch] }
  claim if is_flat(bed) { result == 0 }

  (column, row) = (patch % bed.grid.across, patch / bed.grid.across)
  if tally_at(bed, known, column, row).drawn == 0 { return 0 }
  min(tally_around(bed, known, column, row).percent(), bed.ceilings[patch])
}

// ## Tallies

// Sums over raked cells, whose heights are measured from level. `drawn` sums the squares of the
// heights that were left, `now` the squares of today's, and `shared` the products of the two.
data Tally { drawn: Size = 0, now: Size = 0, shared: Int = 0 }

fn Tally.add(edit self, other: Tally) {
  @drawn += other.drawn
  @now += other.now
  @shared += other.shared
}

// A furrow has to keep both its depth and its shape, so this is the lesser of the two. One that has
// grown deeper still counts in full.
fn Tally.percent(self) -> Percent {
  claim result == score(@drawn, @now, @shared)
  claim if @is_exact() and @drawn > 0 { result == 100 }
  claim if @shared == 0 { result == 0 }

  if @shared <= 0 or @drawn == 0 or @now == 0 { return 0 }
  depth = 100 * @shared / @drawn
  shape = depth * @shared / @now
  min(min(depth, shape), 100)
}

// One patch holds less than a ripple, which could match by luck, so it's judged with its neighbors.
fn tally_around(bed: Bed, known: [Tally], column: Size, row: Size) -> Tally {
  proved require are_tallies_of(bed, known)
  claim every product: Product { result.of(product) == block_sum(bed, product, column, row) }
  claim result.drawn >= patch_sum(bed, :drawn, column, row)
  claim result.keeps_extremes_of(bed)

  var tally = Tally {}
  for dy in [-1, 0, 1] {
    for dx in [-1, 0, 1] { tally.add(tally_at(bed, known, column + dx, row + dy)) }
  }

  tally
}

// Past the edge of the shore, there's nothing to count.
fn tally_at(bed: Bed, known: [Tally], column: Int, row: Int) -> Tally {
  proved require are_tallies_of(bed, known)
  claim result.is_of(bed, column, row) and result.keeps_extremes_of(bed)

  if not bed.grid.has(column, row) { return Tally {} }
  known.get(row * bed.grid.across + column) else tally_patch(bed, column, row)
}

fn tally_patch(bed: Bed, column: Size, row: Size) -> Tally {
  proved require column < patches_across(bed) and row < patches_down(bed)
  claim result.is_of(bed, column, row)
  claim (result.drawn > 0) == is_drawn_in(bed, column, row)
  claim if is_as_left(bed) { result.is_exact() }
  claim if is_flat(bed) { result.shared == 0 }

  var tally = Tally {}
  for y in row * patch_side..min((row + 1) * patch_side, bed.rows) {
    invariant every product: Product {
      tally.of(product) == range_list(row * 8, y).sum(done => line_sum(bed, product, column, done))
    }

    invariant tally.drawn > 0 or every done in row * 8..y {
      every x in column * 8..min(column * 8 + 8, bed.columns) { not is_marked(bed, x, done) }
    }

    spec above = tally
    for x in column * patch_side..min((column + 1) * patch_side, bed.columns) {
      invariant every product: Product {
        tally.of(product)
          == above.of(product) + range_list(column * 8, x).sum(done => term(bed, product, done, y))
      }

      invariant tally.drawn > 0 or every done in column * 8..x { not is_marked(bed, done, y) }

      cell = bed.cell(x, y)
      left = bed.drawing[cell] else continue
      (drawn, now) = (Int(left) - sand.level, Int(bed.height(cell)) - sand.level)
      tally.add(Tally { drawn: drawn * drawn, now: now * now, shared: drawn * now })
    }
  }

  tally
}
