// The sand of the shore, as whole grains on a grid. Other modules can only change a Bed through
// these methods, so the rules here hold whatever the rake and the waves ask for.
import shading { Vec2 }
import ./patch_grid { Grid }
import ./survival { Percent, patch_of }

// `weight` is the weakest flow that can move a grain, and `per_cell` is how many a level cell has.
pub table Grain | weight: Flow | per_cell: u16 {
  pale          | 20           | 1600
  black         | 45           | 400
}

// A cell's height is the number of grains in it, and this is the height of a flat shore.
pub const level = 2000

claim level == Grain.pale.per_cell + Grain.black.per_cell

// Still water moves nothing, and black grains are the heavy ones.
claim 0 < Grain.pale.weight < Grain.black.weight

// Water heaps no cell higher than this. Ripples seldom come near it, but the bank at the edge of a
// stone's shelter would otherwise grow with every tide.
pub const highest_heap = 2 * level

// How hard the water runs over a cell: toward the land if it's positive, and toward the sea if it's
// negative. It's 0 on dry sand.
pub type Flow = i8 where -120 <= it <= 120

pub type Side = Int where 1 <= it <= 2048

// Cells come in rows, from the sea to the land. `drawing` has the height at which a rake last left
// each cell, or none if no rake has disturbed it. While `strokes_wait`, those heights go in
// `waiting` instead, where they don't count yet. `ceilings` has the most that each patch can score,
// which is 100 until a tide has ended or a waiting stroke has come near. `touched` marks the
// patches that such a stroke has been in since they were last capped.
pub type Bed {
  pub readonly columns: Side,
  pub readonly rows: Side,
  pub readonly grid: Grid,
  pub readonly pale: List<u16>,
  pub readonly black: List<u16>,
  pub readonly drawing: List<i32?>,
  pub readonly waiting: List<i32?>,
  pub readonly strokes_wait: Bool = false,
  pub readonly ceilings: List<Percent>,
  pub readonly touched: List<Bool>,
} where pale.size == columns * rows and black.size == pale.size and drawing.size == pale.size
  claim @grid == Grid.over(@columns, @rows)
  claim @waiting.size == @pale.size and @ceilings.size == @grid.size()
  claim @touched.size == @ceilings.size
  claim @strokes_wait or every left in @waiting { left is none }

  // No grain of either kind is ever made or lost, or turned into the other kind.
  claim @pale.sum() == @pale.size * Grain.pale.per_cell
  claim @black.sum() == @black.size * Grain.black.per_cell

pub fn Bed.flat(columns: Side, rows: Side) -> Bed {
  (size, grid) = (columns * rows, Grid.over(columns, rows))
  Bed {
    columns,
    rows,
    grid,
    pale: List.filled(size, Grain.pale.per_cell),
    black: List.filled(size, Grain.black.per_cell),
    drawing: List.filled(size, none),
    waiting: List.filled(size, none),
    ceilings: List.filled(grid.size(), 100),
    touched: List.filled(grid.size(), false),
  }
}

pub fn Bed.size(self) -> Size { @pale.size }

// The cell in column x and row y. Past an edge, it's the nearest cell inside.
pub inline fn Bed.cell(self, x: Int, y: Int) -> Size {
  claim result % @columns == x.clamp(0, @columns - 1) and result / @columns == y.clamp(0, @rows - 1)

  y.clamp(0, @rows - 1) * @columns + x.clamp(0, @columns - 1)
}

// The cell at a place, where the middle of the first cell is (0, 0), or none if it's off the shore.
pub fn Bed.cell_at(self, place: Vec2) -> Size? {
  x = try place.x.round().to_int(0, @columns - 1)
  y = try place.y.round().to_int(0, @rows - 1)
  @cell(x, y)
}

pub inline fn Bed.count(self, grain: Grain, cell: Size) -> u16 {
  match grain {
    :pale => @pale[cell]
    :black => @black[cell]
  }
}

pub inline fn Bed.height(self, cell: Size) -> i32 {
  claim result == @count(:pale, cell) + @count(:black, cell)

  i32(@pale[cell]) + @black[cell]
}

pub spec fn has_same_record(before: Bed, after: Bed) -> Bool {
  after.drawing == before.drawing
    and after.waiting == before.waiting
    and after.ceilings == before.ceilings
}

pub spec fn has_no_record(bed: Bed) -> Bool {
  every left in bed.drawing { left is none }
    and every left in bed.waiting { left is none }
    and survival.has_no_ceiling(bed)
}

// What's recorded of a cell, in the list that a stroke would go in now.
spec fn Bed.latest(self, cell: Int) -> i32? {
  if @strokes_wait { @waiting[cell] } else { @drawing[cell] }
}

// The rule that a rake keeps: each cell is either just as it was, or recorded at its new height. A
// stroke that waits alters nothing that the sand is judged by, and marks each patch that it
// touches.
pub spec fn is_rake_work(before: Bed, after: Bed) -> Bool {
  after.columns == before.columns
    and after.rows == before.rows
    and after.strokes_wait == before.strokes_wait
    and if before.strokes_wait {
      after.drawing == before.drawing
        and after.ceilings == before.ceilings
        and every patch, is_touched in before.touched { after.touched[patch] or not is_touched }
        and every cell in 0..after.size() {
          after.height(cell) == before.height(cell) or after.touched[patch_of(before, cell)]
        }
    }
    and every cell in 0..after.size() {
      after.latest(cell) == after.height(cell)
        or (after.latest(cell) == before.latest(cell)
          and after.pale[cell] == before.pale[cell]
          and after.black[cell] == before.black[cell])
    }
}

// Rakes up to `wanted` grains from one cell to another, and records the heights that this leaves.
// If no grain moves it records nothing, since those heights may be the waves' work, and it returns
// false.
pub fn Bed.rake(edit self, grain: Grain, from: Size, to: Size, wanted: u16) -> ignorable Bool {
  require from < @size() and to < @size()
  claim result == (@height(from) != (old self).height(from))
  claim is_rake_work(old self, self)
  claim every cell in 0..@size() {
    if @height(cell) == (old self).height(cell) {
      @latest(cell) == (old self).latest(cell)
    } else {
      (cell == from or cell == to) and @latest(cell) == @height(cell)
    }
  }

  // A patch loses its ceiling exactly when a stroke in it counts.
  claim every patch, ceiling in @ceilings {
    is_raked = @height(from) != (old self).height(from)
      and (patch == patch_of(self, from) or patch == patch_of(self, to))
    ceiling == if is_raked and not @strokes_wait { 100 } else { (old @ceilings)[patch] }
  }

  before = @height(from)
  @shift(grain, from, to, wanted)
  if @height(from) == before { return false }
  @record(from, @height(from))
  @record(to, @height(to))
  true
}

fn Bed.record(edit self, cell: Size, height: i32) {
  if @strokes_wait {
    @waiting[cell] = height
    @touched[patch_of(self, cell)] = true
  } else {
    @drawing[cell] = height
    @ceilings[patch_of(self, cell)] = 100
  }
}

// Going over a worn line makes the sand match the drawing better. So each patch that's judged by
// sand which a waiting stroke has touched is held to its score from just before that.
pub fn Bed.cap_touched(edit self, scores: [Percent?]) {
  require scores.size == @ceilings.size
  claim differs_only_in_ceilings(old self, self)
  claim every patch, ceiling in @ceilings {
    if survival.is_near_touched(old self, patch) {
      scores[patch] == ceiling
    } else {
      ceiling == (old @ceilings)[patch]
    }
  }

  @ceilings = List.filled_by(scores.size, patch => {
    if not @is_near_touched(patch) { return @ceilings[patch] }
    scores[patch] else panic("every patch in the rake's reach was scored")
  })

  @touched.fill(false)
}

pub spec fn differs_only_in_ceilings(before: Bed, after: Bed) -> Bool {
  identical(after, Bed { ..before, ceilings: after.ceilings, touched: after.touched })
}

// Whether a patch or one of the eight around it has been touched.
fn Bed.is_near_touched(self, patch: Size) -> Bool {
  claim result == survival.is_near_touched(self, patch)

  across = @grid.across
  (column, row) = (patch % across, patch / across)
  for dy in [-1, 0, 1] {
    for dx in [-1, 0, 1] {
      (x, y) = (column + dx, row + dy)
      if 0 <= x < across and @touched.get(y * across + x) == true { return true }
    }
  }

  false
}

pub fn Bed.make_strokes_wait(edit self) { @strokes_wait = true }

// The strokes that have waited start to count, at the heights that they left, and the next ones
// will count at once.
pub fn Bed.count_strokes(edit self) {
  claim are_strokes_counted(old self, self)

  waited = replace(edit @waiting, List.filled(@size(), none))
  @strokes_wait = false
  for cell, left in waited {
    if left is some(height) { @record(cell, height) }
  }
}

pub spec fn are_strokes_counted(before: Bed, after: Bed) -> Bool {
  identical(after.pale, before.pale)
    and identical(after.black, before.black)
    and after.columns == before.columns
    and after.rows == before.rows
    and not after.strokes_wait
    and every cell, left in before.waiting {
      after.drawing[cell] == if left is none { before.drawing[cell] } else { left }
    }
    and every patch, ceiling in after.ceilings {
      is_raked = any cell, left in before.waiting {
        left is not none and patch_of(before, cell) == patch
      }

      ceiling == if is_raked { 100 } else { before.ceilings[patch] }
    }
}

// Lets the water carry up to `wanted` grains from one cell to another. It can't if it's too weak to
// lift them, or if they would land where no water runs or on a full heap. `flows` has a Flow for
// each cell.
pub inline fn Bed.carry(edit self, flows: [Flow], grain: Grain, from: Size, to: Size, wanted: u16) {
  require flows.size == @size() and from < @size() and to < @size()
  claim if flows[from].abs() < grain.weight or flows[to] == 0 { identical(self, old self) }
  claim has_same_record(old self, self)

  if flows[from].abs() >= grain.weight and flows[to] != 0 {
    room = highest_heap - @height(to)
    if room > 0 { @shift(grain, from, to, min(wanted, u16(room))) }
  }
}

// The grains in a bed's first cells, which are those nearest the sea.
pub data Shallows { pale: List<u16>, black: List<u16> } where black.size == pale.size

pub spec fn Shallows.has_grains_of(self, other: Shallows) -> Bool {
  @pale.size == other.pale.size
    and @pale.sum() == other.pale.sum()
    and @black.sum() == other.black.sum()
}

pub fn Bed.shallows(self, cells: Size) -> Shallows {
  Shallows { pale: @pale[..cells], black: @black[..cells] }
}

pub fn Bed.has_shallows(self, shallows: Shallows) -> Bool {
  cells = shallows.pale.size
  @pale[..cells] == shallows.pale[..] and @black[..cells] == shallows.black[..]
}

// Rearranges the grains that are there.
pub fn Bed.set_shallows(edit self, shallows: Shallows) {
  proved require shallows.pale.size <= @size()
  proved require shallows.has_grains_of(@shallows(shallows.pale.size))

  cells = shallows.pale.size
  @pale[..cells].copy_from(shallows.pale)
  @black[..cells].copy_from(shallows.black)
}

// Ripples creep, and one that comes to lie where a lost line was would match it. So what each patch
// scores as a tide ends is the most that it can score from then on.
pub fn Bed.set_ceilings(edit self) {
  claim identical(self, Bed { ..old self, ceilings: @ceilings })
  claim every patch, ceiling in @ceilings { ceiling <= (old @ceilings)[patch] }
  claim survival.is_at_ceilings(self)

  @ceilings = survival.survey(self).patches
}

pub fn Bed.forget_drawing(edit self) {
  claim @pale == old @pale and @black == old @black
  claim has_no_record(self) and not @strokes_wait

  @drawing = List.filled(@size(), none)
  @waiting.fill(none)
  @strokes_wait = false
  @ceilings.fill(100)
}

inline fn Bed.shift(edit self, grain: Grain, from: Size, to: Size, wanted: u16) {
  match grain {
    :pale => shift_between(edit @pale, from, to, wanted)
    :black => shift_between(edit @black, from, to, wanted)
  }
}

// Moves as many of the wanted grains as the one cell has and the other has room for.
inline fn shift_between(edit counts: [u16], from: Size, to: Size, wanted: u16) {
  claim counts.sum() == (old counts).sum()

  moved = min(wanted, min(counts[from], u16.max_value() - counts[to]))
  counts[from] -= moved
  counts[to] += moved
}
