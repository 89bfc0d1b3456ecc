// What moving water does to sand. It lifts grains from slopes that face it, and drops them a short
// hop later, behind the crest. It also loosens grains so that they roll downhill. Hopping builds up
// ridges that are about four hops apart, and rolling wears down all the rest.
import shading { Vec2, direction, random }
import ./sand { Bed, Flow, Grain, Shallows, has_same_record }

// A step only visits one row in this many, which spreads the work over several frames.
pub const steps_per_sweep = 4

// Water that's stronger than this is too rough for ripples, and planes the sand flat.
pub const sheet_flow = 96

// Water that's any weaker carries a grain no more than this many cells at once.
const longest_hop = 10

spec fn is_within_a_hop(bed: Bed, from: Size, to: Size) -> Bool {
  (dx, dy) = (to % bed.columns - from % bed.columns, to / bed.columns - from / bed.columns)
  dx * dx + dy * dy <= longest_hop * longest_hop
}

// The rule that the water keeps, whatever it does to the sand.
pub spec fn is_water_work(before: Bed, after: Bed, flows: [Flow]) -> Bool {
  after.columns == before.columns and after.rows == before.rows and every cell, flow in flows {
    (after.pale[cell] >= before.pale[cell] or flow.abs() >= Grain.pale.weight)
      and (after.black[cell] >= before.black[cell] or flow.abs() >= Grain.black.weight)
      and (after.height(cell) == before.height(cell) or flow != 0)
      and after.height(cell) <= max(before.height(cell), sand.highest_heap)
  }
}

// If no cell can lose a black grain, then none can gain one either.
pub proof fn weak_water_leaves_black(before: Bed, after: Bed, flows: [Flow]) {
  require flows.size == before.size() and is_water_work(before, after, flows)
  require every flow in flows { flow.abs() < Grain.black.weight }
  claim after.black == before.black
}

// The waves build ripples that are `spacing` cells apart. They run toward `heading`, which is an
// angle from the x axis.
pub data Waves { spacing: F32, heading: F32 }

// Rocks the sand for one step. `flows` has a Flow for each cell, and `step` counts the steps.
pub fn rock(edit bed: Bed, flows: [Flow], waves: Waves, step: u32) {
  require flows.size == bed.size()

  // No cell loses a grain unless the water over it is strong enough for that kind, dry sand stays
  // as it is, and so does the record of the drawing. No cell is heaped too high.
  claim is_water_work(old bed, bed, flows)
  claim has_same_record(old bed, bed)

  // Only a sheet flow carries a grain further than a hop.
  claim before Bed.carry(shore, _, _, from, to, _) {
    flows[from].abs() > sheet_flow or is_within_a_hop(shore, from, to)
  }

  eddies = List.filled_by(eddy_count, k => Eddy.new(waves, Int(step) * eddy_count + k))
  var dice = step *% 0x9e37_79b9

  // The order of the rows nudges ripples toward the sea, which offsets the push of the swash.
  first_row = steps_per_sweep - 1 - Int(step % steps_per_sweep)
  for y in first_row..bed.rows by steps_per_sweep {
    for x in 0..bed.columns {
      here = bed.cell(x, y)
      flow = flows[here]
      if flow.abs() < Grain.pale.weight { continue }

      dice = dice *% 1_664_525 +% 1_013_904_223
      eddy = eddies[(dice >> 24) % eddy_count]
      luck = F64((dice >> 8) & 0xffff) / 65_536
      way: Way = if flow > 0 { 1 } else { -1 }
      if flow.abs() > sheet_flow {
        even_out(edit bed, flows, here, eddy.surge.cell_from(bed, x, y, 1))
        continue
      }

      lifted = exposure(bed, x, y, eddy, way, luck) * hop_rate
      move_mixed(edit bed, flows, here, eddy.hop.cell_from(bed, x, y, way), lifted, black_hop, luck)
      below = eddy.roll.cell_from(bed, x, y, 1)
      loosened = F64(bed.height(here) - bed.height(below)) * eddy.roll_rate
      move_mixed(edit bed, flows, here, below, loosened, black_roll, luck)
    }
  }
}

// What one step's water did to a bed. It does just the same to any other with the same shallows.
pub type Wash { before: Shallows, after: Shallows }
  claim @after.has_grains_of(@before)

pub spec fn Wash.is_work_of(self, flows: [Flow]) -> Bool {
  @before.pale.size <= flows.size and every cell in 0..@before.pale.size {
    (flow, was, now) = (
      flows[cell],
      @before.pale[cell] + @before.black[cell],
      @after.pale[cell] + @after.black[cell],
    )

    (@after.pale[cell] >= @before.pale[cell] or flow.abs() >= Grain.pale.weight)
      and (@after.black[cell] >= @before.black[cell] or flow.abs() >= Grain.black.weight)
      and (now == was or flow != 0)
      and now <= max(was, sand.highest_heap)
  }
}

// How many cells, from the first, have any part in what the water does. It feels the slope of the
// sand up to half a ripple past its edge.
pub fn shallow_cells(flows: [Flow], columns: sand.Side, waves: Waves) -> Size {
  claim result <= flows.size and every cell in result..flows.size { flows[cell] == 0 }

  var wet = flows.size
  while wet > 0 and flows[wet - 1] == 0 { wet -= 1 }
  min(wet + ((waves.spacing / 2).to_int_clamped(0, 99) + 2) * columns, flows.size)
}

// Rocks a bed, and remembers that. `cells` comes from `shallow_cells`.
pub fn Wash.of(edit bed: Bed, cells: Size, flows: [Flow], waves: Waves, step: u32) -> Wash {
  proved require flows.size == bed.size() and cells <= flows.size
  proved require every cell in cells..flows.size { flows[cell] == 0 }
  claim is_water_work(old bed, bed, flows) and has_same_record(old bed, bed)
  claim result.is_work_of(flows)

  before = bed.shallows(cells)
  rock(edit bed, flows, waves, step)
  Wash { before, after: bed.shallows(cells) }
}

// Does the same to another bed, or returns false if its shallows are different. `flows` is only
// for the claims.
pub fn Wash.repeat(self, edit bed: Bed, flows: [Flow]) -> Bool {
  proved require flows.size == bed.size() and @is_work_of(flows)
  claim is_water_work(old bed, bed, flows) and has_same_record(old bed, bed)
  claim result or identical(bed, old bed)

  if not bed.has_shallows(@before) { return false }
  bed.set_shallows(@after)
  true
}

const hop_rate = 0.082

// Black grains are heavy, so they hop less readily than pale ones and roll more readily. That's
// what sorts them into the troughs.
const black_hop = 0.1
const black_roll = 1.7

// How squarely a cell faces the oncoming water. Water follows a broad slope without scouring it, so
// that much is left out. The luck is what starts ripples on flat sand.
inline fn exposure(bed: Bed, x: Column, y: Column, eddy: Eddy, way: Way, luck: F64) -> F64 {
  facing = eddy.near.rise(bed, x, y, way) - eddy.far.rise(bed, x, y, way) * 0.25
  min(facing + (luck - 0.5) * 200, 390.0)
}

// Moves about `amount` grains in a brisk flow, and fewer in a weak one, in the mix that the cell
// has.
inline fn move_mixed(
  edit bed: Bed,
  flows: [Flow],
  from: Size,
  to: Size,
  amount: F64,
  black_readiness: F64,
  luck: F64,
) {
  if amount <= 0 { return }
  strength = F64(flows[from].abs())
  share = amount / F64(bed.height(from) + 1)
  pale = share * F64(bed.pale[from]) * eagerness(:pale, strength)
  black = share * F64(bed.black[from]) * eagerness(:black, strength)
  bed.carry(flows, :pale, from, to, whole_grains(pale, luck))
  bed.carry(flows, :black, from, to, whole_grains(black * black_readiness, luck))
}

// Grains stir as soon as the water can lift them, and they're all in motion when it's a bit
// stronger.
inline fn eagerness(grain: Grain, strength: F64) -> F64 {
  min((strength - F64(grain.weight)) / 14, 1.0)
}

// Rounds up by chance, so that even a fraction of a grain moves now and then.
inline fn whole_grains(amount: F64, luck: F64) -> u16 {
  u16((amount + luck).to_int_clamped(0, u16.max_value()))
}

// Gives another cell half of what it lacks of each kind, which both levels and mixes the sand.
fn even_out(edit bed: Bed, flows: [Flow], from: Size, to: Size) {
  bed.carry(flows, :pale, from, to, bed.pale[from].saturating_sub(bed.pale[to]) / 2)
  bed.carry(flows, :black, from, to, bed.black[from].saturating_sub(bed.black[to]) / 2)
}

// ## Eddies

type Column = Int where 0 <= it < 2048
type Way = Int where -1 <= it <= 1
type Reach = Int where -99 <= it <= 99

data Offset { dx: Reach, dy: Reach }

type Hop = Offset where it.is_hop()

fn Offset.is_hop(self) -> Bool { @dx * @dx + @dy * @dy <= longest_hop * longest_hop }

// An offset is in whole cells, so it's rounded up or down by chance, and is right on average.
fn Offset.near(to: Vec2, seed: Int) -> Offset {
  Offset {
    dx: (to.x + random(seed)).floor().to_int_clamped(-99, 99),
    dy: (to.y + random(seed + 1)).floor().to_int_clamped(-99, 99),
  }
}

inline fn Offset.cell_from(self, bed: Bed, x: Column, y: Column, way: Way) -> Size {
  claim if x < bed.columns and y < bed.rows and @is_hop() {
    is_within_a_hop(bed, bed.cell(x, y), result)
  }

  proof edge_shortens(x, @dx, way, bed.columns)
  proof edge_shortens(y, @dy, way, bed.rows)
  bed.cell(x + @dx * way, y + @dy * way)
}

// The edge of the bed can only cut a move short.
proof fn edge_shortens(from: Column, reach: Reach, way: Way, side: sand.Side) {
  spec moved = (from + reach * way).clamp(0, side - 1) - from
  claim if from < side { moved * moved <= reach * reach }

  if from < side { squares_grow(moved.abs(), reach.abs()) }
}

proof fn squares_grow(less: Int, more: Int) {
  require 0 <= less <= more
  claim less * less <= more * more
}

// How much higher the sand is this far downstream than this far upstream.
inline fn Offset.rise(self, bed: Bed, x: Column, y: Column, way: Way) -> F64 {
  F64(bed.height(@cell_from(bed, x, y, way)) - bed.height(@cell_from(bed, x, y, -way)))
}

// Water never runs quite straight. Each cell draws one of these slightly different flows, which
// keeps the ripples from lining up with the grid.
data Eddy { hop: Hop, near: Offset, far: Offset, surge: Offset, roll: Hop, roll_rate: F64 }

const eddy_count = 128

fn Eddy.new(waves: Waves, number: Int) -> Eddy {
  seed = number * 12

  // Three eddies in eight curl back against the flow. A hop builds a ripple whichever way it goes,
  // but also shifts it that way, so without them a tide would leave a line wherever the last wave
  // had pushed it.
  curl: F32 = if number / 4 % 8 < 3 { -1 } else { 1 }
  along = direction(waves.heading + (random(seed) - 0.5) * 1.6) * waves.spacing * curl
  (is_sideways, way) = (number % 2 == 0, if number % 4 < 2 { 1 } else { -1 })
  Eddy {
    hop: Offset.near(along * (0.22 + random(seed + 1) * 0.14), seed + 2),
    near: Offset.near(along / 8, seed + 4),
    far: Offset.near(along / 2, seed + 6),
    surge: Offset.near(direction(random(seed + 8) * 6.28) * (random(seed + 9) * 30), seed + 10),
    roll: if is_sideways { Offset { dx: way, dy: 0 } } else { Offset { dx: 0, dy: way } },
    roll_rate: F64(waves.spacing) * if is_sideways { 0.004 } else { 0.013 },
  }
}
