// The sea, which lies at the top of the shore and runs down over it. The shaders draw the water
// from the same formulas that give the sand its flows, so grains move where water is seen.
import math { pi, tau }
import shading { Vec2, cos, floor, fract, mix, sin, smoothstep }
import ./ripples { Waves }
import ./sand { Flow, Grain, Side }

// `power` is the strongest flow, and `spacing` is that of the ripples that the waves build.
pub table Swell | power: F32 | spacing: F32 {
  calm          | 44.0       | 6.0
  gentle        | 70.0       | 9.0
  lively        | 90.0       | 17.0
  storm         | 220.0      | 18.0
}

pub fn Swell.strongest_flow(self) -> Flow {
  claim if self == :calm { result < Grain.black.weight }
  claim if self != :storm { result <= ripples.sheet_flow }

  Flow(@power.to_int_clamped(0, 120))
}

const wave_seconds = 3.2
const wave_length = 124.0

// The sea's clock starts again after this many waves, before an F32 gets too coarse for it.
const waves_per_round = 2000.0
const round_seconds = wave_seconds * waves_per_round

// `level` is the row that still water would reach. `slant` is how far the waves are turned from
// running straight in, as columns for each row.
pub data Sea {
  size: Vec2,
  time: F32 = 1.2,
  level: F32,
  slant: F32 = 0,
  power: F32 = Swell.gentle.power,
  spacing: F32 = Swell.gentle.spacing,
}

pub fn Sea.at_low_tide(size: Vec2) -> Sea { Sea { size, level: level_for(size, 0) } }

// `flood` runs from 0.0 at low tide to 1.0 when the whole shore is well covered.
fn level_for(size: Vec2, flood: F32) -> F32 { mix(size.y * 0.065, size.y + 110, flood) }

// The waves change gradually, so that a new swell doesn't make the picture jump.
pub fn Sea.step(edit self, seconds: F32, flood: F32, swell: Swell, slant: F32) {
  @time = (@time + seconds).floor_mod(round_seconds)
  @level = level_for(@size, flood)
  @power = mix(@power, swell.power, seconds * 1.5)
  @spacing = mix(@spacing, swell.spacing, seconds * 1.5)
  @slant = mix(@slant, slant, seconds * 0.5)
}

pub fn Sea.waves(self) -> Waves { Waves { spacing: @spacing, heading: F32(1).atan2(@slant) } }

// How far a place is toward the land, in rows. It's the same all along a wave's crest.
pub fn Sea.inland(self, at: Vec2) -> F32 { at.y + @bend(at.x) }

// Here and in `reach`, each sine makes whole turns in a round of the clock, so that it never jumps.
fn Sea.bend(self, x: F32) -> F32 {
  turn = @time / round_seconds * tau
  (x - @size.x / 2) * @slant + sin(x * 0.017 + turn * 132) * 5 + sin(x * 0.043 - turn * 214) * 2
}

// This goes up by 1.0 with each wave, and is a whole number as a crest passes.
pub fn Sea.phase(self, inland: F32) -> F32 { @time / wave_seconds - inland / wave_length }

// How far past the sea's level the latest wave will run, in this column. No two run alike.
pub fn Sea.reach(self, x: F32) -> F32 {
  turn = floor(@phase(@level)) / waves_per_round * tau
  lobes = sin(x * 0.023 + turn * 764) * 0.24 + sin(x * 0.071 - turn * 541) * 0.1
  (9 + min(@power, 110) * 0.16) * (1 + lobes)
}

// Where the water ends in this column, measured as `inland` is. A wave runs up quickly, and drains
// back slowly.
pub fn Sea.edge(self, x: F32) -> F32 {
  @level + @reach(x) * sin(fract(@phase(@level)).pow(0.7) * pi)
}

// How many rows of water lie between a place and the water's edge. It's negative on dry sand.
pub fn Sea.cover(self, at: Vec2) -> F32 { @edge(at.x) - @inland(at) }

// The row at which the water ends in this column.
fn Sea.last_row(self, x: F32) -> F64 { F64(@edge(x) - @bend(x)) }

// The flow in open water, which runs toward the land under a crest and back under a trough. Less of
// it reaches the bottom as the water deepens.
pub fn Sea.surge(self, inland: F32) -> F32 {
  @power * cos(@phase(inland) * tau) * mix(1, 0.86, smoothstep(60, 380, @level - inland))
}

// The thin water near the edge takes this many rows to gain its full strength.
pub const thin_water_rows = 24

// The flow over each cell of a bed. The waves take a few seconds to die down to a weaker swell, but
// the sand feels no more than `swell` from the start.
pub fn Sea.flows(self, columns: Side, rows: Side, swell: Swell) -> List<Flow> {
  claim result.size == columns * rows
  claim every flow in result { flow.abs() <= swell.strongest_flow() }

  // No water runs past its edge.
  claim every cell, flow in result {
    flow == 0 or F64(cell / columns) < @last_row(F32(cell % columns))
  }

  strongest = swell.strongest_flow()

  // A wave is alike all along its crest, so its surge is only worked out once for each row.
  surges = List.filled_by(rows + 2 * most_bend, row => F64(@surge(F32(row - most_bend))))
  bends = List.filled_by(columns, x => @bend(F32(x)).round().to_int_clamped(-most_bend, most_bend))
  edges = List.filled_by(columns, x => @last_row(F32(x)))
  var flows = List<Flow>.filled(columns * rows, 0)
  for y in 0..rows {
    for x in 0..columns {
      if F64(y) < edges[x] {
        flow = surges[y + bends[x] + most_bend] * min((edges[x] - F64(y)) / thin_water_rows, 1.0)
        flows[y * columns + x] = Flow(flow.to_int_clamped(-strongest, strongest))
      }
    }
  }

  flows
}

const most_bend = 400
