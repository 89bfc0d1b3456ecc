// A rake, whose tines dig furrows and heap what they dig up on both sides. Places are in cells, and
// the middle of the first cell is (0, 0).
import math { tau }
import shading { Vec2, cos, saturate, vec2 }
import ./sand { Bed, Grain }

// `spacing` is the distance from one furrow to the next, and `depth` is in grains.
pub table Rake | label: Str    | tines: Int | spacing: F32 | depth: F32 {
  fine         | "Fine rake"   | 4          | 5.0          | 340.0
  medium       | "Medium rake" | 2          | 9.0          | 480.0
  broad        | "Broad rake"  | 2          | 17.0         | 680.0
}

// How far a tine is to the side of the rake's middle.
pub fn Rake.tine_offset(self, tine: Int) -> F32 { (F32(tine) - F32(@tines - 1) / 2) * @spacing }

// A rake that's being pulled through the sand. `heading` is the way that it's going.
pub data Stroke { rake: Rake, at: Vec2, heading: Vec2? = none }

// Pulls the rake toward a place, a cell at a time. Its head swings round gradually, as a real one
// does, so that a shaky hand still draws a smooth curve.
pub fn Stroke.pull_to(edit self, edit bed: Bed, goal: Vec2) {
  for _ in 0..(goal - @at).length().to_int_clamped() {
    toward = (goal - @at).normalize_or_zero()
    heading = (@heading else toward).mix(toward, 0.3).normalize() else toward
    @at += toward
    @heading = heading
    for tine in 0..@rake.tines {
      at = @at + heading.perpendicular() * @rake.tine_offset(tine)
      Tine { rake: @rake, at, heading }.dig(edit bed)
    }
  }
}

data Tine { rake: Rake, at: Vec2, heading: Vec2 }

// A cell near a tine, and where it lies from the tine, as a share of the rake's spacing. x is along
// the stroke and y is across it. `height` and `black` are what it had before the tine began to dig.
data Spot { cell: Size, offset: Vec2, height: F32, black: F32 }

// Gathers what stands above the furrow's floor, and spills it on the banks.
fn Tine.dig(self, edit bed: Bed) {
  middle = bed.cell_at(@at) else return
  spots = @spots(bed)
  var pale = 0, black = 0
  for spot in spots {
    from_tine = spot.offset.length()
    excess = spot.height - (sand.level - @rake.depth * cos(from_tine * tau))
    if from_tine > 0.45 or excess < 1 { continue }

    // Most of the heavy black grains slip past the tine, which is why a furrow is dark.
    black_share = spot.black / spot.height * 0.15
    black += gather(edit bed, :black, spot.cell, middle, excess * black_share)
    pale += gather(edit bed, :pale, spot.cell, middle, excess * (1 - black_share))
  }

  whole_bank = spots.sum(spot => bank_share(spot.offset))
  for spot in spots {
    share = bank_share(spot.offset) / max(whole_bank, 0.001)
    if share == 0 { continue }
    bed.rake(:pale, middle, spot.cell, grains(F32(pale) * share))
    bed.rake(:black, middle, spot.cell, grains(F32(black) * share))
  }
}

fn Tine.spots(self, bed: Bed) -> List<Spot> {
  reach = (@rake.spacing * 0.9).to_int_clamped(1, 99)
  var spots = List<Spot>()
  for dy in -reach..=reach {
    for dx in -reach..=reach {
      place = @at.map(F32.round) + vec2(F32(dx), F32(dy))
      cell = bed.cell_at(place) else continue
      away = (place - @at) / @rake.spacing
      offset = vec2(away.dot(@heading), away.cross(@heading))
      spots.push(Spot { cell, offset, height: F32(bed.height(cell)), black: F32(bed.black[cell]) })
    }
  }

  spots
}

// Rakes grains into a pile, and returns how many that took from the cell.
fn gather(edit bed: Bed, grain: Grain, cell: Size, pile: Size, amount: F32) -> Int {
  wanted = min(grains(amount), bed.count(grain, cell))
  bed.rake(grain, cell, pile, wanted)
  wanted
}

// The banks are two soft mounds, one on each side of the tine and halfway to its neighbor.
fn bank_share(offset: Vec2) -> F32 {
  saturate(1 - vec2(offset.x * 1.8, (offset.y.abs() - 0.52) * 3).length_squared()).powi(2)
}

fn grains(amount: F32) -> u16 { u16(amount.round().to_int_clamped(0, u16.max_value())) }
