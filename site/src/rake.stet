// A rake, whose tines dig furrows and heap what they dig up on both sides. Places are in cells, and
// the middle of the first cell is (0, 0).
import math { tau }
import shading { Vec2, cos, saturate, vec2 }
import ./sand { Bed, Grain, is_rake_work }

// `spacing` is the width of one furrow with its banks, and `depth` is in grains.
pub table Rake | tines: Int | spacing: F32 | depth: F32 {
  fine         | 4          | 5.0          | 340.0
  medium       | 2          | 9.0          | 480.0
  broad        | 1          | 17.0         | 620.0
}

// How far a tine is to the side of the rake's middle.
pub fn Rake.tine_offset(self, tine: Int) -> F32 { (F32(tine) - F32(@tines - 1) / 2) * @spacing }

// Where a tine is, if the rake's middle is `at` a place and its head faces along `heading`.
pub fn Rake.tine_at(self, tine: Int, at: Vec2, heading: Vec2) -> Vec2 {
  at + heading.perpendicular() * @tine_offset(tine)
}

// A rake that's being pulled through the sand. `heading` is the way that its head faces, and is
// none until it has moved.
pub data Stroke { rake: Rake, at: Vec2, heading: Vec2? = none }

// The corners of a box that holds every cell which a pull toward `goal` could touch.
pub fn Stroke.reach(self, goal: Vec2) -> (Vec2, Vec2) {
  margin = @rake.tine_offset(@rake.tines - 1) + @rake.spacing + 1
  (@at.min(goal) - margin, @at.max(goal) + margin)
}

// One cell's length of a stroke. `heading` is the way that the rake's head was facing.
pub data Scrape { rake: Rake, from: Vec2, to: Vec2, heading: Vec2 }

// Pulls the rake toward a place, a cell at a time. No sand moves until the scrapes are dug.
pub fn Stroke.pull_to(edit self, goal: Vec2) -> List<Scrape> {
  var scrapes = List<Scrape>()
  for _ in 0..(goal - @at).length().to_int_clamped() {
    toward = (goal - @at).normalize_or_zero()
    scrapes.push(@scrape(@at + toward, toward))
  }

  scrapes
}

// Takes the rake to just this place, which is about a cell away.
pub fn Stroke.step_to(edit self, to: Vec2) -> Scrape { @scrape(to, (to - @at).normalize_or_zero()) }

// The rake's head swings round gradually, as a real one does, so that a shaky hand still draws a
// smooth curve.
pub fn swing(heading: Vec2?, toward: Vec2) -> Vec2 {
  (heading else toward).mix(toward, 0.3).normalize() else toward
}

fn Stroke.scrape(edit self, to: Vec2, toward: Vec2) -> Scrape {
  scrape = Scrape { rake: @rake, from: @at, to, heading: swing(@heading, toward) }
  (@at, @heading) = (to, scrape.heading)
  scrape
}

// Makes this scrape in a bed, and returns whether it moved any sand.
pub fn Scrape.dig(self, edit bed: Bed) -> ignorable Bool {
  claim is_rake_work(old bed, bed)

  var moved_sand = false
  for tine in 0..@rake.tines {
    at = @rake.tine_at(tine, @to, @heading)
    has_dug = Tine { rake: @rake, at, heading: @heading }.dig(edit bed)
    if has_dug { moved_sand = true }
  }

  moved_sand
}

data Tine { rake: Rake, at: Vec2, heading: Vec2 }

// A cell near a tine, and where it lies from the tine, as a share of the rake's spacing. x is along
// the stroke and y is across it.
data Spot { cell: Size, offset: Vec2 }

// Heavy black grains slip off the banks and past the tine, which is why a furrow is dark. Then the
// tine scoops out the pale grains that stand above the furrow's floor, and spills them on the
// banks. Here and below, the result is whether any grain moved.
fn Tine.dig(self, edit bed: Bed) -> Bool {
  claim is_rake_work(old bed, bed)

  pile = bed.cell_at(@at) else return false
  spots = @spots(bed)
  slipping = spots.map(spot => F32(bed.black[spot.cell]) * bank_share(spot.offset) * @slip_rate())
  floor = spots.map(spot => floor_share(spot.offset))
  moved_black = move_by_pile(edit bed, :black, spots, slipping, pile, floor)
  scooped = spots.map(spot => @excess(F32(bed.height(spot.cell)), spot.offset))
  banks = spots.map(spot => bank_share(spot.offset))
  moved_pale = move_by_pile(edit bed, :pale, spots, scooped, pile, banks)
  moved_black or moved_pale
}

// A wider tine takes more steps to pass a cell, so less slips at each.
fn Tine.slip_rate(self) -> F32 { 0.4 / @rake.spacing }

fn Tine.excess(self, height: F32, offset: Vec2) -> F32 {
  if offset.length() > 0.45 { return 0 }
  height - (sand.level - @rake.depth * cos(offset.length() * tau))
}

// Gathers an amount from each spot into a pile, and then shares the pile out among the spots.
fn move_by_pile(
  edit bed: Bed,
  grain: Grain,
  spots: [Spot],
  amounts: [F32],
  pile: Size,
  shares: [F32],
) -> Bool {
  claim is_rake_work(old bed, bed)

  var gathered = 0, has_moved = false
  for k, spot in spots {
    wanted = min(grains(amounts[k]), bed.count(grain, spot.cell))
    if wanted > 0 and bed.rake(grain, spot.cell, pile, wanted) { has_moved = true }
    gathered += wanted
  }

  per_share = F32(gathered) / max(shares.sum(), 0.001)
  for k, spot in spots {
    if shares[k] > 0 and bed.rake(grain, pile, spot.cell, grains(shares[k] * per_share)) {
      has_moved = true
    }
  }

  has_moved
}

fn Tine.spots(self, bed: Bed) -> List<Spot> {
  reach = (@rake.spacing * 0.9).to_int_clamped(1, 99)
  var spots = List<Spot>()
  for dy in -reach..=reach {
    for dx in -reach..=reach {
      place = @at.map(F32.round) + vec2(F32(dx), F32(dy))
      cell = bed.cell_at(place) else continue
      away = (place - @at) / @rake.spacing
      spots.push(Spot { cell, offset: vec2(away.dot(@heading), away.cross(@heading)) })
    }
  }

  spots
}

// What slips off the banks lands just ahead of the tine, which then digs down through it.
fn floor_share(offset: Vec2) -> F32 { saturate(1 - ((offset - vec2(0.3, 0)) * 3).length_squared()) }

// The banks are two soft mounds, one on each side of the tine and halfway to its neighbor.
fn bank_share(offset: Vec2) -> F32 {
  saturate(1 - vec2(offset.x * 1.8, (offset.y.abs() - 0.52) * 3).length_squared()).powi(2)
}

fn grains(amount: F32) -> u16 { u16(amount.round().to_int_clamped(0, u16.max_value())) }
