// Labyrinths. Like those on cathedral floors, each has a single path with no forks, which winds
// through every sector of every ring on its way to the middle.
import math { pi, tau }
import random { Rng }
import shading { Vec2, cos, direction, sin }

// The distance from one ring of the path to the next, in cells.
pub const pitch = 25.0

pub type Rings = Int where 1 <= it <= 5

// The rings are cut into this many equal sectors, and the path only turns where two of them meet.
type Sectors = Int where 3 <= it <= 5

// One sector of one ring. Ring 0 is the innermost, and `way` is 1 if the path runs clockwise here.
data Arc { ring: Int, sector: Int, way: Int }

// The path either runs on round its ring, or doubles back along a ring beside it.
fn Arc.next_arcs(self, sectors: Sectors) -> List<Arc> {
  [
    Arc { ..self, sector: (@sector + @way).floor_mod(sectors) },
    Arc { ..self, ring: @ring - 1, way: -@way },
    Arc { ..self, ring: @ring + 1, way: -@way },
  ]
}

fn choose_route(rings: Rings, sectors: Sectors, edit rng: Rng) -> List<Arc> {
  var route: List<Arc> = [Arc { ring: rings - 1, sector: 0, way: 1 }]
  if not complete(edit route, rings, sectors, edit rng) {
    panic("going right round each ring always works")
  }

  route
}

// Tries the ways on in a random order, and backs out of those that lead nowhere.
fn complete(edit route: List<Arc>, rings: Rings, sectors: Sectors, edit rng: Rng) -> Bool {
  last = route[route.size - 1]
  if route.size == rings * sectors { return last.ring == 0 }
  var choices = last.next_arcs(sectors)
  rng.shuffle(edit choices)
  for next in choices {
    is_walked = route.any(arc => arc.ring == next.ring and arc.sector == next.sector)
    if is_walked or next.ring < 0 or next.ring >= rings { continue }
    route.push(next)
    if complete(edit route, rings, sectors, edit rng) { return true }
    _ = route.pop()
  }

  false
}

pub type Outline = round | square | octagon

pub fn radius_of(ring: Int) -> F32 { (F32(ring) + 1.25) * pitch }

// The corners of a random labyrinth's path, measured from its middle. It's entered from below.
pub fn path(rings: Rings, outline: Outline, edit rng: Rng) -> List<Vec2> {
  sectors = Sectors(3 + rng.below(3))
  route = choose_route(rings, sectors, edit rng)
  (entry_angle, _) = route[0].angles(sectors)
  entry = place(outline, radius_of(rings - 1), entry_angle)

  // The way in is short, to leave room for a spiral below it.
  var corners: List<Vec2> = [entry + direction(pi / 2) * (pitch * 0.6)]
  for arc in route {
    (from, to) = arc.angles(sectors)
    for k in 0..=40 {
      corners.push(place(outline, radius_of(arc.ring), from + (to - from) * F32(k) / 40))
    }
  }

  corners.push(corners[corners.size - 1] * 0.5)
  corners
}

// Where an arc starts and ends. It stops short of its sector's sides, to leave room for a turn.
fn Arc.angles(self, sectors: Sectors) -> (F32, F32) {
  middle = pi / 2 + (F32(@sector) + 0.5) * tau / F32(sectors)
  half = (pi / F32(sectors) - (pitch / 2 / radius_of(@ring)).asin()) * F32(@way)
  (middle - half, middle + half)
}

fn place(outline: Outline, radius: F32, angle: F32) -> Vec2 {
  direction(angle) * match outline {
    :round => radius
    :square => radius / (cos(angle).powi(4) + sin(angle).powi(4)).pow(0.22)
    :octagon => radius * (1 + (1 - cos(angle * 8)) * 0.02)
  }
}
