// What the artist draws each morning: a labyrinth, and a spiral on each side of it if there's room.
// Each is drawn with a different rake, so one tide shows what becomes of all three.
import math { tau }
import random { Rng }
import shading { Vec2, direction, vec2 }
import ./labyrinth { Outline, Rings }
import ./rake { Rake }

// One pull of a rake, through points that are about a cell apart.
pub data Curve { rake: Rake, center: Vec2, points: List<Vec2> }

// Here and below, `size` is the shore's, in cells.
pub fn labyrinth_center(size: Vec2) -> Vec2 { size * vec2(0.5, 0.53) }

pub fn curves(size: Vec2, seed: Int) -> List<Curve> {
  var rng = random.new(seed)
  center = labyrinth_center(size)
  (room_beside, room_below) = (size.x * 0.5 - 8, size.y * 0.39)
  room = min(room_beside, room_below) - labyrinth.pitch / 2
  rings = Rings((room / labyrinth.pitch - 0.25).to_int_clamped(1, 5))
  corners = labyrinth.path(rings, Outline.all[seed.floor_mod(3)], edit rng)
  points = rounded(traced(corners.map(corner => center + corner)))
  var found: List<Curve> = [Curve { rake: :medium, center, points }]

  // The spirals go beside the labyrinth or above and below it, wherever there's more room.
  outward = if room_beside > room_below { vec2(1, 0) } else { vec2(0, 1) }
  taken = labyrinth.radius_of(rings - 1) + labyrinth.pitch
  spare = max(room_beside, room_below) - taken
  if spare < 60 { return found }
  radius = min(min(spare / 2, 72), min(size.x, size.y) * 0.3)
  var side: F32 = if rng.chance(0.5) { 1 } else { -1 }
  for rake in [Rake.fine, Rake.broad] {
    aside = outward.perpendicular() * (F32(rng.float() - 0.5) * min(size.x, size.y) * 0.3)
    middle = center + outward * ((taken + spare / 2) * side) + aside
    found.push(spiral(rake, middle, radius, edit rng))
    side = -side
  }

  found
}

// It winds inward, and its outer edge is `radius` from the center.
fn spiral(rake: Rake, center: Vec2, radius: F32, edit rng: Rng) -> Curve {
  width = F32(rake.tines) * rake.spacing
  (outer, inner) = (radius - width / 2, width / 2 + 4)
  (start, turns) = (F32(rng.float()) * tau, max((outer - inner) / (width + 2), 0.8))
  corners = List.filled_by(121, k => {
    progress = F32(k) / 120
    center + direction(start + progress * turns * tau) * (outer + (inner - outer) * progress)
  })

  Curve { rake, center, points: traced(corners) }
}

// Points that are a cell apart, along the lines from each corner to the next.
pub fn traced(corners: [Vec2]) -> List<Vec2> {
  var at = corners.first() else return []
  var points: List<Vec2> = [at]
  for corner in corners {
    for _ in 0..(corner - at).length().to_int_clamped() {
      at += (corner - at).normalize_or_zero()
      points.push(at)
    }
  }

  points
}

// Averages each point with those near it, which turns sharp corners into curves.
fn rounded(points: [Vec2]) -> List<Vec2> {
  List.filled_by(points.size, k => {
    reach = min(12, min(k, points.size - 1 - k))
    var sum = Vec2.zero()
    for point in points[k - reach..=k + reach] { sum += point }
    sum / F32(reach * 2 + 1)
  })
}
