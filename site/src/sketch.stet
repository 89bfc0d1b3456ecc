// A drawing, as the strokes and stones that made it. Places are whole numbers, measured from the
// middle of the shore, so a drawing that's raked again on any shore comes out exactly equal.
import shading { Vec2, vec2 }
import ./rake { Rake }
import ./sand { Side }
import ./stones { Stone }

const parts_per_cell = 64
const stone_shapes = 1000

// An F32 holds any place within this many parts exactly, and no hand reaches as far.
type Parts = Int where -4_000_000 <= it <= 4_000_000

pub data Point { x: Parts, y: Parts }

pub data Shore { columns: Side, rows: Side }

fn Shore.middle(self) -> Vec2 { vec2(F32(@columns - 1), F32(@rows - 1)) / 2 }

pub fn Shore.point_at(self, place: Vec2) -> Point {
  parts = ((place - @middle()) * parts_per_cell).map(F32.round)
  (some(x), some(y)) = (parts.x.to_int(), parts.y.to_int()) else panic("a place is a number")
  Point { x, y }
}

pub fn Shore.place_of(self, point: Point) -> Vec2 {
  @middle() + vec2(F32(point.x), F32(point.y)) / parts_per_cell
}

// One stroke. Each of its moves takes the rake about a cell, by so many parts across and down.
pub data Line { rake: Rake, start: Point, moves: List<(i8, i8)> = [] }

pub fn Line.add_move(edit self, from: Point, to: Point) {
  @moves.push((i8(to.x - from.x), i8(to.y - from.y)))
}

pub fn Line.points(self) -> List<Point> {
  var at = @start, points: List<Point> = [@start]
  for (across, down) in @moves {
    at = Point { x: at.x + across, y: at.y + down }
    points.push(at)
  }

  points
}

// A stone's shape comes from where it was first set down, so it's kept along with its place.
pub data Pebble { at: Point, shape: Int } where 0 <= shape <= stone_shapes

pub fn Pebble.of(stone: Stone, shore: Shore) -> Pebble {
  shape = (stone.seed * stone_shapes).round().to_int() else panic("a seed is from 0.0 to 1.0")
  Pebble { at: shore.point_at(stone.at), shape }
}

// `shore` is the one that it was drawn on.
pub data Sketch { shore: Shore, lines: List<Line>, stones: List<Pebble> }

// The length of all its strokes.
pub fn Sketch.cells(self) -> Int { @lines.sum(line => line.moves.size) }
