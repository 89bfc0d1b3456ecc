// A drawing, as the strokes and stones that made it. Places are whole numbers, measured from the
// middle of the shore, so a drawing that's raked again on any shore comes out exactly equal.
import shading { Vec2, vec2 }
import ./rake { Rake, swing }
import ./sand { Side }
import ./stones { Stone }

const parts_per_cell = 64
const stone_shapes = 1000

// An F32 holds any place within this many parts exactly, and no hand reaches as far.
type Parts = Int where -4_000_000 <= it <= 4_000_000

pub data Point { x: Parts, y: Parts }

pub data Shore { columns: Side, rows: Side }

fn Shore.middle(self) -> Vec2 { vec2(F32(@columns - 1), F32(@rows - 1)) / 2 }

pub fn Shore.point_at(self, place: Vec2) -> Point {
  parts = ((place - @middle()) * parts_per_cell).map(F32.round)
  (some(x), some(y)) = (parts.x.to_int(), parts.y.to_int()) else panic("a place is a number")
  Point { x, y }
}

pub fn Shore.place_of(self, point: Point) -> Vec2 {
  @middle() + vec2(F32(point.x), F32(point.y)) / parts_per_cell
}

fn Shore.has(self, point: Point) -> Bool {
  point.x.abs() * 2 < @columns * parts_per_cell and point.y.abs() * 2 < @rows * parts_per_cell
}

pub fn Shore.has_a_tine(self, rake: Rake, at: Vec2, heading: Vec2) -> Bool {
  for tine in 0..rake.tines {
    if @has(@point_at(at + heading.perpendicular() * rake.tine_offset(tine))) { return true }
  }

  false
}

// One stroke. Each of its moves takes the rake about a cell, by so many parts across and down.
pub data Line { rake: Rake, start: Point, moves: List<(i8, i8)> = [] }

pub fn Line.add_move(edit self, from: Point, to: Point) {
  @moves.push((i8(to.x - from.x), i8(to.y - from.y)))
}

pub fn Line.points(self) -> List<Point> {
  var at = @start, points: List<Point> = [@start]
  for (across, down) in @moves {
    at = Point { x: at.x + across, y: at.y + down }
    points.push(at)
  }

  points
}

// A stone's shape comes from where it was first set down, so it's kept along with its place.
pub data Pebble { at: Point, shape: Int } where 0 <= shape <= stone_shapes

pub fn Pebble.of(stone: Stone, shore: Shore) -> Pebble {
  shape = (stone.seed * stone_shapes).round().to_int() else panic("a seed is from 0.0 to 1.0")
  Pebble { at: shore.point_at(stone.at), shape }
}

pub fn Pebble.seed(self) -> F32 { F32(@shape) / stone_shapes }

// `shore` is the one that it was drawn on.
pub data Sketch { shore: Shore, lines: List<Line>, stones: List<Pebble> }

// The length of all its strokes.
pub fn Sketch.cells(self) -> Int { @lines.sum(line => line.moves.size) }

// What it looks like. A stroke is saved with its whole path, so here it's cut wherever no tine was
// on its own shore. The artist lowers her rake facing along each piece, so a piece also needs a
// tine there as she would hold it. That way, what she rakes of these is never cut again.
pub fn Sketch.marks(self) -> List<Line> {
  var marks = List<Line>()
  for line in @lines {
    points = line.points()
    var as_drawn: Vec2? = none, as_raked_again: Vec2? = none
    for k in 1..points.size {
      (from, to) = (points[k - 1], points[k])
      at = @shore.place_of(to)
      toward = (at - @shore.place_of(from)).normalize_or_zero()
      headings = [swing(as_drawn, toward), swing(as_raked_again, toward)]
      as_drawn = headings[0]
      if not headings.all(heading => @shore.has_a_tine(line.rake, at, heading)) {
        as_raked_again = none
        continue
      }

      if as_raked_again is none { marks.push(Line { rake: line.rake, start: from }) }
      as_raked_again = headings[1]
      marks[marks.size - 1].add_move(from, to)
    }
  }

  marks
}

// Part of a rake may have been off its own shore, and that part has nothing to lose.
fn Sketch.falls_off(self, point: Point, shore: Shore) -> Bool {
  @shore.has(point) and not shore.has(point)
}

// What's left of it on another shore. A stroke is cut wherever it falls off.
pub fn Sketch.moved_to(self, shore: Shore) -> Sketch {
  var lines = List<Line>()
  for line in @marks() {
    points = line.points()
    var is_cut = true
    for k in 1..points.size {
      (from, to) = (points[k - 1], points[k])
      if @falls_off(from, shore) or @falls_off(to, shore) {
        is_cut = true
        continue
      }

      if replace(edit is_cut, false) { lines.push(Line { rake: line.rake, start: from }) }
      lines[lines.size - 1].add_move(from, to)
    }
  }

  Sketch { shore, lines, stones: @stones.filter(stone => not @falls_off(stone.at, shore)) }
}

// Whether all of it that was on its own shore is on this one: each stone, each stroke, and each
// tine all along it.
pub fn Sketch.fits(self, shore: Shore) -> Bool {
  if @stones.any(stone => @falls_off(stone.at, shore)) { return false }
  for line in @marks() {
    points = line.points()
    if points.any(point => @falls_off(point, shore)) { return false }
    places = points.map(point => @shore.place_of(point))
    for k in 1..places.size {
      aside = (places[k] - places[k - 1]).normalize_or_zero().perpendicular()
      for tine in 0..line.rake.tines {
        at = places[k] + aside * line.rake.tine_offset(tine)
        if @falls_off(@shore.point_at(at), shore) { return false }
      }
    }
  }

  true
}

pub fn Sketch.is_same_drawing(self, other: Sketch) -> Bool {
  @stones == other.stones and @marks() == other.marks()
}
