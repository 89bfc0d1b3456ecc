// A drawing, as the strokes and stones that made it. Places are whole numbers, measured from the
// middle of the shore, so a drawing that's raked again on any shore comes out exactly equal.
import shading { Vec2, vec2 }
import ./rake { Rake, swing }
import ./sand { Side }
import ./stones { Stone }

const parts_per_cell = 64
const stone_shapes = 1000

// An F32 holds any place within this many parts exactly, and no hand reaches as far.
type Parts = Int where -4_000_000 <= it <= 4_000_000

pub data Point { x: Parts, y: Parts }

fn Point.after(self, move: (i8, i8)) -> Point { Point { x: @x + move.0, y: @y + move.1 } }

pub data Shore { columns: Side, rows: Side }

fn Shore.middle(self) -> Vec2 { vec2(F32(@columns - 1), F32(@rows - 1)) / 2 }

pub fn Shore.point_at(self, place: Vec2) -> Point {
  parts = ((place - @middle()) * parts_per_cell).map(F32.round)
  (some(x), some(y)) = (parts.x.to_int(), parts.y.to_int()) else panic("a place is a number")
  Point { x, y }
}

pub fn Shore.place_of(self, point: Point) -> Vec2 {
  @middle() + vec2(F32(point.x), F32(point.y)) / parts_per_cell
}

fn Shore.has(self, point: Point) -> Bool {
  point.x.abs() * 2 < @columns * parts_per_cell and point.y.abs() * 2 < @rows * parts_per_cell
}

// The way that a move goes.
fn Shore.way_of(self, from: Point, to: Point) -> Vec2 {
  (@place_of(to) - @place_of(from)).normalize_or_zero()
}

pub fn Shore.has_a_tine(self, rake: Rake, at: Vec2, heading: Vec2) -> Bool {
  for tine in 0..rake.tines {
    if @has(@point_at(rake.tine_at(tine, at, heading))) { return true }
  }

  false
}

// One stroke. Each of its moves takes the rake about a cell, by so many parts across and down.
pub data Line { rake: Rake, start: Point, moves: List<(i8, i8)> = [] }

pub fn Line.add_move(edit self, from: Point, to: Point) {
  @moves.push((i8(to.x - from.x), i8(to.y - from.y)))
}

pub fn Line.points(self) -> List<Point> {
  var at = @start, points: List<Point> = [@start]
  for move in @moves {
    at = at.after(move)
    points.push(at)
  }

  points
}

// What's left of it when it's cut at each move that `keeps` refuses. That's asked once for each
// move, in order.
fn Line.pieces(self, keeps: fn(Point, Point) -> Bool) -> List<Line> {
  var pieces = List<Line>(), from = @start, is_cut = true
  for move in @moves {
    to = from.after(move)
    is_kept = keeps(from, to)
    if is_kept and is_cut { pieces.push(Line { rake: @rake, start: from }) }
    if is_kept { pieces[pieces.size - 1].moves.push(move) }
    (from, is_cut) = (to, not is_kept)
  }

  pieces
}

// The pieces that had a tine on the shore where it was drawn. The artist lowers her rake facing
// along each piece, so a piece also needs a tine there as she would hold it. That way, what she
// rakes of these is never cut again.
fn Line.marks_on(self, shore: Shore) -> List<Line> {
  var last_drawn: Vec2? = none, last_hers: Vec2? = none
  @pieces((from, to) => {
    (at, way) = (shore.place_of(to), shore.way_of(from, to))
    (as_drawn, as_hers) = (swing(last_drawn, way), swing(last_hers, way))
    is_mark = shore.has_a_tine(@rake, at, as_drawn) and shore.has_a_tine(@rake, at, as_hers)
    last_drawn = as_drawn
    last_hers = if is_mark { as_hers } else { none }
    is_mark
  })
}

// A stone's shape comes from where it was first set down, so it's kept along with its place.
pub data Pebble { at: Point, shape: Int } where 0 <= shape <= stone_shapes

pub fn Pebble.of(stone: Stone, shore: Shore) -> Pebble {
  shape = (stone.seed * stone_shapes).round().to_int() else panic("a seed is from 0.0 to 1.0")
  Pebble { at: shore.point_at(stone.at), shape }
}

pub fn Pebble.seed(self) -> F32 { F32(@shape) / stone_shapes }

// `shore` is the one that it was drawn on. `lines` has each stroke's whole path, even where that
// left the shore, so use it to save the strokes, count them or measure them. To picture a sketch,
// compare it or rake it again, use `marks()`.
pub data Sketch { shore: Shore, lines: List<Line>, stones: List<Pebble> }

// The length of all its strokes.
pub fn Sketch.cells(self) -> Int { @lines.sum(line => line.moves.size) }

// What it looks like: its strokes, cut wherever the whole rake was off its own shore.
pub fn Sketch.marks(self) -> List<Line> { @lines.flat_map(line => line.marks_on(@shore)) }

// Part of a rake may have been off its own shore, and that part has nothing to lose.
fn Sketch.falls_off(self, point: Point, shore: Shore) -> Bool {
  @shore.has(point) and not shore.has(point)
}

fn Sketch.keeps_move(self, from: Point, to: Point, shore: Shore) -> Bool {
  not @falls_off(from, shore) and not @falls_off(to, shore)
}

// Here the head faces straight along the move. Its swing is left out, since that only shifts a tine
// for a few cells after a bend. Counting it would change which tides are noted at a shore's edge.
fn Sketch.keeps_tines(self, rake: Rake, from: Point, to: Point, shore: Shore) -> Bool {
  (at, way) = (@shore.place_of(to), @shore.way_of(from, to))
  for tine in 0..rake.tines {
    if @falls_off(@shore.point_at(rake.tine_at(tine, at, way)), shore) { return false }
  }

  true
}

// What's left of its marks and stones on another shore. A mark is cut wherever it falls off.
pub fn Sketch.moved_to(self, shore: Shore) -> Sketch {
  lines = @marks().flat_map(mark => mark.pieces((from, to) => @keeps_move(from, to, shore)))
  Sketch { shore, lines, stones: @stones.filter(stone => not @falls_off(stone.at, shore)) }
}

// Whether all of it that was on its own shore is on this one: each stone, each mark, and each tine
// all along it.
pub fn Sketch.fits(self, shore: Shore) -> Bool {
  not @stones.any(stone => @falls_off(stone.at, shore)) and @marks().all(mark => {
    left = mark.pieces((from, to) => {
      @keeps_move(from, to, shore) and @keeps_tines(mark.rake, from, to, shore)
    })

    left == [mark]
  })
}

pub fn Sketch.is_same_drawing(self, other: Sketch) -> Bool {
  @stones == other.stones and @marks() == other.marks()
}
