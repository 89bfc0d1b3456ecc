// Undo, in a whole world.
import shading { Vec2, vec2 }
import ./book { Book }
import ./deeds { Deed, do_deed }
import ./rake { Rake }
import ./shores {
  bare_shore, line_sketch, rake_again, rake_line, rake_row, run_for, run_tide, run_until, strip,
}
import ./world { CantUndo, World }

fn rake_the_line(edit world: World) { rake_row(edit world, :medium, 190) }

fn rake_the_slip(edit world: World) { rake_line(edit world, :broad, vec2(60, 150), vec2(60, 230)) }

fn expect_refusal(edit world: World, why: CantUndo) {
  before = copy world
  world.undo() catch refusal {
    expect refusal == why and world == before
    return
  }

  panic("a stroke was taken back")
}

// How many strokes Keep would save, and the figure that it would list under Gentle.
fn kept(world: World) -> (Int, Int?) {
  var book = Book()
  book.keep(world.journal.drawing(), world.journal.trial())
  page = book.pages[0]
  (page.sketch.lines.size, page.figures.get(:gentle).map(figure => Int(figure)))
}

test "a stroke that's taken back leaves no mark in the sand, the outline or the drawing" {
  var world = strip(:gentle)
  before = copy world
  rake_the_line(edit world)
  run_for(edit world, 1)
  expect world.findings.survived == 100
  world.undo()
  for cell in 150 * 120..231 * 120 {
    expect world.bed.pale[cell] == before.bed.pale[cell]
    expect world.bed.black[cell] == before.bed.black[cell]
  }

  expect world.findings.survived is none and world.findings == before.findings
  expect kept(world) fails book.Refusal.no_stroke
  expect_refusal(edit world, :no_stroke)
}

test "a slip that's taken back costs nothing in the tide" {
  set_time_limit(2m)
  var careful = strip(:gentle)
  rake_the_line(edit careful)
  var slipped = copy careful
  rake_the_slip(edit slipped)
  var mended = copy slipped
  mended.undo()
  run_tide(edit careful)
  run_tide(edit slipped)
  run_tide(edit mended)
  expect [careful, slipped, mended].map(world => world.findings.survived) == [64, 45, 64]
  expect mended.bed == careful.bed and kept(mended) == (1, 64)
}

test "a slip in the evening gives back the figure and the gold, but the morning's line stays" {
  set_time_limit(2m)
  var world = strip(:gentle)
  rake_the_line(edit world)
  run_tide(edit world)
  run_for(edit world, 5)
  before = copy world.findings
  expect before.survived == 64 and before.shows_gold()
  expect_refusal(edit world, :no_stroke)
  rake_the_slip(edit world)
  run_for(edit world, 1)
  expect world.findings.survived == 52 and world.findings.has_waiting
  world.undo()
  expect world.findings == before and not before.has_waiting and kept(world) == (1, 64)
}

test "the artist's line can't be taken back, and a stroke that was doesn't spoil her trial" {
  set_time_limit(2m)
  var world = strip(:gentle), book = Book()
  sketch = line_sketch()
  book.keep(sketch, none)
  rake_again(edit world, sketch)
  expect_refusal(edit world, :no_stroke)
  rake_row(edit world, :medium, 300)
  world.undo()
  expect world.journal.drawing() == sketch
  run_tide(edit world)
  expect book.note(world.journal.trial() else panic("nobody interfered")) succeeds
}

test "Undo goes back ten strokes, latest first, and passes over a stone and a click" {
  var world = strip(:gentle), beds = List<Bed>()
  for row in 100..=300 by 20 {
    rake_row(edit world, :medium, row)
    beds.push(world.bed)
  }

  world.toggle_stone(vec2(60, 340))
  rake_line(edit world, :medium, vec2(60, 80), vec2(60, 80))
  for left in reverse 1..=10 {
    world.undo()
    expect world.bed == beds[left - 1] and world.journal.drawing().lines.size == left
  }

  expect_refusal(edit world, :too_far_back)
  expect world.bed.height(world.bed.cell(60, 100)) > 2300
  expect world.stones.all.size == 1 and world.journal.drawing().stones.size == 1
}

test "a rake that's still down is lifted, and the whole of its stroke is taken back" {
  var world = bare_shore(40, 60, :gentle)
  world.lower_rake(:fine, vec2(5, 30))
  expect_refusal(edit world, :no_stroke)
  for x in 5..30 { world.pull_rake(vec2(F32(x), 30)) }
  expect world.bed != Bed.flat(40, 60)
  world.undo()
  world.pull_rake(vec2(5, 50))
  expect world.bed == Bed.flat(40, 60)
  expect_refusal(edit world, :no_stroke)
}

test "a stroke begins when it first moves sand, and can't be taken back after that low tide" {
  var world = bare_shore(40, 60, :gentle)
  rake_line(edit world, :fine, vec2(5, 30), vec2(25, 30))
  world.call_tide()
  expect_refusal(edit world, :sea_is_in)
  var pressed = copy world
  pressed.lower_rake(:fine, vec2(5, 40))
  var pulled = copy pressed
  pulled.pull_rake(vec2(15, 40))
  run_until(edit pressed, :evening)
  run_until(edit pulled, :evening)
  pressed.pull_rake(vec2(25, 40))
  pulled.pull_rake(vec2(25, 40))
  expect pressed.undo() succeeds
  expect pressed.journal.drawing().lines.size == 1
  var undone = copy pulled
  undone.undo()
  expect undone.journal.drawing().lines.map(line => line.moves.size) == [20, 10]
  expect_refusal(edit undone, :no_stroke)

  // A rake that's held still all night starts a new stroke in the morning.
  pulled.call_storm()
  expect_refusal(edit pulled, :sea_is_in)
  run_until(edit pulled, :morning)
  smooth = copy pulled.bed
  pulled.pull_rake(vec2(5, 40))
  pulled.undo()
  expect pulled.bed == smooth and pulled.journal.drawing().lines.is_empty()
}

test "a slip that began in the tide's last second is taken back as far as the evening" {
  set_time_limit(2m)
  var world = strip(:gentle)
  rake_the_line(edit world)
  world.call_tide()
  run_for(edit world, 57)
  world.lower_rake(:broad, vec2(60, 150))
  world.pull_rake(vec2(60, 156))
  var lifted = copy world
  lifted.lift_rake()
  run_until(edit world, :evening)
  run_until(edit lifted, :evening)
  expect world.findings.survived == 64
  world.pull_rake(vec2(60, 230))
  run_for(edit world, 1)
  run_for(edit lifted, 1)
  expect world.findings.survived == 52
  expect world.undo() succeeds
  expect not world.is_rake_down() and world.findings.survived == 64 and world.bed == lifted.bed
  expect world.journal.drawing().lines.map(line => line.moves.size) == [100, 6]
  expect kept(world) == (2, none)
  expect_refusal(edit world, :no_stroke)
}

type Turn = tide | storm
type Turns = List<Turn> where 1 <= it.size <= 2

// Before the sea turns, as it rises, after the ebb, and in a tide's last step.
type Stage = Int where 0 <= it <= 3

test "a rake that's held until any low tide starts a new stroke there, which Undo takes back" (
  rake: Rake,
  turns: Turns,
  pulled_at: Stage,
  row: Spot,
) {
  set_time_limit(3m)
  var world = bare_shore(16, 40, :gentle)
  world.lower_rake(rake, vec2(2, F32(row) * 6))
  if pulled_at == 0 { world.pull_rake(vec2(12, F32(row) * 6)) }
  for turn in turns {
    if turn == :tide { world.call_tide() } else { world.call_storm() }
    var steps = 0
    while not world.day.is_low_tide() {
      if turn == :tide and steps == [-1, 100, 2500, 3479][pulled_at] {
        world.pull_rake(vec2(12, F32(row) * 6))
      }

      world.step()
      steps += 1
    }
  }

  before = copy world
  for corner in [vec2(8, 30), vec2(8, 15), vec2(14, 15)] { world.pull_rake(corner) }
  lines = world.journal.drawing().lines
  expect world.bed != before.bed and lines[..lines.size - 1] == before.journal.drawing().lines[..]
  world.undo()
  expect world.bed == before.bed and world.journal.drawing() == before.journal.drawing()
  expect_refusal(edit world, :no_stroke)
}

test "the sea waits six seconds after an Undo, and then no stroke can be taken back" {
  var world = World.new(80, 80, 1)
  while world.artist.is_here() { world.step() }
  for row in [50, 60] { rake_row(edit world, :fine, row) }
  run_for(edit world, 5)
  world.undo()
  run_for(edit world, 5)
  expect world.day.phase == :morning
  run_for(edit world, 2)
  expect world.day.phase == :tide
  run_until(edit world, :evening)
  expect_refusal(edit world, :no_stroke)
}

// ## Against a world where the stroke was never made

type Spot = Int where 0 <= it < 10
type Pause = Int where 0 <= it <= 9

// The sea washes the top third of these places at low tide, and the artist works in the middle.
data Line { rake: Rake, corners: [(Spot, Spot); 3], pause: Pause }

// The twin has to leave out whole strokes, so all the raking here is in Lines.
type OtherDeed = Deed where it is not :press(_, _, _) | :drag(_, _) | :release | :cross(_, _, _)
type Move = line(Line) | other(OtherDeed)

fn place_of(spot: (Spot, Spot)) -> Vec2 { vec2(F32(spot.0) * 6, F32(spot.1) * 11) }

fn pause_for(edit world: World, pause: Pause) {
  for _ in 0..pause * 5 { world.step() }
}

// A line that isn't `made` still holds the sea for as long. Undo is left to the caller, and a tide
// or a storm is waited out.
fn make_move(edit world: World, move: Move, is_made: Bool) {
  match move {
    :line(line) => {
      world.lower_rake(line.rake, place_of(line.corners[0]))
      for corner in line.corners[1..] {
        if is_made { world.pull_rake(place_of(corner)) }
        pause_for(edit world, line.pause)
      }

      world.lift_rake()
    }
    :other(:undo) => {}
    :other(deed) => {
      do_deed(edit world, deed)
      while not world.day.is_low_tide() { world.step() }
    }
  }
}

// The model is a list of the moves that Undo could take back. The twin never makes those it did.
fn expect_as_if_never_made(moves: [(Move, Pause)]) {
  var world = World.new(56, 100, 1), twin = World.new(56, 100, 1)
  var strokes = List<Int>(), taken_back = Set<Int>(), undos = Set<Int>()
  for k, (move, pause) in moves {
    make_move(edit world, move, true)
    match move {
      :line(line) if line.corners.any(corner => corner != line.corners[0]) => strokes.push(k)
      :other(:tide | :storm) => strokes.clear()
      :other(:undo) if strokes.is_empty() => expect world.undo() fails _
      :other(:undo) => {
        world.undo()
        taken_back.add(strokes.pop() else panic("there's a stroke"))
        undos.add(k)
      }
      else => {}
    }

    if strokes.size > 10 { _ = strokes.remove(0) }
    world.step()
    pause_for(edit world, pause)
  }

  for k, (move, pause) in moves {
    make_move(edit twin, move, not taken_back.has(k))
    if undos.has(k) { twin.lower_rake(:fine, Vec2.zero()) }
    twin.step()
    twin.lift_rake()
    pause_for(edit twin, pause)
  }

  expect world.bed == twin.bed
  expect world.journal.drawing() == twin.journal.drawing()
  expect world.journal.trial() == twin.journal.trial()
  expect world.day == twin.day and world.stones == twin.stones
}

fn undo_times(presses: Size) -> List<Move> { List.filled(presses, Move.other(:undo)) }

// Each round has some strokes, one other deed, and some presses of Undo.
type Lines = List<Line> where it.size <= 4
type Presses = Int where 0 <= it <= 3
type Rounds = List<(Lines, OtherDeed, Presses, Pause)> where 1 <= it.size <= 3

test "whatever else happens, Undo leaves the shore as if those strokes had never been made" (
  rounds: Rounds,
) {
  set_time_limit(3m)
  expect_as_if_never_made(rounds.flat_map(((lines, deed, presses, pause)) => {
    moves = lines.map(line => Move.line(line)) + [Move.other(deed)] + undo_times(presses)
    moves.map(move => (move, pause))
  }))
}

test "strokes in the wash, on dry sand and under the artist's rake are taken back in turn" {
  set_time_limit(3m)
  lines = List.filled_by(12, k => {
    row = Spot(k * 7 % 10)
    Move.line(Line { rake: Rake.all[k % 3], corners: [(0, row), (5, row), (9, row)], pause: 2 })
  })

  for first in [Move.other(:waves(:lively)), :other(:tide)] {
    for presses in [1, 2, 5, 11] {
      moves = [first] + lines + undo_times(presses)
      expect_as_if_never_made(moves.map(move => (move, Pause(1))))
    }
  }
}
