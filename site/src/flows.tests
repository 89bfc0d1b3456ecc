// Which sand the water moves, in a whole world.
import shading { Vec2, vec2 }
import ./day { Phase }
import ./deeds { Deed, do_deed }
import ./report { Report }
import ./ripples
import ./sea { Sea }
import ./shores { bare_shore, rake_line, run_for, run_until }
import ./world { World }

// Runs for some seconds, in which pale grains have to move and black ones mustn't.
fn expect_calm(edit world: World, seconds: Int) {
  before = copy world.bed
  for _ in 0..seconds * 60 {
    world.step()
    expect world.bed.black == before.black
  }

  expect world.bed.pale != before.pale
}

test "calm water lifts no black grain in the morning after a storm" {
  set_time_limit(2m)
  var world = bare_shore(80, 376, :calm)
  world.call_storm()
  run_until(edit world, :morning)
  rake_line(edit world, :medium, vec2(0, 12), vec2(79, 12))
  expect_calm(edit world, 6)
}

test "black grains stop as soon as Calm is chosen, at any step of a sweep" {
  set_time_limit(2m)
  var lively = bare_shore(80, 80, :lively)
  lively.call_tide()
  run_for(edit lively, 25)
  for _ in 0..ripples.steps_per_sweep {
    black = copy lively.bed.black
    lively.step()
    expect lively.bed.black != black
    var calmed = copy lively
    calmed.swell = :calm
    expect_calm(edit calmed, 4)
  }
}

test "a storm's ebb moves no sand that it has already left dry" {
  var world = bare_shore(24, 376, :gentle)
  world.call_storm()
  run_for(edit world, 14)
  for _ in 0..120 {
    before = copy world.bed
    world.step()
    for y in 0..376 {
      cell = before.cell(12, y)
      if world.sea.cover(vec2(12, F32(y))) <= 0 {
        expect world.bed.height(cell) == before.height(cell)
      }
    }
  }
}

// ## Whatever the viewer does

// How long to wait after a deed, in tenths of a second.
type Tenths = Int where 5 <= it <= 45
type Deeds = List<(Deed, Tenths)> where it.size <= 12

// How hard the water that's drawn runs at a place, with room for a wave's bend being rounded to a
// row.
fn force_at(sea: Sea, at: Vec2) -> F32 {
  if sea.cover(at) <= 0 { return 0 }
  (sea.surge(sea.inland(at)).abs() + sea.power * 0.03) * min(sea.cover(at) / 24, 1)
}

// Judges a step by the sea that the shaders are given, and not by the world's own flows.
fn expect_fair_step(edit world: World) {
  (before, day, was_artist_here) = (copy world.bed, world.day, world.artist.is_here())
  world.step()
  if was_artist_here and day.phase == :morning { return }

  bed = world.bed
  if world.day.number == day.number {
    expect bed.drawing == before.drawing and bed.waiting == before.waiting
  }

  for cell in 0..bed.size() {
    if bed.pale[cell] == before.pale[cell] and bed.black[cell] == before.black[cell] { continue }
    at = vec2(F32(cell % bed.columns), F32(cell / bed.columns))
    is_black_lifted = bed.black[cell] < before.black[cell]
    needed: F32 = if is_black_lifted {
      45
    } else if bed.pale[cell] < before.pale[cell] {
      20
    } else {
      1
    }

    expect force_at(world.sea, at) >= needed
    expect bed.height(cell) <= max(before.height(cell), 4000)
    if is_black_lifted { expect world.swell != :calm or world.day.phase == :night }
  }
}

// Only a rake or Undo moves sand, and only calling an evening's tide alters the record otherwise.
fn expect_fair_deed(edit world: World, deed: Deed) {
  (before, was_evening) = (copy world.bed, world.day.phase == :evening)
  do_deed(edit world, deed) catch _ { expect world.bed == before }

  if deed == :tide and was_evening {
    expect world.bed.pale == before.pale and world.bed.black == before.black
    for cell, left in world.bed.drawing {
      expect left
        == if before.waiting[cell] is none { before.drawing[cell] } else { before.waiting[cell] }
    }
  } else if deed is not :drag(_, _) | :cross(_, _, _) | :undo or world.day.phase == :night {
    expect world.bed == before
  }
}

test "whatever the viewer does, sand only moves under a rake or the water that's drawn" (
  start: Phase,
  deeds: Deeds,
  seed: u16,
) {
  set_time_limit(3m)
  var world = World.new(80, 80, seed)
  world.give_head_start()
  if start == :night { world.call_storm() } else if start != :morning { world.call_tide() }
  run_until(edit world, start)
  for (deed, tenths) in deeds {
    expect_fair_deed(edit world, deed)
    for _ in 0..tenths * 6 { expect_fair_step(edit world) }
  }

  report = Report.of(world)
  expect (report.pale, report.black) == (80 * 80 * 1600, 80 * 80 * 400)
}

test "on a tall shore, sand only moves under the water that's drawn, through a tide and a storm" {
  set_time_limit(3m)
  var world = bare_shore(24, 376, :lively)
  world.call_tide()
  while world.day.number == 1 {
    expect_fair_step(edit world)
    if world.day.phase == :evening { world.call_storm() }
  }
}
