// What whole tides do to a drawing, with the sea that the page has.
import shading { vec2 }
import ./sand { Bed }
import ./shores { bare_shore, rake_line, run_tide, run_until }

fn heights(bed: Bed) -> List<Int> { List.filled_by(bed.size(), cell => Int(bed.height(cell))) }

// Water that slows behind a stone drops its grains there, and is too weak to take them away again.
test "eight lively tides round a stone build no spike, and one storm clears what they leave" {
  set_time_limit(5m)
  var world = bare_shore(120, 240, :lively)
  rake_line(edit world, :broad, vec2(0, 190), vec2(119, 190))
  world.toggle_stone(vec2(60, 100))
  drawing = copy world.bed.drawing
  for _ in 0..8 {
    run_tide(edit world)
    expect (heights(world.bed).max() else 0) <= 4000
    expect world.day.number == 1 and world.bed.drawing == drawing
  }

  expect heights(world.bed).count(height => height > 3500) > 100
  expect world.bed.pale.sum(count => Int(count)) == 120 * 240 * 1600
  expect world.bed.black.sum(count => Int(count)) == 120 * 240 * 400

  world.call_storm()
  run_until(edit world, :morning)

  // The last five rows are ragged, which is why they lie outside the window.
  expect heights(world.bed)[..120 * 235].all(height => 1900 < height <= 2100)
}
