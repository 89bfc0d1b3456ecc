import shading { vec2 }
import ./shores { bare_shore, rake_line, rake_row, run_for, run_tide, run_until, strip }

fn best_patch(world: World) -> Int { survival.survey(world.bed).patches.max() else 0 }

test "the evening's caption promises no gold when no patch has kept enough for it" {
  set_time_limit(2m)
  var world = bare_shore(120, 376, :gentle)
  rake_line(edit world, :medium, vec2(40, 130), vec2(40, 250))
  run_tide(edit world)
  expect (world.findings.survived else 0) > 0 and best_patch(world) < 20
  expect Report.of(world).caption == "Low tide. Only faint traces are left."
}

test "the evening's caption points out the gold behind a stone, though the figure is 0%" {
  set_time_limit(2m)
  var world = bare_shore(120, 376, :lively)
  for y in 60..240 by 30 {
    rake_line(edit world, :fine, vec2(0, F32(y)), vec2(119, F32(y)))
  }

  rake_line(edit world, :fine, vec2(58, 322), vec2(62, 322))
  world.toggle_stone(vec2(60, 300))
  run_tide(edit world)
  expect world.findings.survived == 0 and best_patch(world) > 90
  expect Report.of(world).caption == "Low tide. What survived is lit in gold."
}

test "the artist isn't said to be raking once she has been sent away" {
  var world = World.new(150, 150, 1)
  world.invite_artist(false)
  expect world.artist.is_here()
  expect Report.of(world).caption == "Drag to rake the sand, and then call the tide."
}

test "the caption follows a tide over a blank shore, to the second" {
  set_time_limit(2m)
  var world = strip(:gentle), passed = 0
  world.call_tide()
  for (seconds, words) in [
    (17, "The tide is rising."),
    (18, "The waves rock the grains to and fro."),
    (41, "The waves rock the grains to and fro."),
    (42, "The tide is going out."),
    (59, "Low tide. There are only ripples."),
  ] {
    run_for(edit world, seconds - replace(edit passed, seconds))
    expect Report.of(world).caption == words
  }
}
