import ./report { Report }
import ./shores { run_for, run_until }
import ./world { World }

fn line(rake: Rake, y: F32) -> Curve {
  Curve { rake, center: vec2(60, y), points: design.traced([vec2(10, y), vec2(110, y)]) }
}

fn artist_for(curves: [Curve]) -> Artist {
  var artist = Artist.new(150)
  artist.turn_to(curves)
  artist
}

fn work(edit artist: Artist, edit bed: Bed, steps: Int) {
  var journal = Journal(sketch.Shore { columns: bed.columns, rows: bed.rows })
  for _ in 0..steps { carry_out(artist.step(0.02), edit bed, edit journal) }
}

fn is_raked(bed: Bed, x: Int, y: Int) -> Bool { bed.drawing[bed.cell(x, y)] is not none }

test "she rakes each curve, leaves no mark between them, and goes home" {
  var bed = Bed.flat(120, 120), artist = artist_for([line(:medium, 20), line(:fine, 80)])
  work(edit artist, edit bed, 400)
  expect is_raked(bed, 60, 24) and is_raked(bed, 60, 82)
  for x in 0..120 {
    expect not is_raked(bed, x, 50) and not is_raked(bed, x, 110)
  }

  expect not artist.is_here() and artist.pose() is none
}

test "she stands ahead of her rake, which is where the furrow ends" {
  var bed = Bed.flat(120, 120), artist = artist_for([line(:medium, 20)])
  work(edit artist, edit bed, 93)
  pose = artist.pose() else panic("she's still raking")
  expect pose.is_raking and pose.rake_head.x.is_near(50, 1.5) and pose.body.x.is_near(80, 1.5)
  expect is_raked(bed, 48, 24) and not is_raked(bed, 60, 24)
}

test "when she's sent away she rakes no more, and walks off without a jump" {
  var bed = Bed.flat(120, 120), artist = artist_for([line(:medium, 20)])
  work(edit artist, edit bed, 93)
  (before, stood) = (copy bed, artist.pose()?.body else vec2(0, 0))
  artist.leave()
  expect ((artist.pose()?.body else vec2(99, 99)) - stood).length() < 0.001
  work(edit artist, edit bed, 100)
  expect bed == before and not artist.is_here()
}

// ## In a whole world

test "the artist comes back if she's asked while she's still walking away" {
  var world = World.new(150, 150, 1)
  run_for(edit world, 2)
  world.invite_artist(false)
  world.step()
  world.invite_artist(true)
  drawing = copy world.bed.drawing
  run_until(edit world, :tide)
  expect world.bed.drawing != drawing
}

fn step_without_a_jump(edit world: World, edit last_seen: Vec2?) {
  world.step()
  seen = world.artist.pose()?.rake_head
  if seen is some(now) and last_seen is some(before) { expect (now - before).length() < 4 }
  last_seen = seen
}

test "however she's sent away and asked back, the artist walks back and rakes it all" (
  pauses: [(u8, u8); 2],
  seed: u16,
) {
  set_time_limit(3m)
  var world = World.new(90, 90, seed), last_seen: Vec2? = none
  for (at_work, away) in pauses {
    for _ in 0..at_work { step_without_a_jump(edit world, edit last_seen) }
    world.invite_artist(false)
    for _ in 0..away { step_without_a_jump(edit world, edit last_seen) }
    expect not Report.of(world).caption.contains("is raking")
    world.invite_artist(true)
  }

  while world.artist.is_here() { step_without_a_jump(edit world, edit last_seen) }
  for point in design.curves(world.sea.size, seed)[0].points[2..] {
    if world.bed.cell_at(point) is some(cell) { expect world.bed.drawing[cell] is not none }
  }
}
