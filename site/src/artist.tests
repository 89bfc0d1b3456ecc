fn line(rake: Rake, y: F32) -> Figure {
  Figure { rake, center: vec2(60, y), points: design.traced([vec2(10, y), vec2(110, y)]) }
}

fn work(edit artist: Artist, edit bed: Bed, steps: Int) {
  var journal = Journal(sketch.Shore { columns: bed.columns, rows: bed.rows })
  for _ in 0..steps { carry_out(artist.step(0.02), edit bed, edit journal) }
}

fn is_raked(bed: Bed, x: Int, y: Int) -> Bool { bed.drawing[bed.cell(x, y)] is not none }

test "she rakes each figure, leaves no mark between them, and goes home" {
  var bed = Bed.flat(120, 120), artist = Artist.new([line(:medium, 20), line(:fine, 80)], 150)
  work(edit artist, edit bed, 400)
  expect is_raked(bed, 60, 24) and is_raked(bed, 60, 82)
  for x in 0..120 {
    expect not is_raked(bed, x, 50) and not is_raked(bed, x, 110)
  }

  expect not artist.is_here() and artist.pose() is none
}

test "she stands ahead of her rake, which is where the furrow ends" {
  var bed = Bed.flat(120, 120), artist = Artist.new([line(:medium, 20)], 150)
  work(edit artist, edit bed, 93)
  pose = artist.pose() else panic("she's still raking")
  expect pose.is_raking and pose.rake_head.x.is_near(50, 1.5) and pose.body.x.is_near(80, 1.5)
  expect is_raked(bed, 48, 24) and not is_raked(bed, 60, 24)
}

test "when she's sent away she rakes no more, and walks off without a jump" {
  var bed = Bed.flat(120, 120), artist = Artist.new([line(:medium, 20)], 150)
  work(edit artist, edit bed, 93)
  (before, stood) = (copy bed, artist.pose()?.body else vec2(0, 0))
  artist.leave()
  expect ((artist.pose()?.body else vec2(99, 99)) - stood).length() < 0.001
  work(edit artist, edit bed, 100)
  expect bed == before and not artist.is_here()
}
