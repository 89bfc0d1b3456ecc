const laptop = vec2(596, 376)

test "a wide or a tall shore has room for all three rakes, and a square one for the labyrinth" {
  expect figures(laptop, 1).map(figure => figure.rake) == [:medium, :fine, :broad]
  expect figures(vec2(240, 490), 1).map(figure => figure.rake) == [:medium, :fine, :broad]
  expect figures(vec2(380, 380), 1).map(figure => figure.rake) == [:medium]
}

fn half_width(figure: Figure) -> F32 { F32(figure.rake.tines) * figure.rake.spacing / 2 }

fn expect_on_shore(size: Vec2, seed: u16) {
  for figure in figures(size, seed) {
    margin = half_width(figure)
    for k, point in figure.points {
      expect margin < point.x < size.x - margin and margin < point.y < size.y - margin
      expect k == 0 or (point - figure.points[k - 1]).length() < 1.01
    }
  }
}

test "every line is unbroken, and its whole width lies on the shore" (
  seed: u16,
  columns: u8,
  rows: u8,
) {
  size = vec2(F32(columns), F32(rows)) * 2 + 140
  expect_on_shore(size, seed)
  expect_on_shore(vec2(size.y, size.y), seed)
}

test "the spirals fit a long, low shore" {
  for figure in figures(vec2(402, 140), 0) { expect figure.points.all(point => 0 < point.y < 140) }
}

test "the spirals fit a large square shore" {
  for figure in figures(vec2(574, 574), 40_928) {
    expect figure.points.all(point => 0 < point.y < 574)
  }
}

test "the labyrinth's path never crosses or crowds itself, and it ends in the middle" {
  for seed in 0..12 {
    maze = figures(laptop, seed)[0]
    expect (maze.points[maze.points.size - 1] - maze.center).length() < 20
    for k in 0..maze.points.size by 4 {
      for later in k + 50..maze.points.size by 4 {
        expect (maze.points[k] - maze.points[later]).length() > 17
      }
    }
  }
}

test "on a phone, the lower spiral keeps clear of the labyrinth's entrance" {
  [maze, fine, broad] = figures(vec2(239, 451), 4) else panic("a phone has room for all three")
  expect (fine.points + broad.points).all(point => (point - maze.points[0]).length() > 17)
}

test "no figure is raked over another, on a shore of any shape" (seed: u16, columns: u8, rows: u8) {
  set_time_limit(2m)
  found = figures(vec2(F32(columns), F32(rows)) * 2 + 140, seed)
  for k, figure in found {
    for other in found[..k] {
      clearance = half_width(figure) + half_width(other)
      for at in 0..figure.points.size by 4 {
        expect other.points.all(point => (point - figure.points[at]).length() > clearance)
      }
    }
  }
}
