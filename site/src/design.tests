const laptop = vec2(596, 376)

test "a wide or a tall shore has room for all three rakes, and a square one for the labyrinth" {
  expect curves(laptop, 1).map(curve => curve.rake) == [:medium, :fine, :broad]
  expect curves(vec2(240, 490), 1).map(curve => curve.rake) == [:medium, :fine, :broad]
  expect curves(vec2(380, 380), 1).map(curve => curve.rake) == [:medium]
}

fn half_width(curve: Curve) -> F32 { F32(curve.rake.tines) * curve.rake.spacing / 2 }

fn expect_on_shore(size: Vec2, seed: u16) {
  for curve in curves(size, seed) {
    margin = half_width(curve)
    for k, point in curve.points {
      expect margin < point.x < size.x - margin and margin < point.y < size.y - margin
      expect k == 0 or (point - curve.points[k - 1]).length() < 1.01
    }
  }
}

test "every line is unbroken, and its whole width lies on the shore" (
  seed: u16,
  columns: u8,
  rows: u8,
) {
  size = vec2(F32(columns), F32(rows)) * 2 + 140
  expect_on_shore(size, seed)
  expect_on_shore(vec2(size.y, size.y), seed)
}

test "the spirals fit a long, low shore" {
  for curve in curves(vec2(402, 140), 0) { expect curve.points.all(point => 0 < point.y < 140) }
}

test "the spirals fit a large square shore" {
  for curve in curves(vec2(574, 574), 40_928) {
    expect curve.points.all(point => 0 < point.y < 574)
  }
}

test "the labyrinth's path never crosses or crowds itself, and it ends in the middle" {
  for seed in 0..12 {
    maze = curves(laptop, seed)[0]
    expect (maze.points[maze.points.size - 1] - maze.center).length() < 20
    for k in 0..maze.points.size by 4 {
      for later in k + 50..maze.points.size by 4 {
        expect (maze.points[k] - maze.points[later]).length() > 17
      }
    }
  }
}

test "on a phone, the lower spiral keeps clear of the labyrinth's entrance" {
  [maze, fine, broad] = curves(vec2(239, 451), 4) else panic("a phone has room for all three")
  expect (fine.points + broad.points).all(point => (point - maze.points[0]).length() > 17)
}

test "no curve is raked over another, on a shore of any shape" (seed: u16, columns: u8, rows: u8) {
  set_time_limit(2m)
  found = curves(vec2(F32(columns), F32(rows)) * 2 + 140, seed)
  for k, curve in found {
    for other in found[..k] {
      clearance = half_width(curve) + half_width(other)
      for at in 0..curve.points.size by 4 {
        expect other.points.all(point => (point - curve.points[at]).length() > clearance)
      }
    }
  }
}
