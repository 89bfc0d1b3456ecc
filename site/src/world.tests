test "a window gets a shore of its own shape, and a large one gets no more cells" {
  (laptop, wall) = (World.for_window(vec2(1440, 900), 1), World.for_window(vec2(3840, 2400), 1))
  expect (laptop.bed.columns, laptop.bed.rows) == (596, 376)
  expect wall.bed.size() == laptop.bed.size()
}

test "a window of any shape shows only the shore, and doesn't stretch it" (width: u8, height: u8) {
  window = vec2(F32(width), F32(height)) * 10 + 1
  camera = World.new(160, 100, 1).camera(window)
  corner = camera.top_left + camera.size
  expect camera.top_left.x > 4 and camera.top_left.y > 4 and corner.x < 156 and corner.y < 96
  expect (camera.size.x / window.x).is_near(camera.size.y / window.y, 0.001)
}

test "the rake only digs while it's lowered" {
  var world = World.new(80, 80, 1)
  world.lower_rake(:medium, vec2(10, 40))
  world.pull_rake(vec2(40, 40))
  world.lift_rake()
  world.pull_rake(vec2(70, 40))
  expect world.bed.height(world.bed.cell(25, 40)) > 2300
  expect world.bed.height(world.bed.cell(60, 40)) == sand.level
}
