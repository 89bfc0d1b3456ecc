fn flow_at(stones: Stones, bed: Bed, x: Int, y: Int) -> Int {
  var flows = List<Flow>.filled(bed.size(), -70)
  stones.weaken(edit flows)
  flows[bed.cell(x, y)]
}

test "a stone weakens the water on its landward side, and not far from it" {
  bed = Bed.flat(200, 200)
  var stones = Stones()
  stones.toggle(vec2(100, 60), bed)
  expect flow_at(stones, bed, 100, 60) == 0 and flow_at(stones, bed, 100, 90) > -20
  expect flow_at(stones, bed, 100, 30) == -70 and flow_at(stones, bed, 160, 60) == -70
}

test "a second touch lifts a stone, and its shelter goes with it" {
  bed = Bed.flat(200, 200)
  var stones = Stones()
  stones.toggle(vec2(100, 60), bed)
  stones.step(1)
  stones.toggle(vec2(104, 57), bed)
  stones.step(1)
  expect stones.all.is_empty() and flow_at(stones, bed, 100, 60) == -70
}

test "when there are too many stones, the oldest go" {
  bed = Bed.flat(50, 50)
  var stones = Stones()
  for k in 0..15 { stones.toggle(vec2(F32(k) * 30, 0), bed) }
  stones.step(1)
  expect stones.all.size == 12 and stones.all[0].at.x == 90
}
