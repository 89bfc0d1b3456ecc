test "a route walks each sector of each ring once, from the outside to the middle" (
  rings: Rings,
  sectors: Sectors,
  seed: u16,
) {
  var rng = random.new(seed)
  route = choose_route(rings, sectors, edit rng)
  walked = route.map(arc => arc.ring * sectors + arc.sector).sorted()
  expect walked == List.filled_by(rings * sectors, k => k)
  expect route[0].ring == rings - 1 and route[route.size - 1].ring == 0
}

test "there are many different labyrinths" {
  var rng = random.new(1)
  expect Set.of(List.filled_by(30, _ => path(5, :round, edit rng).map(at => at.x.bits()))).size > 20
}
