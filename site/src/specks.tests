fn blown(is_black: Bool, flow: Flow) -> Speck {
  var speck = Speck { at: vec2(10, 10), is_black, ease: 1 }
  for _ in 0..10 {
    speck.step(Bed.flat(20, 40), List.filled(800, flow), vec2(0, 1), 0.05)
  }

  speck
}

test "a speck is only seen, and only moves, in water that could lift its kind of grain" {
  for speck in [blown(false, 19), blown(true, 44), blown(true, -44)] {
    expect speck.at == vec2(10, 10) and speck.lift == 0
  }

  expect blown(false, 20).at.y > 11 and blown(false, 20).lift == 1
  expect blown(true, -45).at.y < 9 and blown(true, -45).lift == 1
}
