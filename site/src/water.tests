test "a high bank is drawn under water wherever the sea runs over it" {
  sea = Sea.at_low_tide(vec2(80, 80))
  for cell, flow in sea.flows(80, 80, :gentle) {
    if flow != 0 {
      expect drawn_cover(sea, vec2(F32(cell % 80), F32(cell / 80)), 2) > 0
    }
  }
}

test "no sand is drawn dry while water runs over it, whatever its height and the tide" (
  swell: sea.Swell,
  flood: u8,
  tenths: u8,
  height: i8,
) {
  var water = Sea.at_low_tide(vec2(40, 200))
  for _ in 0..=Int(tenths) { water.step(0.1, F32(flood) / 255, swell, 0.1) }
  for cell, flow in water.flows(40, 200, swell) {
    at = vec2(F32(cell % 40), F32(cell / 40))
    expect flow == 0 or drawn_cover(water, at, F32(height) / 16) > 0
  }
}
