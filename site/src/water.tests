test "a high bank is drawn under water wherever the sea runs over it" {
  sea = Sea.at_low_tide(vec2(80, 80))
  for cell, flow in sea.flows(80, 80, :gentle) {
    if flow != 0 {
      expect drawn_cover(sea, vec2(F32(cell % 80), F32(cell / 80)), 2) > 0
    }
  }
}
