import shading { vec2 }
import ./sand { Bed }

const size = vec2(120, 200)

fn settled(flood: F32, swell: Swell, seconds: Int) -> Sea {
  var sea = Sea.at_low_tide(size)
  for _ in 0..(10 + seconds) * 10 { sea.step(0.1, flood, swell, -0.3) }
  sea
}

test "water runs only where it's seen, and as hard as the shaders say" (
  swell: Swell,
  flood: u8,
  seconds: u8,
) {
  (sea, bed) = (settled(F32(flood) / 255, swell, seconds), Bed.flat(120, 200))
  flows = sea.flows(120, 200, swell)
  for y in 0..200 by 3 {
    for x in 0..120 by 7 {
      (at, flow) = (vec2(F32(x), F32(y)), F32(flows[bed.cell(x, y)]))
      if sea.cover(at) <= 0 { expect flow == 0 }
      if sea.cover(at) > thin_water_rows {
        expect flow.is_near(sea.surge(sea.inland(at)).clamp(-120, 120), 1 + sea.power * 0.03)
      }
    }
  }
}

test "high tide covers the whole shore, and low tide leaves most of it dry" (seconds: u8) {
  for x in [F32(0), 60, 119] {
    expect settled(1, :calm, seconds).cover(vec2(x, 199)) > thin_water_rows
    expect settled(0, :lively, seconds).cover(vec2(x, 70)) < 0
  }
}

test "each wave rocks the water both ways" {
  var sea = settled(1, :gentle, 0), flows = List<Flow>()
  bed = Bed.flat(120, 200)
  for _ in 0..32 {
    sea.step(0.1, 1, :gentle, -0.3)
    flows.push(sea.flows(120, 200, :gentle)[bed.cell(60, 190)])
  }

  expect flows.any(flow => flow > 65) and flows.any(flow => flow < -65)
}

test "a calm sea can't lift black grains, and only a storm planes the sand" {
  expect Swell.calm.power < F32(sand.Grain.black.weight) < Swell.gentle.power
  expect Swell.all.filter(swell => swell.power > ripples.sheet_flow) == [:storm]
}

// Steps the sea for some seconds, in which its edge mustn't move more than a wave's run-up does.
fn expect_no_jump(take sea: Sea, swell: Swell, seconds: Int) {
  for _ in 0..seconds * 60 {
    before = sea
    sea.step(1.0 / 60, 0, swell, 0.1)
    for x in 0..120 by 20 {
      expect sea.cover(vec2(F32(x), 0)).is_near(before.cover(vec2(F32(x), 0)), 3)
    }
  }
}

test "the water's edge doesn't jump when the sea's clock starts again" {
  expect_no_jump(Sea { ..Sea.at_low_tide(size), time: 6399.5 }, :gentle, 1)
}

test "the water's edge never jumps in two hours, under any swell" {
  set_time_limit(2m)
  for swell in Swell.all { expect_no_jump(Sea.at_low_tide(size), swell, 7200) }
}
