import ./day { Day }
import ./sea { Swell }

test "the birds stay out of the water, and near it, through a whole day" {
  for swell in [Swell.calm, :lively] {
    var sea = Sea.at_low_tide(vec2(596, 376)), today = Day.first(), birds = flock(sea)
    while today.phase != :night {
      today.step(1.0 / 60)
      sea.step(1.0 / 60, today.flood(), swell, 0.1)
      for edit bird in birds {
        bird.step(sea, none, 1.0 / 60)
        expect -60 < sea.cover(bird.at) < 0
      }
    }
  }
}

test "they keep away from a rake" {
  sea = Sea.at_low_tide(vec2(596, 376))
  var birds = flock(sea)
  rake = birds[3].at
  for edit bird in birds {
    for _ in 0..120 { bird.step(sea, rake, 1.0 / 60) }
    expect (bird.at - rake).length() > 35
  }
}
