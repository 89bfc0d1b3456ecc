// Patterns that the shaders share.
import math { tau }
import shading { Rgb, Rgba, Vec2, floor, fract, noise, saturate, sin, vec2, vec3 }

// Two numbers from 0.0 to 1.0 that look random, for each point of a whole-numbered grid.
pub fn scatter(point: Vec2) -> Vec2 {
  spread = (vec3(point.x, point.y, point.x) * vec3(0.1031, 0.103, 0.0973)).map(fract)
  mixed = spread + spread.dot(vec3(spread.y, spread.z, spread.x) + 33.33)
  vec2((mixed.x + mixed.y) * mixed.z, (mixed.x + mixed.z) * mixed.y).map(fract)
}

// The distance to the nearest wall in a froth of bubbles, which are about 1.0 across and jostle as
// `time` passes. Thin lines of it look like foam, or like the net of light under waves.
pub fn froth(at: Vec2, time: F32) -> F32 {
  home = at.map(floor)
  var nearest: F32 = 9, second: F32 = 9
  for dy in -1..=1 {
    for dx in -1..=1 {
      square = home + vec2(F32(dx), F32(dy))
      middle = square + (scatter(square) * tau + time).map(sin) * 0.4 + 0.5
      distance = (middle - at).length()
      second = min(second, max(nearest, distance))
      nearest = min(nearest, distance)
    }
  }

  second - nearest
}

// A smooth push of up to 0.5 each way, which bends straight lines into natural ones.
pub fn wobble(at: Vec2) -> Vec2 { vec2(noise(at), noise(at + vec2(41.3, 17.9))) - 0.5 }

pub fn distance_to_line(at: Vec2, from: Vec2, to: Vec2) -> F32 {
  along = saturate((at - from).dot(to - from) / max((to - from).length_squared(), 0.0001))
  (at - from.mix(to, along)).length()
}

// Paints a shape over a premultiplied color. `distance` is to the shape's outline, and is negative
// inside it. `blur` is the width of a pixel.
pub fn painted(under: Rgba, color: Rgb, distance: F32, blur: F32) -> Rgba {
  under.mix(color.opaque(), saturate(0.5 - distance / blur))
}
