// How a stone looks: a worn gray cobble with a vein of quartz.
import math { tau }
import shading { Quad, Rgba, Vec2, direction, noise, rgb, sin, smoothstep, sqrt, transparent }
import ./light { Light }
import ./patterns { painted, wobble }
import ./stones { Stone }

fn size_of(stone: Stone) -> F32 { max(stone.radius * smoothstep(0, 1, stone.rise), 0.01) }

// A place as seen from the stone's middle, squeezed so that its outline is at a distance of 1.0.
fn squeezed(stone: Stone, at: Vec2) -> Vec2 {
  away = (at - stone.at) / size_of(stone)
  long_way = direction(stone.seed * tau * 7)
  away * 1.15 - long_way * (away.dot(long_way) * 0.27) + wobble(away * 0.9 + stone.seed * 90) * 0.22
}

pub fn quad(stone: Stone) -> Quad { Quad.square(stone.at, stone.radius * 1.5) }

pub fn color_at(stone: Stone, at: Vec2, light: Light, blur: F32) -> Rgba {
  from_middle = squeezed(stone, at)
  slope = from_middle * (-0.75 / sqrt(max(1 - from_middle.length_squared(), 0.05)))
  on_stone = at - stone.at + stone.seed * 300
  mottled = rgb(0.1, 0.11, 0.125)
    .mix(rgb(0.23, 0.22, 0.2), noise(on_stone * 0.25) * 0.6 + noise(on_stone * 2.2) * 0.4)
  across_vein = from_middle.dot(direction(stone.seed * 40)) + from_middle.length_squared() * 0.3
  vein = smoothstep(0.07, 0.03, (across_vein - sin(stone.seed * 70) * 0.3).abs())
  color = mottled.mix(rgb(0.6, 0.57, 0.5), vein * 0.8)
    * light.on_slope(slope + wobble(on_stone * 0.6) * 0.25)
  painted(transparent, color, (from_middle.length() - 1) * size_of(stone), blur)
}

pub fn shadow_quad(stone: Stone, light: Light) -> Quad {
  Quad.stroke(stone.at, stone.at + light.shadow_of(stone.radius * 0.5), stone.radius * 1.7)
}

// The stone's outline, smeared away from the sun.
pub fn shadow_at(stone: Stone, at: Vec2, light: Light) -> F32 {
  cast = light.shadow_of(size_of(stone) * 0.42)
  along = ((at - stone.at).dot(cast) / cast.length_squared()).clamp(0, 1)
  smoothstep(1.14, 0.9, squeezed(stone, at - cast * along).length() + along * along * 0.12)
}
