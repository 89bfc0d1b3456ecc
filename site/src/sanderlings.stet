// Sanderlings, little shorebirds that chase each wave as it drains, and run from the next.
import shading { Quad, Rgba, Vec2, noise, rgb, saturate, sin, smoothstep, transparent, vec2 }
import ./light { Light }
import ./patterns { distance_to_line, painted }
import ./sea { Sea }

const flock_size = 7

// `pecking` goes from 0.0 while it runs to 1.0 while it stands.
pub data Sanderling { at: Vec2, facing: Vec2 = vec2(0, -1), seed: F32, pecking: F32 = 0 }

pub fn flock(sea: Sea) -> List<Sanderling> {
  List.filled_by(flock_size, k => {
    var bird = Sanderling { at: Vec2.zero(), seed: F32(k) }
    bird.at = bird.feeding_place(sea)
    bird
  })
}

// The flock wanders along the shore, and each bird keeps its own distance from the water.
fn Sanderling.feeding_place(self, sea: Sea) -> Vec2 {
  middle = sea.size.x * (0.5 - sin(sea.time * 0.03 + 0.9) * 0.33)
  x = middle + (@seed - 3) * 15 + (noise(vec2(sea.time * 0.25, @seed * 7)) - 0.5) * 44
  water_ends = sea.cover(vec2(x, 0))
  vec2(x, water_ends + 11 + noise(vec2(@seed * 5, sea.time * 0.3)) * 20)
}

// `danger` is where a rake is, if one is in the sand.
pub fn Sanderling.step(edit self, sea: Sea, danger: Vec2?, seconds: F32) {
  var goal = @feeding_place(sea)
  if danger is some(rake) and (goal - rake).length() < 45 {
    goal = vec2(rake.x + F32(50).copysign(@at.x - rake.x), goal.y)
  }

  // It stands its ground until it's a few steps from where it wants to be, and then darts there.
  to_go = goal - @at
  is_wet = sea.cover(@at) > -7
  speed = if is_wet { 170.0 } else { smoothstep(2 + @pecking * 6, 20, to_go.length()) * 120 }
  @at += to_go.normalize_or_zero() * min(speed * seconds, to_go.length())
  @pecking = saturate(@pecking + seconds * if speed < 4 { 4 } else { -8 })
  if speed > 4 {
    @facing = @facing.mix(to_go.normalize_or_zero(), seconds * 14).normalize() else @facing
  }
}

pub fn Sanderling.quad(self) -> Quad { Quad.square(@at, 8) }

pub fn Sanderling.color_at(self, at: Vec2, light: Light, time: F32, blur: F32) -> Rgba {
  local = vec2((at - @at).dot(@facing), (at - @at).cross(@facing))
  head = vec2(2.6 + @pecking * saturate(sin(time * 13 + @seed * 2)) * 1.1, 0)
  lit = light.on_slope((@at - at) * 0.12)
  bill = distance_to_line(local, head, head + vec2(3, 0)) - 0.28
  breast = (local * vec2(0.72, 1)).length() - 2.2
  wings = distance_to_line(local, vec2(-4.6, 0), vec2(0.2, 0)) - (1.7 + min(local.x, 0) * 0.3)
  feathers = rgb(0.3, 0.28, 0.26).mix(rgb(0.04, 0.04, 0.04), smoothstep(-1.5, -4.5, local.x))
  var color = painted(transparent, rgb(0.01, 0.01, 0.01), bill, blur)
  color = painted(color, lit * 1.1, breast, blur)
  color = painted(color, feathers * lit * (0.6 + noise(local * 1.6) * 0.8), wings, blur)
  painted(color, rgb(0.75, 0.72, 0.68) * lit, (local - head).length() - 1.3, blur)
}

pub fn Sanderling.shadow_quad(self, light: Light) -> Quad {
  Quad.square(@at + light.shadow_of(2), 7)
}

pub fn Sanderling.shadow_at(self, at: Vec2, light: Light) -> F32 {
  middle = @at + light.shadow_of(2)
  smoothstep(2.5, 1.3, distance_to_line(at, middle - @facing * 2, middle + @facing * 2))
}
