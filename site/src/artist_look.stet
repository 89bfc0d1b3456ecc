// How the artist looks from above: a straw hat, a red smock and a long rake.
import shading { Quad, Rgb, Rgba, Vec2, cos, rgb, saturate, sin, smoothstep, transparent, vec2 }
import ./artist { Pose }
import ./light { Light }
import ./patterns { distance_to_line, painted }

const smock = rgb(0.62, 0.07, 0.04)
const trousers = rgb(0.03, 0.06, 0.13)
const skin = rgb(0.5, 0.27, 0.16)
const straw = rgb(0.8, 0.6, 0.24)
const wood = rgb(0.2, 0.09, 0.035)

// Heights above the sand, in cells.
const hand_height = 12.0
const hat_height = 24.0

// `facing` points from her to the rake. `tines` is how many it has, and `spacing` how far apart.
pub data Look {
  body: Vec2,
  facing: Vec2,
  rake_head: Vec2,
  tines: F32,
  spacing: F32,
  lift: F32,
  swing: F32,
}

pub fn Look.of(pose: Pose) -> Look {
  Look {
    body: pose.body,
    facing: (pose.rake_head - pose.body).normalize() else vec2(0, -1),
    rake_head: pose.rake_head,
    tines: F32(pose.rake.tines),
    spacing: pose.rake.spacing,
    lift: if pose.is_raking { 1.2 } else { 7 },
    swing: sin(pose.stride),
  }
}

// A place on her body, from its middle: forward toward the rake, and then to her side.
fn Look.part(self, forward: F32, aside: F32) -> Vec2 {
  @body + @facing * forward + @facing.perpendicular() * aside
}

fn Look.foot(self, side: F32) -> Vec2 { @part(@swing * side * 9, side * 3) }

// Half of the rake's head, from its middle to one end.
fn Look.half_head(self) -> Vec2 { @facing.perpendicular() * ((@tines - 1) * @spacing / 2 + 2) }

pub fn Look.quad(self) -> Quad { Quad.square(@body, 48) }

// `blur` is the width of a pixel. The parts are painted from the ground up, and premultiplied.
pub fn Look.color_at(self, at: Vec2, light: Light, blur: F32) -> Rgba {
  flat = light.on_slope(Vec2.zero())
  var color = transparent
  for side in [F32(-1), 1] {
    color = painted(
      color,
      skin * flat,
      distance_to_line(at, @foot(side), @foot(side) + @facing * 2.5) - 1.5,
      blur,
    )
    color = painted(
      color,
      trousers * flat,
      distance_to_line(at, @part(0, side * 2.5), @foot(side)) - 2,
      blur,
    )
  }

  color = painted(color, wood * flat, @distance_to_rake(at), blur)
  for side in [F32(-1), 1] {
    (shoulder, hand) = (@part(0.5, side * 7), @part(12.5 + side * 2, 0))
    elbow = @part(6.5, side * 6)
    color = painted(color, skin * flat, distance_to_line(at, elbow, hand) - 1.25, blur)
    color = painted(color, smock * flat * 0.8, distance_to_line(at, shoulder, elbow) - 1.9, blur)
  }

  back = distance_to_line(at, @part(-1.5, -5.2), @part(-1.5, 5.2)) - 4.2
  color = painted(color, smock * light.on_slope((@body - at) * 0.09), back, blur)
  from_hat = at - @part(1.2, @swing * 0.5)
  painted(color, hat_color(from_hat, light), from_hat.length() - 6.4, blur)
}

fn Look.distance_to_rake(self, at: Vec2) -> F32 {
  handle = distance_to_line(at, @part(7, 0), @rake_head) - 0.6
  head = distance_to_line(at, @rake_head - @half_head(), @rake_head + @half_head()) - 1

  // Each pixel only needs the tine that's nearest to it.
  middle_tine = (@tines - 1) / 2
  across = (at - @rake_head).dot(@facing.perpendicular()) / @spacing
  tine = (across + middle_tine).round().clamp(0, @tines - 1) - middle_tine
  root = @rake_head + @facing.perpendicular() * (tine * @spacing)
  min(min(handle, head), distance_to_line(at, root, root + @facing * 3) - 0.7)
}

// The hat is woven in rings, and has a domed crown with a dark band round it.
fn hat_color(from_middle: Vec2, light: Light) -> Rgb {
  radius = from_middle.length()
  slope = from_middle * if radius < 3 { -0.22 } else { -0.035 }
  band = smoothstep(0.65, 0.35, (radius - 3.3).abs())
  straw.mix(trousers, band) * (0.9 + cos(radius * 7) * 0.1) * light.on_slope(slope)
}

pub fn Look.shadow_quad(self, light: Light) -> Quad {
  Quad.stroke(@body, @body + light.shadow_of(hat_height), 54)
}

// How much of the sun she hides from this place on the sand.
pub fn Look.shadow_at(self, at: Vec2, light: Light) -> F32 {
  (hip, shoulders) = (@body + light.shadow_of(11), @body + light.shadow_of(21))
  (hands, head) = (@part(12, 0) + light.shadow_of(hand_height), @rake_head + light.shadow_of(@lift))
  var nearest = (at - @body - light.shadow_of(hat_height)).length() - 5.8
  nearest = min(nearest, distance_to_line(at, hip, shoulders) - 4.2)
  nearest = min(nearest, distance_to_line(at, shoulders, hands) - 1.4)
  nearest = min(nearest, distance_to_line(at, hands, head) - 0.5)
  nearest = min(nearest, distance_to_line(at, head - @half_head(), head + @half_head()) - 0.9)
  for side in [F32(-1), 1] {
    nearest = min(nearest, distance_to_line(at, @foot(side), hip) - 1.9)
  }

  softness = 0.4 + (at - @body).length() * 0.02
  smoothstep(softness, -softness, nearest)
}
