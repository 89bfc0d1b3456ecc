// The light that falls on the shore, which colors everything in the picture.
import shading { Rgb, Rgba, Vec2, Vec3, direction, exp, mix, rgb, saturate, smoothstep }
import ./day { Day }

// The sun stands at `bearing`, an angle from the x axis, and `height` is the tangent of its angle
// above the horizon. At night it's the moon.
pub data Light { bearing: F32, height: F32, sun: Rgb, sky: Rgb }

const morning = Light {
  bearing: -2.7,
  height: 0.52,
  sun: rgb(2.35, 1.95, 1.42),
  sky: rgb(0.3, 0.37, 0.5),
}

const noon = Light {
  bearing: -2.0,
  height: 0.62,
  sun: rgb(2.05, 1.9, 1.65),
  sky: rgb(0.25, 0.33, 0.43),
}

const evening = Light {
  bearing: -1.0,
  height: 0.42,
  sun: rgb(2.6, 1.85, 1.1),
  sky: rgb(0.27, 0.34, 0.54),
}

const sunset = Light {
  bearing: -0.6,
  height: 0.29,
  sun: rgb(3.0, 1.75, 0.9),
  sky: rgb(0.25, 0.29, 0.52),
}

const night = Light {
  bearing: -1.9,
  height: 0.8,
  sun: rgb(0.2, 0.32, 0.56),
  sky: rgb(0.04, 0.07, 0.16),
}

pub fn Light.at(day: Day) -> Light {
  progress = day.progress()
  match day.phase {
    :morning => morning
    :tide => noon.mix(evening, smoothstep(0.65, 1, progress))
    :evening => evening.mix(sunset, progress)
    :night => night.mix(morning, smoothstep(0.8, 1, progress))
  }
}

pub fn Light.eased_toward(self, goal: Light, seconds: F32) -> Light { @mix(goal, seconds * 0.7) }

fn Light.mix(self, other: Light, t: F32) -> Light {
  Light {
    bearing: mix(@bearing, other.bearing, t),
    height: mix(@height, other.height, t),
    sun: @sun.mix(other.sun, t),
    sky: @sky.mix(other.sky, t),
  }
}

pub fn Light.toward_sun(self) -> Vec3 { Vec3.of(direction(@bearing), @height).normalize_or_zero() }

// From the foot of something this tall to the end of its shadow.
pub fn Light.shadow_of(self, height: F32) -> Vec2 { direction(@bearing) * (-height / @height) }

// The light on a surface that rises by `slope` for each cell, when `sunlit` of the sun reaches it.
pub fn Light.on_slope(self, slope: Vec2, sunlit: F32 = 1) -> Rgb {
  normal = Vec3.of(slope * -1, 1).normalize_or_zero()
  @sun * (saturate(normal.dot(@toward_sun())) * sunlit) + @sky * normal.z
}

// What to multiply sunlit sand by, where something hides `shadow` of the sun.
pub fn Light.shade(self, shadow: F32) -> Rgba {
  (@on_slope(Vec2.zero(), 1 - shadow * 0.8) / @on_slope(Vec2.zero())).opaque()
}

// Deepens the shadows, and lets bright colors fade gently to white.
pub fn on_film(color: Rgb) -> Rgb {
  color.map(amount => (1 - exp(max(amount, 0) * -1.8)).pow(1.5))
}
