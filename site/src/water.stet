// How the water looks, and the wet sand that it leaves behind.
import graphics { Texture }
import math { tau }
import shading {
  Camera2d, Rgb, Vec2, Vec3, cos, exp, fract, mix, noise, rgb, saturate, sin, smoothstep, vec2,
  vec3,
}
import ./ground { Ground, Sand }
import ./light { Light }
import ./patterns { froth, wobble }
import ./sea { Sea }

const wet_tint = rgb(0.74, 0.71, 0.69)

// A storm stirs up plankton, which make its foam glow.
const plankton = rgb(0.05, 0.75, 0.85)

// `bottom` is a picture of everything that lies on the sand, as `camera` sees it. `damp_line` is
// how far inland the sand is still dark from the last tide.
pub data Water {
  sea: Sea,
  light: Light,
  damp_line: F32,
  ground: Ground,
  bottom: Texture,
  camera: Camera2d,
}

pub fn Water.color_at(self, at: Vec2) -> Rgb {
  sand = @ground.at(at)
  cover = drawn_cover(@sea, at, sand.height)
  beach = @beach(at, sand)
  if cover < -3 { return beach }

  // The lip of a wave casts a thin shadow on the sand in front of it.
  lip_shadow = 1 - smoothstep(-3, 0, cover) * 0.22
  (beach * lip_shadow).mix(@under_water(at, max(cover, 0)), smoothstep(-0.3, 0.3, cover))
}

// Water runs ahead along the furrows, and frays at its edge, but never falls short of the sea that
// moves the sand. `height` is the sand's.
fn drawn_cover(sea: Sea, at: Vec2, height: F32) -> F32 {
  sea.cover(at) + max(noise(at * 0.11 + vec2(0, sea.time * 0.3)) * 3.5 - height * 2.5, 0)
}

fn Water.bottom_at(self, at: Vec2) -> Rgb {
  @bottom.sample((at - @camera.top_left) / @camera.size).rgb()
}

// Sand is dark while it's damp, and shines for a moment after a wave has drained off it.
fn Water.beach(self, at: Vec2, sand: Sand) -> Rgb {
  inland = @sea.inland(at)
  patchy = noise(at * vec2(0.02, 0.045)) * 26 - sand.height * 12
  damp = smoothstep(@damp_line + 22, @damp_line - 6, inland - patchy + 8)
  soaked = smoothstep(34, 0, inland - @sea.edge(at.x) - patchy * 0.6) * damp
  shine = @reflection(sand.slope * 0.5) * soaked
  @bottom_at(at) * rgb(1, 1, 1).mix(wet_tint, damp * 0.6 + soaked * 0.5) + shine
}

fn Water.under_water(self, at: Vec2, cover: F32) -> Rgb {
  inland = @sea.inland(at)
  wave = @sea.phase(inland)
  depth = (1 - exp(cover / -58)) * (1 + swell_height(wave) * 0.2)
  slope = @surface_slope(at, wave) * smoothstep(-6, 30, cover)

  // Red light is absorbed first, so the sand turns green and then blue as the water deepens.
  murk = depth * (1 + @roughness() * 0.4)
  clearness = (rgb(1.15, 0.06, -0.2) * -murk).map(exp)
  glow = rgb(0.0, 0.022, 0.04) * @light.on_slope(slope * 3) * murk
  seen = @bottom_at(at + slope * (depth * 5)) * wet_tint * @caustics(at, wave, cover)
  water = seen * clearness + glow + @reflection(slope) + @glints(at, slope)
  water.mix(@light.on_slope(slope) * 0.92 + plankton * @roughness(), @foam(at, wave, cover))
}

// From 0.0 on an ordinary day to 1.0 in a storm.
fn Water.roughness(self) -> F32 { smoothstep(90, 200, @sea.power) }

// A wave has a narrow crest and a broad trough.
fn swell_height(wave: F32) -> F32 { exp(cos(wave * tau) * 1.6 - 1.6) * 2 - 0.7 }

// The swell, with wavelets on it that the surge drags to and fro.
fn Water.surface_slope(self, at: Vec2, wave: F32) -> Vec2 {
  rise = (swell_height(wave - 0.01) - swell_height(wave + 0.01)) * min(@sea.power, 110) * 0.016
  (dragged, time) = (@dragged(at, wave), @sea.time)
  wavelets = wobble(dragged * vec2(0.045, 0.085) - vec2(0.2, 0.6) * time) * 0.3
    + wobble(dragged * vec2(0.17, 0.26) + vec2(0.7, -0.9) * time) * 0.17
  vec2(@sea.slant, 1) * rise + wavelets * (0.5 + @sea.power * 0.007)
}

// Where the water that's here now lies when it's at rest.
fn Water.dragged(self, at: Vec2, wave: F32) -> Vec2 {
  at - vec2(@sea.slant, 1) * (sin(wave * tau) * min(@sea.power, 110) * 0.09)
}

// Wavelets focus sunlight into a net, and each crest gathers it into a band.
fn Water.caustics(self, at: Vec2, wave: F32, cover: F32) -> F32 {
  place = @dragged(at, wave) * vec2(0.05, 0.062)
  bent = place + wobble(place * 1.3 + @sea.time * 0.25) * 0.9
  net = exp(froth(bent, @sea.time * 1.1) * -9) * (0.25 + noise(place * 0.5 - @sea.time * 0.2))
  1 + (net * 0.5 - 0.08 + swell_height(wave - 0.04) * 0.3) * smoothstep(4, 50, cover)
}

// The sky in a wet surface, which is brighter toward the sun.
fn Water.reflection(self, slope: Vec2) -> Rgb {
  @light.sky * (0.045 + slope.length() * 0.16) + @light.sun * (@mirroring(slope).pow(40) * 0.022)
}

// How nearly a surface with this slope mirrors the sun, from 0.0 to 1.0.
fn Water.mirroring(self, slope: Vec2) -> F32 {
  halfway = (@light.toward_sun() + vec3(0, 0, 1.5)).normalize_or_zero()
  saturate(Vec3.of(slope * -1, 1).normalize_or_zero().dot(halfway))
}

// The back of a wave twinkles, as its smallest wrinkles catch the sun.
fn Water.glints(self, at: Vec2, slope: Vec2) -> Rgb {
  wrinkles = wobble(at * vec2(0.5, 0.8) + vec2(1.3, -2.1) * @sea.time)
    + wobble(at * vec2(0.9, 1.1) - vec2(2.2, 0.7) * @sea.time)
  @light.sun * (smoothstep(0.9982, 0.9997, @mirroring(slope * 0.7 + wrinkles * 0.3)) * 0.7)
}

// There's foam along the water's edge, and behind each crest that breaks in the shallows. It starts
// thick, and opens into lace as it ages.
fn Water.foam(self, at: Vec2, wave: F32, cover: F32) -> F32 {
  place = @dragged(at, wave)
  clumps = noise(place * vec2(0.03, 0.05) + @sea.time * 0.1)
  age = fract(wave + clumps * 0.05 + noise(place * 0.2) * 0.018)
  breaking = max(smoothstep(40 + @sea.power, 25, cover), @roughness() * (0.3 + clumps * 0.7))
  behind_crest = smoothstep(0, 0.02, age) * exp(age * -5.5) * breaking * (0.5 + clumps * 0.8)
  running_up = smoothstep(0.75, 0.25, fract(@sea.phase(@sea.level)))
    * smoothstep(0, 0.1, fract(@sea.phase(@sea.level)))
  along_edge = exp(cover / -mix(2.2, 7, running_up)) * (0.7 + clumps * 0.5)
  amount = max(behind_crest, along_edge)
  if amount < 0.03 { return 0 }

  bent = place * 0.13 + wobble(place * 0.12) * 1.1
  holes = min(froth(bent, @sea.time * 0.5), froth(bent * 2.9, @sea.time) * 0.5 + 0.1)
  fizz = noise(place * 1.7)
  lace = smoothstep(0.06, -0.3, holes + fizz * 0.14 - amount * 0.6) * saturate(amount * 3.5 - 0.1)
  saturate(lace * 0.85 + amount * amount * 0.16)
}
