// How the sand looks.
import graphics { Frame, Texture }
import shading {
  Rgb, Vec2, direction, floor, noise, rgb, rgba, saturate, smoothstep, transparent, vec2,
}
import ./light { Light }
import ./patterns { scatter, wobble }
import ./sand { Bed }

// A heap of this many grains is as tall as a cell is wide.
const grains_per_unit = 640.0

const pale_color = rgb(0.66, 0.52, 0.35)
const black_color = rgb(0.05, 0.05, 0.06)

// The bed as a texture, with one pixel for each cell.
pub type Ground { texture: Texture, size: Vec2 }

// `height` is in cells above level, and `black` is the share of the grains that are black.
pub data Sand { height: F32, slope: Vec2, black: F32 }

pub fn Ground.of(edit frame: Frame, bed: Bed) -> Ground {
  // A shader that reads a slice gets a copy of it, which is quicker than making a Buffer each
  // frame.
  (pale, black) = (bed.pale[..], bed.black[..])
  (columns, rows) = (bed.columns, bed.rows)
  texture = frame.render_to_texture(columns, rows, transparent, (edit pass) => {
    pass.fill_with_alpha(:replace, pixel => {
      // The nine cells around this one are blended, which hides the steps between them.
      var grains: F32 = 0, dark: F32 = 0, slope = Vec2.zero()
      for dy in -1..=1 {
        for dx in -1..=1 {
          cell = (pixel.row() + dy).clamp(0, rows - 1) * columns
            + (pixel.column() + dx).clamp(0, columns - 1)
          (count, black_count) = (F32(pale[cell]), F32(black[cell]))
          (across, down) = (blend_weight(dx), blend_weight(dy))
          grains += (count + black_count) * across * down
          dark += black_count * across * down
          slope += vec2(F32(dx) * down, F32(dy) * across) * ((count + black_count) / 2)
        }
      }

      rise = slope / grains_per_unit
      rgba((grains - sand.level) / grains_per_unit, rise.x, rise.y, dark / max(grains, 1))
    })
  })

  Ground { texture, size: vec2(F32(columns), F32(rows)) }
}

fn blend_weight(offset: Int) -> F32 {
  if offset == 0 { 0.7 } else { 0.15 }
}

pub fn Ground.at(self, place: Vec2) -> Sand {
  texel = @texture.sample((place + 0.5) / @size)
  Sand { height: texel.r, slope: texel.gb(), black: texel.a }
}

// `blur` is the width of one of the picture's pixels, which is how large a grain is drawn.
pub fn Ground.color_at(self, place: Vec2, light: Light, blur: F32) -> Rgb {
  grain = scatter((place / blur).map(floor))
  here = @at(place + (grain - 0.5) * 0.45)

  // Heavy grains lie on the surface wherever they're plentiful, so the share that shows is greater.
  streaks = noise(place * vec2(0.02, 0.07)) * 0.014 + noise(place * 0.4) * 0.008
  darkness = smoothstep(0.16, 0.42, here.black + streaks - 0.011)
  speckled = saturate(darkness + (grain.x - 0.5) * (0.14 + darkness * (1 - darkness) * 1.5))
  color = pale_color.mix(black_color, speckled) * (0.94 + grain.y * 0.12)

  lumps = wobble(place * 1.3)
  color * light.on_slope(here.slope + lumps * 0.12, @sunlit(place, here.height, light))
}

// Looks toward the sun for a crest that's in its way.
fn Ground.sunlit(self, place: Vec2, height: F32, light: Light) -> F32 {
  var steepest: F32 = 0
  for k in 1..=7 {
    distance = F32(k) * (0.6 + F32(k) * 0.09)
    rise = @at(place + direction(light.bearing) * distance).height - height
    steepest = max(steepest, rise / distance)
  }

  smoothstep(light.height + 0.06, light.height - 0.1, steepest)
}
