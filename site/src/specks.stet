// Specks that show grains on the move. They follow the same flows as the sand, and lift at the same
// strengths, but they're only for show and aren't part of it.
import shading { Quad, Rgba, Vec2, random, rgb, saturate, smoothstep, vec2 }
import ./light { Light }
import ./sand { Bed, Flow, Grain }

// `lift` goes from 0.0, where it lies unseen in the sand, to 1.0. `ease` says how lightly it's
// blown along, and `velocity` is in cells for each second.
pub data Speck { at: Vec2, is_black: Bool, ease: F32, velocity: Vec2 = Vec2.zero(), lift: F32 = 0 }

pub fn scatter(size: Vec2) -> List<Speck> {
  List.filled_by((size.x * size.y / 90).to_int_clamped(0, 9999), k => Speck {
    at: vec2(random(k * 3), random(k * 3 + 1)) * size,
    is_black: k % 4 == 0,
    ease: 0.5 + random(k * 3 + 2) * 0.5,
  })
}

// `along` is the way that the waves run.
pub fn Speck.step(edit self, bed: Bed, flows: [Flow], along: Vec2, seconds: F32) {
  flow = flows[bed.cell(@at.x.to_int_clamped(), @at.y.to_int_clamped())]
  grain = if @is_black { Grain.black } else { Grain.pale }
  if flow.abs() < grain.weight {
    (@velocity, @lift) = (Vec2.zero(), max(@lift - seconds * 6, 0))
    return
  }

  @velocity = along * (F32(flow) * @ease * if @is_black { 0.1 } else { 0.24 })
  @lift = saturate(@lift + seconds * 3)

  // The swash carries specks up the shore, so one that leaves by an edge comes back at the other.
  moved = @at + @velocity * seconds
  @at = vec2(moved.x.floor_mod(F32(bed.columns)), moved.y.floor_mod(F32(bed.rows)))
}

// A quick speck is drawn out into a streak.
pub fn Speck.quad(self) -> Quad { Quad.stroke(@at, @at - @velocity * 0.1 + vec2(0, 0.1), 0.55) }

pub fn Speck.color_at(self, uv: Vec2, light: Light) -> Rgba {
  color = if @is_black { rgb(0.01, 0.01, 0.015) } else { rgb(1.3, 1.1, 0.8) }
  (color * light.on_slope(Vec2.zero())).with_alpha(
    @lift * smoothstep(0.55, 0.2, (uv - 0.5).length())
  )
}
