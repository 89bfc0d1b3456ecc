// Draws the world, from the sand upward.
import browser
import gpu
import graphics { Frame }
import shading { Vec2, black, transparent, vec2 }
import ./artist_look { Look }
import ./ground { Ground }
import ./light { on_film }
import ./stone_look
import ./traces { Traces }
import ./water { Water }
import ./world { World }

pub fn draw(world: World, canvas: HTMLCanvasElement, shows_outline: Bool) {
  var frame = Frame.new(canvas)
  camera = world.camera(vec2(F32(frame.width), F32(frame.height)))
  speck = camera.size.x / F32(frame.width)
  light = world.light
  ground = Ground.of(edit frame, world.bed)
  traces = Traces.of(edit frame, world.findings)
  gilding = world.gilding
  artists = gpu.Buffer.of([world.artist].filter_map(artist => artist.pose().map(Look.of)))
  stones = gpu.Buffer.of(world.stones.all)
  bottom = frame.render_to_texture(frame.width, frame.height, transparent, (edit pass) => {
    pass.camera = camera
    pass.fill(pixel => {
      at = pixel.position_2d()
      traces.gild(ground.color_at(at, light, speck), at, ground.at(at).height, gilding)
    })

    pass.draw_quads(
      stones,
      :multiply,
      stone => stone_look.shadow_quad(stone, light),
      (pixel, stone) => light.shade(stone_look.shadow_at(stone, pixel.position_2d(), light))
        .opaque(),
    )
    pass.draw_quads(
      stones,
      :premultiplied,
      stone_look.quad,
      (pixel, stone) => stone_look.color_at(stone, pixel.position_2d(), light, speck),
    )
    pass.draw_quads(
      artists,
      :multiply,
      look => look.shadow_quad(light),
      (pixel, look) => light.shade(look.shadow_at(pixel.position_2d(), light)).opaque(),
    )
  })

  water = Water { sea: world.sea, light, damp_line: world.damp_line, ground, bottom, camera }
  scene = frame.render_to_texture(frame.width, frame.height, transparent, (edit pass) => {
    pass.camera = camera
    pass.fill(pixel => water.color_at(pixel.position_2d()))
    if shows_outline {
      pass.fill_with_alpha(:alpha, pixel => traces.outline_at(pixel.position_2d()))
    }

    pass.draw_quads(
      artists,
      :premultiplied,
      look => look.quad(),
      (pixel, look) => look.color_at(pixel.position_2d(), light, speck),
    )
  })

  frame.render_to_screen(black, (edit pass) => {
    pass.fill(pixel => on_film(pixel.sample(scene, pixel.uv).rgb() * vignette(pixel.uv)))
  })
}

fn vignette(uv: Vec2) -> F32 { 1.06 - (uv - 0.5).length_squared() * 0.6 }
