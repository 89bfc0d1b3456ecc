// Draws the world, from the sand upward.
import browser
import graphics { Frame }
import shading { Vec2, black, transparent, vec2 }
import ./ground { Ground }
import ./light { on_film }
import ./water { Water }
import ./world { World }

pub fn draw(world: World, canvas: HTMLCanvasElement) {
  var frame = Frame.new(canvas)
  camera = world.camera(vec2(F32(frame.width), F32(frame.height)))
  speck = camera.size.x / F32(frame.width)
  light = world.light
  ground = Ground.of(edit frame, world.bed)
  bottom = frame.render_to_texture(frame.width, frame.height, transparent, (edit pass) => {
    pass.camera = camera
    pass.fill(pixel => ground.color_at(pixel.position_2d(), light, speck))
  })

  water = Water { sea: world.sea, light, damp_line: world.damp_line, ground, bottom, camera }
  frame.render_to_screen(black, (edit pass) => {
    pass.camera = camera
    pass.fill(pixel => on_film(water.color_at(pixel.position_2d()) * vignette(pixel.uv)))
  })
}

fn vignette(uv: Vec2) -> F32 { 1.06 - (uv - 0.5).length_squared() * 0.6 }
