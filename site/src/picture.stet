// Draws the world, from the sand upward.
import browser
import graphics { Frame }
import shading { black, vec2 }
import ./ground { Ground }
import ./light { on_film }
import ./world { World }

pub fn draw(world: World, canvas: HTMLCanvasElement) {
  var frame = Frame.new(canvas)
  camera = world.camera(vec2(F32(frame.width), F32(frame.height)))
  speck = camera.size.x / F32(frame.width)
  light = world.light
  ground = Ground.of(edit frame, world.bed)
  frame.render_to_screen(black, (edit pass) => {
    pass.camera = camera
    pass.fill(pixel => on_film(ground.color_at(pixel.position_2d(), light, speck)))
  })
}
