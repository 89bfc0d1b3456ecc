// Draws the world, from the sand upward.
import browser
import gpu
import graphics { Frame, RenderPass }
import shading { Vec2, black, transparent, vec2 }
import ./artist_look { Look }
import ./ground { Ground }
import ./light { on_film }
import ./stone_look
import ./traces { Traces }
import ./water { Water }
import ./world { World }

pub fn draw(world: World, canvas: HTMLCanvasElement, shows_outline: Bool) {
  var frame = Frame.new(canvas)
  camera = world.camera(vec2(F32(frame.width), F32(frame.height)))
  blur = camera.size.x / F32(frame.width)
  ground = Ground.of(edit frame, world.bed)
  traces = Traces.of(edit frame, world.findings)

  // All that the water can cover goes in a picture of its own, which the waves then bend and tint.
  bottom = frame.render_to_texture(frame.width, frame.height, transparent, (edit pass) => {
    pass.camera = camera
    draw_sand(edit pass, world, ground, traces, blur)
    draw_shadows(edit pass, world)
    draw_stones(edit pass, world, blur)
  })

  water = Water {
    sea: world.sea,
    light: world.light,
    damp_line: world.damp_line,
    ground,
    bottom,
    camera,
  }

  scene = frame.render_to_texture(frame.width, frame.height, transparent, (edit pass) => {
    pass.camera = camera
    pass.fill(pixel => water.color_at(pixel.position_2d()))
    if shows_outline {
      pass.fill_with_alpha(:alpha, pixel => traces.outline_at(pixel.position_2d()))
    }

    draw_walkers(edit pass, world, blur)
  })

  frame.render_to_screen(black, (edit pass) => {
    pass.fill(pixel => on_film(pixel.sample(scene, pixel.uv).rgb() * vignette(pixel.uv)))
  })
}

fn vignette(uv: Vec2) -> F32 { 1.06 - (uv - 0.5).length_squared() * 0.6 }

// Here and below, `blur` is the width of a pixel, in cells.
fn draw_sand(edit pass: RenderPass, world: World, ground: Ground, traces: Traces, blur: F32) {
  (light, gilding) = (world.light, world.gilding)
  pass.fill(pixel => {
    at = pixel.position_2d()
    traces.gild(ground.color_at(at, light, blur), at, ground.at(at).height, gilding)
  })

  lifted = gpu.Buffer.of(world.specks.filter(speck => speck.lift > 0))
  pass.draw_quads(
    lifted,
    :alpha,
    speck => speck.quad(),
    (pixel, speck) => speck.color_at(pixel.uv, light),
  )
}

fn artist_if_here(world: World) -> gpu.Buffer<Look> {
  pose = world.artist.pose() else return gpu.Buffer.of(List<Look>())
  gpu.Buffer.of([Look.of(pose)])
}

fn draw_shadows(edit pass: RenderPass, world: World) {
  light = world.light
  pass.draw_quads(
    gpu.Buffer.of(world.stones.all),
    :multiply,
    stone => stone_look.shadow_quad(stone, light),
    (pixel, stone) => light.shade(stone_look.shadow_at(stone, pixel.position_2d(), light)),
  )
  pass.draw_quads(
    gpu.Buffer.of(world.birds),
    :multiply,
    bird => bird.shadow_quad(light),
    (pixel, bird) => light.shade(bird.shadow_at(pixel.position_2d(), light)),
  )
  pass.draw_quads(
    artist_if_here(world),
    :multiply,
    look => look.shadow_quad(light),
    (pixel, look) => light.shade(look.shadow_at(pixel.position_2d(), light)),
  )
}

fn draw_stones(edit pass: RenderPass, world: World, blur: F32) {
  light = world.light
  pass.draw_quads(
    gpu.Buffer.of(world.stones.all),
    :premultiplied,
    stone_look.quad,
    (pixel, stone) => stone_look.color_at(stone, pixel.position_2d(), light, blur),
  )
}

fn draw_walkers(edit pass: RenderPass, world: World, blur: F32) {
  (light, time) = (world.light, world.sea.time)
  pass.draw_quads(
    gpu.Buffer.of(world.birds),
    :premultiplied,
    bird => bird.quad(),
    (pixel, bird) => bird.color_at(pixel.position_2d(), light, time, blur),
  )
  pass.draw_quads(
    artist_if_here(world),
    :premultiplied,
    look => look.quad(),
    (pixel, look) => look.color_at(pixel.position_2d(), light, blur),
  )
}
