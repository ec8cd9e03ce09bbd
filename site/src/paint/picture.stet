// Draws one frame.
import browser
import gpu
import graphics { Frame }
import shading { Rgb, Vec2, black, exp, smoothstep, transparent }
import ../world { World }
import ./camera
import ./sky
import ./sparks
import ./water

pub fn draw(canvas: HTMLCanvasElement, world: World) {
  var frame = Frame.new(canvas)
  view = camera.framing(F32(frame.width) / F32(frame.height))
  time = world.seconds()
  lights = gpu.Buffer.of(sparks.alight(world))
  scene = frame.render_to_texture(frame.width, frame.height, transparent, (edit pass) => {
    pass.camera = view
    pass.fill(pixel => backdrop(pixel.position_2d(), time))
    pass.draw_quads(lights, :add, spark => spark.quad(), (pixel, spark) => spark.color_at(pixel.uv))
  })

  frame.render_to_screen(black, (edit pass) => {
    pass.fill(pixel => develop(pixel.sample(scene, pixel.uv).rgb(), pixel.uv))
  })
}

fn backdrop(at: Vec2, time: F32) -> Rgb {
  if at.y < sky.shore_at(at.x) { return sky.color_at(at, time) }
  water.color_at(at, water.ripple(at, time), time)
}

// As on film, the corners are darker, and bright light fades gently to white.
fn develop(light: Rgb, uv: Vec2) -> Rgb {
  vignette = 0.8 + 0.45 * smoothstep(0.8, 0.2, (uv - 0.5).length())
  light.map(amount => 1 - exp(-amount * vignette))
}
