// Draws one frame.
import browser
import gpu
import graphics { Frame }
import shading { black }
import ../world { World }
import ./camera
import ./sparks

pub fn draw(canvas: HTMLCanvasElement, world: World) {
  frame = Frame.new(canvas)
  view = camera.framing(F32(frame.width) / F32(frame.height))
  lights = gpu.Buffer.of(sparks.alight(world))
  frame.render_to_screen(black, (edit pass) => {
    pass.camera = view
    pass.draw_quads(lights, :add, spark => spark.quad(), (pixel, spark) => spark.color_at(pixel.uv))
  })
}
