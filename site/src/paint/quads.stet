// Draws things by cutting each one out of a quad, either upright or mirrored in the river.
import gpu
import graphics { RenderPass, Texture }
import shading { Quad, Rgb, Rgba, Vec2, vec2 }
import ./camera

// A point of a quad. `uv` runs from (0, 0) to (1, 1) across it, and `at` is its place on the map.
pub data Spot { uv: Vec2, at: Vec2 }

// Something that stands in the river or flies over it. Its color is premultiplied, so one with no
// alpha only adds light.
pub trait Figure {
  quad(self, time: F32) -> Quad
  mirror_line(self) -> F32
  color_at(self, spot: Spot, light: Rgb) -> Rgba
}

// `light` is a picture of the light that the fireflies and the lantern throw.
pub data Stage { time: F32, light: Texture, is_mirrored: Bool }

pub fn draw_figures<Item: Plain + Figure>(
  edit pass: RenderPass,
  items: gpu.Buffer<Item>,
  stage: Stage,
) {
  (view, time, light, is_mirrored) = (pass.camera, stage.time, stage.light, stage.is_mirrored)
  draw(
    edit pass,
    items,
    item => (item.quad(time), if is_mirrored { some(item.mirror_line()) } else { none }),
    (spot, item) => item.color_at(spot, light.sample(camera.uv_of(view, spot.at)).rgb()),
  )
}

// `place` gives an item's quad, and any line to flip it over. This is much like `draw_quads`, but
// makes one list of triangles, which a GPU that runs in software draws in half the time.
pub fn draw<Item: Plain>(
  edit pass: RenderPass,
  items: gpu.Buffer<Item>,
  place: pure fn(Item) -> (Quad, F32?),
  color: pure fn(Spot, Item) -> Rgba,
) {
  view = pass.camera
  pass.draw(
    :triangles,
    items.size * 6,
    1,
    :premultiplied,
    (number, _) => {
      item = try items.items().get(number / 6)
      corner = number % 3 + number / 3 % 2
      uv = vec2(F32(corner % 2), F32(corner / 2))
      (quad, mirror_line) = place(item)
      at = quad.center + quad.across * (uv.x * 2 - 1) + quad.down * (uv.y * 2 - 1)
      shown_at = if mirror_line is some(y) { vec2(at.x, 2 * y - at.y) } else { at }
      (view.project(shown_at), (Spot { uv, at }, item))
    },
    (_, blended, _) => color(blended.0, blended.1),
  )
}
