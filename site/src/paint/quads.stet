import gpu
import graphics { Blend, RenderPass }
import shading { Quad, Rgba, Vec2, vec2 }

// A point of a quad. `uv` runs from (0, 0) to (1, 1) across it, and `at` is its place on the map.
pub data Spot { uv: Vec2, at: Vec2 }

// This does what `draw_quads` does, but as one list of triangles. A GPU that runs in software is
// much slower when each of thousands of tiny quads is an instance of its own.
pub fn draw<Item: Plain>(
  edit pass: RenderPass,
  items: gpu.Buffer<Item>,
  blend: Blend,
  place: pure fn(Item) -> Quad,
  color: pure fn(Spot, Item) -> Rgba,
) {
  view = pass.camera
  pass.draw(
    :triangles,
    items.size * 6,
    1,
    blend,
    (number, _) => {
      item = try items.items().get(number / 6)
      corner = number % 3 + number / 3 % 2
      uv = vec2(F32(corner % 2), F32(corner / 2))
      quad = place(item)
      at = quad.center + quad.across * (uv.x * 2 - 1) + quad.down * (uv.y * 2 - 1)
      (view.project(at), (Spot { uv, at }, item))
    },
    (_, blended, _) => color(blended.0, blended.1),
  )
}
