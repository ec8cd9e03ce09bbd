// What the page has to measure in order to lay itself out. The rest of that is in style.css.
import browser
import page
import shading { Camera2d, vec2 }
import ./tags { Area, Placement }

pub type Width = phone | narrow | wide

pub var width = window_width()
pub var placements: List<Placement> = []

task follow_the_window {
  loop {
    await Window.wait_for(["resize"])
    @width = window_width()
  }
}

// These are the same widths as in the style sheet's media queries.
fn window_width() -> Width {
  if Window.matches_media("(max-width: 600px)") { return :phone }
  if Window.matches_media("(max-width: 760px)") { :narrow } else { :wide }
}

// The tags make way for the words as they're about to be, before the browser shows either.
pub fn place_the_tags(canvas: HTMLCanvasElement, view: Camera2d) {
  await next_draw()
  window_size = vec2(F32(canvas.client_width), F32(canvas.client_height))
  taken = ["h1", ".advice", ".score", ".controls"].filter_map(area_of)
  @placements = tags.place(view, window_size, taken)
}

fn area_of(selector: Str) -> Area? {
  box = try page.rect(selector)
  Area {
    left: try box.x.floor().to_int(),
    top: try box.y.floor().to_int(),
    right: try (box.x + box.width).ceil().to_int(),
    bottom: try (box.y + box.height).ceil().to_int(),
  }
}
