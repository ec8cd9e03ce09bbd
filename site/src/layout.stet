// What the page has to measure in order to lay itself out. The rest of that is in style.css.

pub type Width = phone | narrow | wide

pub var width = window_width()

task follow_the_window {
  loop {
    await Window.wait_for(["resize"])
    @width = window_width()
  }
}

// These are the same widths as in the style sheet's media queries.
fn window_width() -> Width {
  if Window.matches_media("(max-width: 600px)") { return :phone }
  if Window.matches_media("(max-width: 760px)") { :narrow } else { :wide }
}
