import test_tabs { BrowserTab, css, open_blank_tab, wait }

with test_tabs

// The window is half the size of the map, since a small one draws faster.
fn open_river() -> BrowserTab {
  tab = open_blank_tab()
  tab.add_gpu()
  tab.resize(800, 450)
  tab.set_frame_rate(10)
  tab.visit("/")
  tab
}

// The red, green and blue at a place on the map.
fn color_at(tab: BrowserTab, x: Int, y: Int) -> (Int, Int, Int) {
  color = tab.color_at(css("canvas"), F64(x) / 2.0, F64(y) / 2.0)
  (color.r, color.g, color.b)
}

test "a firefly lights up on its perch, and goes dark again" {
  set_time_limit(120s)
  tab = open_river()
  perch = World(1).swarm.flies[100].at

  // A flash peaks for a single frame, so this looks at them all.
  greens = List.filled_by(10, _ => {
    wait(100ms)
    color_at(tab, perch.x, perch.y).1
  })

  expect greens.any(green => green > 230) and greens[9] < 150
}

test "the moon is in a dark sky, and the river mirrors the afterglow" {
  set_time_limit(120s)
  tab = open_river()
  wait(200ms)
  expect color_at(tab, 992, 116).0 > 200 and color_at(tab, 500, 40).0 < 60

  (red, _, blue) = color_at(tab, 800, 335)
  expect red > 120 and red > blue
  expect color_at(tab, 920, 470).0 > color_at(tab, 560, 880).0 + 15
}
