// The GPU and the pointer. What the page shows is tested in tests/page.
import test_tabs { BrowserTab, css, open_blank_tab, wait }
import ./tests/helpers/pixels { color_at, draw }
import ./tests/helpers/tabs { open_on_a_phone, open_river, shown_tempo, touch }

with test_tabs

// A phone's view pans after the lantern, so this is how far right the lantern has gone, if it has
// gone far. It's 0 at the start, and is much quicker to read than a pixel.
fn pan_of(tab: BrowserTab) -> Int {
  wait(2s)
  (175.0 - tab.bounding_box(css(".tags li:nth-child(7)")).x).to_int_clamped(-999, 999) / 30
}

test "without a GPU, the page says what it needs" {
  tab = open_blank_tab()
  tab.visit("/")
  wait(100ms)
  expect tab.is_visible("This page needs a browser that has WebGPU.")
}

test "the night goes on from where it was when a lost GPU comes back" {
  set_time_limit(8m)
  tab = open_river()
  touch(tab, 500, 100)
  wait(2s)
  tab.lose_gpu(missing_for: 1s)
  wait(2500ms)
  draw(tab)
  expect color_at(tab, 500, 100).red > 230
}

test "a pointer carries the lantern just while it's down, whatever another one does" {
  set_time_limit(8m)
  (lifted, kept) = each((1, 2), (2, 1))
  is_interrupted = each(false, true)
  tab = open_on_a_phone()
  tab.finger_down(css("canvas"), 180.0, 200.0)
  tab.finger_down(css("canvas"), 200.0, 200.0, finger: 2)
  tab.point_at(css("canvas"), 10.0, 200.0)
  expect pan_of(tab) == 0

  tab.finger_up(finger: lifted)
  tab.finger_move(css("canvas"), 360.0, 200.0, finger: kept)
  carried = pan_of(tab)
  expect carried > 0

  if is_interrupted { tab.cancel_touch() } else { tab.finger_up(finger: kept) }
  tab.point_at(css("canvas"), 20.0, 200.0)
  expect pan_of(tab) == carried
}

test "a right click doesn't tap the lantern" {
  set_time_limit(8m)
  tab = open_river()
  tab.right_click(css("canvas"))
  wait(1s)
  tab.right_click(css("canvas"))
  expect shown_tempo(tab) == "–"
}
