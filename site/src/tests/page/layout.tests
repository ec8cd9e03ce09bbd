// The words, the tags and the buttons fit the window, and none covers another.
import random
import test_tabs { css, wait }
import ../helpers/pixels { draw }
import ../helpers/tabs { advice, open_on_a_phone, open_river, play_up_to_the_great_flash, touch }
import ../helpers/windows {
  expect_a_clear_layout, expect_clear_windows, roomy, short_and_narrow, sideways,
}

with test_tabs

// The smallest windows of each width and height, where room is scarcest, and some at random.
fn allowed_windows() -> List<(Int, Int)> {
  var windows: List<(Int, Int)> = [(3000, 310), (320, 2000)], rng = random.new(1)
  for width in 320..=1000 by 20 {
    windows.push((width, if width < 640 { 454 } else { 310 }))
    windows.push((width + 1, rng.between(if width < 640 { 454 } else { 310 }, 800)))
  }

  for height in 460..=800 by 20 { windows.push((320, height + 1)) }
  windows
}

test "on a phone, the view pans after the lantern, and the buttons fit" {
  set_time_limit(8m)
  tab = open_on_a_phone()
  tab.point_at(css("canvas"), 360.0, 200.0)
  tab.pointer_down()
  tab.pointer_up()
  wait(3s)
  draw(tab)
  expect tab.color_at(css("canvas"), 281.0, 200.0).r > 230
  expect tab.bounding_box(css(".controls")).width < 360.0
}

test "on a phone, all nine tags show, and are clear of each other, the score and the controls" {
  set_time_limit(8m)
  tab = open_river()

  // The smaller phone shows more of the river, so it never loses sight of the island.
  (width, height, left_behind) = each((375, 750, 5), (320, 568, 4))
  tab.resize(width, height)
  tab.press("h")
  for (presses, lefts, rights) in [(0, 2, 2), (6, left_behind, 0)] {
    for _ in 0..presses { tab.press("right") }
    wait(5s)
    expect tab.count(css("[data-points=left]")) == lefts
    expect tab.count(css("[data-points=right]")) == rights

    expect_a_clear_layout(tab, width, height)
  }
}

test "at dusk in a short, narrow window, the advice takes two lines at most, and all is clear" {
  set_time_limit(8m)
  tab = open_river()
  for window in short_and_narrow {
    expect_clear_windows(tab, [window])
    expect tab.has_text(css(".advice"), "each time the ring closes on it")
    expect tab.bounding_box(css(".advice")).height < 46.0
  }
}

test "at dusk, the buttons close up in a window that's 600 wide or less" {
  set_time_limit(8m)
  tab = open_river()
  for (width, is_tight) in [(601, false), (600, true), (601, false)] {
    tab.resize(width, 454)
    wait(100ms)
    expect (tab.bounding_box("Hang a lamp").width == 60.0) == is_tight
  }
}

test "at dusk, all is clear on a phone that's held sideways, and in roomier windows" {
  set_time_limit(8m)
  expect_clear_windows(open_river(), sideways[..] + roomy)
}

test "any window that's allowed is clear at dusk" {
  set_time_limit(20m)
  expect_clear_windows(open_river(has_touch_screen: each(false, true)), allowed_windows())
}

test "any window that's allowed is clear with the longest advice and the fullest score" {
  set_time_limit(30m)
  tab = open_river(has_touch_screen: each(false, true))
  play_up_to_the_great_flash(tab)
  wait(1s)

  // From the far left, some lamps are cut off, and a quicker beat leaves their trees behind.
  touch(tab, 165, 345)
  for _ in 0..10 {
    wait(1s)
    tab.press("up")
  }

  wait(3s)
  expect advice(tab)
    == "You've earned the great flash! Call for an encore (E) between two beats. A lamp is cut off, since it can't see your other lights. A slow tree has been left behind. Tap a slightly slower beat of your own, and go back for it."

  expect_clear_windows(tab, allowed_windows())
  expect tab.has_text(css(".advice"), "left behind") and tab.count(css(".score > div")) == 6
}
