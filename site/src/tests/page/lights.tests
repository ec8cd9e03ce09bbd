// The lantern, its ring and the lamps are drawn where they belong.
import test_tabs { BrowserTab, wait }
import ../helpers/pixels { color_at, draw }
import ../helpers/tabs { open_river, touch }

with test_tabs

// The lantern's own glow fades outward, so the ring is where the light jumps up again.
fn ring_radius(tab: BrowserTab) -> Int {
  greens = List.filled_by(16, k => color_at(tab, 718 + k * 2, 100).green)
  for k in 1..16 {
    if greens[k] > greens[k - 1] + 10 { return 18 + k * 2 }
  }

  0
}

// It leaves the beat held, and the lantern at the second of the lamps.
fn hang_two_lamps(tab: BrowserTab) {
  tab.press("h")
  touch(tab, 770, 565)
  wait(8s)
  tab.press("l")
  touch(tab, 668, 350)
  for _ in 0..5 {
    wait(2s)
    tab.press("up")
  }

  wait(6s)
  tab.press("l")
}

// The brightest red in a short upright line, which a slanting thread has to cross.
fn red_near(tab: BrowserTab, x: Int, y: Int) -> Int {
  [-2, 0, 2].map(down => color_at(tab, x, y + down).red).max() else 0
}

test "the lantern floats to a touch and flashes, and a palm casts a shadow in its light" {
  set_time_limit(8m)
  tab = open_river()
  touch(tab, 334, 374)
  wait(2s)
  draw(tab)
  expect color_at(tab, 334, 374).red > 230 and color_at(tab, 660, 490).red < 150
  (in_sight, hidden) = (color_at(tab, 350, 420), color_at(tab, 334, 300))

  touch(tab, 334, 374)
  draw(tab)
  expect color_at(tab, 350, 420).red > in_sight.red + 40
  expect color_at(tab, 334, 300).red < hidden.red + 5
}

test "a ring closes in on the lantern" {
  set_time_limit(8m)
  tab = open_river()
  touch(tab, 700, 100)

  // This is a pause, so the two touches don't give the ring a tempo of their own.
  wait(3s)
  touch(tab, 700, 100)
  wait(400ms)
  draw(tab)
  early = ring_radius(tab)
  wait(200ms)
  draw(tab)
  expect 20 < ring_radius(tab) < early - 8
}

test "joined lamps are lit and have threads, and those that are cut off look unlit" {
  set_time_limit(8m)
  tab = open_river()
  hang_two_lamps(tab)
  touch(tab, 400, 560)
  wait(4s)
  draw(tab)
  expect color_at(tab, 770, 565).red > 230 and color_at(tab, 668, 350).red > 230
  threads = [red_near(tab, 560, 562), red_near(tab, 534, 455)]

  touch(tab, 1432, 325)
  wait(4s)
  draw(tab)
  for lamp in [color_at(tab, 770, 565), color_at(tab, 668, 350)] {
    expect 50 < lamp.red < lamp.blue < 150
  }

  expect red_near(tab, 560, 562) < threads[0] - 30 and red_near(tab, 534, 455) < threads[1] - 30
}
