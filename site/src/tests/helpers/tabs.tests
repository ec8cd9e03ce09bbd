// Opens the page, plays on it, and reads its words back.
import test_tabs { BrowserTab, css, open_blank_tab, wait }
import ../../river/banks
import ./rivers { spot_by }

// The window is half the size of the map. Drawing is slow, so it's off until a test calls `draw`.
pub fn open_river(has_touch_screen: Bool = false) -> BrowserTab {
  tab = open_blank_tab()
  if has_touch_screen { tab.add_touch_screen() }
  tab.add_gpu()
  tab.resize(800, 450)
  tab.set_frame_rate(10)
  tab.visit("/")
  tab.set_gpu_drawing(false)
  wait(300ms)
  tab
}

// This night is about to begin, on the next frame.
pub fn open_night(night: Int) -> BrowserTab {
  tab = open_river()
  for _ in 1..night { tab.click("Next night") }
  tab
}

pub fn open_on_a_phone() -> BrowserTab {
  tab = open_river()
  tab.resize(375, 750)
  wait(200ms)
  tab
}

pub fn touch(tab: BrowserTab, x: Int, y: Int) {
  tab.point_at(css("canvas"), F64(x) / 2.0, F64(y) / 2.0)
  tab.pointer_down()
  tab.pointer_up()
}

pub fn score(tab: BrowserTab) -> List<Text> { tab.texts(css(".score dd")) }

pub fn shown_tempo(tab: BrowserTab) -> Text {
  wait(400ms)
  score(tab)[0]
}

pub fn advice(tab: BrowserTab) -> Text {
  [said] = tab.texts(css(".advice")) else panic("the page has one line of advice")
  said
}

pub fn is_held(tab: BrowserTab) -> Bool { tab.attribute("Hold the beat", "aria-pressed") == "true" }

// Wins the first night with a held beat. It goes from the slowest tree to the quickest, and calls
// on the far end so as not to lose it. It presses L as it leaves each tree of `lamps_in`.
pub fn tour(
  tab: BrowserTab,
  before_each_press: Duration = 2s,
  stay: Duration = 6s,
  lamps_in: [Int] = [],
) {
  tab.press("h")
  for (tree, presses) in [(2, 0), (3, 1), (7, 1), (0, 3), (8, 3), (4, 1), (5, 2), (1, 3)] {
    spot = banks.to_point(spot_by(tree))
    touch(tab, spot.x, spot.y)
    for _ in 0..presses {
      wait(before_each_press)
      tab.press("up")
    }

    wait(stay)
    if lamps_in.has(tree) { tab.press("l") }
  }
}

// It hangs a lamp in five of the big trees on its way, and ends between them.
pub fn play_up_to_the_great_flash(tab: BrowserTab) {
  tour(tab, lamps_in: [2, 3, 5, 7, 8])
  tab.press("l")
  wait(100ms)
  expect tab.is_visible("No lamps are left. Take one back from another tree.")
  touch(tab, 668, 350)
  wait(11900ms)
}
