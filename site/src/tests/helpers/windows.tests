// Windows of many shapes, and what it takes for the page to fit one.
import test_tabs { BrowserTab, css, wait }

pub const roomy = [(375, 750), (320, 568), (640, 360), (768, 1024), (1280, 720)]
pub const sideways = [(844, 340), (915, 360), (800, 360), (780, 310), (667, 325)]
pub const short_and_narrow = [(360, 512), (320, 454)]

// The words, the tags and the buttons are all wholly in the window, and none covers another.
pub fn expect_a_clear_layout(tab: BrowserTab, width: Int, height: Int) {
  for parts in [".score, .controls", ".score > div, .controls > button"] {
    boxes = tab.bounding_boxes(css("h1, .advice, .tags li, {parts}"))
    expect boxes.size >= 13
    for k, box in boxes {
      expect 0.0 <= box.x and box.x + box.width <= F64(width)
      expect 0.0 <= box.y and box.y + box.height <= F64(height)
      expect (width, height, boxes[..k].filter(other => other.overlaps(box))) == (width, height, [])
    }
  }

  expect not tab.overflows_horizontally(css("h1, .advice, .score > div, .controls > button"))
}

pub fn expect_clear_windows(tab: BrowserTab, windows: [(Int, Int)]) {
  for (width, height) in windows {
    tab.resize(width, height)
    wait(100ms)
    expect_a_clear_layout(tab, width, height)
  }
}
