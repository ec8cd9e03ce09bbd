// Reads the picture back, at places on the map.
import shading { Vec2 }
import test_tabs { BrowserTab, css, wait }
import ../../river/banks { TreeId }

pub data Color { red: Int, green: Int, blue: Int }

pub fn draw(tab: BrowserTab) {
  tab.set_gpu_drawing(true)
  wait(100ms)
  tab.set_gpu_drawing(false)
}

// The color at a place on the map.
pub fn color_at(tab: BrowserTab, x: Int, y: Int) -> Color {
  color = tab.color_at(css("canvas"), F64(x) / 2.0, F64(y) / 2.0)
  Color { red: color.r, green: color.g, blue: color.b }
}

pub fn light_at(tab: BrowserTab, place: Vec2) -> Int {
  color = color_at(tab, banks.to_point(place).x, banks.to_point(place).y)
  max(color.red, max(color.green, color.blue))
}

// The sum of the colors along a line through a tree's crown.
pub fn tint_of(tab: BrowserTab, tree: TreeId) -> Color {
  crown = banks.to_point(banks.trees[tree].crown)
  colors = List.filled_by(8, k => color_at(tab, crown.x - 40 + k * 8, crown.y - 20))
  Color {
    red: colors.sum(c => c.red),
    green: colors.sum(c => c.green),
    blue: colors.sum(c => c.blue),
  }
}
