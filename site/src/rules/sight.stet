// Who can see what. Places are whole numbers, so every answer is exact.

pub type Coordinate = Int where 0 <= it < 2048

pub data Point { x: Coordinate, y: Coordinate }

// A round clump of foliage that's too dense to see through.
pub data Thicket { center: Point, radius: Coordinate }

pub fn is_within(a: Point, b: Point, reach: Coordinate) -> Bool {
  claim if result { (a.x - b.x).abs() <= reach and (a.y - b.y).abs() <= reach }

  (a.x - b.x) * (a.x - b.x) + (a.y - b.y) * (a.y - b.y) <= reach * reach
}

// Whether the straight line from the eye to the light touches this thicket.
pub fn Thicket.blocks(self, eye: Point, light: Point) -> Bool {
  if is_within(eye, @center, @radius) or is_within(light, @center, @radius) { return true }

  (line_x, line_y) = (light.x - eye.x, light.y - eye.y)
  (center_x, center_y) = (@center.x - eye.x, @center.y - eye.y)
  length_squared = line_x * line_x + line_y * line_y

  // These say how far the center is along the line and to one side of it, times the line's length.
  along = center_x * line_x + center_y * line_y
  aside = center_x * line_y - center_y * line_x
  0 < along < length_squared and aside * aside <= @radius * @radius * length_squared
}

pub fn can_see(eye: Point, light: Point, reach: Coordinate, foliage: [Thicket]) -> Bool {
  claim result == is_in_sight(eye, light, reach, foliage)

  prove every thicket in foliage {
    thicket.blocks(eye, light) == is_in_the_way(thicket, eye, light)
  } by {
    blocks_just_what_it_covers(thicket, eye, light)
  }

  is_within(eye, light, reach) and not foliage.any(thicket => thicket.blocks(eye, light))
}

// What a line of sight is: the light is within reach, and no spot on the way is in any thicket.
pub spec fn is_in_sight(eye: Point, light: Point, reach: Int, foliage: [Thicket]) -> Bool {
  opaque

  (x, y) = (light.x - eye.x, light.y - eye.y)
  x * x + y * y <= reach * reach
    and every thicket in foliage { not is_in_the_way(thicket, eye, light) }
}

spec fn is_in_the_way(thicket: Thicket, eye: Point, light: Point) -> Bool {
  any whole: Int {
    any part: Int {
      whole > 0 and 0 <= part <= whole and covers(thicket, eye, light, part, whole)
    }
  }
}

// Whether the spot that's `part / whole` of the way from the eye to the light is in the thicket.
spec fn covers(thicket: Thicket, eye: Point, light: Point, part: Int, whole: Int) -> Bool {
  x = (light.x - eye.x) * part - (thicket.center.x - eye.x) * whole
  y = (light.y - eye.y) * part - (thicket.center.y - eye.y) * whole
  x * x + y * y <= thicket.radius * thicket.radius * whole * whole
}

proof fn blocks_just_what_it_covers(thicket: Thicket, eye: Point, light: Point) {
  claim thicket.blocks(eye, light) == is_in_the_way(thicket, eye, light)

  (x, y) = (light.x - eye.x, light.y - eye.y)
  (u, v) = (thicket.center.x - eye.x, thicket.center.y - eye.y)
  limit = thicket.radius * thicket.radius

  // If it blocks the line, then it covers one of the ends, or the spot that's nearest its center.
  if not thicket.blocks(eye, light) {
    prove every whole: Int {
      every part: Int {
        if whole > 0 and 0 <= part <= whole { not covers(thicket, eye, light, part, whole) }
      }
    } by {
      line_stays_clear(x, y, u, v, limit, part, whole)
    }
  } else if is_within(eye, thicket.center, thicket.radius) {
    prove covers(thicket, eye, light, 0, 1)
  } else if is_within(light, thicket.center, thicket.radius) {
    prove covers(thicket, eye, light, 1, 1)
  } else {
    nearest_spot_is_covered(x, y, u, v, limit)
    prove covers(thicket, eye, light, u * x + v * y, x * x + y * y)
  }
}

// On the line from the origin to (x, y), the spot nearest to (u, v) is `along / length` of the way.
proof fn nearest_spot_is_covered(x: Int, y: Int, u: Int, v: Int, limit: Int) {
  spec length = x * x + y * y
  spec along = u * x + v * y
  spec aside = u * y - v * x
  spec gap_x = x * along - u * length
  spec gap_y = y * along - v * length

  require aside * aside <= limit * length

  claim gap_x * gap_x + gap_y * gap_y <= limit * length * length

  // The gap is square to the line, so it's as long as the center is to one side.
  prove gap_x * gap_x + gap_y * gap_y == aside * aside * length
}

// The line runs from the origin to (x, y), past a center at (u, v).
proof fn line_stays_clear(x: Int, y: Int, u: Int, v: Int, limit: Int, part: Int, whole: Int) {
  spec length = x * x + y * y
  spec along = u * x + v * y
  spec aside = u * y - v * x
  spec gap_x = x * part - u * whole
  spec gap_y = y * part - v * whole

  require 0 <= part <= whole and whole > 0
  require u * u + v * v > limit and (x - u) * (x - u) + (y - v) * (y - v) > limit
  require if 0 < along < length { aside * aside > limit * length }

  claim gap_x * gap_x + gap_y * gap_y > limit * whole * whole

  // This is Pythagoras, for the triangle that the center makes with the line.
  prove aside * aside == length * (u * u + v * v) - along * along
  parabola_stays_positive(length, along, u * u + v * v - limit, part, whole)
}

// Between 0 and 1, a t² - 2 b t + c is lowest at one end or where it turns. t is `part / whole`.
proof fn parabola_stays_positive(a: Int, b: Int, c: Int, part: Int, whole: Int) {
  spec height = a * part * part - 2 * b * part * whole + c * whole * whole

  require a >= 0 and 0 <= part <= whole and whole > 0
  require c > 0 and a - 2 * b + c > 0
  require if 0 < b < a { a * c > b * b }

  claim height > 0

  // If it turns between the ends, then `a * height` is the sum of these two.
  if 0 < b < a {
    prove (a * part - b * whole) * (a * part - b * whole) >= 0
    prove (a * c - b * b) * whole * whole > 0
  }
}
