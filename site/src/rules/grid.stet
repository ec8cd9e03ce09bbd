// Sorts fireflies into squares, so that a flash needn't be offered to the whole river. The grid
// only proposes who might see it, and each firefly decides for itself.
import ./firefly { Firefly }
import ./sight { Coordinate, Point }

const square_size = 16
const side = 2048 / square_size
const nobody = -1

// Each square has a chain of fireflies, which starts at its entry in `first` and follows `next`.
pub type Grid { first: List<i32>, next: List<i32> }

pub fn Grid.new(flies: [Firefly]) -> Grid {
  var first = List.filled(side * side, i32(nobody)), next = List.filled(flies.size, i32(nobody))
  for id, fly in flies {
    square = fly.at.y / square_size * side + fly.at.x / square_size
    next[id] = first[square]
    first[square] = i32(id)
  }

  Grid { first, next }
}

// Every firefly that's within reach of the center, and some that are a little farther.
pub fn Grid.near(self, center: Point, reach: Coordinate) -> List<i32> {
  var found = List<i32>()
  for row in square_of(center.y - reach)..=square_of(center.y + reach) {
    for column in square_of(center.x - reach)..=square_of(center.x + reach) {
      var id = @first[row * side + column]
      while id != nobody {
        found.push(id)
        id = @next[id]
      }
    }
  }

  found
}

fn square_of(coordinate: Int) -> Int { (coordinate / square_size).clamp(0, side - 1) }
