// Sorts fireflies into squares, so that a flash needn't be offered to the whole river. The grid
// only proposes who might see it, and each firefly decides for itself.
import ./firefly { Firefly }
import ./sight { Coordinate, Point }

const square_size = 16
const side = 2048 / square_size
const nobody = -1

// Each square has a chain of fireflies, which starts at its entry in `first` and follows `next`.
pub type Grid { first: List<i32>, next: List<i32>, pub readonly places: ProofOnly<List<Point>> }
  claim is_chained(@first, @next, @places, @places.size)

spec fn square_at(at: Point) -> Int { at.y / square_size * side + at.x / square_size }

// The first `count` fireflies are in their chains, which run down the ids and skip nobody.
spec fn is_chained(first: [i32], next: [i32], places: [Point], count: Int) -> Bool {
  first.size == side * side
    and 0 <= count <= places.size
    and next.size == places.size
    and (every square, id in first { is_last_in(square, id, places, count) })
    and (every id in 0..count { is_last_in(square_at(places[id]), next[id], places, id) })
}

// Of the fireflies before `end`, `id` is the last that's in this square, or nobody if none is.
spec fn is_last_in(square: Int, id: Int, places: [Point], end: Int) -> Bool {
  nobody <= id < end <= places.size
    and (id == nobody or square_at(places[id]) == square)
    and every later in id + 1..end { square_at(places[later]) != square }
}

pub fn Grid.new(flies: [Firefly]) -> Grid {
  spec places = flies.map(fly => fly.at)
  claim result.places == places

  var first = List.filled(side * side, i32(nobody)), next = List.filled(flies.size, i32(nobody))
  for id, fly in flies {
    invariant is_chained(first, next, places, id)

    square = fly.at.y / square_size * side + fly.at.x / square_size
    next[id] = first[square]
    first[square] = i32(id)
  }

  Grid { first, next, places: proof_only(places) }
}

// Every firefly that's within reach of the center, and some that are a little farther.
pub fn Grid.near(self, center: Point, reach: Coordinate) -> List<i32> {
  claim every id, at in @places {
    if sight.is_within(at, center, reach) { is_listed(id, result) }
  }

  (left, right) = (square_of(center.x - reach), square_of(center.x + reach) + 1)
  (top, bottom) = (square_of(center.y - reach), square_of(center.y + reach) + 1)
  var found = List<i32>()
  for row in top..bottom {
    invariant has_block(found, @places, left, right, top, row)

    for column in left..right {
      invariant has_block(found, @places, left, right, top, row)
      invariant has_block(found, @places, left, column, row, row + 1)

      var id = @first[row * side + column]
      while id != nobody {
        invariant has_block(found, @places, left, right, top, row)
        invariant has_block(found, @places, left, column, row, row + 1)
        invariant nobody <= id < @places.size
        invariant id == nobody or square_at(@places[id]) == row * side + column
        invariant every k, at in @places {
          if k > id and square_at(at) == row * side + column { is_listed(k, found) }
        }

        found.push(id)
        id = @next[id]
      }
    }
  }

  found
}

spec fn is_listed(id: Int, found: [i32]) -> Bool {
  any one in found { one == id }
}

// Everyone in this block of squares has been found. It stops short of `right` and `bottom`.
spec fn has_block(
  found: [i32],
  places: [Point],
  left: Int,
  right: Int,
  top: Int,
  bottom: Int,
) -> Bool {
  every id, at in places {
    if left <= at.x / square_size < right and top <= at.y / square_size < bottom {
      is_listed(id, found)
    }
  }
}

fn square_of(coordinate: Int) -> Int { (coordinate / square_size).clamp(0, side - 1) }
