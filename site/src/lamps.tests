import ./rules/flash { full_lesson }

fn point(x: sight.Coordinate, y: sight.Coordinate) -> Point { Point { x, y } }

fn hung_at(places: [Point]) -> Lamps {
  var lamps = Lamps()
  for tree, at in places { lamps.hang(tree, at) }
  lamps
}

fn flash_at(at: Point) -> Flash {
  Flash { at, source: :lantern, tempo: 500, lesson: full_lesson }
}

// Where the lamps flash, when the lantern flashes here.
fn echoes(places: [Point], lantern: Point) -> List<Point> {
  var lamps = hung_at(places)
  lamps.tick(flash_at(lantern), banks.foliage()).map(light => light.at)
}

const on_island = point(770, 565)
const upstream = point(668, 350)

test "a lamp sees the lantern up to 500 units away, but not through a fern or a palm" {
  expect echoes([on_island], point(270, 565)) == [on_island]
  expect echoes([on_island], point(269, 565)) == []
  expect echoes([on_island], point(935, 345)) == []
  expect echoes([point(462, 325)], point(165, 345)) == []
}

test "a second lamp carries the beat round the fern, and two that see only each other stay dark" {
  expect echoes([on_island, upstream], point(935, 345)) == [on_island, upstream]
  expect echoes([on_island, upstream], point(1432, 325)) == []
}

test "the beat goes down a chain of five, whichever end was hung first, and stops at a gap" {
  row = List.filled_by(5, k => point(300 + k * 300, 100))
  chain = each(row, row.reversed())
  expect echoes(chain, point(0, 100)) == chain
  expect echoes(chain.filter(at => at.x != 900), point(0, 100)).map(at => at.x).sorted()
    == [300, 600]
}

type Places = List<(u8, u8)> where it.size <= 5

// The places are spread over the map. The model lets each flash set off whichever lamps see it.
test "the lamps agree with a plain model, and flash only with the lantern" (
  spots: Places,
  from: (u8, u8),
) {
  places = spots.map(((x, y)) => point(Int(x) * 37 % 256 * 6, Int(y) * 37 % 256 * 3))
  lantern = point(Int(from.0) * 6, Int(from.1) * 3)
  var lights: List<Point> = [lantern]
  for _ in places {
    lights += places.filter(
      at => lights.any(light => sight.can_see(at, light, 500, banks.foliage()))
    )
  }

  var lamps = hung_at(places)
  expect lamps.tick(flash_at(lantern), banks.foliage())
    == places.filter(at => lights[1..].has(at)).map(flash_at)
  expect lamps.tick(none, banks.foliage()) == []
}
