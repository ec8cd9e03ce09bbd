import ./clock { Clock }
import ./flash { Source }

fn firefly_at(x: sight.Coordinate, y: sight.Coordinate, hand: clock.Hand) -> Firefly {
  Firefly(Point { x, y }, :resident, Clock { hand, tempo: 600 }, firefly.full_energy)
}

// How far apart two fireflies' hands are after they've watched each other for a minute.
fn gap_after_a_minute(take foliage: List<Thicket>) -> Int {
  var pair = Swarm([firefly_at(10, 10, 0), firefly_at(30, 10, 12_000)], foliage)
  for _ in 0..3600 {
    lights = pair.tick().map(id => pair.flies[id].own_flash())
    pair.show(lights)
  }

  (pair.flies[1].clock.hand - pair.flies[0].clock.hand).floor_mod(clock.dial)
}

test "two neighbors fall into step, unless there's a leaf between them" {
  expect gap_after_a_minute([]) < 600
  expect gap_after_a_minute([Thicket { center: Point { x: 20, y: 10 }, radius: 2 }]) == 12_000
}

// The places are bytes so that they're close together. They're tried in two corners of the map.
test "the grid shows a flash once to everyone who can see it" (
  places: List<(u8, u8)>,
  from: (u8, u8),
  source: Source,
) {
  corner = each(0, 2047 - 255)
  var flies = places.map(((x, y)) => firefly_at(corner + x, corner + y, 30_000))
  at = Point { x: corner + from.0, y: corner + from.1 }
  light = Flash { at, source, tempo: 620, lesson: 9 }

  var swarm = Swarm(flies, [])
  swarm.show([light])
  for edit fly in flies { fly.notice(light, []) }
  expect swarm.flies == flies
}
