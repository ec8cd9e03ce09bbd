import ./tests/helpers/rivers { resident, river_by }

// Whether the lantern is stalled after each of these beats, which are a second apart.
fn stalls_after(beats: [Bool]) -> List<Bool> {
  var lantern = Lantern(), misses = Misses(), stalls = List<Bool>()
  for is_missed in beats {
    lantern.tap()
    _ = lantern.tick()
    misses.count(is_missed, edit lantern)
    stalls.push(lantern.is_stalled)
    for _ in 1..60 { _ = lantern.tick() }
  }

  stalls
}

test "it takes three misses in a row to stall the lantern" {
  expect stalls_after([true, true, false, true, true, true])
    == [false, false, false, false, false, true]
}

test "taps that ignore the early ring stay stalled until one gets through" {
  expect stalls_after([true, true, true, true, false, true])
    == [false, false, true, true, false, false]
}

// Half of the tree never gets a lesson, so every beat misses. The held beats are 72 ticks apart.
test "an encore that's under a fifth of a second from the second beat starts the count again" {
  (after_the_beat, first_stall) = each((-12, 3), (-11, 6), (0, 6), (11, 6), (12, 3))
  var river = river_by([resident(50, tempo: 490), resident(250, tempo: 490)]), misses = Misses()
  river.lantern.toggle_hold()
  while not river.lantern.is_stalled {
    is_encore = river.now + 1 == 2 * 72 + after_the_beat
    river.step(is_encore: is_encore)
    misses.watch(edit river, is_encore)
  }

  expect river.now == first_stall * 72
}
