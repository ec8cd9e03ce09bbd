fn firefly(hand: clock.Hand, energy: Energy = 9) -> Firefly {
  Firefly(Point { x: 0, y: 0 }, :resident, Clock { hand, tempo: 600 }, energy)
}

fn lantern(tempo: Tempo?) -> Flash {
  Flash { at: Point { x: 100, y: 0 }, source: :lantern, tempo, lesson: flash.full_lesson }
}

fn neighbor() -> Flash { firefly(0).own_flash() }

fn flashes_in(edit fly: Firefly, seconds: u8) -> Int {
  var count = 0
  for _ in 0..Int(seconds) * 60 {
    if fly.tick() { count += 1 }
  }

  count
}

test "at sixty beats a minute it flashes each second, until it's empty, and again once it's fed" {
  var fly = firefly(0, energy: 5)
  expect flashes_in(edit fly, 3) == 3
  expect flashes_in(edit fly, 60) == 2
  fly.feed()
  expect fly.energy == 240
  expect flashes_in(edit fly, 3) == 3
}

test "a neighbor's flash hurries a late clock, and holds back an early one" {
  var late = firefly(30_000), early = firefly(10_000)
  late.notice(neighbor(), [])
  early.notice(neighbor(), [])
  expect (late.clock.hand, early.clock.hand) == (30_419, 9300)
}

test "it ignores the lantern for a fifth of a second after its own flash" {
  var fly = firefly(clock.dial - 1)
  expect fly.tick()
  for _ in 0..12 {
    fly.notice(lantern(610), [])
    expect fly.clock.tempo == 600
    _ = fly.tick()
  }

  fly.notice(lantern(610), [])
  expect fly.clock.tempo == 610
}

test "it learns a near tempo over a few flashes, and only then has the lesson" {
  var fly = firefly(0)
  fly.notice(lantern(650), [])
  expect (fly.clock.tempo, fly.lesson) == (640, 0)
  fly.notice(lantern(650), [])
  expect (fly.clock.tempo, fly.lesson) == (650, flash.full_lesson)
}

test "a single tap, or a tempo that's far from its own, nudges it but teaches nothing" {
  var fly = firefly(30_000)
  fly.notice(lantern(each(none, some(676), some(524))), [])
  expect fly.clock.hand > 35_000 and (fly.clock.tempo, fly.lesson) == (600, 0)
}

test "wild neighbors bring it back to its own tempo, but only when the lesson has worn off" {
  var fly = firefly(0)
  fly.notice(lantern(620), [])
  for _ in 0..30 { fly.notice(neighbor(), []) }
  expect fly.clock.tempo == 620

  _ = flashes_in(edit fly, 60)
  for _ in 0..30 { fly.notice(neighbor(), []) }
  expect fly.clock.tempo == 600
}

test "a tempo that's just an eighth from its own is learned" {
  tempo = each(525, 675)
  var fly = firefly(0)
  for _ in 0..4 { fly.notice(lantern(tempo), []) }
  expect (fly.clock.tempo, fly.lesson) == (tempo, flash.full_lesson)
}
