import shading { vec2 }

test "a perch turns from blue to gold as its rhythm quickens, and fades when the flashes stop" {
  var film = Exposure([vec2(5, 5)])
  for beat in 0..10 { film.record(0, vec2(5, 5), 480, beat * 75) }
  slow = film.latest[0].light_at(750)
  expect slow.b > 2 and slow.r < 0.2

  film.record(0, vec2(5, 5), 660, 750)
  expect film.latest[0].light.b > film.latest[0].light.r > 1

  for beat in 1..20 { film.record(0, vec2(5, 5), 660, 750 + beat * 55) }
  quick = film.latest[0].light_at(1800)
  expect quick.r > 2 and quick.b < 0.3
  expect film.latest[0].light_at(3600).r < 0.01
}

test "a flier leaves a dash for each flash, which is dropped once it has faded" {
  var film = Exposure([vec2(0, 0)])
  for now in 0..=120 {
    if now % 60 == 0 { film.record(0, vec2(F32(now), 0), 600, now) }
    film.follow(0, vec2(F32(now), 0), now)
  }

  expect film.trails.map(mark => (mark.from.x, mark.at.x)) == [(0, 29), (60, 89)]
  film.drop_faded(600)
  expect film.trails.map(mark => mark.made_at) == [60]
}
