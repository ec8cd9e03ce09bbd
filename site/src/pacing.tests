test "the game takes 60 steps a second from 10 frames a second up, and pauses in a longer gap" {
  rate = each(10, 15, 24, 60, 144)
  var pacer = Pacer(0.0), steps = 0
  for frame in 1..=rate {
    steps += pacer.plan(F64(frame) * 1000.0 / F64(rate), []).size
  }

  expect steps == 60 and pacer.plan(9000.0, []).size == 6
}
