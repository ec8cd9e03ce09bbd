import ./game { Game }
import ./players { reading }
import ./river/banks

test "the game takes 60 steps a second from 10 frames a second up, and pauses in a longer gap" {
  rate = each(10, 15, 24, 60, 144)
  var pacer = Pacer(0.0), steps = 0
  for frame in 1..=rate {
    steps += pacer.plan(F64(frame) * 1000.0 / F64(rate), []).size
  }

  expect steps == 60 and pacer.plan(9000.0, []).size == 6
}

// Someone at a screen, who gives `command` for each ring from `first_tap` on. They're late by each
// of `errors` in turn. The page hears of an event `lag` after its time stamp.
data Sitting {
  game: Game,
  command: Command = :tap,
  errors: List<F64>,
  first_tap: F64,
  lag: F64 = 0.0,
  pacer: Pacer = Pacer(0.0),
  taps: List<F64> = [],
}

// When the ring last closed, and when it will next.
fn Sitting.closings(self) -> [F64; 2] {
  ring = @game.world.lantern.metronome
  last = @pacer.last_frame - @pacer.unspent - F64(ring.hand) / F64(ring.tempo) * tick_ms
  [last, last + F64(clock.dial) / F64(ring.tempo) * tick_ms]
}

fn Sitting.play_a_frame(edit self, length: F64) {
  now = @pacer.last_frame + length
  earliest = @taps.last().map(tap => tap + 200.0) else @first_tap
  due = @closings()
    .map(closing => closing + @errors[@taps.size % @errors.size])
    .filter(tap => earliest <= tap and tap + @lag <= now)
  @taps.extend(due)
  for move in @pacer.plan(now, due.map(given_at => Input { command: @command, given_at })) {
    match move {
      :obey(command) => @game.obey(command)
      :step => @game.step()
    }
  }
}

test "for 90 seconds, taps within 50 ms of the ring hold the tempo at 15 to 60 frames a second" {
  set_time_limit(15m)
  (rate, error) = (each(15.0, 20.0, 30.0, 60.0), each(-50.0, 0.0, 50.0))
  (presses, tree, tempo) = each((0, banks.island, 49), (3, 1, 70))
  command = each(Command.tap, Command.touch)
  var sitting = Sitting { game: Game(1), command, errors: [error], first_tap: 4000.0 }
  for _ in 0..presses { sitting.game.obey(:to_right) }
  for seconds in [15, 45, 90] {
    while sitting.game.world.now < seconds * 60 { sitting.play_a_frame(1000.0 / rate) }
    expect reading(sitting.game) == tempo
  }

  expect sitting.game.survey.trees[tree].is_following
}
