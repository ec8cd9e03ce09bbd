import ./game { Game }
import ./lantern { Lantern }
import ./tests/helpers/players { reading }
import ./river/banks { TreeId }

test "the game takes 60 steps a second from 10 frames a second up, and pauses in a longer gap" {
  rate = each(10, 15, 24, 60, 144)
  var pacer = Pacer(0.0), steps = 0
  for frame in 1..=rate {
    steps += pacer.plan(F64(frame) * 1000.0 / F64(rate), []).size
  }

  expect steps == 60 and pacer.plan(9000.0, []).size == 6
}

test "at 60 frames a second, a millisecond of jitter never gives a frame no step, or two" {
  var pacer = Pacer(0.0)
  for frame in 1..=600 {
    jitter = F64(frame % 3 - 1)
    expect pacer.plan(F64(frame) * 1000.0 / 60.0 + jitter, []) == [:step]
  }
}

// Someone at a screen, who gives `command` for each ring from `first_tap` on. They're late by each
// of `errors` in turn. The page hears of an event `lag` after its time stamp.
data Sitting {
  game: Game,
  command: Command = :tap,
  errors: List<F64>,
  first_tap: F64,
  lag: F64 = 0.0,
  pacer: Pacer = Pacer(0.0),
  taps: List<F64> = [],
}

// When the ring last closed, and when it will next.
fn Sitting.closings(self) -> [F64; 2] {
  ring = @game.world.lantern.ring
  last = @pacer.last_frame - @pacer.unspent - F64(ring.hand) / F64(ring.tempo) * tick_ms
  [last, last + F64(clock.dial) / F64(ring.tempo) * tick_ms]
}

fn Sitting.play_a_frame(edit self, length: F64) {
  now = @pacer.last_frame + length
  earliest = @taps.last().map(tap => tap + 200.0) else @first_tap
  due = @closings()
    .map(closing => closing + @errors[@taps.size % @errors.size])
    .filter(tap => earliest <= tap and tap + @lag <= now)
  @taps.extend(due)
  for move in @pacer.plan(now, due.map(given_at => Input { command: @command, given_at })) {
    match move {
      :obey(command, delay) => @game.obey(command, delay: delay)
      :step => @game.step()
    }
  }
}

test "for 90 seconds, taps within 50 ms of the ring hold the tempo at 15 to 60 frames a second" {
  set_time_limit(15m)
  (rate, error) = (each(15.0, 20.0, 30.0, 60.0), each(-50.0, 0.0, 50.0))
  (presses, tree, tempo) = each((0, banks.island, 49), (3, 1, 70))
  command = each(Command.tap, Command.touch)
  var sitting = Sitting { game: Game(1), command, errors: [error], first_tap: 4000.0 }
  for _ in 0..presses { sitting.game.obey(:to_right) }
  for seconds in [15, 45, 90] {
    while sitting.game.world.now < seconds * 60 { sitting.play_a_frame(1000.0 / rate) }
    expect reading(sitting.game) == tempo
  }

  expect sitting.game.survey.trees[tree].is_following
}

// These are in milliseconds. A browser may date a frame a little before an event that it has heard.
type FrameLength = Int where 4 <= it <= 67
type Frames = List<FrameLength> where 1 <= it.size <= 20
type Error = Int where -50 <= it <= 50
type Errors = List<Error> where 1 <= it.size <= 20
type Lag = Int where -17 <= it <= 67

test "however frames fall and events lag, a hand within 50 ms of the ring wins at the tree's tempo" (
  night: u8,
  tree: TreeId,
  frames: Frames,
  errors: Errors,
  lag: Lag,
) {
  set_time_limit(8m)
  var sitting = Sitting {
    game: players.arrive(night, tree),
    errors: errors.map(error => F64(error)),
    first_tap: 0.0,
    lag: F64(lag),
  }

  wild = sitting.game.survey.trees[tree].tempo
  while sitting.taps.size < 16 {
    for length in frames { sitting.play_a_frame(F64(length)) }
    if sitting.game.survey.tempo is some(tempo) { expect wild <= tempo <= wild + 20 }
  }

  expect sitting.game.survey.trees[tree].is_following
}

type TapGap = Int where 34 <= it <= 200

test "taps that are a thirtieth of a second apart each flash, by the first frame that has a step" (
  frames: Frames,
  gaps: List<TapGap>,
) {
  var pacer = Pacer(0.0), lantern = Lantern(), now = 0, heard = 0, flashes = 0
  taps = List.filled_by(gaps.size, k => gaps[..k + 1].sum(gap => Int(gap)))
  while flashes < taps.size {
    for length in frames {
      now += length
      fresh = taps[heard..].filter(tap => tap <= now)
      heard += fresh.size
      moves = pacer.plan(F64(now), fresh.map(tap => Input { command: :tap, given_at: F64(tap) }))
      for move in moves {
        match move {
          :obey(_, delay) => lantern.tap(delay: delay)
          :step => if lantern.tick() is not none { flashes += 1 }
        }
      }

      if moves.has(:step) { expect flashes == heard }
    }
  }
}
