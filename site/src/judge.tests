import ./game { Game }
import ./rules/clock { Clock }
import ./rules/firefly { Energy, Firefly }
import ./rules/flash { full_lesson }
import ./rules/sight { Point }
import ./tests/helpers/players { night_on }
import ./tests/helpers/rivers { give_one_lesson, resident, river_of, teach }

// The first beat is at this tick.
const first = 20

// A follower that flashes this many ticks after the first beat, and every second from then on. It's
// out of the lantern's sight, and of any other firefly that has a different number.
fn follower(number: Size, lateness: Int, energy: Energy = 240) -> Firefly {
  at = Point { x: 30 * (number % 50), y: 30 * (number / 50) }
  var fly = Firefly(at, :resident, Clock { hand: 0, tempo: 600 }, energy)
  teach(edit fly, 600, full_lesson)
  for _ in 0..60 - first - lateness { _ = fly.tick() }
  fly
}

// The first tree has these fireflies, and each of the others has one that's on the beat. The
// player's tempo is sixty, from two taps before the night began.
fn night_with(take flies: List<Firefly>) -> Game {
  var trees = List.filled_by(9, tree => List.filled(1, follower(200 + tree, 0)))
  trees[0] = flies
  var river = river_of(trees)
  give_one_lesson(edit river)
  for _ in 0..60 - first + 1 { _ = river.lantern.tick() }
  night_on(river)
}

fn play_to(edit tonight: Game, end: Int, beats: [Int]) {
  while tonight.world.now < end {
    if beats.has(tonight.world.now + 1) { tonight.obey(:tap) }
    tonight.step()
  }
}

fn stars_of(tonight: Game) -> List<TreeId> { tonight.judge.stars(tonight.world.now) }

test "a gold tree is in step when four in five flash within nine ticks of the beat" {
  (on_time, lateness, is_in_step) = each(
    (80, -9, true),
    (80, 9, true),
    (79, -9, false),
    (79, 9, false),
    (80, -10, false),
    (80, 10, false),
  )
  var tonight =
    night_with(List.filled_by(100, k => follower(k, if k < on_time { lateness } else { 30 })))
  play_to(edit tonight, first + 9, [first])
  expect tonight.survey.is_unison() and stars_of(tonight).has(0) == is_in_step
  expect stars_of(tonight).size == (if is_in_step { 9 } else { 8 })
}

// The tree is still gold, since four of the five have energy.
test "an empty firefly whose clock comes round on the beat doesn't count as flashing" {
  energy = each(0, 1)
  var tonight = night_with([
    follower(0, 0, energy: energy),
    follower(1, -9),
    follower(2, 0),
    follower(3, 9),
    follower(4, 30),
  ])
  play_to(edit tonight, first + 9, [first])
  expect tonight.survey.is_unison() and stars_of(tonight).has(0) == (energy > 0)
}

test "a tree that flashes on the beat isn't in step unless it's gold" {
  untaught = resident(200, hand: clock.dial - first * 600, tempo: 600)
  var tonight = night_with([untaught])
  play_to(edit tonight, first + 9, [first])
  expect tonight.world.film.latest[0].made_at == first and not stars_of(tonight).has(0)
}

test "stars come when a beat is judged, and stay until the next is, or for two seconds" {
  var tonight = night_with([follower(0, 0)])
  beats = [first, first + 48, first + 120]
  for (tick, stars) in [(8, 0), (9, 9), (56, 9), (57, 0)] {
    play_to(edit tonight, first + tick, beats)
    expect stars_of(tonight).size == stars
  }

  tonight = night_with([follower(0, 0)])
  play_to(edit tonight, first + 9 + 119, [first])
  expect stars_of(tonight).size == 9
  tonight.step()
  expect stars_of(tonight) == []
}

// When the great flash is earned, by beats at these ticks. One tree misses those that are `missed`.
fn earned_by(beats: [Int], missed: [Int]) -> Int? {
  var judge = Judge()
  for beat in beats {
    judge.record(Verdict {
      beat,
      in_step: List.filled_by(9, tree => tree != 8 or not missed.has(beat)),
    })
  }

  judge.great_flash_at
}

test earned_by {
  [0, 60, 120, 180, 240, 300], [120] => 309
  [0, 60, 120, 180, 240], [120]      => none
  [0, 60, 120, 180, 240, 300], []    => 129
  [0, 60, 120, 180], [0]             => 189
  [0, 24, 144], []                   => 153
  [0, 23, 83], []                    => none
  [0, 60, 181], []                   => none
  [0, 60, 63, 123], []               => none
  [0, 3, 63, 123], []                => 132
}

test "the great flash's time outlasts the river's light, but not the night" {
  var tonight = night_with([follower(0, 0, energy: 9)])
  beats = [first, first + 60, first + 120]
  play_to(edit tonight, first + 128, beats)
  expect tonight.judge.great_flash_at is none
  tonight.step()
  expect tonight.judge.great_flash_at == first + 129

  play_to(edit tonight, 62 * 60, [])
  expect tonight.survey.followers() == 0 and tonight.judge.great_flash_at == first + 129
  tonight.obey(:next_night)
  expect tonight.judge.great_flash_at is none
}

test "three quick taps around one flash of the whole river are each judged, and don't earn it" {
  var tonight = night_with([follower(0, 0)])
  beats = [first - 3, first, first + 3]
  for beat in beats {
    play_to(edit tonight, beat + 9, beats)
    expect tonight.judge.latest == Verdict { beat, in_step: List.filled(9, true) }
  }

  play_to(edit tonight, 300, [])
  expect tonight.judge.great_flash_at is none
}
