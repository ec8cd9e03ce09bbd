// The ring closes early for a tree that rests through the beat, and the advice says to follow it.
import ../../game { Game }
import ../../river/banks { TreeId }
import ../../rules/clock
import ../../rules/flash { full_lesson }
import ../helpers/players { Hand, Lateness, arrive, is_told, night_on, play_ticks, reading, tap }
import ../helpers/rivers { resident, river_by }

const tap_early = "Tap once a fifth of a second early"
type Slip = Int where -12 <= it <= 12

// The ticks between the lantern's flashes, over this many seconds.
fn gaps_in(edit game: Game, seconds: Int) -> List<Int> {
  var gaps = List<Int>()
  for _ in 0..seconds * 60 {
    age = game.world.lantern.age
    game.step()
    if game.world.lantern.age == 0 { gaps.push(age + 1) }
  }

  gaps[1..]
}

// The player goes by the ring, or else taps evenly and cuts a gap short whenever they're told to.
// They read the advice 15 ticks after a tap. Returns how often it told them to.
fn take_the_advice(edit game: Game, gap: Int, short_by: Int?, seconds: Int) -> Int {
  var hand = Hand { wobble: [0] }, wait = gap, times_told = 0
  for _ in 0..seconds * 60 {
    since_tap = game.world.lantern.age + 1
    if since_tap == 15 and is_told(game, tap_early) {
      wait -= short_by else 0
      times_told += 1
    }

    if short_by is none {
      hand.follow_the_ring(edit game)
    } else if since_tap == wait {
      tap(edit game, 1)
      wait = gap
    } else {
      game.step()
    }
  }

  times_told
}

// How many of the tree's fireflies have a lesson from a flash that's at most this old.
fn taught_within(game: Game, tree: TreeId, ticks: Int) -> Int {
  var count = 0
  for id, fly in game.world.swarm.flies {
    is_home = game.world.haunts[id] is :perch(home, _) and home == tree
    if is_home and fly.lesson >= full_lesson - ticks { count += 1 }
  }

  count
}

test "a held beat comes early once for a tree that rests through it, and is even again after" {
  var game = arrive(1, 1)
  game.obey(:hold)
  gaps = gaps_in(edit game, 20)
  expect gaps[2] is 39 | 40 and gaps.count(gap => gap is not 51 | 52) == 1
  expect game.survey.trees[1].is_following and reading(game) == 70
}

// The tree is out of sight, too quick or too dark. Half of it never gets a lesson.
test "a held beat stays even where an early one wouldn't help" {
  (distance, tempo, energy) = each((u8(200), 490, 240), (50, 600, 240), (50, 490, 0))
  var game =
    night_on(river_by([distance, 250].map(away => resident(away, tempo: tempo, energy: energy))))
  game.obey(:hold)
  expect gaps_in(edit game, 10) == List.filled(7, 72)
}

test "even taps that are getting nowhere are told to tap early, and that wins the island" {
  set_time_limit(8m)
  (first_wait, gap) = (each(9, 18, 27), each(74, 75))
  short_by = each(none, some(12), some(18))
  var game = Game(1)
  play_ticks(edit game, first_wait)
  for _ in 0..(15 * 60 - first_wait) / gap - 1 { tap(edit game, gap) }
  tap(edit game, 15)
  if game.survey.trees[banks.island].is_following { return }

  expect is_told(game, tap_early) and not is_told(game, "Keep it steady")
  expect take_the_advice(edit game, gap, short_by, 10) == 1
  expect game.survey.trees[banks.island].is_following
}

// The early tap puts the whole tree ahead, so that the next ones land in its rest.
test "within four beats, a gold tree that's ahead of the taps gets the advice that mends that" {
  var game = Game(1)
  for gap in List.filled(each(9, 10), 72) + [66, 76] { tap(edit game, gap) }
  for gap in [72, 72, 72, 15] {
    tap(edit game, gap)
    expect game.survey.trees[banks.island].is_following
  }

  expect taught_within(game, banks.island, 4 * 72) == 0 and is_told(game, tap_early)
  expect take_the_advice(edit game, 72, each(none, some(12)), 1) == 1
  expect taught_within(game, banks.island, 60) > 100
  expect game.survey.trees[banks.island].is_following
}

// The gaps are within three ticks of the tree's own, but for one that's out by `slip`.
test "even taps near any tree's tempo get through, or are soon told what will win it" (
  night: u8,
  tree: TreeId,
  offset: Lateness,
  slip: Slip,
  goes_by_the_ring: Bool,
) {
  set_time_limit(8m)
  var game = arrive(night, tree)
  gap = clock.dial / game.survey.trees[tree].tempo + offset
  var steady_beats = 0, unheard_beats = 0
  for beat in 0..14 {
    tap(edit game, 15)
    if is_told(game, tap_early) {
      _ = take_the_advice(edit game, gap, if goes_by_the_ring { none } else { some(12) }, 10)
      break
    }

    steady_beats = if is_told(game, "Keep it steady") { steady_beats + 1 } else { 0 }
    unheard_beats = if taught_within(game, tree, gap) > 100 { 0 } else { unheard_beats + 1 }
    expect steady_beats <= 4 and unheard_beats <= 4
    play_ticks(edit game, gap - 15 + (if beat == 6 { slip } else { 0 }))
  }

  expect game.survey.trees[tree].is_following
}

// The early ring has the tree's tempo, so the tree gets ahead again of taps that don't keep to it.
test "a player who goes back to a slower beat than the ring's is told again, and wins" {
  var game = arrive(13, 5)
  for gap in [58, 58, 58, 15] { tap(edit game, gap) }
  expect take_the_advice(edit game, 58, 12, 5) == 2 and game.survey.trees[5].is_following
}
