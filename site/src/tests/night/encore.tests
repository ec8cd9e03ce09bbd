// An encore has to be earned, lights the whole river, and leaves the beat alone.
import ../../game { Game, swap_river }
import ../../rules/clock { Clock }
import ../helpers/players { after_the_great_flash, night_on, play_seconds }
import ../helpers/rivers { flashing, resident, river_by, willing_river }

// Plays until the next step will be this many ticks after a beat.
fn wait_until(edit game: Game, ticks_after_a_beat: Int) {
  while game.world.lantern.age + 1 != ticks_after_a_beat { game.step() }
}

test "before the great flash, a call for an encore changes nothing, even on a won river" {
  is_won = each(false, true)
  var game = if is_won { night_on(willing_river()) } else { Game(1) }
  play_seconds(edit game, 1)
  expect (game.won_at is not none) == is_won and not game.has_earned_encores()
  expect game.refusal_of(:encore) == :not_earned

  var uncalled = copy game
  game.obey(:encore)
  for _ in 0..60 {
    expect game.world == uncalled.world and game.progress() == uncalled.progress()
    expect game.misses == uncalled.misses
    game.step()
    uncalled.step()
  }
}

test "an encore between two beats lights the whole river, and leaves the lights and the score alone" {
  set_time_limit(8m)
  var game = after_the_great_flash()
  wait_until(edit game, 30)
  expect game.refusal_of(:encore) is none
  var uncalled = copy game
  game.obey(:encore)
  for tick in 0..5 * 60 {
    game.step()
    uncalled.step()
    if tick == 0 {
      expect flashing(game.world).size == game.world.swarm.flies.size
    }

    if tick > 0 { expect flashing(game.world) == flashing(uncalled.world) }
    expect game.world.lantern == uncalled.world.lantern and game.world.lamps == uncalled.world.lamps
    expect game.misses.in_a_row == uncalled.misses.in_a_row
    expect game.progress() == uncalled.progress()
  }

  // One that's still to be given ends with the night.
  game.obey(:encore)
  game.obey(:next_night)
  game.obey(:encore)
  game.step()
  var dusk = Game(2)
  dusk.step()
  expect game.world == dusk.world and game.misses == dusk.misses
}

test "two calls before the same step make one encore" {
  set_time_limit(8m)
  var once = after_the_great_flash()
  wait_until(edit once, 30)
  once.obey(:encore)
  var twice = copy once
  twice.obey(:encore)
  for _ in 0..5 * 60 {
    once.step()
    twice.step()
    expect flashing(twice.world) == flashing(once.world)
    expect twice.world.swarm.flies == once.world.swarm.flies
  }
}

// The river rests through a beat that comes just after an encore. One that comes just after a beat
// stops its lesson halfway across the crown.
test "a held beat stays even, whenever in it the encores come" {
  set_time_limit(8m)
  start = after_the_great_flash()
  for ticks_after_a_beat in [1, 2, 11, 12, 30, 46, 47, 52, 58] {
    var game = copy start, beats = 0
    while beats < 8 {
      if game.world.lantern.age + 1 == ticks_after_a_beat { game.obey(:encore) }
      ring = game.world.lantern.ring
      game.step()
      expect game.world.lantern.ring
        == Clock { ..ring, hand: (ring.hand + ring.tempo) % clock.dial }
      if game.world.lantern.age == 0 { beats += 1 }
    }
  }
}

// Half of the tree by the lantern never gets a lesson, so every beat is a miss.
test "encores between beats don't put off the early beats that would have come" {
  set_time_limit(8m)
  var game = after_the_great_flash()
  swap_river(edit game, river_by([resident(50), resident(250)]))
  game.obey(:hold)
  for _ in 0..10 { game.obey(:faster) }
  var uncalled = copy game, early_beats = 0
  for _ in 0..10 * 60 {
    if game.world.lantern.age == 25 { game.obey(:encore) }
    game.step()
    uncalled.step()
    expect game.world.lantern == uncalled.world.lantern
    expect game.misses.in_a_row == uncalled.misses.in_a_row
    if game.world.lantern.age == 0 and game.world.lantern.is_stalled { early_beats += 1 }
  }

  expect early_beats == 3
}
