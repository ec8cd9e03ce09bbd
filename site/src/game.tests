// The commands and the score. The rest of a night's rules are tested in tests/night.
import ./tests/helpers/players {
  after_the_great_flash, ease_toward_the_slowest, night_on, play_seconds, play_ticks,
}
import ./tests/helpers/rivers { willing_river }

// Only this module may change a game's river, so it does that for the other files' tests.
pub fn swap_river(edit game: Game, take river: World) { game.world = river }

test "the first night can be won with the beat held, and the next one starts afresh" {
  set_time_limit(8m)
  var game = Game(1)
  first_tempos = game.survey.trees.map(tree => tree.tempo / 30)
  game.obey(:hold)
  while game.won_at is none and game.world.now < 9000 { ease_toward_the_slowest(edit game) }
  expect game.won_at is not none

  game.obey(:next_night)
  expect game.night == 2 and game.won_at is none and game.survey.followers() == 0
  expect game.survey.trees.map(tree => tree.tempo / 30) != first_tempos
}

test "the arrows visit every tree in turn, and each of them can see the lantern" {
  var game = Game(1), visited = List<banks.TreeId>()
  for _ in 0..9 { game.obey(:to_left) }
  for _ in 0..9 {
    play_seconds(edit game, 2)
    if game.survey.pupil() is some(tree) { visited.push(tree) }
    game.obey(:to_right)
  }

  expect visited == [4, 7, 2, 0, 6, 1, 3, 8, 5]
}

test "the lantern and a tree that follows it each sound once a beat, and wild trees are silent" {
  var game = Game(1), heard = List<Voice>()
  game.obey(:hold)
  play_seconds(edit game, 8)
  for _ in 0..5 * 73 {
    game.step()
    heard.append(game.voices())
  }

  expect heard.count(voice => voice == :lantern) == 5
  expect heard.count(voice => voice == :tree(banks.island)) == 5
  expect not heard.has(:tree(1))
}

test "a night is won at the first count that finds all nine, and stays won when the lesson is over" {
  var game = night_on(willing_river())
  play_ticks(edit game, 14)
  expect game.won_at is none
  game.step()
  expect game.won_at == 15

  play_ticks(edit game, 3600 - 15)
  expect game.survey.followers() == 9 and game.won_at == 15
  play_ticks(edit game, 15)
  expect game.survey.followers() == 0 and game.won_at == 15
}

test "with the keys alone, the great flash can be earned in two and a half minutes" {
  set_time_limit(8m)
  game = after_the_great_flash(night: each(1..=4))
  expect game.judge.great_flash_at is some(0..=9000)
}

test "with no lamps and a lantern that never moves, night 4 is won at 2:14, but that's all" {
  set_time_limit(8m)
  var game = Game(4)
  game.obey(:hold)
  play_seconds(edit game, 40)
  for _ in 0..14 {
    game.obey(:faster)
    play_seconds(edit game, 5)
  }

  play_seconds(edit game, 90)
  expect game.won_at.map(tick => tick / 60) == 134 and game.judge.great_flash_at is none
}
