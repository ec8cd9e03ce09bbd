// Keeping to the ring, by hand or with a held beat, wins a tree and holds the tempo.
import random
import ../../game { Game }
import ../../river/banks { TreeId }
import ../helpers/players { Hand, Wobble, arrive, play_seconds, play_ticks, reading, tap, wait_for }

fn uneven() -> Wobble {
  var rng = random.new(1)
  List.filled_by(90, _ => rng.between(-3, 3))
}

test "holding the beat starts at the nearest tree's tempo, and wins that tree" {
  var game = Game(1)
  game.obey(:hold)
  play_seconds(edit game, 8)
  expect game.survey.tempo is some(488..=492)
  expect game.survey.trees[banks.island].is_following and game.won_at is none
}

test "holding the beat wins any tree of the first four nights within ten seconds" {
  set_time_limit(8m)
  (night, tree) = (each(1..=4), each(0..banks.tree_count))
  var game = arrive(night, tree)
  game.obey(:hold)
  expect wait_for(edit game, tree, 10)
}

test "tapping just as each ring closes wins the island within ten seconds" {
  var game = Game(each(1..=4)), hand = Hand { wobble: [0] }
  expect hand.win(edit game, banks.island, 10)
}

// With no wobble, the player holds the beat.
test "whenever a player starts, the ring or a held beat wins any fresh tree within ten seconds" (
  night: u8,
  tree: TreeId,
  delay: u8,
  wobble: Wobble?,
) {
  set_time_limit(8m)
  var game = arrive(night, tree)
  play_ticks(edit game, delay)
  if wobble is some(errors) {
    var hand = Hand { wobble: errors }
    expect hand.win(edit game, tree, 10)
  } else {
    game.obey(:hold)
    expect wait_for(edit game, tree, 10)
  }
}

test "for 90 seconds, a hand that's within 50 ms of the ring holds its tempo and the island" {
  set_time_limit(8m)
  var game = Game(1), hand = Hand { wobble: each([-3], [3], [-2], [2], uneven()) }
  while reading(game) is none { hand.follow_the_ring(edit game) }
  first = reading(game)
  while game.world.now < 90 * 60 {
    hand.follow_the_ring(edit game)
    expect reading(game) == first
    if game.world.now >= 15 * 60 { expect game.survey.trees[banks.island].is_following }
  }
}

test "at any tree, any hand that's within 50 ms of the ring stays at that tree's own tempo" (
  night: u8,
  tree: TreeId,
  wobble: Wobble,
) {
  set_time_limit(8m)
  var game = arrive(night, tree), hand = Hand { wobble }
  wild = game.survey.trees[tree].tempo
  while hand.taps < 12 {
    hand.follow_the_ring(edit game)
    if game.survey.tempo is some(tempo) { expect wild <= tempo <= wild + 20 }
  }

  expect game.survey.tempo is not none
}

test "a player who means to change their tempo can, whatever the ring does" {
  set_time_limit(8m)
  (way, last) = each((1, 60), (-1, 40))
  var game = Game(1)
  tempos = List.filled(12, 50) + List.filled_by(30, k => 50 + way * (k / 3 + 1))
  for tempo in tempos + List.filled(6, last) { tap(edit game, (3600 + tempo / 2) / tempo) }
  expect reading(game) == last and game.survey.trees[banks.island].is_following
}
