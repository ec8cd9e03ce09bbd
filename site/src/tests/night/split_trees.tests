// The ring wins back a tree that has split between two tempos.
import ../../river/banks { TreeId }
import ../../rules/clock { Clock }
import ../../rules/firefly { Firefly }
import ../../rules/flash { full_lesson }
import ../../world { World }
import ../helpers/players { Hand, Wobble, arrive, go_to, is_told, night_on, tap }
import ../helpers/rivers { resident, river_of, spot_by, teach }

type WildTempo = Int where 440 <= it <= 690
type RushedTempo = Int where 400 <= it <= 900

fn lead_away(edit fly: Firefly, goal: RushedTempo) {
  for lesson in full_lesson - 20..=full_lesson {
    teach(edit fly, goal.clamp(fly.clock.tempo - 30, fly.clock.tempo + 30), lesson)
  }
}

// Those to the left of the cut have been led away. The other trees have one firefly each. The
// lantern has arrived after four seconds, and then the hand has a minute.
fn wins_split_tree(
  tree: TreeId,
  cut: i8,
  wild: WildTempo,
  rushed: RushedTempo,
  wobble: Wobble,
) -> Bool {
  dusk = World(1)
  var trees = List.filled(9, List.filled(1, resident(255)))
  trees[tree] = []
  crown = banks.trees[tree].crown
  for id, fly in dusk.swarm.flies {
    if dusk.haunts[id] is :perch(home, at) and home == tree {
      var one = Firefly(fly.at, fly.source, Clock { ..fly.clock, tempo: wild }, 240)
      if at.x < crown.x + F32(cut) { lead_away(edit one, rushed) }
      trees[tree].push(one)
    }
  }

  var game = night_on(river_of(trees)), hand = Hand { wobble }
  go_to(edit game, spot_by(tree))
  while game.world.now < 64 * 60 and not game.survey.trees[tree].is_following {
    hand.follow_the_ring(edit game)
    expect not is_told(game, "That's too")
  }

  game.survey.trees[tree].is_following
}

// The tree starts at 64, and part of it is left behind on the way to 100.
test "the ring wins a tree that a rush has split between two tempos" {
  var game = arrive(1, 5), hand = Hand { wobble: [0] }
  for beat in 0..8 { tap(edit game, clock.dial / (650 + beat * 50)) }
  expect not game.survey.trees[5].is_following
  expect hand.win(edit game, 5, 15)
}

test "the ring wins a tree however it's split, and the advice never says otherwise" (
  tree: TreeId,
  cut: i8,
  wild: WildTempo,
  rushed: RushedTempo,
  wobble: Wobble,
) {
  set_time_limit(8m)
  expect wins_split_tree(tree, cut, wild, rushed, wobble)
}

// On its way down to 44, the ring leaves some behind at 72.7. The two groups average 50.5.
test "a tree that's left with stragglers on both sides of the ring is won within the minute too" {
  expect wins_split_tree(2, 34, 440, 727, [0, -3])
}
