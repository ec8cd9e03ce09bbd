// When waiting or holding the beat has stopped working, the advice says what will.
import ../../coach
import ../../game { Game }
import ../../river/banks { TreeId }
import ../helpers/players {
  Hand, arrive, go_to, is_told, named_tree, play_seconds, play_ticks, wait_for,
}
import ../helpers/rivers { spot_by }

const wait_for_them = "Wait for them"
const let_go = "Stop holding it (H), and tap as the ring closes."
type Presses = Int where -3 <= it <= 3
type Rush = Int where 0 <= it <= 40
type PressGap = Int where 2 <= it <= 30

// Presses ↑ and then ↓, this many ticks apart.
fn rush(edit game: Game, ups: Int, downs: Int, gap: Int) {
  for press in 0..ups + downs {
    game.obey(if press < ups { :faster } else { :slower })
    play_ticks(edit game, gap)
  }
}

// After the rush, the player does as the advice says, four times a second. Returns whether the tree
// is gold within 90 seconds.
fn wins_after_a_rush(night: Int, tree: TreeId, ups: Rush, downs: Rush, gap: PressGap) -> Bool {
  var game = arrive(night, tree), hand = Hand { wobble: [0] }, ticks_steady = 0
  game.obey(:hold)
  play_seconds(edit game, 6)
  rush(edit game, ups, downs, gap)
  for _ in 0..90 * 4 {
    if is_told(game, let_go) {
      game.obey(:hold)
      return hand.win(edit game, tree, 60)
    }

    if is_told(game, "too slow") { game.obey(:faster) }
    if is_told(game, "too fast") { game.obey(:slower) }
    ticks_steady = if is_told(game, "Keep it steady") { ticks_steady + 15 } else { 0 }
    expect ticks_steady <= 10 * 60
    play_ticks(edit game, 15)
    if game.survey.trees[tree].is_following { return true }
  }

  false
}

test "ten seconds into night 1, the advice is still to wait for the wanderers" {
  var game = Game(1)
  game.obey(:hold)
  play_seconds(edit game, 10)
  expect is_told(
    game,
    "Wanderers are carrying your beat. Wait for them, or touch a tree that's near your tempo.",
  )
}

test "once the wanderers have stopped winning trees, the advice names one, and a visit wins it" {
  set_time_limit(8m)
  (night, seconds, followers, name, tag) = each(
    (2, 70, 4, "the big tree at the top left", 54),
    (3, 30, 1, "the small tree on the right", 44),
  )
  var game = Game(night)
  game.obey(:hold)
  play_seconds(edit game, seconds)
  expect game.survey.followers() == followers and game.survey.trees[banks.island].is_following
  expect not is_told(game, wait_for_them) and is_told(game, name)

  tree = named_tree(game) else panic("it's named")
  expect coach.beats_a_minute(game.survey.trees[tree].tempo) == tag
  go_to(edit game, spot_by(tree), seconds: 0)
  expect wait_for(edit game, tree, 15)
}

// The player holds the beat, changes it a little, and goes wherever they're sent.
test "20 seconds after the last new gold tree, and no sooner, waiting gives way to naming one" (
  night: u8,
  tree: TreeId,
  presses: Presses,
) {
  set_time_limit(8m)
  var game = arrive(night, tree), been_gold = Set<Int>(), last_gain = 0
  game.obey(:hold)
  for _ in 0..presses.abs() {
    game.obey(if presses > 0 { :faster } else { :slower })
  }

  while game.world.now < 60 * 60 and game.won_at is none {
    play_ticks(edit game, 15)
    tags = copy game.survey.trees
    for id, tag in tags {
      if tag.is_following and been_gold.add(id) { last_gain = game.world.now }
    }

    if game.world.now - last_gain < 20 * 60 {
      expect named_tree(game) is none
      continue
    }

    expect not is_told(game, wait_for_them)
    named = named_tree(game) else continue
    taught = game.world.lantern.ring.tempo - 10
    learners =
      tags.filter(tag => not tag.is_following and 7 * tag.tempo <= 8 * taught <= 9 * tag.tempo)
    expect learners.has(tags[named]) and learners.all(tag => tag.tempo >= tags[named].tempo)
    go_to(edit game, spot_by(named), seconds: 0)
  }
}

test "a held beat that a rush has left teaching nothing is told what to change, and that wins" {
  set_time_limit(8m)
  (night, ups, downs, gap) = each((1, 25, 10, 15), (3, 35, 15, 14))
  var game = Game(night), hand = Hand { wobble: [each(-3, 0, 3)] }
  for _ in 0..2 { game.obey(:to_right) }
  play_seconds(edit game, 4)
  game.obey(:hold)
  play_seconds(edit game, 6)
  rush(edit game, ups, downs, gap)
  play_ticks(edit game, 15 * 60 - gap)
  expect not game.survey.trees[banks.island].is_following
  expect not is_told(game, "Keep it steady") and is_told(game, let_go)

  game.obey(:hold)
  told_at = game.world.now
  expect hand.win(edit game, banks.island, 15) and game.world.now - told_at <= 15 * 60
}

test "after any rush, a held beat is never kept steady in vain, and doing as it's told wins" (
  night: u8,
  tree: TreeId,
  ups: Rush,
  downs: Rush,
  gap: PressGap,
) {
  set_time_limit(8m)
  expect wins_after_a_rush(night, tree, ups, downs, gap)
}
