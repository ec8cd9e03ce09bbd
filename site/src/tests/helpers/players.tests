// Players for the tests, who know only what the page shows them.
import shading { Vec2 }
import ../../coach
import ../../game { Game }
import ../../river/banks { TreeId }
import ../../rules/clock
import ../../world { World }
import ./rivers { spot_by }

// The first night, on another river.
pub fn night_on(take river: World) -> Game {
  var tonight = Game(1)
  game.swap_river(edit tonight, river)
  tonight
}

// A new night, four seconds after the lantern was sent to this tree.
pub fn arrive(night: Int, tree: TreeId) -> Game {
  var tonight = Game(night)
  go_to(edit tonight, spot_by(tree))
  tonight
}

pub fn play_ticks(edit tonight: Game, ticks: Int) {
  for _ in 0..ticks { tonight.step() }
}

pub fn play_seconds(edit tonight: Game, seconds: Int) { play_ticks(edit tonight, seconds * 60) }

// Taps, and then lets this many ticks pass.
pub fn tap(edit tonight: Game, ticks: Int) {
  tonight.obey(:tap)
  play_ticks(edit tonight, ticks)
}

// Sends the lantern off, and waits. Four seconds are enough to cross the river.
pub fn go_to(edit tonight: Game, place: Vec2, seconds: Int = 4) {
  tonight.obey(:carry_to(place))
  play_seconds(edit tonight, seconds)
}

// Lets the night run until the tree is gold, and returns false if that takes too long.
pub fn wait_for(edit tonight: Game, tree: TreeId, seconds: Int) -> Bool {
  for _ in 0..seconds * 60 {
    tonight.step()
    if tonight.survey.trees[tree].is_following { return true }
  }

  false
}

// What "Your tempo" reads.
pub fn reading(tonight: Game) -> Int? { tonight.survey.tempo.map(coach.beats_a_minute) }

pub fn is_told(tonight: Game, words: Str) -> Bool {
  coach.advice(tonight.survey, tonight.progress()).contains(words)
}

// The tree that the advice names, if any.
pub fn named_tree(tonight: Game) -> TreeId? {
  banks.names.find_where(name => is_told(tonight, name))
}

// How many ticks after the ring a tap comes. Three ticks are 50 ms.
pub type Lateness = Int where -3 <= it <= 3
pub type Wobble = List<Lateness> where 1 <= it.size <= 90

// Taps each time the ring closes, and is out by each of `wobble` in turn.
pub data Hand { wobble: Wobble, taps: Size = 0 }

// Plays one tick.
pub fn Hand.follow_the_ring(edit self, edit tonight: Game) {
  ring = tonight.world.lantern.ring
  next = ring.hand + ring.tempo
  lateness = (if next < clock.dial / 2 { next } else { next - clock.dial }).floor_div(ring.tempo)
  has_just_tapped = tonight.world.lantern.age < 6
  if lateness == @wobble[@taps % @wobble.size] and not has_just_tapped {
    tonight.obey(:tap)
    @taps += 1
  }

  tonight.step()
}

// Returns false if the tree isn't gold within this many seconds of the hand's first tap.
pub fn Hand.win(edit self, edit tonight: Game, tree: TreeId, seconds: Int) -> Bool {
  while @taps == 0 { @follow_the_ring(edit tonight) }
  for _ in 1..seconds * 60 {
    if tonight.survey.trees[tree].is_following { return true }
    @follow_the_ring(edit tonight)
  }

  false
}

// A night with the beat held, just as its great flash is earned, or after two and a half minutes.
pub fn after_the_great_flash(night: Int = 1) -> Game {
  var tonight = Game(night)
  tonight.obey(:hold)
  while tonight.judge.great_flash_at is none and tonight.world.now < 150 * 60 {
    take_a_turn(edit tonight)
  }

  tonight
}

// The big trees get lamps as they turn gold. Once all nine are gold, it goes where the advice says.
fn take_a_turn(edit tonight: Game) {
  bare = [2, 7, 3, 8, 5].first_where(
    id => tonight.survey.trees[id].is_following and not tonight.world.lamps.has_one_in(id)
  )
  if bare is some(tree) {
    walk_to(edit tonight, tree)
    tonight.obey(:lamp)
  } else if not tonight.survey.is_unison() {
    ease_toward_the_slowest(edit tonight)
  } else if named_tree(tonight) is some(tree) {
    walk_to(edit tonight, tree)
  } else {
    play_seconds(edit tonight, 1)
  }
}

// Goes to the slowest tree that isn't gold, and presses ↑ or ↓ once, toward that tree's tempo.
pub fn ease_toward_the_slowest(edit tonight: Game) {
  tags = copy tonight.survey.trees
  wild = List.filled_by(banks.tree_count, id => TreeId(id)).filter(id => not tags[id].is_following)
  tree = wild.min_by(id => tags[id].tempo) else panic("every tree is gold")
  walk_to(edit tonight, tree)
  is_behind = tonight.world.lantern.ring.tempo < tags[tree].tempo + 20
  tonight.obey(if is_behind { :faster } else { :slower })
}

// It goes by the arrows, and takes two seconds, or as long as the lantern needs.
fn walk_to(edit tonight: Game, tree: TreeId) {
  x = banks.trees[tree].crown.x
  while tonight.world.lantern.goal.x != x {
    tonight.obey(if tonight.world.lantern.goal.x < x { :to_right } else { :to_left })
  }

  play_seconds(edit tonight, 2)
  while (tonight.world.lantern.at.x - x).abs() > 2 { tonight.step() }
}
