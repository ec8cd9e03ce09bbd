// Players for the tests, who know only what the page shows them.
import ../../coach
import ../../game { Game }
import ../../river/banks { TreeId }
import ../../rules/clock
import ./rivers { spot_by }

// How many ticks after the ring a tap comes. Three ticks are 50 ms.
pub type Lateness = Int where -3 <= it <= 3
pub type Wobble = List<Lateness> where 1 <= it.size <= 90

// Taps each time the ring closes, and is out by each of `wobble` in turn.
pub data Hand { wobble: Wobble, taps: Size = 0 }

// Plays one tick.
pub fn Hand.follow_the_ring(edit self, edit tonight: Game) {
  ring = tonight.world.lantern.metronome
  next = ring.hand + ring.tempo
  lateness = (if next < clock.dial / 2 { next } else { next - clock.dial }).floor_div(ring.tempo)
  has_just_tapped = tonight.world.lantern.age < 6
  if lateness == @wobble[@taps % @wobble.size] and not has_just_tapped {
    tonight.obey(:tap)
    @taps += 1
  }

  tonight.step()
}

// Returns false if the tree isn't gold within this many seconds of the hand's first tap.
pub fn Hand.win(edit self, edit tonight: Game, tree: TreeId, seconds: Int) -> Bool {
  while @taps == 0 { @follow_the_ring(edit tonight) }
  for _ in 1..seconds * 60 {
    if tonight.survey.trees[tree].is_following { return true }
    @follow_the_ring(edit tonight)
  }

  false
}

// Lets the night run until the tree is gold, and returns false if that takes too long.
pub fn wait_for(edit tonight: Game, tree: TreeId, seconds: Int) -> Bool {
  for _ in 0..seconds * 60 {
    tonight.step()
    if tonight.survey.trees[tree].is_following { return true }
  }

  false
}

// Sends the lantern to where the arrows would send it.
pub fn send_to(edit tonight: Game, tree: TreeId) { tonight.obey(:carry_to(spot_by(tree))) }

// A new night, four seconds after the lantern was sent to this tree.
pub fn arrive(night: Int, tree: TreeId) -> Game {
  var tonight = Game(night)
  send_to(edit tonight, tree)
  for _ in 0..4 * 60 { tonight.step() }
  tonight
}

// Taps, and then lets this many ticks pass.
pub fn tap(edit tonight: Game, ticks: Int) {
  tonight.obey(:tap)
  for _ in 0..ticks { tonight.step() }
}

// What "Your tempo" reads.
pub fn reading(tonight: Game) -> Int? { tonight.survey.tempo.map(coach.beats_a_minute) }

pub fn is_told(tonight: Game, words: Str) -> Bool {
  coach.advice(tonight.survey, tonight.progress()).contains(words)
}
