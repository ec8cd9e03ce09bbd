// Players for the tests, who know only what the page shows them.
import ./coach
import ./game { Game }
import ./rules/clock

// How many ticks after the ring a tap comes. Three ticks are 50 ms.
pub type Lateness = Int where -3 <= it <= 3
pub type Wobble = List<Lateness> where 1 <= it.size <= 90

// Taps each time the ring closes, and is out by each of `wobble` in turn.
pub data Hand { wobble: Wobble, taps: Size = 0 }

// Plays one tick.
pub fn Hand.follow_the_ring(edit self, edit tonight: Game) {
  ring = tonight.world.lantern.metronome
  next = ring.hand + ring.tempo
  lateness = (if next < clock.dial / 2 { next } else { next - clock.dial }).floor_div(ring.tempo)
  has_just_tapped = tonight.world.lantern.age < 6
  if lateness == @wobble[@taps % @wobble.size] and not has_just_tapped {
    tonight.obey(:tap)
    @taps += 1
  }

  tonight.step()
}

// Taps, and then lets this many ticks pass.
pub fn tap(edit tonight: Game, ticks: Int) {
  tonight.obey(:tap)
  for _ in 0..ticks { tonight.step() }
}

// What "Your tempo" reads.
pub fn reading(tonight: Game) -> Int? { tonight.survey.tempo.map(coach.beats_a_minute) }
