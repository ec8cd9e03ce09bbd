// A firefly's inner clock, which has a tempo and a hand that goes round once in each beat.

pub const ticks_per_second = 60

// A tempo is in tenths of a beat a minute.
pub const slowest = 300
pub const fastest = 1500
pub type Tempo = Int where slowest <= it <= fastest

// The dial is this long so that each tick moves the hand by exactly the tempo.
pub const dial = ticks_per_second * 60 * 10
pub type Hand = Int where 0 <= it < dial

// How hard a nudge pulls, in thousandths of the way to the top.
pub type Pull = Int where 0 <= it <= 1000

pub data Clock { hand: Hand, tempo: Tempo }

// Moves on by one tick, and returns true on the beat, which is when the hand passes the top.
pub fn Clock.tick(edit self) -> Bool {
  claim @hand == (old @hand + @tempo) % dial and @tempo == old @tempo
  claim result == (@hand < old @hand)

  moved = @hand + @tempo
  @hand = moved % dial
  moved >= dial
}

spec fn from_top(hand: Int) -> Int { min(hand, dial - hand) }

// The hand is on the same side of the dial as it was, and no farther from the top.
pub spec fn is_no_farther(before: Int, after: Int) -> Bool {
  if before < dial / 2 { after <= before } else { after >= before }
}

// The hand is nearer the top than it was, unless it was very near already.
pub spec fn is_nearer(before: Int, after: Int) -> Bool {
  from_top(after) < from_top(before) or from_top(before) <= 1000
}

// Pulls the hand toward the top by the shorter way. It stops short of the top, so a nudge can
// neither skip a beat nor repeat one.
pub fn Clock.nudge(edit self, pull: Pull) {
  claim from_top(@hand) <= from_top(old @hand) and @tempo == old @tempo
  claim (@hand < dial / 2) == (old @hand < dial / 2)
  claim if pull > 0 and from_top(old @hand) > 1000 { from_top(@hand) < from_top(old @hand) }

  if @hand < dial / 2 {
    @hand -= @hand * pull / 1000
  } else {
    @hand += (dial - 1 - @hand) * pull / 1000
  }
}

// A clock can only learn a tempo that's within an eighth of its own.
pub fn can_learn(own: Tempo, other: Tempo) -> Bool { (other - own).abs() * 8 <= own }

// Changes the tempo by up to `step`, in the direction of `goal`.
pub fn Clock.lean_toward(edit self, goal: Tempo, step: u8) {
  claim min(old @tempo, goal) <= @tempo <= max(old @tempo, goal) and @hand == old @hand
  claim (@tempo - old @tempo).abs() == min((goal - old @tempo).abs(), Int(step))

  @tempo = goal.clamp(@tempo - step, @tempo + step)
}
