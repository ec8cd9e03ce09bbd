// The player's lantern, which turns taps into flashes that have a tempo.
import shading { Vec2, vec2 }
import ./river/banks
import ./rules/clock { Clock, Tempo }
import ./rules/firefly { rest_ticks }
import ./rules/flash { Flash }

const start = vec2(660, 490)
const margin = vec2(20, 30)
const top_speed = 7.0

// The lantern runs this much faster than the tempo that it teaches. So each fresh lesson is
// slightly ahead of the last, and a wanderer's flash comes just before the next tree's rest.
const lead = 10

// A tap that's within this many ticks of the ring is on it. That's 50 ms, and a tick to spare.
const slack = 4

// How many ticks after a tap was made its flash comes. The page may hear of a tap once the tick for
// it has gone by, or draw it just before that tick is due.
pub type Delay = Int where -6 <= it <= 6

// `tempo` is that of the latest run of taps, and `age` counts the ticks since the latest flash.
// `ring` counts down to the next beat, which the lantern taps by itself while it `is_holding`.
// `tempo_since_pause` is what the gaps between the flashes make, whatever the ring says, and is
// forgotten whenever the lantern is idle. It `is_stalled` from when the ring is brought forward
// until the early beat that this calls for.
pub type Lantern {
  pub readonly at: Vec2 = start,
  pub readonly tempo: Tempo? = none,
  pub readonly age: Size = 100_000,
  pub readonly ring: Clock = Clock { hand: 0, tempo: 500 },
  pub readonly is_holding: Bool = false,
  pub readonly goal: Vec2 = start,
  pub readonly is_tapped: Bool = false,
  pub readonly tap_delay: Delay = 0,
  pub readonly is_stalled: Bool = false,
  is_in_rhythm: Bool = false,
  tempo_since_pause: Tempo? = none,
}

pub fn Lantern.new() -> Lantern { Lantern {} }

// The lantern floats toward this place, but stays on the map.
pub fn Lantern.carry_to(edit self, goal: Vec2) { @goal = goal.max(margin).min(banks.size - margin) }

// A tap also takes back a beat that was being held.
pub fn Lantern.tap(edit self, delay: Delay = 0) {
  (@is_tapped, @tap_delay, @is_holding) = (true, delay, false)
}

// It has been dark for longer than the slowest beat.
fn Lantern.is_idle(self) -> Bool { @age > clock.dial / clock.slowest }

// Its latest flash had a tempo, and the next isn't overdue. Otherwise `tempo` is an old one.
pub fn Lantern.has_beat(self) -> Bool { @is_in_rhythm and not @is_idle() }

// It has a beat, and a tree with this tempo can learn from the taps that keep to the ring.
pub fn Lantern.can_teach(self, tempo: Tempo) -> Bool {
  @has_beat() and clock.can_learn(tempo, taught(@ring.tempo))
}

// Sets the ring to the beat that would suit a tree with this tempo, unless it's being held.
pub fn Lantern.cue(edit self, tempo: Tempo) {
  if not @is_holding { @ring.tempo = min(tempo + lead, clock.fastest) }
}

// Brings the ring forward. A tree that flashes just before each beat rests through it, so a beat
// that's earlier by the length of a rest finds it awake.
pub fn Lantern.stall(edit self) {
  @is_stalled = true
  @ring.hand = (@ring.hand + rest_ticks * @ring.tempo) % clock.dial
}

pub fn Lantern.end_stall(edit self) { @is_stalled = false }

// It holds the player's tempo if they're tapping, and otherwise the one that it was cued with.
pub fn Lantern.toggle_hold(edit self) {
  @is_holding = not @is_holding
  if @is_holding and @has_beat() and @tempo is some(tapped) { @ring.tempo = tapped }
}

pub fn Lantern.change_tempo(edit self, change: i8) {
  if not @is_holding { @toggle_hold() }
  @ring.tempo = (@ring.tempo + change).clamp(clock.slowest, clock.fastest)
}

// Over one tick, it flashes only for a tap or a held beat, and it makes up neither.
pub spec fn has_only_obeyed(before: Lantern, after: Lantern) -> Bool {
  is_held_beat = before.is_holding and before.ring.hand + before.ring.tempo >= clock.dial
  after.age == (if before.is_tapped or is_held_beat { 0 } else { before.age + 1 })
    and not after.is_tapped
    and after.is_holding == before.is_holding
}

// What a tick does to it, before the ring is steered.
pub spec fn has_ticked(before: Lantern, after: Lantern) -> Bool {
  ring = before.ring
  has_only_obeyed(before, after)
    and if before.is_holding and not before.is_tapped {
      after.ring == Clock { ..ring, hand: (ring.hand + ring.tempo) % clock.dial }
        and after.is_stalled == (before.is_stalled and after.age > 0)
    }
}

// The claim has its own number of ticks, so that a change to `slack` can't pass unnoticed.
const fifty_ms = 3

// The next tick has a tap that was made within 50 ms of the ring, with no pause or skipped ring
// before it.
pub spec fn keeps_to_the_ring(lantern: Lantern) -> Bool {
  ring = lantern.ring
  hand = (ring.hand + ring.tempo - lantern.tap_delay * ring.tempo).floor_mod(clock.dial)
  is_near = hand / ring.tempo <= fifty_ms or hand + fifty_ms * ring.tempo >= clock.dial
  has_paused = lantern.age >= 2 * clock.ticks_per_second

  // A ring has been skipped if one and a half beats have passed since the last flash.
  has_skipped = (lantern.age + 1) * ring.tempo >= clock.dial + clock.dial / 2
  lantern.is_tapped and not lantern.is_holding and is_near and not has_paused and not has_skipped
}

// Lets one tick pass, and returns the flash if there is one.
pub fn Lantern.tick(edit self) -> Flash? {
  claim has_ticked(old self, self)
  claim (result is not none) == (@age == 0)
  claim if result is some(light) {
    light.at == banks.to_point(@at)
      and light.source == :lantern
      and light.lesson == flash.full_lesson
  }

  // However a tap that keeps to the ring errs, that changes neither the ring nor the tempo.
  claim if keeps_to_the_ring(old self) {
    ring = old @ring
    @ring == Clock { ..ring, hand: (ring.hand + ring.tempo) % clock.dial }
      and @tempo == (if @has_beat() { some(ring.tempo) } else { old @tempo })
  }

  @age += 1
  way = @goal - @at
  @at += way.normalize_or_zero() * min(way.length() * 0.14, top_speed)
  is_due = @ring.tick()
  if @is_idle() { @tempo_since_pause = none }
  if replace(edit @is_tapped, false) { @beat() }
  if @is_holding { (@tempo, @tempo_since_pause) = (@ring.tempo, @ring.tempo) }
  if @is_holding and is_due { (@age, @is_in_rhythm, @is_stalled) = (0, true, false) }
  if @age == 0 { @light() } else { none }
}

// A tap on the ring takes the ring's tempo and leaves it alone, so a hand's errors can't add up.
// Those of a player who keeps another beat do, until a tap is off the ring and sets it to theirs.
fn Lantern.beat(edit self) {
  is_on_ring = @is_on_ring()
  if not is_on_ring { @ring.hand = 0 }

  // The early tap that a stall calls for isn't a quicker one, even if it misses the ring.
  ends_stall = @is_stalled and (is_on_ring or @is_early())
  if ends_stall { @is_stalled = false }
  gap = replace(edit @age, 0)
  tapped = if ends_stall { @tempo } else { Tempo.of(clock.dial / gap) }
  @is_in_rhythm = tapped is not none
  tempo = tapped else return
  own = steadied(tempo, @tempo_since_pause else tempo)
  if not is_on_ring { @ring.tempo = own }
  (@tempo, @tempo_since_pause) = (@ring.tempo, own)
}

// It goes by where the ring was when the tap was made. A tap after a pause starts the ring afresh,
// and taps on every other ring are a slower beat.
fn Lantern.is_on_ring(self) -> Bool {
  tempo = @ring.tempo
  hand = (@ring.hand - @tap_delay * tempo).floor_mod(clock.dial)
  is_near = hand / tempo <= slack or hand + slack * tempo >= clock.dial
  is_near and not @is_idle() and 2 * @age * tempo < 3 * clock.dial
}

// It's too soon for the player's next beat, though over half of the wait has passed.
fn Lantern.is_early(self) -> Bool {
  gap = clock.dial / (@tempo else return false)
  gap / 2 < @age < gap - slack
}

// Nobody taps evenly, so a small change only counts in part. A large one is a new tempo.
fn steadied(tapped: Tempo, before: Tempo) -> Tempo {
  if (tapped - before).abs() * 5 > before { tapped } else { (tapped + before * 2) / 3 }
}

pub fn taught(tempo: Tempo) -> Tempo { max(tempo - lead, clock.slowest) }

fn Lantern.light(self) -> Flash {
  tempo = if @is_in_rhythm { @tempo.map(taught) } else { none }
  Flash { at: banks.to_point(@at), source: :lantern, tempo, lesson: flash.full_lesson }
}
