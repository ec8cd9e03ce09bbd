// One firefly. Other modules can't write its fields, so only these methods can change it.
import ./clock { Clock, Percent, Tempo, ticks_per_second }
import ./flash { Flash, Source, Spell }
import ./sight { Point, Thicket }

pub const full_energy = 240
pub type Energy = Int where 0 <= it <= full_energy

pub const rest_ticks = ticks_per_second / 5
pub type Rest = Int where 0 <= it <= rest_ticks

// `wild_tempo` is the one that it was born with, and goes back to when the spell has worn off.
pub type Firefly {
  pub readonly at: Point,
  pub readonly source: Source,
  pub readonly clock: Clock,
  pub readonly wild_tempo: Tempo,
  pub readonly energy: Energy,
  pub readonly rest: Rest = 0,
  pub readonly spell: Spell = 0,
}

pub fn Firefly.new(at: Point, source: Source, own_clock: Clock, energy: Energy) -> Firefly {
  Firefly { at, source, clock: own_clock, wild_tempo: own_clock.tempo, energy }
}

pub fn Firefly.move_to(edit self, at: Point) {
  claim identical(self, Firefly { ..old self, at })

  @at = at
}

pub fn Firefly.feed(edit self) {
  claim identical(self, Firefly { ..old self, energy: full_energy })

  @energy = full_energy
}

// Lets one tick pass, and returns true if it flashes. An empty firefly's clock runs on in the dark.
pub fn Firefly.tick(edit self) -> Bool {
  claim result == (old @energy > 0 and old @clock.hand + old @clock.tempo >= clock.dial)
  claim @energy == old @energy - (if result { 1 } else { 0 })
  claim @rest == (if result { rest_ticks } else { max(old @rest - 1, 0) })
  claim @clock.hand == (old @clock.hand + old @clock.tempo) % clock.dial
  claim @clock.tempo == old @clock.tempo

  @rest = max(@rest - 1, 0)
  @spell = max(@spell - 1, 0)
  is_beat = @clock.tick()
  if not is_beat or @energy == 0 { return false }
  @energy -= 1
  @rest = rest_ticks
  true
}

pub fn Firefly.own_flash(self) -> Flash {
  Flash { at: @at, source: @source, tempo: @clock.tempo, spell: @spell }
}

// Answers a flash, unless the firefly is resting or can't see it.
pub fn Firefly.notice(edit self, light: Flash, foliage: [Thicket]) {
  claim if old @rest > 0 { identical(self, old self) }
  claim if not light.is_seen_from(old @at, foliage) { identical(self, old self) }
  claim identical(self, Firefly { ..old self, clock: @clock, spell: @spell })

  if @rest > 0 or not light.is_seen_from(@at, foliage) { return }
  @clock.nudge(@pull_of(light))
  if light.spell > @spell {
    @learn_from(light)
  } else if @spell == 0 {
    @clock.lean_toward(@wild_tempo, 1)
  }
}

// A firefly follows those with a fresher lesson, and barely heeds those with a staler one. That's
// how a lone wanderer keeps the beat in a strange tree.
fn Firefly.pull_of(self, light: Flash) -> Percent {
  if light.spell > @spell {
    if light.source == :resident { 25 } else { 90 }
  } else if light.spell == @spell {
    7
  } else {
    1
  }
}

// The spell only takes hold once the tempo matches, so a half-learned tempo is never passed on.
fn Firefly.learn_from(edit self, light: Flash) {
  tempo = light.tempo else return
  if not clock.can_learn(@clock.tempo, tempo) { return }
  @clock.lean_toward(tempo, light.source.lesson)
  if @clock.tempo == tempo { @spell = light.spell }
}
