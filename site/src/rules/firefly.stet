// One firefly. Other modules can't write its fields, so only these methods can change it.
import ./clock { Clock, Pull, Tempo, ticks_per_second }
import ./flash { Flash, Source, Lesson }
import ./sight { Point, Thicket }

pub const full_energy = 240
pub type Energy = Int where 0 <= it <= full_energy

pub const rest_ticks = ticks_per_second / 5
pub type Rest = Int where 0 <= it <= rest_ticks

// A firefly falls into step with whoever teaches it, and barely heeds those whose lesson is staler
// than its own. That's how a lone wanderer keeps the beat in a strange tree.
const teachers_pull: Pull = 900
const neighbors_pull: Pull = 70
const stragglers_pull: Pull = 1

// `wild_tempo` is the one that it was born with, and goes back to when its lesson has worn off.
pub type Firefly {
  pub readonly at: Point,
  pub readonly source: Source,
  pub readonly clock: Clock,
  pub readonly wild_tempo: Tempo,
  pub readonly energy: Energy,
  pub readonly rest: Rest = 0,
  pub readonly lesson: Lesson = 0,
}

pub fn Firefly.new(at: Point, source: Source, own_clock: Clock, energy: Energy) -> Firefly {
  Firefly { at, source, clock: own_clock, wild_tempo: own_clock.tempo, energy }
}

pub fn Firefly.move_to(edit self, at: Point) {
  claim identical(self, Firefly { ..old self, at })

  @at = at
}

pub fn Firefly.feed(edit self) {
  claim identical(self, Firefly { ..old self, energy: full_energy })

  @energy = full_energy
}

// Lets one tick pass, and returns true if it flashes. An empty firefly's clock runs on in the dark.
// An encore is a signal, so it's ignored during a rest, as a flash on this tick would be.
pub fn Firefly.tick(edit self, is_encore: Bool = false) -> Bool {
  spec is_due = old @clock.hand + old @clock.tempo >= clock.dial
  claim result == (old @energy > 0 and (is_due or (is_encore and old @rest <= 1)))
  claim @energy == old @energy - (if result { 1 } else { 0 })
  claim @rest == (if result { rest_ticks } else { max(old @rest - 1, 0) })
  claim @clock.hand == (old @clock.hand + old @clock.tempo) % clock.dial
  claim @clock.tempo == old @clock.tempo
  claim @lesson == max(old @lesson - 1, 0)
  claim (@at, @source, @wild_tempo) == old (@at, @source, @wild_tempo)

  @rest = max(@rest - 1, 0)
  @lesson = max(@lesson - 1, 0)
  is_beat = @clock.tick()
  is_answering = is_encore and @rest == 0
  if not (is_beat or is_answering) or @energy == 0 { return false }
  @energy -= 1
  @rest = rest_ticks
  true
}

pub fn Firefly.own_flash(self) -> Flash {
  Flash { at: @at, source: @source, tempo: @clock.tempo, lesson: @lesson }
}

// Answers a flash, unless the firefly is resting or can't see it.
pub fn Firefly.notice(edit self, light: Flash, foliage: [Thicket]) {
  claim if old @rest > 0 { identical(self, old self) }
  claim if not light.is_seen_from(old @at, foliage) { identical(self, old self) }
  claim identical(self, Firefly { ..old self, clock: @clock, lesson: @lesson })

  // Otherwise its hand moves toward the top, by the shorter way.
  claim clock.is_no_farther(old @clock.hand, @clock.hand)
  claim if old @rest == 0 and light.is_seen_from(old @at, foliage) {
    clock.is_nearer(old @clock.hand, @clock.hand)
  }

  // It only takes a fresher lesson, and only along with the light's tempo.
  claim @lesson == old @lesson
    or (old @lesson < @lesson == light.lesson and light.tempo == @clock.tempo)

  // Its tempo only moves toward a fresher lesson that's within an eighth, or else back to the wild.
  claim @clock.tempo == old @clock.tempo
    or if @lesson == 0 and light.lesson == 0 {
      is_toward(@wild_tempo, old @clock.tempo, @clock.tempo)
    } else {
      light.tempo is some(taught)
        and light.lesson > old @lesson
        and 7 * old @clock.tempo <= 8 * taught <= 9 * old @clock.tempo
        and is_toward(taught, old @clock.tempo, @clock.tempo)
    }

  if @rest > 0 or not light.is_seen_from(@at, foliage) { return }
  if light.lesson > @lesson {
    has_learned = @learn_from(light)
    @clock.nudge(
      if has_learned or light.source == :lantern { teachers_pull } else { neighbors_pull }
    )
  } else {
    @clock.nudge(if light.lesson == @lesson { neighbors_pull } else { stragglers_pull })
    if @lesson == 0 { @clock.lean_toward(@wild_tempo, 1) }
  }
}

spec fn is_toward(goal: Int, before: Int, after: Int) -> Bool {
  before < after <= goal or goal <= after < before
}

// Returns true if the tempo now matches. Only then does the lesson take hold, so a half-learned
// tempo is never passed on as the real one.
fn Firefly.learn_from(edit self, light: Flash) -> Bool {
  tempo = light.tempo else return false
  if not clock.can_learn(@clock.tempo, tempo) { return false }
  @clock.lean_toward(tempo, light.source.tempo_step)
  if @clock.tempo == tempo { @lesson = light.lesson }
  @clock.tempo == tempo
}
