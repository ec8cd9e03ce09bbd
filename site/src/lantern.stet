// The player's lantern, which turns taps into flashes that have a tempo.
import shading { Vec2, vec2 }
import ./river/banks
import ./rules/clock { Tempo }
import ./rules/firefly
import ./rules/flash { Flash }

const start = vec2(660, 490)
const margin = vec2(20, 30)
const top_speed = 7.0

// `tempo` is that of the latest run of taps, and `age` counts the ticks since the latest flash.
pub type Lantern {
  pub readonly at: Vec2 = start,
  pub readonly tempo: Tempo? = none,
  pub readonly age: Size = 100_000,
  goal: Vec2 = start,
  is_tapped: Bool = false,
  is_in_rhythm: Bool = false,
}

pub fn Lantern.new() -> Lantern { Lantern {} }

// The lantern floats toward this place, but stays on the map.
pub fn Lantern.carry_to(edit self, goal: Vec2) { @goal = goal.max(margin).min(banks.size - margin) }

pub fn Lantern.tap(edit self) { @is_tapped = true }

// Lets one tick pass, and returns the flash if there is one.
pub fn Lantern.tick(edit self) -> Flash? {
  @age += 1
  way = @goal - @at
  @at += way.normalize_or_zero() * min(way.length() * 0.14, top_speed)
  if replace(edit @is_tapped, false) { @beat() }

  // The lantern glows for longer than a firefly rests, so those who flashed just before a tap see
  // its tail. Otherwise a tree that got a little ahead would never hear from its conductor again.
  if @age == 0 or @age == firefly.rest_ticks { @light() } else { none }
}

fn Lantern.beat(edit self) {
  tapped = Tempo.of(clock.dial / replace(edit @age, 0))
  @is_in_rhythm = tapped is not none
  if tapped is some(tempo) { @tempo = steadied(tempo, @tempo else tempo) }
}

// Nobody taps evenly, so a small change only counts in part. A large one is a new tempo.
fn steadied(tapped: Tempo, before: Tempo) -> Tempo {
  if (tapped - before).abs() * 5 > before { tapped } else { (tapped + before * 2) / 3 }
}

// It teaches a hair under its own tempo. So each fresh lesson runs slightly ahead of the last, and
// wanderers reach the next tree just before its rest.
fn Lantern.light(self) -> Flash {
  taught = if @is_in_rhythm { @tempo.map(own => Tempo(max(own - 10, clock.slowest))) } else { none }
  Flash { at: banks.to_point(@at), source: :lantern, tempo: taught, spell: flash.full_spell }
}
