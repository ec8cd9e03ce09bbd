// A long exposure of the river. Every flash leaves a mark in the color of its tempo, which fades
// slowly. Flashes from one perch pile up, so each tree takes the color of its rhythm.
import shading { Rgb, Vec2, black }
import ./palette
import ./rules/clock { Tempo, ticks_per_second }

const fade_ticks = 10 * ticks_per_second
const long_ago = -100_000

// A flash is a single tick to the rules, but takes this many to fade from the eye.
pub const glow_ticks = 30

// The firefly `id` flashed at the tick `made_at`, and flew from `from` to `at` while it glowed.
// `light` is how bright the mark was then.
pub data Mark { id: Size, from: Vec2, at: Vec2, light: Rgb = black, made_at: Int = long_ago }

// This is asked of every mark on every frame, and `==` on whole vectors is slow in a browser.
pub fn Mark.is_streak(self) -> Bool { @from.x != @at.x or @from.y != @at.y }

// The last of the light goes quickly, so that nothing is left of a trail when it's dropped.
pub fn Mark.light_at(self, now: Int) -> Rgb {
  @light * (1 - F32(min(now - @made_at, fade_ticks)) / fade_ticks).powi(2)
}

// `latest` has a mark for each firefly, and `trails` has those that fliers have left behind.
pub type Exposure { pub readonly latest: List<Mark>, pub readonly trails: List<Mark> = [] }

pub fn Exposure.new(places: [Vec2]) -> Exposure {
  Exposure {
    latest: List.filled_by(places.size, id => Mark { id, from: places[id], at: places[id] }),
  }
}

pub fn Exposure.record(edit self, id: Size, at: Vec2, tempo: Tempo, now: Int) {
  var light = palette.color_of(tempo)
  if @latest[id].from == at {
    light += @latest[id].light_at(now) * 0.85
  } else {
    @trails.push(@latest[id])
  }

  @latest[id] = Mark { id, from: at, at, light, made_at: now }
}

// Draws out a flying firefly's mark for as long as it glows.
pub fn Exposure.follow(edit self, id: Size, at: Vec2, now: Int) {
  if now - @latest[id].made_at < glow_ticks { @latest[id].at = at }
}

pub fn Exposure.drop_faded(edit self, now: Int) {
  @trails.retain(mark => now - mark.made_at < fade_ticks)
}
