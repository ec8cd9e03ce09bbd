// The fireflies' lights: each flash as it happens, and what it leaves on the long exposure.
import shading { Quad, Rgb, Rgba, Vec2, black, exp, gray, random, smoothstep }
import ../exposure { glow_ticks }
import ../palette
import ../world { World }
import ./quads { Figure, Spot }

pub data Spark { at: Vec2, flash: Rgb, afterimage: Rgb, radius: F32, waterline: F32 }

pub fn gather(world: World) -> List<Spark> {
  List.filled_by(world.swarm.flies.size, id => of_firefly(world, id))
}

fn of_firefly(world: World, id: Size) -> Spark {
  (fly, mark) = (world.swarm.flies[id], world.film.latest[id])
  waterline = world.haunts[id].waterline_at(world.now)
  size = if fly.source == :wanderer { 17 } else { 3.4 + random(id).powi(3) * 5 }
  Spark {
    at: mark.at,
    flash: palette.color_of(fly.clock.tempo) * brightness(world.now - mark.made_at),
    afterimage: if mark.is_streak() { black } else { mark.light_at(world.now) },
    radius: size * (0.5 + waterline / 1000),
    waterline,
  }
}

// How bright a flash is, this many ticks after it began.
fn brightness(age: Int) -> F32 {
  if age >= glow_ticks { return 0 }
  progress = F32(age + 1) / glow_ticks
  smoothstep(0, 0.12, progress) * (1 - progress).powi(3)
}

// A firefly's flash takes two ticks to swell, but the player's lights have to answer a tap at once.
// So theirs starts at its peak.
pub fn sudden_brightness(age: Int) -> F32 { brightness(age + 2) }

pub Spark is Figure {
  fn quad(self, _time: F32) -> Quad { Quad.square(@at, @radius) }

  fn mirror_line(self) -> F32 { @waterline }

  // A flash has a hot white core inside a colored halo.
  fn color_at(self, spot: Spot, _light: Rgb) -> Rgba {
    distance = (spot.uv - 0.5).length() * 2
    core = exp(-distance * distance * 26)
    halo = exp(-distance * 4) * smoothstep(1, 0.6, distance)
    heat = gray(@flash.r + @flash.g + @flash.b)
    ((@flash * 9 + heat * 1.6 + @afterimage * 0.075) * core + @flash * (halo * 2.2)).with_alpha(0)
  }
}

// The faint, wide pool of light that a spark throws on the leaves around it.
pub fn Spark.pool(self) -> Quad { Quad.square(@at, 34) }

pub fn Spark.light_at(self, uv: Vec2) -> Rgb {
  (@flash * 0.13 + @afterimage * 0.0015) * smoothstep(0.5, 0, (uv - 0.5).length()).powi(2)
}
