// The fireflies that are alight at this moment.
import shading { Quad, Rgb, Rgba, Vec2, exp, gray, random, smoothstep }
import ../river/banks
import ../world { World }
import ./palette

// A flash is a single tick to the rules, but takes this many to fade from the eye.
const glow_ticks = 30

pub data Spark { at: Vec2, color: Rgb, brightness: F32, radius: F32, waterline: F32 }

pub fn alight(world: World) -> List<Spark> {
  var sparks = List<Spark>()
  for id, fly in world.swarm.flies {
    age = world.now - world.flashed_at[id]
    if age >= glow_ticks { continue }
    progress = F32(age + 1) / glow_ticks
    waterline = banks.trees[world.homes[id]].foot.y
    sparks.push(Spark {
      at: banks.to_place(fly.at),
      color: palette.color_of(fly.clock.tempo),
      brightness: smoothstep(0, 0.12, progress) * (1 - progress).powi(3),
      radius: (3.4 + random(id).powi(3) * 5) * (0.5 + waterline / 1000),
      waterline,
    })
  }

  sparks
}

pub fn Spark.quad(self) -> Quad { Quad.square(@at, @radius) }

// A spark has a hot white core inside a colored halo.
pub fn Spark.color_at(self, uv: Vec2) -> Rgba {
  distance = (uv - 0.5).length() * 2
  core = exp(-distance * distance * 30)
  halo = exp(-distance * 4) * smoothstep(1, 0.6, distance)
  (@color * (core * 7 + halo * 1.6) + gray(core * 1.2)).with_alpha(@brightness)
}

// The faint, wide pool of light that a spark throws on the leaves around it.
pub fn Spark.pool(self) -> Quad { Quad.square(@at, 30) }

pub fn Spark.pool_color_at(self, uv: Vec2) -> Rgba {
  @color.with_alpha(@brightness * 0.16 * smoothstep(0.5, 0, (uv - 0.5).length()).powi(2))
}
