// How the lantern and the lamps look: paper globes, and the light that they throw as far as
// fireflies can see it.
import shading { Quad, Rgb, Rgba, Vec2, abs, cos, exp, rgb, saturate, sin, smoothstep, sqrt, vec2 }
import ../river/banks
import ../rules/clock
import ../rules/flash { Source }
import ../world { World }
import ./quads { Figure, Spot }
import ./sky
import ./sparks

const reach = F32(Source.lantern.reach)
const flame = rgb(1, 0.42, 0.1)

data Disc { center: Vec2, radius: F32 }

const thickets: List<Disc> = banks.foliage()
  .map(thicket => Disc { center: banks.to_place(thicket.center), radius: F32(thicket.radius) })

pub type Kind = lantern | joined | cut_off

// `wait` falls from 1 to 0 as the next beat comes due. Only the lantern has a ring to show it.
pub data Globe { kind: Kind, at: Vec2, flash: F32, wait: F32 = 1, sway: F32 }

// The lantern comes first, so that it doesn't hide a lamp that has just been hung.
pub fn gather(world: World) -> List<Globe> {
  (lantern, time) = (world.lantern, world.seconds())
  var globes: List<Globe> = [
    Globe {
      kind: :lantern,
      at: lantern.at,
      flash: sparks.sudden_brightness(lantern.age),
      wait: 1 - F32(lantern.ring.hand) / clock.dial,
      sway: sin(time * 1.3) * 0.07,
    },
  ]

  for k, leader in world.lamp_leaders() {
    hung = world.lamps.hung[k]
    globes.push(Globe {
      kind: if leader is none { :cut_off } else { :joined },
      at: banks.to_place(hung.at),
      flash: sparks.sudden_brightness(hung.age),
      sway: sin(time * 1.7 + F32(hung.tree)) * 0.1,
    })
  }

  globes
}

pub Globe is Figure {
  fn quad(self, _time: F32) -> Quad { @pool() }

  fn mirror_line(self) -> F32 { waterline_under(@at) }

  fn color_at(self, spot: Spot, _light: Rgb) -> Rgba {
    @over((@light_at(spot.at) * 0.55 + @cue_at(spot.at)).with_alpha(0), spot.at)
  }
}

// A light hangs low over the river, or high over the far shore.
pub fn waterline_under(at: Vec2) -> F32 { max(at.y * 0.8 + 210, sky.shore_at(at.x) + 30) }

pub fn Globe.pool(self) -> Quad { Quad.square(@at, reach + 2) }

// Its light ends where its reach does, and foliage casts shadows in it.
pub fn Globe.light_at(self, at: Vec2) -> Rgb {
  distance = (at - @at).length()
  steady = match @kind {
    :lantern => exp(-distance / 15) * 0.9 + 0.003
    :joined => exp(-distance / 11) * 0.9
    :cut_off => 0
  }

  flashing = (exp(-distance / 32) * 2 + 0.07) * @flash
  flame * ((steady + flashing) * smoothstep(reach + 2, reach - 30, distance) * @clearance(at))
}

// A ring closes in on the lantern, and meets it on the beat.
fn Globe.cue_at(self, at: Vec2) -> Rgb {
  off_ring = (at - @at).length() - 16 - @wait * 56
  rgb(1, 0.7, 0.36) * (exp(-off_ring * off_ring * 0.8) * smoothstep(1, 0.1, @wait) * 0.7)
}

fn Globe.clearance(self, at: Vec2) -> F32 {
  ray = at - @at
  var clear: F32 = 1
  for thicket in thickets {
    offset = thicket.center - @at
    miss = offset - ray * saturate(offset.dot(ray) / (ray.length_squared() + 0.01))
    clear *= smoothstep(-1, 1, miss.length() - thicket.radius)
  }

  clear
}

fn Globe.over(self, behind: Rgba, at: Vec2) -> Rgba {
  size: F32 = if @kind == :lantern { 1 } else { 0.66 }
  on_globe = (at - @at).rotate(vec2(1, @sway)) / (size * (1 + @flash * 0.15))
  body = smoothstep(1, 0.94, (on_globe / vec2(15, 17)).length())
  caps = smoothstep(7, 6, abs(on_globe.x)) * smoothstep(2.8, 1.8, abs(abs(on_globe.y) - 16.5))
  handle =
    smoothstep(1.2, 0.4, abs((on_globe + vec2(0, 19)).length() - 5)) * saturate(-18 - on_globe.y)
  tassel = smoothstep(0.5, -0.5, abs(on_globe.x) - (on_globe.y - 16) * 0.13)
    * smoothstep(34, 30, on_globe.y)

  behind
    .mix(rgb(0.6, 0.04, 0.02).opaque(), tassel)
    .mix(@paper(on_globe).opaque(), body)
    .mix(rgb(0.05, 0.014, 0.006).opaque(), max(caps, handle))
}

fn Globe.paper(self, on_globe: Vec2) -> Rgb {
  around = on_globe.x / sqrt(max(1 - (on_globe.y / 18).powi(2), 0.05))
  ribs = 1 - smoothstep(0.6, 1, cos(around * 1.05)) * 0.4
  candle = exp(-(on_globe - vec2(0, 3)).length_squared() / 80)
  color = match @kind {
    :lantern => rgb(0.9, 0.13, 0.02) + rgb(3, 1.6, 0.4) * candle
    :joined => rgb(1.1, 0.62, 0.16) + rgb(3, 2.6, 1.4) * candle
    :cut_off => rgb(0.07, 0.08, 0.13) * (1 - on_globe.y / 30)
  }

  color * (ribs * (1 + @flash * 8))
}
