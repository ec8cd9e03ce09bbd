// The dashes that flying fireflies leave on the long exposure, and the threads between the lamps.
import shading { Quad, Rgb, Rgba, Vec2, exp, rgb, saturate }
import ../exposure { Mark }
import ../river/banks
import ../world { World }
import ./globes
import ./quads { Figure, Spot }
import ./sparks

const thread_pieces = 70
const ticks_per_piece = 5

// `taper` is how much of its light and width a dash loses by its end, from 0 to 1.
pub data Dash { from: Vec2, to: Vec2, light: Rgb, width: F32, taper: F32, waterline: F32 }

pub fn gather(world: World) -> List<Dash> {
  var dashes = world.film.trails.map(mark => dash_of(mark, world))
  for mark in world.film.latest {
    if mark.is_streak() { dashes.push(dash_of(mark, world)) }
  }

  for id in world.wanderers() { add_thread(edit dashes, world, id) }

  dashes.append(lamp_threads(world))
  dashes
}

// A thread runs to each joined lamp from the light that it takes the beat from.
fn lamp_threads(world: World) -> List<Dash> {
  var threads = List<Dash>()
  for k, leader in world.lamp_leaders() {
    from = banks.to_place(leader else continue)
    (to, age) = (banks.to_place(world.lamps.hung[k].at), world.lamps.hung[k].age)
    threads.push(Dash {
      from,
      to,
      light: rgb(0.2, 0.12, 0.04) * (1 + sparks.sudden_brightness(age) * 4),
      width: 1.1,
      taper: 0,
      waterline: max(globes.waterline_under(from), globes.waterline_under(to)),
    })
  }

  threads
}

// The moonlight on a wanderer's wings draws a faint thread, on which its flashes are strung.
fn add_thread(edit dashes: List<Dash>, world: World, id: Size) {
  var from = world.place_of(id, world.now)
  for k in 0..min(thread_pieces, world.now / ticks_per_piece) {
    then = world.now - k * ticks_per_piece
    to = replace(edit from, world.place_of(id, then - ticks_per_piece))
    dashes.push(Dash {
      from,
      to,
      light: rgb(0.1, 0.11, 0.15) * (1 - F32(k) / thread_pieces).powi(2),
      width: 0.7,
      taper: 0,
      waterline: world.haunts[id].waterline_at(then),
    })
  }
}

// A wanderer's flash is bright enough to leave a streak. Of any other, only the peak shows.
fn dash_of(mark: Mark, world: World) -> Dash {
  haunt = world.haunts[mark.id]
  (from, light, waterline) = (mark.from, mark.light_at(world.now), haunt.waterline_at(mark.made_at))
  if haunt is :wandering(_) {
    Dash { from, to: mark.at, light: light * 2.4, width: 2, taper: 0.85, waterline }
  } else {
    Dash {
      from,
      to: from.mix(mark.at, 0.12),
      light: light * 0.45,
      width: 1.3,
      taper: 0.4,
      waterline,
    }
  }
}

pub Dash is Figure {
  fn quad(self, _time: F32) -> Quad { Quad.stroke(@from, @to, @width * 2.5) }

  fn mirror_line(self) -> F32 { @waterline }

  fn color_at(self, spot: Spot, _light: Rgb) -> Rgba {
    line = @to - @from
    along = saturate((spot.at - @from).dot(line) / (line.length_squared() + 0.01))
    strength = 1 - along * @taper
    aside = (spot.at - @from - line * along).length() / (@width * strength)
    (@light * (exp(-aside * aside) * strength * strength)).with_alpha(0)
  }
}
