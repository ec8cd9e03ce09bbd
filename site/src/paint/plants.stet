// Grows the mangroves, ferns, palms and flowers out of strokes.
import math { pi, tau }
import random { Rng }
import shading { Rgb, Vec2, direction, mix, rgb, saturate, smoothstep, sqrt, vec2 }
import ../river/banks
import ../river/meals
import ../river/tree { Bough, Tree, bough_shape }
import ../rules/sight { Thicket }
import ./sky
import ./strokes { Stroke }

const shadow = rgb(0.0012, 0.0022, 0.0045)
const fern_green = rgb(0.055, 0.2, 0.035)
const moonlit_leaf = rgb(0.005, 0.012, 0.02)

// How far each of a fern's fronds is from upright, in radians.
const frond_leans: List<F32> = [-2.35, 2.3, -1.35, 1.3, -0.45, 0.4]

// `waterline` is that of the plant that's being grown.
type Garden { strokes: List<Stroke> = [], rng: Rng, waterline: F32 = 0 }

// The strokes are listed from far to near.
pub fn grow() -> List<Stroke> {
  var garden = Garden { rng: random.new(7) }
  for id, mangrove in banks.trees {
    garden.add_mangrove(mangrove)
    for number in 0..meals.flowers_per_tree { garden.add_lotus(meals.flower(id, number)) }
  }

  for palm in banks.palms { garden.add_palm(palm) }
  garden.strokes
}

fn Garden.add_mangrove(edit self, mangrove: Tree) {
  @waterline = mangrove.foot.y
  girth = mangrove.spread.y * 0.075
  knee = mangrove.foot - vec2(0, girth * 3.5)
  fork = knee.mix(mangrove.crown, 0.3)
  @add_mudbank(mangrove.foot, girth * 13)
  @add_roots(knee, fork, girth)
  @add_limb(knee, vec2(knee.x, fork.y), fork, girth, girth * 0.8)

  boughs = mangrove.boughs()
  for k in 0..boughs.size by 2 {
    end = boughs[boughs.size - 1 - k].center
    @add_limb(fork, vec2(mix(fork.x, end.x, 0.7), mix(fork.y, end.y, 0.3)), end, girth * 0.5, 0.6)
  }

  for bough in boughs { @add_leaves(bough) }

  for fern in banks.ferns_in(mangrove) { @add_fern(fern) }
}

// A mangrove stands on stilts, which arch out from its trunk.
fn Garden.add_roots(edit self, knee: Vec2, fork: Vec2, girth: F32) {
  for k in -5..=5 {
    start = knee.mix(fork, F32(k.abs()) * @between(0, 0.11))
    end = vec2(knee.x + (F32(k) + @between(-0.4, 0.4)) * girth * 1.6, @waterline + @between(-1, 2))
    @add_limb(start, vec2(mix(start.x, end.x, 0.8), start.y), end, girth * 0.26, girth * 0.1)
  }
}

// Big dark leaves fill the middle of a bough. The small ones over them are brighter toward the top.
fn Garden.add_leaves(edit self, bough: Bough) {
  for k in 0..12 {
    span = direction(F32(k) * tau / 12) * bough_shape * bough.radius
    @add_leaf(bough.center - span * 0.2, span * 1.1, 0.3, shadow, 0.02)
  }

  for _ in 0..(bough.radius * 3.4).to_int_clamped(0, 200) {
    outward = direction(@between(0, tau)) * sqrt(@between(0, 1))
    heading = (outward + direction(@between(0, tau)) * 0.7 + vec2(0, 0.3)).normalize_or_zero()
    exposed = saturate(0.5 - outward.y * 0.6).powi(2) * @between(0.4, 1.2) + 0.03
    base = bough.center + outward * bough_shape * (bough.radius * 0.92)
    span = heading * ((5 + bough.radius * 0.2) * @between(0.8, 1.3))
    @add_leaf(base, span, 0.27, shadow.mix(moonlit_leaf, exposed), exposed)
  }
}

// The blades overlap out to the thicket's radius, and only their points go beyond it.
fn Garden.add_rosette(edit self, thicket: Thicket, blades: u8) {
  center = banks.to_place(thicket.center)
  for k in 0..Int(blades) {
    inner = F32(k) / F32(blades)
    span = direction(F32(k) * 2.4) * (F32(thicket.radius) * mix(1.55, 0.95, inner))
    drooping = span + vec2(0, span.x.abs() * 0.2)
    color = shadow + rgb(0.001, 0.006, 0.005) * @between(0, 1)
    @add_leaf(center, drooping, 5 / F32(blades), color, @between(0, 0.12))
  }
}

// Green fronds arch out from a dark heart, which fills the thicket.
fn Garden.add_fern(edit self, fern: Thicket) {
  @add_rosette(fern, 30)
  radius = F32(fern.radius)
  root = banks.to_place(fern.center) + vec2(0, radius * 0.2)
  for lean in frond_leans {
    span = direction(lean - pi / 2) * (radius * (2 - lean.abs() * 0.25))
    droop = vec2(span.x * 0.12, span.x.abs() * 0.22)
    @add_frond(root, root + span * 0.55 - droop * 1.4, root + span + droop)
  }
}

// A frond has pairs of leaflets along its stem, which get shorter toward both ends.
fn Garden.add_frond(edit self, start: Vec2, pull: Vec2, end: Vec2) {
  length = (end - start).length()
  for k in 1..10 {
    along = F32(k) / 10
    joint = on_curve(start, pull, end, along)
    stem = on_curve(start, pull, end, along + 0.1) - joint
    color = fern_green * (0.4 + along)
    leaflet = stem.normalize_or_zero() * (length * 0.8 * along * (1.06 - along))
    for side in [-1, 1] {
      @add_leaf(joint, leaflet.rotate(direction(F32(side) * 1.05)), 0.25, color, 0.15)
    }

    @add_leaf(joint - stem * 0.6, stem * 2.2, 0.13, color * 1.6, 0.15)
  }
}

fn Garden.add_palm(edit self, palm: Thicket) {
  head = banks.to_place(palm.center)
  @waterline = sky.shore_at(head.x) + 45
  foot = vec2(head.x + (head.x - 800) * 0.05, @waterline)
  @add_limb(foot, vec2(head.x, mix(foot.y, head.y, 0.4)), head, 4.5, 2.5)
  @add_rosette(palm, 64)
  @add_mudbank(foot, 46)
}

// A low bar of mud, with tufts of reeds along it.
fn Garden.add_mudbank(edit self, middle: Vec2, reach: F32) {
  @add_leaf(middle - vec2(reach * 1.2, 0), vec2(reach * 2.4, 0), 0.022, shadow, 0.1)
  for _ in 0..9 {
    tuft = middle + vec2(@between(-reach, reach), 2)
    height = @between(0.15, 0.42) * reach + 6
    for _ in 0..8 {
      span = direction(@between(-0.6, 0.6) - pi / 2) * (height * @between(0.5, 1))
      @add_leaf(tuft + vec2(span.x * 0.3, 0), span, 0.045, shadow, 0.3)
    }
  }
}

// The outer petals are pink, and the inner ones are nearly white.
fn Garden.add_lotus(edit self, at: Vec2) {
  @waterline = at.y + 1
  size = (at.y - 200) * 0.026
  for side in [-1, 1] {
    pad = vec2(F32(side) * size * @between(1.5, 2.3), @between(-1, 3))
    @add_leaf(at + vec2(0, 1), pad, 0.11, rgb(0.004, 0.028, 0.022), 0.3)
  }

  for petal in [-3, 3, -2, 2, -1, 1, 0] {
    color = rgb(0.5, 0.3, 0.42).mix(rgb(0.2, 0.035, 0.12), F32(petal.abs()) / 3)
    @add_leaf(at, direction(F32(petal) * 0.41 - pi / 2) * size, 0.22, color, 0.7)
  }
}

// A limb curves from `start` to `end`, bending toward `pull`.
fn Garden.add_limb(edit self, start: Vec2, pull: Vec2, end: Vec2, width: F32, tip_width: F32) {
  for k in 0..6 {
    (from, to) = (F32(k) / 6, F32(k + 1) / 6)
    @strokes.push(Stroke {
      shape: :wood,
      base: on_curve(start, pull, end, from),
      tip: on_curve(start, pull, end, to),
      width: mix(width, tip_width, from),
      tip_width: mix(width, tip_width, to),
      color: @misted(shadow),
      gloss: 0.06,
      waterline: @waterline,
    })
  }
}

fn on_curve(start: Vec2, pull: Vec2, end: Vec2, along: F32) -> Vec2 {
  start.mix(pull, along).mix(pull.mix(end, along), along)
}

fn Garden.add_leaf(edit self, base: Vec2, span: Vec2, breadth: F32, color: Rgb, gloss: F32) {
  @strokes.push(Stroke {
    shape: :leaf,
    base,
    tip: base + span,
    width: span.length() * breadth,
    color: @misted(color),
    gloss,
    waterline: @waterline,
  })
}

// Plants that stand nearer the horizon are seen through more mist.
fn Garden.misted(self, color: Rgb) -> Rgb {
  color.mix(sky.mist, smoothstep(540, 360, @waterline) * 0.1)
}

fn Garden.between(edit self, low: F32, high: F32) -> F32 { mix(low, high, F32(@rng.float())) }
