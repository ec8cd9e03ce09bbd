// How a night begins: where the fireflies perch, and how their clocks are set.
import math { tau }
import random { Rng }
import shading { Vec2, fract, vec2 }
import ../rules/clock { Clock, Tempo }
import ../rules/firefly { Firefly }
import ../rules/flash { Source }
import ../rules/sight
import ./banks { TreeId }
import ./crossings
import ./haunt { Haunt }
import ./tree { Tree }

const perch_spacing = 8.0

pub data Settler { haunt: Haunt, firefly: Firefly } where firefly.lesson == 0

// The same seed always gives the same night.
pub fn settlers(seed: Int) -> List<Settler> {
  var rng = random.new(seed), all = List<Settler>()
  tempos = wild_tempos(edit rng)
  for id in 0..banks.tree_count { all.append(settle(id, tempos[id], edit rng)) }

  for crossing in crossings.all {
    turn = F32(rng.float())
    all.push(hatch(:wandering(crossing), turn, tempos[crossing.from], edit rng))
  }

  all
}

// The island is always slow, so there's room to speed up from it. The other trees are shuffled.
fn wild_tempos(edit rng: Rng) -> List<Tempo> {
  var tempos: List<Tempo> = [440, 460, 510, 540, 570, 600, 640, 690]
  rng.shuffle(edit tempos)
  tempos.insert(banks.island, 480)
  tempos
}

// A tree's clocks start in a rough pinwheel, so that there's a spiral to see from the first moment.
// From then on, only the nudges hold it together. It lasts far longer if it turns about a fern.
fn settle(id: TreeId, tempo: Tempo, edit rng: Rng) -> List<Settler> {
  home = banks.trees[id]
  hub = rng.choice(banks.ferns_in(home)).map(fern => banks.to_place(fern.center)) else home.crown
  spin: F32 = if rng.chance(0.5) { 1 } else { -1 }
  var flies = List<Settler>()
  for perch in perches(home, edit rng) {
    offset = perch - hub
    turn = offset.y.atan2(offset.x) * spin / tau - offset.length() / 170 + hub.x
    flies.push(hatch(:perch(id, perch), fract(turn), tempo, edit rng))
  }

  flies
}

// `turn` is how far round its clock is, from 0 to 1.
fn hatch(place: Haunt, turn: F32, tempo: Tempo, edit rng: Rng) -> Settler {
  source = if place is :wandering(_) { Source.wanderer } else { Source.resident }
  hand = (turn * clock.dial).to_int_clamped(0, clock.dial - 1)
  own_clock = Clock { hand, tempo: tempo + rng.between(-8, 8) }
  energy = rng.between(125, firefly.full_energy)
  at = banks.to_point(place.place_at(0))
  Settler { haunt: place, firefly: Firefly(at, source, own_clock, energy) }
}

// Perches are on a shaken grid, which leaves no gap that's too wide to see across.
fn perches(home: Tree, edit rng: Rng) -> List<Vec2> {
  (boughs, foliage) = (home.boughs(), banks.foliage())
  var found = List<Vec2>()
  for row in -20..=20 {
    for column in -28..=28 {
      at = home.crown + (vec2(F32(column), F32(row)) + jitter(edit rng)) * perch_spacing
      if not boughs.any(bough => bough.holds(at)) { continue }
      point = banks.to_point(at)
      is_hidden = foliage.any(thicket => sight.is_within(point, thicket.center, thicket.radius))
      if at.x > 0 and not is_hidden { found.push(at) }
    }
  }

  found
}

// Each part is from -0.5 to 0.5.
fn jitter(edit rng: Rng) -> Vec2 {
  (x, y) = rng.float32_pair()
  vec2(x, y) - 0.5
}
