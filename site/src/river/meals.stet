// Hungry fireflies fly down to the lotus flowers under their trees, feed, and fly home.
import math { pi }
import shading { Vec2, direction, random, sin, smoothstep, vec2 }
import ../rules/clock { ticks_per_second }
import ../rules/firefly { Energy, Firefly }
import ./banks { TreeId }
import ./haunt { Haunt }

pub const flowers_per_tree = 6

const flight_ticks = 5 * ticks_per_second
const sipping_ticks = ticks_per_second

// Where one of a tree's flowers floats. They lie in a curve in front of its roots.
pub fn flower(tree: TreeId, number: Int) -> Vec2 {
  (home, seed) = (banks.trees[tree], tree * 100 + number)
  across = (F32(number) + random(seed) * 0.8 + 0.1) / flowers_per_tree * 2 - 1
  forward = (1 - across * across) * 0.2 + random(seed + 50) * 0.16 - 0.06
  home.foot + vec2(across * 0.9, forward) * home.spread + vec2(home.crown.x - home.foot.x, 0)
}

// Each firefly gets hungry at its own level, so that a tree doesn't leave all at once.
pub fn hunger_level(id: Size) -> Energy { 90 + id * 37 % 70 }

// This is what the player races against: a firefly that has a lesson forgets to eat.
pub fn wants_one(fly: Firefly, id: Size) -> Bool {
  fly.lesson == 0 and fly.energy < hunger_level(id)
}

pub data Meal { flower: Vec2, began_at: Int }

pub fn Meal.new(id: Size, home: Haunt, now: Int) -> Meal {
  tree = match home {
    :perch(own, _) => own
    :wandering(crossing) => crossing.from
  }

  Meal { flower: flower(tree, id % flowers_per_tree), began_at: now }
}

pub fn Meal.eaten_at(self) -> Int { @began_at + flight_ticks + sipping_ticks }

pub spec fn Meal.is_eaten_at(self, tick: Int) -> Bool {
  tick == @began_at + flight_ticks + sipping_ticks
}

pub fn Meal.home_at(self) -> Int { @eaten_at() + flight_ticks }

// The flight meanders, but starts and ends exactly at home.
pub fn Meal.place_at(self, now: Int, id: Size, home: Vec2) -> Vec2 {
  if now >= @home_at() { return home }
  along = smoothstep(0, flight_ticks, F32(min(now - @began_at, @home_at() - now)))
  heading = F32(now - @began_at) * (random(id) - 0.5) * 0.05 + F32(id % 100)
  home.mix(@flower - vec2(0, 6), along) + direction(heading) * vec2(30, 16) * sin(along * pi)
}
