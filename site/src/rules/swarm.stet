// All of the fireflies together. The claims here are the rules of the world.
import ./clock
import ./firefly { Firefly }
import ./flash { Flash }
import ./grid { Grid }
import ./sight { Point, Thicket }

pub type Swarm { pub readonly flies: List<Firefly>, pub readonly foliage: List<Thicket> }
  claim every method { is_same_swarm(old self, self) }

// The foliage is kept, and so is each firefly, with its kind and the tempo that it was born with.
pub spec fn is_same_swarm(before: Swarm, after: Swarm) -> Bool {
  identical(after.foliage, before.foliage)
    and after.flies.size == before.flies.size
    and every id, fly in before.flies {
      after.flies[id].source == fly.source and after.flies[id].wild_tempo == fly.wild_tempo
    }
}

pub fn Swarm.new(take flies: List<Firefly>, take foliage: List<Thicket>) -> Swarm {
  Swarm { flies, foliage }
}

pub fn total_energy(flies: [Firefly]) -> Int { flies.sum(fly => fly.energy) }

// Lets one tick pass, and returns the fireflies that flash.
pub fn Swarm.tick(edit self, is_encore: Bool = false) -> List<Size> {
  claim total_energy(@flies) == total_energy(old @flies) - result.size
  claim every id in result { id < @flies.size }
  claim every id, before in old @flies { has_ticked(before, @flies[id], is_encore, result.has(id)) }

  var flashed = List<Size>()
  for id in 0..@flies.size {
    invariant every done in flashed { done < id }

    if @flies[id].tick(is_encore: is_encore) { flashed.push(id) }
  }

  flashed
}

// Unless it's empty, a firefly flashes on its beat, and for an encore if its rest is over. That
// costs one unit and begins its rest. Its clock just runs on at its own tempo, its lesson wears off
// by a tick, and it stays where it is.
spec fn has_ticked(before: Firefly, after: Firefly, is_encore: Bool, has_flashed: Bool) -> Bool {
  moved = before.clock.hand + before.clock.tempo
  has_flashed == ((moved >= clock.dial or (is_encore and before.rest <= 1)) and before.energy > 0)
    and after.energy == before.energy - (if has_flashed { 1 } else { 0 })
    and after.rest == (if has_flashed { firefly.rest_ticks } else { max(before.rest - 1, 0) })
    and after.clock.hand == moved % clock.dial
    and after.clock.tempo == before.clock.tempo
    and after.lesson == max(before.lesson - 1, 0)
    and after.at == before.at
}

// Shows these flashes to the fireflies. Those that are resting or see none of them don't change.
pub fn Swarm.show(edit self, lights: [Flash]) {
  claim every id, before in old @flies { has_watched(before, @flies[id], lights, @foliage) }

  // Nobody is passed over.
  claim every id, before in old @flies { has_answered(before, @flies[id], lights, @foliage) }

  spec start = @flies
  squares = Grid(@flies)
  for shown, light in lights {
    invariant every k, before in start { has_watched(before, @flies[k], lights, @foliage) }
    invariant every k, before in start {
      has_answered(before, @flies[k], lights[..shown], @foliage)
    }

    @show_one(light, squares)
  }
}

fn Swarm.show_one(edit self, light: Flash, squares: Grid) {
  proved require squares.places == @flies.map(fly => fly.at)
  claim every id, before in old @flies { has_watched(before, @flies[id], [light], @foliage) }
  claim every id, before in old @flies { has_answered(before, @flies[id], [light], @foliage) }

  spec start = @flies
  nearby = squares.near(light.at, light.source.reach)
  for done, id in nearby {
    invariant every k, before in start { has_watched(before, @flies[k], [light], @foliage) }
    invariant every k in nearby[..done] {
      0 <= k < start.size and has_answered(start[k], @flies[k], [light], @foliage)
    }

    @flies[id].notice(light, @foliage)
  }
}

// A firefly that's awake and sees any of the lights is nudged toward the top.
spec fn has_answered(before: Firefly, after: Firefly, lights: [Flash], foliage: [Thicket]) -> Bool {
  sees_one = any light in lights { light.is_seen_from(before.at, foliage) }
  if before.rest == 0 and sees_one { clock.is_nearer(before.clock.hand, after.clock.hand) }
}

spec fn has_watched(before: Firefly, after: Firefly, lights: [Flash], foliage: [Thicket]) -> Bool {
  sees_one = any light in lights { light.is_seen_from(before.at, foliage) }
  if before.rest == 0 and sees_one {
    (after.at, after.energy, after.rest) == (before.at, before.energy, before.rest)
      and clock.is_no_farther(before.clock.hand, after.clock.hand)
      and (after.lesson == before.lesson or any light in lights {
        light.is_seen_from(before.at, foliage) and before.lesson < after.lesson == light.lesson
      })
  } else {
    identical(after, before)
  }
}

pub fn Swarm.move(edit self, id: Size, to: Point) {
  claim every k, before in old @flies {
    keeps_time(before, @flies[k])
      and @flies[k].energy == before.energy
      and @flies[k].at == (if k == id { to } else { before.at })
  }

  @flies[id].move_to(to)
}

pub fn Swarm.feed(edit self, id: Size) {
  claim every k, before in old @flies {
    keeps_time(before, @flies[k])
      and @flies[k].energy == (if k == id { firefly.full_energy } else { before.energy })
      and @flies[k].at == before.at
  }

  @flies[id].feed()
}

pub spec fn keeps_time(before: Firefly, after: Firefly) -> Bool {
  after.clock == before.clock and after.rest == before.rest and after.lesson == before.lesson
}
