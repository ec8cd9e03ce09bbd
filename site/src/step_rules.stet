// The rules of the world, as they hold across one whole step. Only proofs use this file. Its
// times are written out again, so that a change to the code's can't pass unnoticed.
import ./lamps { Lamps }
import ./river/banks
import ./rules/clock
import ./rules/firefly { Firefly, full_energy }
import ./rules/flash { Source }
import ./rules/sight { Point, is_in_sight }
import ./world { World }

const one_minute = 60 * clock.ticks_per_second
const fifth_of_a_second = clock.ticks_per_second / 5

// `was` is the firefly `id` as the step found it, and `world` is what the step has left.
pub spec fn are_kept(was: Firefly, has_fed: Bool, is_encore: Bool, world: World, id: Size) -> Bool {
  fly = world.swarm.flies.get(id) else return false
  energy = if has_fed { full_energy } else { was.energy }
  flashes = is_flashing(world, id)
  pays_for_its_flash(energy, fly, flashes)
    and flashes_unless_empty(energy, was, is_encore, flashes)
    and rests_after_its_flash(was, fly, flashes)
    and follows_for_a_minute(was, fly, world)
    and if fly.rest == 0 and sees_a_flash(world, fly.at) {
      is_nudged(was, fly)
    } else {
      runs_on(was, fly)
    }
}

spec fn pays_for_its_flash(energy: Int, fly: Firefly, flashes: Bool) -> Bool {
  fly.energy == (if flashes { energy - 1 } else { energy })
}

// It flashes when its clock comes round, and for an encore unless this tick is part of its rest.
spec fn flashes_unless_empty(energy: Int, was: Firefly, is_encore: Bool, flashes: Bool) -> Bool {
  is_resting = was.rest - 1 > 0
  is_due = was.clock.hand + was.clock.tempo >= clock.dial
  flashes == (energy > 0 and (is_due or (is_encore and not is_resting)))
}

spec fn rests_after_its_flash(was: Firefly, fly: Firefly, flashes: Bool) -> Bool {
  fly.rest == (if flashes { fifth_of_a_second } else { max(was.rest - 1, 0) })
}

// A lesson wears off by a tick, unless the firefly is shown a fresher one.
spec fn follows_for_a_minute(was: Firefly, fly: Firefly, world: World) -> Bool {
  left = max(was.lesson - 1, 0)
  fly.lesson == left or (fly.lesson > left and is_shown_a_lesson(world, fly.at, fly.lesson))
}

// The lantern and the lamps give a whole minute, and a firefly gives what it has left.
pub spec fn is_shown_a_lesson(world: World, eye: Point, ticks: Int) -> Bool {
  (sees_the_beat(world, eye) and ticks == one_minute) or any other, teacher in world.swarm.flies {
    sees_flash_of(world, eye, other) and ticks == teacher.lesson
  }
}

// However the fireflies pass a lesson around, they can't keep it alive once the taps have stopped.
pub spec fn no_lesson_outlasts_the_taps(world: World) -> Bool {
  every fly in world.swarm.flies { fly.lesson <= max(one_minute - world.lantern.age, 0) }
}

spec fn is_nudged(was: Firefly, fly: Firefly) -> Bool {
  hand = (was.clock.hand + was.clock.tempo) % clock.dial
  clock.is_no_farther(hand, fly.clock.hand) and clock.is_nearer(hand, fly.clock.hand)
}

spec fn runs_on(was: Firefly, fly: Firefly) -> Bool {
  fly.clock.hand == (was.clock.hand + was.clock.tempo) % clock.dial
    and fly.clock.tempo == was.clock.tempo
    and fly.lesson == max(was.lesson - 1, 0)
}

// A flash is what the film records, since that's what the page draws.
pub spec fn is_flashing(world: World, id: Int) -> Bool {
  0 <= id < world.film.latest.size and world.film.latest[id].made_at == world.now
}

pub spec fn sees_a_flash(world: World, eye: Point) -> Bool {
  sees_the_beat(world, eye)
    or any other in 0..world.swarm.flies.size { sees_flash_of(world, eye, other) }
}

// A lamp's flash reaches as far as the lantern's.
pub spec fn sees_the_beat(world: World, eye: Point) -> Bool {
  sees_the_lantern(world, eye) or any lamp in world.lamps.hung {
    lamp.age == 0 and is_in_sight(eye, lamp.at, Source.lantern.reach, world.swarm.foliage)
  }
}

// The lamps have flashed just as the lantern and their chains of sight say.
pub spec fn lamps_follow_the_lantern(was: Lamps, world: World) -> Bool {
  beat = if world.lantern.age == 0 { some(banks.to_point(world.lantern.at)) } else { none }
  lamps.have_relayed(was, world.lamps, beat, world.swarm.foliage)
}

// Like any flash, the lantern's acts on the tick when it's made, and on no other.
spec fn sees_the_lantern(world: World, eye: Point) -> Bool {
  world.lantern.age == 0
    and is_in_sight(
      eye,
      banks.to_point(world.lantern.at),
      Source.lantern.reach,
      world.swarm.foliage,
    )
}

spec fn sees_flash_of(world: World, eye: Point, other: Size) -> Bool {
  require other < world.swarm.flies.size

  fly = world.swarm.flies[other]
  is_flashing(world, other) and is_in_sight(eye, fly.at, fly.source.reach, world.swarm.foliage)
}
