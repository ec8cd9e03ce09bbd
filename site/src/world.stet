// One night on the river. There's no drawing here, so all of it can be tested without a GPU.
import random
import ./river/banks { TreeId }
import ./river/dusk
import ./rules/clock { ticks_per_second }
import ./rules/firefly { Firefly }
import ./rules/swarm { Swarm }

pub type World {
  pub readonly swarm: Swarm,
  pub readonly homes: List<TreeId>,
  pub readonly flashed_at: List<Int>,  // The tick of each firefly's latest flash.
  pub readonly now: Int = 0,
}

const long_ago = -100_000

pub fn World.new(seed: Int) -> World {
  var rng = random.new(seed), flies = List<Firefly>(), homes = List<TreeId>()
  tempos = dusk.wild_tempos(edit rng)
  for id, home in banks.trees {
    flies.append(dusk.settle(home, tempos[id], edit rng))
    homes.grow_by(flies.size - homes.size, id)
  }

  World {
    homes,
    flashed_at: List.filled(flies.size, long_ago),
    swarm: Swarm(flies, banks.foliage()),
  }
}

pub fn World.step(edit self) {
  @now += 1
  flashed = @swarm.tick()
  for id in flashed { @flashed_at[id] = @now }

  lights = flashed.map(id => @swarm.flies[id].own_flash())
  @swarm.show(lights)
}

pub fn World.seconds(self) -> F32 { F32(@now) / ticks_per_second }
