// One night on the river. There's no drawing here, so all of it can be tested without a GPU.
import random
import ./exposure { Exposure }
import ./lantern { Lantern }
import ./river/banks { TreeId }
import ./river/dusk
import ./rules/clock { ticks_per_second }
import ./rules/firefly { Firefly }
import ./rules/swarm { Swarm }

pub type World {
  pub readonly swarm: Swarm,
  pub readonly homes: List<TreeId>,
  pub readonly film: Exposure,
  pub lantern: Lantern = Lantern(),
  pub readonly now: Int = 0,
}

pub fn World.new(seed: Int) -> World {
  var rng = random.new(seed), flies = List<Firefly>(), homes = List<TreeId>()
  tempos = dusk.wild_tempos(edit rng)
  for id, home in banks.trees {
    flies.append(dusk.settle(home, tempos[id], edit rng))
    homes.grow_by(flies.size - homes.size, id)
  }

  World { homes, film: Exposure(flies.size), swarm: Swarm(flies, banks.foliage()) }
}

pub fn World.step(edit self) {
  @now += 1
  flashed = @swarm.tick()
  for id in flashed {
    fly = @swarm.flies[id]
    @film.record(id, banks.to_place(fly.at), fly.clock.tempo, @now)
  }

  var lights = flashed.map(id => @swarm.flies[id].own_flash())
  if @lantern.tick() is some(light) { lights.push(light) }
  @swarm.show(lights)
}

pub fn World.seconds(self) -> F32 { F32(@now) / ticks_per_second }
