// One night on the river. There's no drawing here, so all of it can be tested without a GPU.
import shading { Vec2 }
import ./exposure { Exposure }
import ./lantern { Lantern }
import ./river/banks
import ./river/crossings
import ./river/dusk
import ./river/haunt { Haunt }
import ./rules/clock { ticks_per_second }
import ./rules/flash { Flash }
import ./rules/swarm { Swarm }

// `haunts` and `places` have an entry for each of the swarm's fireflies, and the wanderers come
// last. The swarm knows the same places, rounded to whole numbers.
pub type World {
  pub readonly swarm: Swarm,
  pub readonly haunts: List<Haunt>,
  places: List<Vec2>,
  pub readonly film: Exposure,
  pub lantern: Lantern = Lantern(),
  pub readonly now: Int = 0,
}

pub fn World.new(seed: Int) -> World {
  settlers = dusk.settlers(seed)
  places = settlers.map(settler => settler.haunt.place_at(0))
  World {
    swarm: Swarm(settlers.map(settler => settler.firefly), banks.foliage()),
    haunts: settlers.map(settler => settler.haunt),
    film: Exposure(places),
    places,
  }
}

pub fn World.step(edit self) {
  @now += 1
  @wander()
  @exchange_flashes()
  if @now % ticks_per_second == 0 { @film.drop_faded(@now) }
}

fn World.wander(edit self) {
  for id in @haunts.size - crossings.all.size..@haunts.size {
    @fly_to(id, @haunts[id].place_at(@now))
  }
}

fn World.fly_to(edit self, id: Size, place: Vec2) {
  @places[id] = place
  @swarm.move(id, banks.to_point(place))
  @film.follow(id, place, @now)
}

fn World.exchange_flashes(edit self) {
  var lights = List<Flash>()
  for id in @swarm.tick() {
    lights.push(@swarm.flies[id].own_flash())
    @film.record(id, @places[id], @swarm.flies[id].clock.tempo, @now)
  }

  if @lantern.tick() is some(light) { lights.push(light) }
  @swarm.show(lights)
}

pub fn World.seconds(self) -> F32 { F32(@now) / ticks_per_second }
