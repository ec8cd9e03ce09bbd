// One night on the river. There's no drawing here, so all of it can be tested without a GPU.
import shading { Vec2 }
import ./exposure { Exposure }
import ./lantern { Lantern }
import ./river/banks
import ./river/crossings
import ./river/dusk
import ./river/haunt { Haunt }
import ./river/meals { Meal }
import ./rules/clock { ticks_per_second }
import ./rules/flash { Flash }
import ./rules/swarm { Swarm }

// Each firefly thinks of food once in this many ticks.
const hunger_period = 12 * ticks_per_second

// `haunts` has an entry for each of the swarm's fireflies, and the wanderers come last.
pub type World {
  pub readonly swarm: Swarm,
  pub readonly haunts: List<Haunt>,
  outings: Map<Size, Meal> = Map(),
  pub readonly film: Exposure,
  pub lantern: Lantern = Lantern(),
  pub readonly now: Int = 0,
}

pub fn World.new(seed: Int) -> World {
  settlers = dusk.settlers(seed)
  places = settlers.map(settler => settler.haunt.place_at(0))
  World {
    swarm: Swarm(settlers.map(settler => settler.firefly), banks.foliage()),
    haunts: settlers.map(settler => settler.haunt),
    film: Exposure(places),
  }
}

pub fn World.step(edit self) {
  @now += 1
  @wander()
  @send_out_the_hungry()
  @forage()
  @exchange_flashes()
  if @now % ticks_per_second == 0 { @film.drop_faded(@now) }
}

pub fn World.wanderers(self) -> List<Size> {
  List.filled_by(crossings.all.size, k => Size(@haunts.size - crossings.all.size + k))
}

// Where a firefly is at this tick, which may be a little in the past.
pub fn World.place_of(self, id: Size, tick: Int) -> Vec2 {
  home = @haunts[id].place_at(tick)
  if @outings.get(id) is some(meal) { meal.place_at(tick, id, home) } else { home }
}

fn World.wander(edit self) {
  for id in @wanderers() { @fly(id) }
}

fn World.send_out_the_hungry(edit self) {
  for id in @now % hunger_period..@haunts.size by hunger_period {
    if meals.wants_one(@swarm.flies[id], id) and not @outings.has(id) {
      @outings[id] = Meal(id, @haunts[id], @now)
    }
  }
}

fn World.forage(edit self) {
  for id in @outings.keys() {
    meal = @outings[id]
    @fly(id)
    if @now == meal.eaten_at() { @swarm.feed(id) }
    if @now == meal.home_at() { _ = @outings.swap_remove(id) }
  }
}

fn World.fly(edit self, id: Size) {
  place = @place_of(id, @now)
  @swarm.move(id, banks.to_point(place))
  @film.follow(id, place, @now)
}

fn World.exchange_flashes(edit self) {
  var lights = List<Flash>()
  for id in @swarm.tick() {
    lights.push(@swarm.flies[id].own_flash())
    @film.record(id, @place_of(id, @now), @swarm.flies[id].clock.tempo, @now)
  }

  if @lantern.tick() is some(light) { lights.push(light) }
  @swarm.show(lights)
}

pub fn World.seconds(self) -> F32 { F32(@now) / ticks_per_second }
