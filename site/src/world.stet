// One night on the river. There's no drawing here, so all of it can be tested without a GPU.
import shading { Vec2 }
import ./exposure { Exposure }
import ./lamps { Lamps }
import ./lantern { Lantern }
import ./river/banks
import ./river/crossings
import ./river/dusk
import ./river/haunt { Haunt }
import ./river/meals { Meal }
import ./rules/chains
import ./rules/clock { ticks_per_second }
import ./rules/firefly { full_energy }
import ./rules/flash { Flash }
import ./rules/sight { Point }
import ./rules/swarm { Swarm }
import ./step_rules

// Each firefly thinks of food once in this many ticks.
const hunger_period = 12 * ticks_per_second

// `haunts` has an entry for each of the swarm's fireflies, and the wanderers come last.
pub type World {
  pub readonly swarm: Swarm,
  pub readonly haunts: List<Haunt>,
  outings: Map<Size, Meal> = Map(),
  pub readonly film: Exposure,
  pub lantern: Lantern = Lantern(),
  pub lamps: Lamps = Lamps(),
  pub readonly now: Int = 0,
}
  claim @swarm.foliage == banks.ferns[..] + banks.palms
  claim @film.latest.size == @swarm.flies.size
  claim every mark in @film.latest { mark.made_at <= @now }

pub fn World.new(seed: Int) -> World {
  claim result.now == 0 and every fly in result.swarm.flies { fly.lesson == 0 }

  settlers = dusk.settlers(seed)
  places = settlers.map(settler => settler.haunt.place_at(0))
  World {
    swarm: Swarm(settlers.map(settler => settler.firefly), banks.foliage()),
    haunts: settlers.map(settler => settler.haunt),
    film: Exposure(places),
  }
}

// Nothing differs but the player's lights.
pub spec fn is_same_river(before: World, after: World) -> Bool {
  identical(after, World { ..before, lantern: after.lantern, lamps: after.lamps })
}

// One tick has passed, and every firefly and lamp has kept the rules.
pub spec fn is_one_step(before: World, after: World, is_encore: Bool) -> Bool {
  after.now == before.now + 1
    and step_rules.lamps_follow_the_lantern(before.lamps, after)
    and after.swarm.flies.size == before.swarm.flies.size
    and every id, was in before.swarm.flies {
      step_rules.are_kept(was, before.has_meal_at(id, after.now), is_encore, after, id)
    }
}

spec fn no_follower_has_left(before: World, after: World) -> Bool {
  every id, fly in before.swarm.flies {
    if fly.lesson > 0 and after.outings.has(id) { before.outings.has(id) }
  }
}

// An encore signals every firefly on this tick, wherever it is.
pub fn World.step(edit self, is_encore: Bool = false) {
  claim is_one_step(old self, self, is_encore) and lantern.has_ticked(old @lantern, @lantern)
  claim no_follower_has_left(old self, self)
  claim if step_rules.no_lesson_outlasts_the_taps(old self) {
    step_rules.no_lesson_outlasts_the_taps(self)
  }

  @now += 1
  @wander()
  @send_out_the_hungry()
  @forage()
  @exchange_flashes(is_encore)
  if @now % ticks_per_second == 0 { @film.drop_faded(@now) }
}

pub fn World.wanderers(self) -> List<Size> {
  List.filled_by(crossings.all.size, k => Size(@haunts.size - crossings.all.size + k))
}

// Where a firefly is at this tick, which may be a little in the past.
pub fn World.place_of(self, id: Size, tick: Int) -> Vec2 {
  home = @haunts[id].place_at(tick)
  if @outings.get(id) is some(meal) { meal.place_at(tick, id, home) } else { home }
}

spec fn World.has_meal_at(self, id: Size, tick: Int) -> Bool {
  @outings.get(id) is some(meal) and meal.is_eaten_at(tick)
}

// No time has passed, no clock has changed, and nobody has flashed.
spec fn is_same_moment(before: World, after: World) -> Bool {
  after.now == before.now
    and identical(after.lantern, before.lantern)
    and identical(after.lamps, before.lamps)
    and after.swarm.flies.size == before.swarm.flies.size
    and every id, fly in before.swarm.flies {
      swarm.keeps_time(fly, after.swarm.flies[id])
        and after.film.latest[id].made_at == before.film.latest[id].made_at
    }
}

spec fn have_only_moved(before: World, after: World) -> Bool {
  is_same_moment(before, after)
    and identical(after.outings, before.outings)
    and every id, fly in before.swarm.flies { after.swarm.flies[id].energy == fly.energy }
}

fn World.wander(edit self) {
  claim have_only_moved(old self, self)

  for id in @wanderers() { @fly(id) }
}

fn World.send_out_the_hungry(edit self) {
  claim identical(self, World { ..old self, outings: @outings })
  claim no_follower_has_left(old self, self)
  claim every id: Size { @has_meal_at(id, @now) == (old self).has_meal_at(id, @now) }

  for id in @now % hunger_period..@haunts.size by hunger_period {
    if meals.wants_one(@swarm.flies[id], id) and not @outings.has(id) {
      @outings[id] = Meal(id, @haunts[id], @now)
    }
  }
}

fn World.forage(edit self) {
  claim is_same_moment(old self, self)
  claim every id, _ in @outings { (old @outings).has(id) }
  claim every id, fly in old @swarm.flies {
    @swarm.flies[id].energy
      == (if (old self).has_meal_at(id, @now) { full_energy } else { fly.energy })
  }

  diners = @outings.keys()
  for done, id in diners {
    invariant every k, meal in @outings {
      (old @outings).has(k) and (old @outings)[k].began_at == meal.began_at
    }

    invariant every k, fly in old @swarm.flies {
      has_fed = diners[..done].has(k) and (old self).has_meal_at(k, @now)
      @swarm.flies[k].energy == (if has_fed { full_energy } else { fly.energy })
    }

    meal = @outings[id]
    @fly(id)
    if @now == meal.eaten_at() { @swarm.feed(id) }
    if @now == meal.home_at() { _ = @outings.swap_remove(id) }
  }
}

fn World.fly(edit self, id: Size) {
  claim have_only_moved(old self, self)

  place = @place_of(id, @now)
  @swarm.move(id, banks.to_point(place))
  @film.follow(id, place, @now)
}

fn World.exchange_flashes(edit self, is_encore: Bool) {
  proved require every mark in @film.latest { mark.made_at < @now }
  claim @now == old @now and @swarm.flies.size == old @swarm.flies.size
  claim every id, was in old @swarm.flies { step_rules.are_kept(was, false, is_encore, self, id) }
  claim lantern.has_ticked(old @lantern, @lantern)
  claim step_rules.lamps_follow_the_lantern(old @lamps, self)
  claim if step_rules.no_lesson_outlasts_the_taps(old self) {
    step_rules.no_lesson_outlasts_the_taps(self)
  }

  flashed = @swarm.tick(is_encore: is_encore)
  @record(flashed)
  var lights = flashed.map(id => @swarm.flies[id].own_flash())
  lights.append(@tick_the_lights())
  @swarm.show(lights)

  // These two say that `lights` has just the flashes that the rules speak of.
  prove every fly in @swarm.flies {
    every light in lights {
      if light.is_seen_from(fly.at, @swarm.foliage) {
        step_rules.is_shown_a_lesson(self, fly.at, light.lesson)
      }
    }
  }

  prove every fly in @swarm.flies {
    step_rules.sees_a_flash(self, fly.at)
      == any light in lights { light.is_seen_from(fly.at, @swarm.foliage) }
  }
}

// Returns the flashes of the lantern and the lamps.
fn World.tick_the_lights(edit self) -> List<Flash> {
  claim is_same_river(old self, self) and lantern.has_ticked(old @lantern, @lantern)
  claim step_rules.lamps_follow_the_lantern(old @lamps, self)
  claim every light in result { light.lesson == flash.full_lesson and @lantern.age == 0 }
  claim every eye: Point {
    step_rules.sees_the_beat(self, eye)
      == any light in result { light.is_seen_from(eye, @swarm.foliage) }
  }

  beat = @lantern.tick()
  var lights = @lamps.tick(beat, @swarm.foliage)
  if beat is some(light) { lights.insert(0, light) }
  lights
}

fn World.record(edit self, flashed: [Size]) {
  claim identical(self, World { ..old self, film: @film })
  claim every id, mark in old @film.latest {
    @film.latest[id].made_at == (if flashed.has(id) { @now } else { mark.made_at })
  }

  for id in flashed {
    @film.record(id, @place_of(id, @now), @swarm.flies[id].clock.tempo, @now)
  }
}

// For each lamp, where the beat would come to it from now, or none if it's cut off.
pub fn World.lamp_leaders(self) -> List<Point?> {
  chains.leaders(@lamps.places(), banks.to_point(@lantern.at), @swarm.foliage)
}

pub fn World.seconds(self) -> F32 { F32(@now) / ticks_per_second }
