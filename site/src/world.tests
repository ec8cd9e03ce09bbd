import math { tau }
import ./rules/clock { Clock }
import ./rules/firefly { Energy, Firefly }
import ./rules/flash { Source, full_lesson }
import ./rules/sight
import ./survey { Survey }
import ./tests/helpers/rivers { conduct, flashing, give_one_lesson, resident, river_of, run }

// Only this module may build a World, so the helpers' rivers are put together here.
pub fn settled_by(take flies: List<Firefly>, take haunts: List<Haunt>) -> World {
  World {
    swarm: Swarm(flies, banks.foliage()),
    film: Exposure(haunts.map(home => home.place_at(0))),
    haunts,
  }
}

test "every tree is full of fireflies, and each of them can see another" {
  world = World(each(1, 2))
  (flies, foliage) = (world.swarm.flies, world.swarm.foliage)
  for home in banks.trees {
    expect flies.count(fly => sight.is_within(fly.at, banks.to_point(home.crown), 50)) > 80
  }

  for fly in flies {
    expect flies.count(other => sight.can_see(fly.at, other.at, Source.resident.reach, foliage)) > 1
  }
}

// The middle tempo of a tree's fireflies, in beats a minute.
fn tempo_of(world: World, tree: banks.TreeId) -> Int {
  var tempos = List<Int>()
  for id, fly in world.swarm.flies {
    if world.haunts[id] is :perch(home, _) and home == tree { tempos.push(fly.clock.tempo) }
  }

  (tempos.sorted()[tempos.size / 2] + 5) / 10
}

test "a tree follows taps that speed up gently" {
  var world = World(1)
  conduct(edit world, 72, beats: 6)
  for ticks_apart in reverse 50..72 { conduct(edit world, ticks_apart) }
  conduct(edit world, 50, beats: 16)
  expect tempo_of(world, banks.island) == 71
}

test "a tree is left behind by taps that speed up all at once" {
  var world = World(1)
  conduct(edit world, 72, beats: 10)
  conduct(edit world, 50, beats: 20)
  expect tempo_of(world, banks.island) == 49
}

test "the beat crosses open water with the wanderers, and not without them" {
  has_wanderers = each(true, false)
  var world = World(1)
  for tick in 0..40 * 60 {
    if tick % 69 == 0 { world.lantern.tap() }
    world.now += 1
    if has_wanderers { world.wander() }
    world.exchange_flashes(false)
  }

  expect tempo_of(world, banks.island) == 51
  expect tempo_of(world, 7) == (if has_wanderers { 51 } else { 54 })
}

test "a firefly only gains energy at a flower, and ends up back on its perch" {
  var world = World(1), meals_eaten = 0
  for _ in 0..20 * 60 {
    before = world.swarm.flies.map(fly => fly.energy)
    world.step()
    for id, fly in world.swarm.flies {
      :perch(tree, perch) = world.haunts[id] else continue
      if not world.outings.has(id) { expect fly.at == banks.to_point(perch) }
      if fly.energy <= before[id] { continue }
      meals_eaten += 1
      expect sight.is_within(fly.at, banks.to_point(meals.flower(tree, id % 6)), 8)
    }
  }

  expect meals_eaten > 100
}

// How many whole turns the clocks gain along a walk around this place. It's 0 unless a spiral turns
// about it.
fn turns_around(world: World, center: Vec2) -> Int {
  hands = List.filled_by(12, k => {
    stop = center + shading.direction(F32(k) * tau / 12) * 38
    nearest = world.swarm.flies.min_by(fly => (banks.to_place(fly.at) - stop).length())
    nearest?.clock.hand else panic("the river is empty")
  })

  var gained = 0
  for k in 0..12 {
    gained += (hands[(k + 1) % 12] - hands[k] + clock.dial / 2).floor_mod(clock.dial)
      - clock.dial / 2
  }

  gained / clock.dial
}

test "left alone for five minutes, the river keeps its spirals, its colors and its energy" {
  set_time_limit(8m)
  var world = World(1)
  tempos = List.filled_by(9, tree => tempo_of(world, tree))
  run(edit world, 5 * 3600)

  expect banks.ferns.count(fern => turns_around(world, banks.to_place(fern.center)) != 0) >= 5
  expect List.filled_by(9, tree => tempo_of(world, tree)) == tempos
  expect world.swarm.flies.all(fly => fly.energy > 50)
  expect world.film.trails.size < 6000
}

// The early tap puts the whole tree ahead, so that the next ones land in its rest.
test "a tree that gets a little ahead of the taps keeps its lesson, and drifts back to them" {
  var world = World(1)
  conduct(edit world, 72, beats: 10)
  conduct(edit world, 66)
  conduct(edit world, 76)
  for _ in 0..20 {
    conduct(edit world, 72)
    expect Survey.of(world).trees[banks.island].is_following
  }

  expect world.swarm.flies.count(fly => fly.lesson > full_lesson - 144) > 100
}

test "a wanderer that leaves its route to feed is drawn where the rules have it" {
  var world = World(1)
  id = world.wanderers()[3]
  world.outings[id] = Meal(id, world.haunts[id], 0)
  run(edit world, 330)
  expect banks.to_point(world.place_of(id, world.now)) == world.swarm.flies[id].at
  expect (world.place_of(id, world.now) - world.outings[id].flower).length() < 8
}

// What a run of steps came across. `dark_beats` are those on which a firefly was empty.
data Sightings { shifts: Int = 0, dark_beats: Int = 0, revivals: Int = 0 }

test "in whole steps, only a flash costs energy, and only one that's in sight shifts a clock" {
  set_time_limit(8m)
  var world = World(1)
  world.lantern.carry_to(shading.vec2(334, 250))
  conduct(edit world, 75, beats: 5)
  world.lantern.tap()
  expect watch_steps(edit world, 150).shifts > 10_000
}

test "whole steps keep the rules on a river whose fireflies are running out and feeding" {
  set_time_limit(8m)
  var world = World(2)
  tired = List.filled_by(world.haunts.size, id => {
    fly = world.swarm.flies[id]
    Firefly(fly.at, fly.source, fly.clock, id % 10)
  })

  world.swarm = Swarm(tired, banks.foliage())
  conduct(edit world, 75, beats: 5)
  world.lantern.tap()
  seen = watch_steps(edit world, 150)
  expect seen.shifts > 10_000 and seen.dark_beats > 1000 and seen.revivals > 100
}

fn watch_steps(edit world: World, steps: Int) -> Sightings {
  var seen = Sightings {}
  for _ in 0..steps {
    before = copy world.swarm.flies
    world.step()
    flashed = flashing(world)
    for id, fly in world.swarm.flies {
      was_fed = world.outings.get(id) is some(meal) and meal.eaten_at() == world.now
      had = if was_fed { 240 } else { before[id].energy }
      expect fly.energy == had - (if flashed.has(id) { 1 } else { 0 })

      var free_running = copy before[id].clock
      is_beat = free_running.tick()
      expect flashed.has(id) == (is_beat and had > 0)
      expect fly.rest == (if flashed.has(id) { 12 } else { max(before[id].rest - 1, 0) })
      if is_beat and had == 0 { seen.dark_beats += 1 }
      if was_fed and before[id].energy == 0 { seen.revivals += 1 }

      if fly.clock == free_running { continue }
      seen.shifts += 1
      expect fly.rest == 0 and sees_a_light(world, fly.at, flashed)
    }
  }

  seen
}

fn sees_a_light(world: World, eye: sight.Point, flashed: [Size]) -> Bool {
  (flies, foliage) = (world.swarm.flies, banks.ferns[..] + banks.palms)
  is_lantern_lit = world.lantern.age == 0
  (is_lantern_lit and sight.can_see(eye, banks.to_point(world.lantern.at), 120, foliage))
    or flashed.any(id => sight.can_see(eye, flies[id].at, flies[id].source.reach, foliage))
}

// It flashes at tick 1, so its rest lasts until tick 12.
test "a tap that falls in a firefly's rest doesn't shift its clock, then or later" {
  tapped_at = each(1..=13)
  var alone = river_of([[resident(0, hand: 35_999)]]), tapped = copy alone
  for tick in 1..=50 {
    if tick == tapped_at { tapped.lantern.tap() }
    tapped.step()
    alone.step()
  }

  expect (tapped.swarm.flies[0] == alone.swarm.flies[0]) == (tapped_at <= 12)
}

test "a tap that's out of a firefly's sight doesn't shift its clock when the lantern floats nearer" {
  var world = river_of([[resident(125)]])
  world.lantern.carry_to(shading.vec2(680, 490))
  conduct(edit world, 30)
  expect world.swarm.flies[0].clock.hand == 30 * 590
}

// The tap is at tick 1. The second firefly is too far from the lantern, so it learns from the
// first.
test "a lesson lasts until exactly a minute after its tap, however it was passed on" {
  hand = each(3000, 30_000, 35_409)
  var world = river_of([[resident(115, hand: hand), resident(135, hand: 18_000)]])
  give_one_lesson(edit world)
  run(edit world, 1 + 3599)
  expect world.swarm.flies[..2].map(fly => fly.lesson) == [1, 1]
  world.step()
  expect world.swarm.flies.all(fly => fly.lesson == 0)
}

// It thinks of food at every 720th tick, and the last tick of its lesson is the 3600th.
test "a follower that has run out waits for its lesson to end, and then feeds" {
  var world = river_of([[resident(50, energy: 3)]])
  give_one_lesson(edit world)
  while world.now < 3600 + 719 {
    world.step()
    expect not world.outings.has(0)
  }

  run(edit world, 6 * 60)
  expect world.swarm.flies[0].energy == 0
  world.step()
  expect world.swarm.flies[0].energy == 240
}

test "a wanderer only gains energy at a flower too" {
  var world = river_of([]), fed = Set<Size>()
  for _ in 0..20 * 60 {
    world.step()
    for id, fly in world.swarm.flies {
      if fly.energy == 0 or fed.has(id) { continue }
      fed.add(id)
      flower = meals.flower(crossings.all[id].from, id % 6)
      expect sight.is_within(fly.at, banks.to_point(flower), 8)
    }
  }

  expect fed.size == 11
}

data Percher { distance: u8, hand: clock.Hand, tempo: u8, energy: Energy }
type Rhythm = List<u8> where it.size <= 6

// The proofs say which way a clock moves. This says how far, so a flash can't be shown twice. It
// ends before anyone can have fed, and leaves the flights to the world.
test "steps agree with a plain model that shows every flash to everyone" (
  perchers: List<Percher>,
  gaps: Rhythm,
  encores: List<u8>,
) {
  var world =
    river_of([perchers.map(one => resident(one.distance, one.hand, 500 + one.tempo, one.energy))])
  var model = copy world.swarm.flies, lantern = Lantern()
  taps = List.filled_by(gaps.size, k => gaps[..k].sum(gap => 50 + Int(gap) % 20))
  for tick in 0..300 {
    if taps.has(tick) {
      world.lantern.tap()
      lantern.tap()
    }

    is_encore = encores.any(called_at => called_at == tick)
    world.step(is_encore: is_encore)
    var lights = List<Flash>()
    for id, edit fly in model {
      fly.move_to(world.swarm.flies[id].at)
      if fly.tick(is_encore: is_encore) {
        lights.push(Flash {
          at: fly.at,
          source: fly.source,
          tempo: fly.clock.tempo,
          lesson: fly.lesson,
        })
      }
    }

    if lantern.tick() is some(light) { lights.push(light) }
    for edit fly in model {
      for light in lights { fly.notice(light, banks.ferns[..] + banks.palms) }
    }

    expect world.swarm.flies == model
  }
}

fn lone_firefly(x: sight.Coordinate, y: sight.Coordinate, hand: clock.Hand) -> World {
  river_of([[Firefly(sight.Point { x, y }, :resident, Clock { hand, tempo: 560 }, 240)]])
}

// The firefly, after a lesson from the lantern at this place on the seventh tick.
fn after_a_lesson_from(take world: World, place: Vec2) -> Firefly {
  world.lantern.carry_to(place)
  for _ in 0..240 { _ = world.lantern.tick() }
  run(edit world, 6)
  give_one_lesson(edit world)
  world.step()
  world.swarm.flies[0]
}

const on_island = sight.Point { x: 770, y: 565 }
const far_off = shading.vec2(400, 565)

test "a firefly answers a lamp just as it would the lantern in the lamp's place" (
  hand: clock.Hand,
) {
  bare = lone_firefly(each(870, 890), 565, hand)
  var lit = copy bare
  lit.lamps.hang(banks.island, on_island)
  answer = after_a_lesson_from(lit, far_off)
  expect answer == after_a_lesson_from(bare, banks.to_place(on_island))
  expect answer.rest > 0 or (answer.clock.tempo, answer.lesson) == (590, full_lesson)
}

// The last of these flashes on the first tick, a tenth of a second before the lamp.
test "a lamp doesn't change a firefly that's out of reach, behind a fern or resting" {
  bare =
    each(lone_firefly(891, 565, 9000), lone_firefly(840, 493, 9000), lone_firefly(870, 565, 35_999))
  var lit = copy bare
  lit.lamps.hang(banks.island, on_island)
  expect after_a_lesson_from(lit, far_off) == after_a_lesson_from(bare, far_off)
}

// It's hungry from the start, and thinks of food at every 720th tick.
test "a firefly by a lamp doesn't feed while the beat reaches it, and does once it's cut off" {
  var world = river_of([[resident(100, energy: 80)]])
  world.lamps.hang(0, on_island)
  world.lantern.carry_to(far_off)
  run(edit world, 60)
  for _ in 0..90 {
    conduct(edit world, 60)
    expect not world.outings.has(0)
  }

  world.lantern.carry_to(shading.vec2(200, 565))
  conduct(edit world, 60, beats: 80)
  expect world.swarm.flies[0].energy > 200
}

// It has just fed, keeps 60 beats a minute, and is due on the first tick. No light is near it.
fn loner(source: Source, energy: Energy = 240) -> World {
  var world = river_of(if source == :wanderer { [] } else { [[resident(200)]] })
  var flies = copy world.swarm.flies
  flies[0] = Firefly(flies[0].at, source, Clock { hand: 35_400, tempo: 600 }, energy)
  world.swarm = Swarm(flies, banks.foliage())
  world
}

// The ticks of the first firefly's flashes over two seconds, counted from the first step.
fn flashes_with(edit world: World, encores: [Int]) -> List<Int> {
  var ticks = List<Int>()
  for tick in 0..=120 {
    world.step(is_encore: encores.has(tick))
    if world.film.latest[0].made_at == world.now { ticks.push(tick) }
  }

  ticks
}

test "an encore is an extra flash, which costs a unit and doesn't restart the clock" {
  var world = loner(each(Source.resident, Source.wanderer))
  (encores, flashes) = each(
    ([30][..], [0, 30, 60, 120][..]),
    ([30, 90], [0, 30, 60, 90, 120]),
    ([60], [0, 60, 120]),
    ([59], [0, 59, 60, 120]),
  )
  expect flashes_with(edit world, encores) == flashes
  expect world.swarm.flies[0].energy == 240 - flashes.size
}

test "a firefly ignores an encore while it rests, from either kind of flash, and never answers late" {
  var world = loner(each(Source.resident, Source.wanderer))
  (encores, flashes) = each(
    ([1, 11][..], [0, 60, 120][..]),
    ([12], [0, 12, 60, 120]),
    ([30, 31, 41, 42], [0, 30, 42, 60, 120]),
  )
  expect flashes_with(edit world, encores) == flashes
}

test "an encore can take a firefly's last unit, and an empty one stays dark for it" {
  var world = loner(each(Source.resident, Source.wanderer), energy: 2)
  expect flashes_with(edit world, [30, 90]) == [0, 30]
}

test "an encore's flash is kept in the long exposure just as a usual one is" {
  var called = river_of([[resident(200, tempo: 600)]])
  var due = river_of([[resident(200, hand: 35_400, tempo: 600)]])
  called.step(is_encore: true)
  due.step()
  expect called.film.latest[0].made_at == 1 and called.film == due.film
}
