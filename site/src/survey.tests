import shading
import ./tests/helpers/rivers { conduct, give_one_lesson, resident, river_of, run, spot_by, teach }

// Plays as a careful person would: it takes the lantern to the slowest tree that doesn't follow,
// and eases toward that tree's tempo. Its taps are up to a twentieth of a second out.
fn conduct_until(edit world: World, seconds: Int, is_done: fn(Survey) -> Bool) -> Bool {
  var tempo: Int = world.lantern.tempo else 470
  end = world.now + seconds * 60
  while world.now < end {
    report = Survey.of(world)
    if is_done(report) { return true }
    slowest = report.trees.filter(tree => not tree.is_following).min_by(tree => tree.tempo)
    if slowest is some(tree) and report.trees.find(tree) is some(id) {
      world.lantern.carry_to(spot_by(id))
      tempo = (tree.tempo + 20).clamp(tempo - 4, tempo + 4)
    }

    wobble = (shading.random(world.now) * 7).to_int_clamped(0, 6) - 3
    conduct(edit world, clock.dial / tempo + wobble)
  }

  false
}

// Keeps the tempo, and calls on each tree in turn, so that none is left alone long enough to feed.
// A tree may rest through a whole visit, so two rounds have to take less than a lesson lasts.
fn do_the_rounds_until(edit world: World, seconds: Int, is_done: fn(Survey) -> Bool) -> Bool {
  tempo = world.lantern.tempo else panic("nobody has been conducting")
  ticks_apart = clock.dial / tempo
  for beat in 0..seconds * 60 / ticks_apart {
    if is_done(Survey.of(world)) { return true }
    tree = [6, 7, 4, 2, 0, 1, 3, 5, 8][beat / 3 % 9]
    world.lantern.carry_to(spot_by(tree))
    conduct(edit world, ticks_apart)
  }

  false
}

test "at dusk no tree follows, and the lantern is by the island" {
  report = Survey.of(World(1))
  expect report.followers() == 0 and report.pupil() == banks.island
  expect report.trees[banks.island].tempo is 478..=482
  expect report.trees.all(tree => tree.energy is 70..=82)
}

test "a careful conductor can win the whole river" {
  set_time_limit(8m)
  var world = World(each(2, 3, 4))
  expect conduct_until(edit world, 150, report => report.is_unison())
}

test "conducting for too long wears the river out, and it recovers when it's left alone" {
  set_time_limit(8m)
  var world = World(1)
  expect conduct_until(edit world, 150, report => report.is_unison())
  expect do_the_rounds_until(
    edit world,
    180,
    report => report.trees.sum(tree => tree.energy) < 9 * 8,
  )
  expect Survey.of(world).followers() <= 2
  expect world.swarm.flies.count(fly => fly.energy == 0) > world.swarm.flies.size / 2

  run(edit world, 85 * 60)
  expect world.swarm.flies.all(fly => fly.energy > 50)
}

// The lantern teaches a tempo of 590 at once to whoever has it already, and is in reach.
type Pupil = willing | dark | out_of_reach

fn pupil(kind: Pupil) -> Firefly {
  match kind {
    :willing => resident(50)
    :dark => resident(50, energy: 0)
    :out_of_reach => resident(200)
  }
}

fn tree_of(willing: Size, others: Size, kind: Pupil) -> List<Firefly> {
  List.filled(willing, pupil(:willing)) + List.filled(others, pupil(kind))
}

fn after_one_lesson(trees: [List<Firefly>]) -> Survey {
  var river = river_of(trees)
  give_one_lesson(edit river)
  river.step()
  Survey.of(river)
}

test "a tree follows at four in five, with no dark or untaught one counted, and a win takes all nine" {
  (kind, odd_one) = (each(Pupil.dark, Pupil.out_of_reach), each(0, 8))
  (willing, others, is_enough) =
    each((4, 1, true), (400, 100, true), (399, 100, false), (3, 1, false), (0, 1, false))
  var trees = List.filled(9, tree_of(1, 0, kind))
  trees[odd_one] = tree_of(willing, others, kind)
  found = after_one_lesson(trees)
  expect found.trees[odd_one].is_following == is_enough and found.is_unison() == is_enough
  expect found.followers() == (if is_enough { 9 } else { 8 })
}

fn taught(tempo: Tempo) -> Firefly {
  var fly = resident(0, tempo: tempo, energy: 1)
  teach(edit fly, tempo, 1)
  fly
}

// The tenth is of the player's tempo. One unit of energy and one tick of the lesson are enough.
test keeps_time {
  taught(539), 600 => false
  taught(540), 600 => true
  taught(660), 600 => true
  taught(661), 600 => false
}
