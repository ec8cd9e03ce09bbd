// How the night is going, tree by tree.
import ./lantern
import ./river/banks { TreeId }
import ./river/haunt { Haunt }
import ./rules/clock { Tempo }
import ./rules/firefly { Firefly, full_energy }
import ./rules/flash { Source, full_lesson }
import ./rules/sight
import ./world { World }

// A tree that's led on by more than this at a time leaves stragglers behind.
const gentle_step = 20

pub type Percent = Int where 0 <= it <= 100

// `tempo` is that of its followers if the tree follows, and otherwise that of those still to be
// won. `audience` is how many of the tree's fireflies can see the lantern. `next_tempo` is `tempo`
// too, unless the tree has split, and then it's a gentle step from the audience's toward the
// stragglers'.
//
// A tree `is_too_dark` if too few have any energy for it to follow. It `is_hearing` if enough for
// that, in sight of the lantern or not, have a lesson from the last beat and a half.
pub data TreeReport {
  tempo: Tempo,
  next_tempo: Tempo,
  energy: Percent,
  is_following: Bool,
  is_too_dark: Bool,
  is_hearing: Bool,
  audience: Size,
}

// All but `trees` are the lantern's, as they were when the count was made.
pub data Survey {
  trees: List<TreeReport> = [],
  tempo: Tempo? = none,
  has_beat: Bool = false,
  is_stalled: Bool = false,
  is_holding: Bool = false,
}

// Why a tree can't learn the player's tempo. It's `split` if the ring can lead its parts together.
pub type Mismatch = too_slow | too_fast | split

data Tally {
  count: Size = 0,
  tempo_in_time: Size = 0,
  tempo_of_rest: Size = 0,
  energy: Size = 0,
  alight: Size = 0,
  in_time: Size = 0,
  freshly_taught: Size = 0,
  audience: List<Tempo> = [],
  too_slow: Stragglers = Stragglers {},
  too_quick: Stragglers = Stragglers {},
}

// Those on one side of the player's tempo, and over a tenth from it.
data Stragglers { count: Size = 0, total_tempo: Size = 0 }

// At least four in five of the tree's own fireflies are in time. Wanderers belong to no tree.
pub spec fn follows(world: World, tree: Int) -> Bool {
  (flies, haunts) = (world.swarm.flies, world.haunts)
  in_time = residents_in_time(haunts, tree, flies, world.lantern.tempo, flies.size)
  in_time > 0 and 100 * in_time >= 80 * residents(haunts, tree, flies.size)
}

// It's alight, it has been taught, and it's within a tenth of the player's tempo.
spec fn is_in_time(fly: Firefly, tempo: Tempo?) -> Bool {
  tempo is some(beat)
    and fly.energy > 0
    and fly.lesson > 0
    and 9 * beat <= 10 * fly.clock.tempo <= 11 * beat
}

pub spec fn lives_in(haunts: [Haunt], id: Int, tree: Int) -> Bool {
  0 <= id < haunts.size and haunts[id] is :perch(home, _) and home == tree
}

// These two count among the ids below `end`.
pub spec fn residents(haunts: [Haunt], tree: Int, end: Int) -> Int {
  range_list(0, end).count(id => lives_in(haunts, id, tree))
}

spec fn residents_in_time(
  haunts: [Haunt],
  tree: Int,
  flies: [Firefly],
  tempo: Tempo?,
  end: Int,
) -> Int {
  range_list(0, end)
    .count(id => lives_in(haunts, id, tree) and id < flies.size and is_in_time(flies[id], tempo))
}

pub fn Survey.of(world: World) -> Survey {
  claim result.trees.size == banks.tree_count and result.tempo == world.lantern.tempo
  claim every tree, found in result.trees { found.is_following == follows(world, tree) }

  // A tree can't turn gold unless someone in it is alight and has a lesson.
  claim every tree, found in result.trees {
    if found.is_following {
      any id, fly in world.swarm.flies {
        lives_in(world.haunts, id, tree) and fly.energy > 0 and fly.lesson > 0
      }
    }
  }

  var tallies = List.filled(banks.tree_count, Tally {})
  lantern_at = banks.to_point(world.lantern.at)
  fresh_lesson = full_lesson - clock.dial / world.lantern.ring.tempo * 3 / 2
  for id, fly in world.swarm.flies {
    invariant tallies.size == banks.tree_count
    invariant every k, so_far in tallies {
      so_far.count == residents(world.haunts, k, id)
        and so_far.in_time
          == residents_in_time(world.haunts, k, world.swarm.flies, world.lantern.tempo, id)
    }

    :perch(tree, _) = world.haunts[id] else continue
    edit tally = tallies[tree]
    tally.count += 1
    tally.energy += fly.energy
    if fly.energy > 0 { tally.alight += 1 }
    if fly.lesson >= fresh_lesson { tally.freshly_taught += 1 }
    if world.lantern.tempo is some(tempo) and keeps_time(fly, tempo) {
      tally.in_time += 1
      tally.tempo_in_time += fly.clock.tempo
    } else {
      tally.tempo_of_rest += fly.clock.tempo
      if world.lantern.tempo is some(beat) and not is_near(fly.clock.tempo, beat) {
        edit side = if fly.clock.tempo < beat { tally.too_slow } else { tally.too_quick }
        side.count += 1
        side.total_tempo += fly.clock.tempo
      }
    }

    if sight.can_see(fly.at, lantern_at, Source.lantern.reach, world.swarm.foliage) {
      tally.audience.push(fly.clock.tempo)
    }
  }

  Survey {
    trees: tallies.map(report),
    tempo: world.lantern.tempo,
    has_beat: world.lantern.has_beat(),
    is_stalled: world.lantern.is_stalled,
    is_holding: world.lantern.is_holding,
  }
}

// A firefly that only happens to have the lantern's tempo doesn't count, and nor does a dark one.
fn keeps_time(fly: Firefly, tempo: Tempo) -> Bool {
  fly.lesson > 0 and fly.energy > 0 and is_near(fly.clock.tempo, tempo)
}

fn is_near(own: Tempo, beat: Tempo) -> Bool { (own - beat).abs() * 10 <= beat }

// A tree follows when four in five of its fireflies keep time.
fn Tally.is_enough(self, flies: Size) -> Bool { flies * 5 >= @count * 4 }

// If there are stragglers on both sides, their average may be the tempo that the ring has already.
// So it goes for the larger group, and this is that group's tempo.
fn Tally.tempo_of_larger_side(self) -> Int? {
  if @too_slow.count == 0 or @too_quick.count == 0 { return none }
  side = if @too_slow.count >= @too_quick.count { @too_slow } else { @too_quick }
  side.total_tempo / side.count
}

fn report(tally: Tally) -> TreeReport {
  is_following = tally.is_enough(tally.in_time)
  rest = tally.count - tally.in_time
  tempo = if is_following {
    tally.tempo_in_time / tally.in_time
  } else {
    tally.tempo_of_rest / rest
  }

  // An average of two tempos might be too far from both for anyone to learn it.
  median = tally.audience.sorted().get(tally.audience.size / 2) else tempo
  goal = if is_following { tempo } else { tally.tempo_of_larger_side() else tempo }
  TreeReport {
    tempo,
    next_tempo: goal.clamp(median - gentle_step, median + gentle_step),
    energy: tally.energy * 100 / (tally.count * full_energy),
    is_following,
    is_too_dark: not tally.is_enough(tally.alight),
    is_hearing: tally.is_enough(tally.freshly_taught),
    audience: tally.audience.size,
  }
}

pub fn Survey.followers(self) -> Int { @trees.count(tree => tree.is_following) }

pub fn Survey.is_unison(self) -> Bool {
  claim if @trees.size == banks.tree_count {
    result == every tree in @trees { tree.is_following }
  }

  @followers() == banks.tree_count
}

// The tree that sees the lantern best, if any can.
pub fn Survey.pupil(self) -> TreeId? {
  most = try @trees.map(tree => tree.audience).max()
  @trees.find_where(tree => tree.audience == most and most > 0)
}

// What keeps the tree by the lantern from learning the player's tempo, if anything does. A held
// beat doesn't follow the ring, so it's only ever too slow or too fast.
pub fn Survey.mismatch(self) -> Mismatch? {
  (pupil, taught) = (@trees[try @pupil()], lantern.taught(try @tempo))
  if clock.can_learn(pupil.tempo, taught) { return none }
  if clock.can_learn(pupil.next_tempo, taught) and not @is_holding { return :split }
  if taught > pupil.tempo { :too_fast } else { :too_slow }
}

pub fn TreeReport.has_split(self) -> Bool { @next_tempo != @tempo }
