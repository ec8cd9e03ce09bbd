// Judges each of the lantern's beats, and awards the great flash.
import ./river/banks { TreeId }
import ./rules/clock { ticks_per_second }
import ./survey { Survey }
import ./world { World }

// A flash is in step within this many ticks of the beat, so a beat waits as long to be judged.
const leeway = 9

const shortest_gap = ticks_per_second * 2 / 5
const longest_gap = 2 * ticks_per_second
const beats_to_earn = 3

// `in_step` has an entry for each tree.
pub data Verdict { beat: Int, in_step: List<Bool> }

// `waiting` has the ticks of the beats that are still to be judged, since taps can come quicker
// than that. `run` counts the beats up to the latest that go toward the great flash. `history` has
// all of the night's verdicts.
pub type Judge {
  pub readonly waiting: List<Int> = [],
  latest: Verdict? = none,
  run: Size = 0,
  pub readonly great_flash_at: Int? = none,
  pub readonly history: ProofOnly<List<Verdict>> = proof_only([]),
}
  // The great flash is awarded as the first beat that earns it is judged, and not otherwise.
  claim match @great_flash_at {
    none => every k in 0..@history.size { not earns(@history, k) }
    some(tick) => any k, verdict in @history {
      earns(@history, k)
        and tick == verdict.beat + 9
        and every earlier in 0..k { not earns(@history, earlier) }
    }
  }
  claim @latest == @history.last()
  claim (@run >= 1) == is_whole(@history, @history.size - 1)
  claim (@run >= 2) == is_pair(@history, @history.size - 1)

// The claims write out their times again, so that a change to the code's can't pass unnoticed. In
// ticks, 9 is 0.15 seconds, 24 is 0.4 seconds and 120 is 2 seconds.

// All nine trees were in step on the beat `k`.
spec fn is_whole(history: [Verdict], k: Int) -> Bool {
  0 <= k < history.size and every is_in_step in history[k].in_step { is_in_step }
}

// So were they on the beat before, which was 0.4 to 2 seconds earlier.
spec fn is_pair(history: [Verdict], k: Int) -> Bool {
  is_whole(history, k)
    and is_whole(history, k - 1)
    and 24 <= history[k].beat - history[k - 1].beat <= 120
}

spec fn earns(history: [Verdict], k: Int) -> Bool {
  is_pair(history, k) and is_pair(history, k - 1)
}

// It's gold, and four in five of its own fireflies flashed within 0.15 seconds of the beat.
spec fn is_in_step(world: World, tags: Survey, beat: Int, tree: Int) -> Bool {
  all = world.film.latest.size
  0 <= tree < tags.trees.size
    and tags.trees[tree].is_following
    and 100 * flashed_near(world, beat, tree, all) >= 80 * survey.residents(world.haunts, tree, all)
}

// This counts among the ids below `end`.
spec fn flashed_near(world: World, beat: Int, tree: Int, end: Int) -> Int {
  range_list(0, end).count(
    id => survey.lives_in(world.haunts, id, tree)
      and id < world.film.latest.size
      and -9 <= world.film.latest[id].made_at - beat <= 9
  )
}

// Over one step, a flash of the lantern starts to wait, and one that has waited 0.15 seconds is
// judged. No other beat is dropped or made up.
pub spec fn has_watched(before: Judge, after: Judge, world: World, tags: Survey) -> Bool {
  opaque

  beat = world.now - 9
  (every tick: Int {
    after.waiting.has(tick)
      == ((before.waiting.has(tick) and tick != beat)
        or (tick == world.now and world.lantern.age == 0))
  })
    and if before.waiting.has(beat) {
      after.history.last() is some(verdict)
        and after.history == before.history + [verdict]
        and verdict.beat == beat
        and verdict.in_step.size == 9
        and every tree, found in verdict.in_step { found == is_in_step(world, tags, beat, tree) }
    } else {
      after.history == before.history
    }
}

pub fn Judge.new() -> Judge { Judge {} }

// Is shown the river after every step, with the tags as they stand.
pub fn Judge.watch(edit self, world: World, tags: Survey) {
  claim has_watched(old self, self, world, tags)

  // The great flash is never taken away, or given while a tree isn't gold.
  claim @great_flash_at == old @great_flash_at
    or (old @great_flash_at is none
      and @great_flash_at == world.now
      and every tree in 0..9 { tree < tags.trees.size and tags.trees[tree].is_following })

  if world.lantern.age == 0 { @waiting.push(world.now) }
  beat = world.now - leeway
  if not @waiting.has(beat) { return }
  @waiting.retain(tick => tick != beat)
  @record(Verdict { beat, in_step: trees_in_step(world, tags, beat) })
}

fn Judge.record(edit self, take verdict: Verdict) {
  claim @history == old @history + [verdict] and @waiting == old @waiting
  claim @great_flash_at == old @great_flash_at
    or (old @great_flash_at is none
      and @great_flash_at == verdict.beat + 9
      and not verdict.in_step.has(false))

  carries_on = @latest is some(before) and shortest_gap <= verdict.beat - before.beat <= longest_gap
  @run = if verdict.in_step.has(false) { 0 } else if carries_on { @run + 1 } else { 1 }
  if @run >= beats_to_earn and @great_flash_at is none { @great_flash_at = verdict.beat + leeway }
  @history = proof_only(@history + [verdict])
  @latest = verdict
}

// The leeway has just run out, so no flash on the film is too late.
fn trees_in_step(world: World, tags: Survey, beat: Int) -> List<Bool> {
  proved require world.now == beat + 9
  claim result.size == 9
    and every tree, found in result { found == is_in_step(world, tags, beat, tree) }

  var counted = List.filled(banks.tree_count, 0), flashed = List.filled(banks.tree_count, 0)
  for id, mark in world.film.latest {
    invariant every k in 0..9 {
      counted[k] == survey.residents(world.haunts, k, id)
        and flashed[k] == flashed_near(world, beat, k, id)
    }

    :perch(tree, _) = world.haunts[id] else continue
    counted[tree] += 1
    if mark.made_at >= beat - leeway { flashed[tree] += 1 }
  }

  List.filled_by(
    banks.tree_count,
    tree => tags.trees[tree].is_following and flashed[tree] * 5 >= counted[tree] * 4,
  )
}

// The trees whose tags have a star. A verdict stands until the next one is overdue.
pub fn Judge.stars(self, now: Int) -> List<TreeId> {
  verdict = @latest else return []
  if now - (verdict.beat + leeway) >= longest_gap { return [] }
  List.filled_by(banks.tree_count, tree => TreeId(tree)).filter(tree => verdict.in_step[tree])
}
