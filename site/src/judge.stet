// Judges each of the lantern's beats, and awards the great flash.
import ./river/banks { TreeId }
import ./rules/clock { ticks_per_second }
import ./survey { Survey }
import ./world { World }

// A flash is in step within this many ticks of the beat, so a beat waits as long to be judged.
const leeway = 9

const shortest_gap = ticks_per_second * 2 / 5
const longest_gap = 2 * ticks_per_second
const beats_to_earn = 3

// `in_step` has an entry for each tree.
pub data Verdict { beat: Int, in_step: List<Bool> }

// `waiting` has the ticks of the beats that are still to be judged, since taps can come quicker
// than that. `run` counts the beats up to the latest that go toward the great flash.
pub type Judge {
  pub readonly waiting: List<Int> = [],
  latest: Verdict? = none,
  run: Size = 0,
  pub readonly great_flash_at: Int? = none,
}

pub fn Judge.new() -> Judge { Judge {} }

// Is shown the river after every step, with the tags as they stand.
pub fn Judge.watch(edit self, world: World, tags: Survey) {
  if world.lantern.age == 0 { @waiting.push(world.now) }
  beat = world.now - leeway
  if not @waiting.has(beat) { return }
  @waiting.retain(tick => tick != beat)
  @record(Verdict { beat, in_step: trees_in_step(world, tags, beat) })
}

fn Judge.record(edit self, take verdict: Verdict) {
  carries_on = @latest is some(before) and shortest_gap <= verdict.beat - before.beat <= longest_gap
  @run = if verdict.in_step.has(false) { 0 } else if carries_on { @run + 1 } else { 1 }
  if @run >= beats_to_earn and @great_flash_at is none { @great_flash_at = verdict.beat + leeway }
  @latest = verdict
}

// The leeway has just run out, so no flash on the film is too late.
fn trees_in_step(world: World, tags: Survey, beat: Int) -> List<Bool> {
  var counted = List.filled(banks.tree_count, 0), flashed = List.filled(banks.tree_count, 0)
  for id, mark in world.film.latest {
    :perch(tree, _) = world.haunts[id] else continue
    counted[tree] += 1
    if mark.made_at >= beat - leeway { flashed[tree] += 1 }
  }

  List.filled_by(
    banks.tree_count,
    tree => tags.trees[tree].is_following and flashed[tree] * 5 >= counted[tree] * 4,
  )
}

// The trees whose tags have a star. A verdict stands until the next one is overdue.
pub fn Judge.stars(self, now: Int) -> List<TreeId> {
  verdict = @latest else return []
  if now - (verdict.beat + leeway) >= longest_gap { return [] }
  List.filled_by(banks.tree_count, tree => TreeId(tree)).filter(tree => verdict.in_step[tree])
}
