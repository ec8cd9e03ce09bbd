// Whether the player is getting anywhere, which no single count of the followers can show.
import ./river/banks { TreeId }
import ./rules/clock { ticks_per_second }
import ./survey { Survey }

const longest_wait = 20 * ticks_per_second
const longest_hold = 10 * ticks_per_second

// `last_gain` is the latest tick at which a tree turned gold for the first time that night.
// `held_for` is how long a held beat has been trying to win the tree `held_at`.
pub type Headway {
  been_gold: Set<Size> = Set(),
  last_gain: Int = 0,
  held_at: TreeId? = none,
  held_for: Int = 0,
  last_count: Int = 0,
}

pub fn Headway.new() -> Headway { Headway {} }

// Is shown each count of the followers.
pub fn Headway.note(edit self, report: Survey, now: Int) {
  for id, tree in report.trees {
    if tree.is_following and @been_gold.add(id) { @last_gain = now }
  }

  ticks = now - replace(edit @last_count, now)
  held_at = tree_being_held(report)
  if held_at != @held_at { (@held_at, @held_for) = (held_at, 0) }

  // The advice already says what to change for a wrong tempo, so that time doesn't count. A split
  // tree isn't excused, since the player could chase each of its parts in turn for ever.
  if held_at is some(id) and (report.mismatch() is none or report.trees[id].has_split()) {
    @held_for += ticks
  }
}

fn tree_being_held(report: Survey) -> TreeId? {
  id = try report.pupil()
  if report.is_holding and not report.trees[id].is_following { id } else { none }
}

pub fn Headway.has_waited_in_vain(self, now: Int) -> Bool { now - @last_gain >= longest_wait }

pub fn Headway.has_held_in_vain(self) -> Bool { @held_for >= longest_hold }
