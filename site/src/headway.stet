// Whether the player is getting anywhere, which no single count of the followers can show.
import ./rules/clock { ticks_per_second }
import ./survey { Survey }

const longest_wait = 20 * ticks_per_second

// `last_gain` is the latest tick at which a tree turned gold for the first time that night.
pub type Headway { been_gold: Set<Size> = Set(), last_gain: Int = 0 }

pub fn Headway.new() -> Headway { Headway {} }

// Is shown each count of the followers.
pub fn Headway.note(edit self, report: Survey, now: Int) {
  for id, tree in report.trees {
    if tree.is_following and @been_gold.add(id) { @last_gain = now }
  }
}

pub fn Headway.has_waited_in_vain(self, now: Int) -> Bool { now - @last_gain >= longest_wait }
