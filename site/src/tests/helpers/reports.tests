// Sample counts of the followers, for tests of what's made of them.
import ../../rules/clock { Tempo }
import ../../survey { Survey, TreeReport }

// A tree that doesn't follow, and can't see the lantern.
pub fn wild(tempo: Tempo = 500) -> TreeReport {
  TreeReport {
    tempo,
    next_tempo: tempo,
    energy: 50,
    is_following: false,
    is_too_dark: false,
    is_hearing: false,
    audience: 0,
  }
}

pub const gold = TreeReport { ..wild(), is_following: true }

pub fn by_the_lantern(tree: TreeReport) -> TreeReport { TreeReport { ..tree, audience: 9 } }

// The player is tapping at 50 beats a minute.
pub fn beating(take trees: List<TreeReport>) -> Survey {
  Survey { trees, tempo: 500, has_beat: true }
}

// The beat is held at 50.
pub fn holding(take trees: List<TreeReport>) -> Survey {
  Survey { ..beating(trees), is_holding: true }
}
