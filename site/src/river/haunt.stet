import shading { Vec2 }
import ./banks { TreeId }
import ./crossings { Crossing }

// Where a firefly spends its night.
pub type Haunt = perch(tree: TreeId, at: Vec2) | wandering(Crossing)

pub fn Haunt.place_at(self, now: Int) -> Vec2 {
  match self {
    :perch(_, at) => at
    :wandering(crossing) => crossing.place_at(now)
  }
}

// Where the river is, under it.
pub fn Haunt.waterline_at(self, now: Int) -> F32 {
  match self {
    :perch(tree, _) => banks.trees[tree].foot.y
    :wandering(crossing) => crossing.waterline_at(now)
  }
}
