// The routes of the few wanderers, each of which goes back and forth between two trees.
import math { pi, tau }
import shading { Vec2, cos, direction, mix, sin, smoothstep, vec2 }
import ./banks { TreeId, island }

// A round trip takes `ticks`, and rises by `lift` over the middle of the gap.
pub data Crossing { from: TreeId, to: TreeId, ticks: Int, lift: F32 } where ticks > 0

pub const all = [
  Crossing { from: island, to: 0, ticks: 1010, lift: 0 },
  Crossing { from: 3, to: island, ticks: 1190, lift: -30 },
  Crossing { from: island, to: 7, ticks: 1270, lift: -50 },
  Crossing { from: 8, to: island, ticks: 1330, lift: -60 },
  Crossing { from: 0, to: 1, ticks: 970, lift: 70 },
  Crossing { from: 2, to: 0, ticks: 890, lift: 80 },
  Crossing { from: 1, to: 3, ticks: 930, lift: 80 },
  Crossing { from: 4, to: 2, ticks: 1090, lift: 130 },
  Crossing { from: 3, to: 5, ticks: 1130, lift: 140 },
  Crossing { from: 7, to: 2, ticks: 1230, lift: 0 },
  Crossing { from: 5, to: 8, ticks: 1150, lift: 0 },
]

// A wanderer lingers for a few beats at each end, and flies in small loops all the while.
pub fn Crossing.place_at(self, now: Int) -> Vec2 {
  along = @progress_at(now)
  arc = vec2(0, -@lift * sin(along * pi))
  circling = direction(@angle_at(now) * 5) * vec2(18, 16)
  landing(@from, @to).mix(landing(@to, @from), along) + arc + circling
}

pub fn Crossing.waterline_at(self, now: Int) -> F32 {
  mix(banks.trees[@from].foot.y, banks.trees[@to].foot.y, @progress_at(now))
}

fn Crossing.angle_at(self, now: Int) -> F32 { F32(now % @ticks) / F32(@ticks) * tau }

fn Crossing.progress_at(self, now: Int) -> F32 { smoothstep(0.9, -0.9, cos(@angle_at(now))) }

// A place well inside one tree's crown, on the side that faces the other.
fn landing(tree: TreeId, other: TreeId) -> Vec2 {
  (here, there) = (banks.trees[tree], banks.trees[other])
  here.crown + (there.crown - here.crown).normalize_or_zero() * here.spread * 0.62
}
