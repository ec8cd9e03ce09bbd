// The map of the river. Places are in the picture's own units, with y running down.
import shading { Vec2, vec2 }
import ../rules/sight { Coordinate, Point, Thicket }
import ./tree { Tree }

pub const size = vec2(1600, 900)

pub const tree_count = 9
pub type TreeId = Int where 0 <= it < tree_count

// The trees are listed from far to near, and left before right.
pub const trees: [Tree; tree_count] = [
  Tree { crown: vec2(668, 305), spread: vec2(76, 56), foot: vec2(655, 408) },
  Tree { crown: vec2(935, 300), spread: vec2(78, 58), foot: vec2(950, 410) },
  Tree { crown: vec2(462, 280), spread: vec2(124, 94), foot: vec2(440, 452) },
  Tree { crown: vec2(1135, 285), spread: vec2(116, 88), foot: vec2(1155, 450) },
  Tree { crown: vec2(165, 300), spread: vec2(158, 118), foot: vec2(135, 500) },
  Tree { crown: vec2(1432, 280), spread: vec2(160, 126), foot: vec2(1465, 496) },
  Tree { crown: vec2(770, 520), spread: vec2(124, 86), foot: vec2(785, 672) },
  Tree { crown: vec2(215, 672), spread: vec2(190, 112), foot: vec2(175, 858) },
  Tree { crown: vec2(1385, 672), spread: vec2(184, 110), foot: vec2(1430, 856) },
]

// What the advice calls each of them.
pub const names: List<Text> = [
  "the small tree on the left",
  "the small tree on the right",
  "the middle tree at the top left",
  "the middle tree at the top right",
  "the big tree at the top left",
  "the big tree at the top right",
  "the island",
  "the tree at the bottom left",
  "the tree at the bottom right",
]

// The tree that stands alone in midstream.
pub const island = 6

// Ferns grow in the crowns, and palms stand between them. Nothing can be seen through either.
pub const ferns = [
  thicket(120, 315, 21),
  thicket(228, 262, 15),
  thicket(440, 292, 17),
  thicket(1160, 296, 15),
  thicket(1390, 250, 17),
  thicket(1482, 306, 21),
  thicket(806, 528, 14),
  thicket(150, 668, 24),
  thicket(290, 708, 18),
  thicket(1338, 690, 23),
]

pub const palms = [thicket(334, 322, 40), thicket(1264, 318, 42)]

fn thicket(x: Coordinate, y: Coordinate, radius: Coordinate) -> Thicket {
  Thicket { center: Point { x, y }, radius }
}

pub fn ferns_in(host: Tree) -> List<Thicket> {
  ferns.filter(fern => ((to_place(fern.center) - host.crown) / host.spread).length() < 1)
}

pub fn foliage() -> List<Thicket> { ferns[..] + palms }

// The nearest place that the rules know of.
pub fn to_point(at: Vec2) -> Point {
  Point { x: at.x.round().to_int_clamped(0, 2047), y: at.y.round().to_int_clamped(0, 2047) }
}

pub fn to_place(point: Point) -> Vec2 { vec2(F32(point.x), F32(point.y)) }
