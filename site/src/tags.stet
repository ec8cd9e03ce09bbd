// Where the trees' tags go in the window. Sizes are in CSS pixels.
import shading { Camera2d, Vec2 }
import ./paint/camera
import ./river/banks

// The room that the widest tag needs, with its pointer.
const width = 60
const height = 28

// On a phone, the score and the controls take this much of the bottom of the window.
const footer = 130

pub type Side = left | right

// This is the tag's middle. It `points` off the window if that's where its tree's trunk is.
pub data Placement { x: Int, y: Int, points: Side? }

// A tag hangs on its tree's trunk. If the edge of the window would cut it off there, it stays at
// that edge, as nearly level with the trunk as the other tags allow.
pub fn place(view: Camera2d, window: Vec2) -> List<Placement> {
  (right, bottom) = (pixels(window.x), pixels(window.y))
  var tags = banks.trees.map(tree => {
    trunk = camera.uv_of(view, tree.foot.mix(tree.crown, 0.1)) * window
    points: Side? = if trunk.x < 0 { :left } else if trunk.x > window.x { :right } else { none }
    Placement { x: pixels(trunk.x), y: pixels(trunk.y), points }
  })

  // Those nearest the middle of the window have first choice.
  var settled = List<Placement>()
  for id in List.filled_by(tags.size, id => id).sorted_by(id => (tags[id].x - right / 2).abs()) {
    edit tag = tags[id]
    x = max(min(tag.x, right - width / 2), width / 2)
    if x != tag.x {
      neighbors = settled.filter(other => (other.x - x).abs() < width).map(other => other.y)
      (tag.x, tag.y) = (x, free_level(tag.y, bottom - footer - height / 2, neighbors))
    }

    settled.push(tag)
  }

  tags
}

fn pixels(length: F32) -> Int { length.round().to_int_clamped(-99_999, 99_999) }

fn free_level(wanted: Int, lowest: Int, taken: [Int]) -> Int {
  levels = [wanted, lowest][..] + taken.flat_map(y => [y - height, y + height])
  free = levels.filter(y => y <= lowest and taken.all(other => (other - y).abs() >= height))
  free.min_by(y => (y - wanted).abs()) else panic("there's always room above the others")
}
