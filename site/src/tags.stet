// Where the trees' tags go in the window. Sizes are in CSS pixels.
import shading { Camera2d, Vec2 }
import ./paint/camera
import ./river/banks

// Half of the room that the widest tag needs, with its pointer.
const half_width = 30
const half_height = 14

pub type Side = left | right

// This is the tag's middle. It `points` off the window if that's where its tree's trunk is.
pub data Placement { x: Int, y: Int, points: Side? }

pub data Area { left: Int, top: Int, right: Int, bottom: Int }

// A tag hangs on its tree's trunk. If it would be cut off there, or meet another tag or an area
// that's `taken`, it goes to the nearest clear place. A window that's too small may have none.
pub fn place(view: Camera2d, window: Vec2, taken: [Area]) -> List<Placement> {
  whole = Area { left: 0, top: 0, right: pixels(window.x), bottom: pixels(window.y) }
  var tags = banks.trees.map(tree => {
    trunk = camera.uv_of(view, tree.foot.mix(tree.crown, 0.1)) * window
    points: Side? = if trunk.x < 0 { :left } else if trunk.x > window.x { :right } else { none }
    Placement { x: pixels(trunk.x), y: pixels(trunk.y), points }
  })

  // Those nearest the middle of the window have first choice.
  var settled: List<Area> = taken
  for id in List
      .filled_by(tags.size, id => id)
      .sorted_by(id => (tags[id].x - whole.right / 2).abs()) {
    edit tag = tags[id]
    tag.x = max(min(tag.x, whole.right - half_width), half_width)
    if nearest_clear_place(tag, whole, settled) is some(clear) { tag = clear }
    settled.push(tag.area())
  }

  tags
}

fn pixels(length: F32) -> Int { length.round().to_int_clamped(-99_999, 99_999) }

fn Placement.area(self) -> Area {
  Area {
    left: @x - half_width,
    top: @y - half_height,
    right: @x + half_width,
    bottom: @y + half_height,
  }
}

fn Area.holds(self, other: Area) -> Bool {
  @left <= other.left and other.right <= @right and @top <= other.top and other.bottom <= @bottom
}

fn Area.is_over_or_under(self, other: Area) -> Bool { @left < other.right and other.left < @right }

fn Area.is_level_with(self, other: Area) -> Bool { @top < other.bottom and other.top < @bottom }

// A tag that has to move goes no farther than it must, so it ends up against something. That leaves
// only a few columns to try: its own, and those just to the left and right of each area.
fn nearest_clear_place(wanted: Placement, whole: Area, taken: [Area]) -> Placement? {
  if wanted.is_clear(whole, taken) { return wanted }
  beside = taken.flat_map(area => [area.left - half_width, area.right + half_width])
  var clear = List<Placement>()
  for x in [wanted.x][..] + beside {
    add_clear_places(edit clear, Placement { ..wanted, x }, whole, taken)
  }

  clear.min_by(tag => cost_of_moving(wanted, tag))
}

// A column has as few heights to try: the tag's own, and those just over and under each area.
fn add_clear_places(edit clear: List<Placement>, tag: Placement, whole: Area, taken: [Area]) {
  column = taken.filter(area => area.is_over_or_under(tag.area()))
  edges = column.flat_map(area => [area.top - half_height, area.bottom + half_height])
  for y in [tag.y][..] + edges {
    moved = Placement { ..tag, y }
    if moved.is_clear(whole, column) { clear.push(moved) }
  }
}

fn Placement.is_clear(self, whole: Area, taken: [Area]) -> Bool {
  own = @area()
  whole.holds(own) and not taken.any(area => area.is_level_with(own) and area.is_over_or_under(own))
}

// The first number counts before the second. A tag that points off the window keeps as near to the
// edge as it can. After that, the shorter move is better, and its square is enough to tell.
fn cost_of_moving(from: Placement, to: Placement) -> (Int, Int) {
  (across, down) = ((to.x - from.x).abs(), (to.y - from.y).abs())
  (if from.points is none { 0 } else { across }, across * across + down * down)
}
