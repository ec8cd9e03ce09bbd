// The lamps that the player hangs in the trees, which repeat the lantern's flashes.
import ./river/banks { TreeId }
import ./rules/flash { Flash }
import ./rules/sight { Point, Thicket }

pub const lamps_a_night = 5
const sight_range = 500

// `age` counts the ticks since its latest flash.
pub data Lamp { tree: TreeId, at: Point, age: Size = 100_000 }

pub type Lamps { pub readonly hung: List<Lamp> = [] }

pub fn Lamps.new() -> Lamps { Lamps {} }

pub fn Lamps.in_hand(self) -> Int { lamps_a_night - @hung.size }

pub fn Lamps.has_one_in(self, tree: TreeId) -> Bool { @hung.any(lamp => lamp.tree == tree) }

pub fn Lamps.hang(edit self, tree: TreeId, at: Point) {
  require @in_hand() > 0 and not @has_one_in(tree)

  @hung.push(Lamp { tree, at })
}

pub fn Lamps.take_back(edit self, tree: TreeId) { @hung.retain(lamp => lamp.tree != tree) }

// For each lamp, the place of the light that it takes the beat from, or none if it's cut off.
pub fn Lamps.leaders(self, lantern: Point, foliage: [Thicket]) -> List<Point?> {
  places = @hung.map(lamp => lamp.at)
  var leaders = places.map(at => if sees(at, lantern, foliage) { some(lantern) } else { none })
  loop {
    (follower, leader) = next_link(places, leaders, foliage) else break
    leaders[follower] = places[leader]
  }

  leaders
}

// A lamp that hasn't been joined yet, and a joined one that it sees.
fn next_link(places: [Point], leaders: [Point?], foliage: [Thicket]) -> (Size, Size)? {
  for follower, eye in places {
    for leader, light in places {
      is_open = leaders[follower] is none and leaders[leader] is not none
      if is_open and sees(eye, light, foliage) { return (follower, leader) }
    }
  }

  none
}

fn sees(lamp: Point, light: Point, foliage: [Thicket]) -> Bool {
  sight.can_see(lamp, light, sight_range, foliage)
}

// Lets one tick pass, in which the lantern may have flashed. Returns the lamps' flashes.
pub fn Lamps.tick(edit self, lantern: Flash?, foliage: [Thicket]) -> List<Flash> {
  for edit lamp in @hung { lamp.age += 1 }
  light = lantern else return []
  leaders = @leaders(light.at, foliage)
  for k, edit lamp in @hung {
    if leaders[k] is not none { lamp.age = 0 }
  }

  @hung.filter(lamp => lamp.age == 0).map(lamp => Flash { ..light, at: lamp.at })
}
