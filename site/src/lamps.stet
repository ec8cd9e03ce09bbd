// The lamps that the player hangs in the trees, which repeat the lantern's flashes.
import ./river/banks { TreeId }
import ./rules/chains
import ./rules/flash { Flash }
import ./rules/sight { Point, Thicket }

pub const lamps_a_night = 5

// `age` counts the ticks since its latest flash.
pub data Lamp { tree: TreeId, at: Point, age: Size = 100_000 }

pub type Lamps { pub readonly hung: List<Lamp> = [] }
  // There are only five, and no tree has two.
  claim @hung.size <= 5
  claim every later, lamp in @hung {
    every earlier in 0..later { @hung[earlier].tree != lamp.tree }
  }

pub fn Lamps.new() -> Lamps { Lamps {} }

pub fn Lamps.in_hand(self) -> Int { lamps_a_night - @hung.size }

pub fn Lamps.has_one_in(self, tree: TreeId) -> Bool { @hung.any(lamp => lamp.tree == tree) }

pub fn Lamps.hang(edit self, tree: TreeId, at: Point) {
  require @in_hand() > 0 and not @has_one_in(tree)

  @hung.push(Lamp { tree, at })
}

pub fn Lamps.take_back(edit self, tree: TreeId) { @hung.retain(lamp => lamp.tree != tree) }

pub fn Lamps.places(self) -> List<Point> { @hung.map(lamp => lamp.at) }

// Over one tick, the lamps stay where they are. One flashes exactly when the lantern does, from
// `beat`, and the two are joined.
pub spec fn have_relayed(before: Lamps, after: Lamps, beat: Point?, foliage: [Thicket]) -> Bool {
  after.hung.size == before.hung.size and every k, was in before.hung {
    flashes = beat is some(lantern) and chains.is_joined(k, before.places(), lantern, foliage)
    now = after.hung[k]
    now.tree == was.tree and now.at == was.at and now.age == (if flashes { 0 } else { was.age + 1 })
  }
}

// Lets one tick pass, in which the lantern may have flashed. Returns the lamps' flashes.
pub fn Lamps.tick(edit self, lantern: Flash?, foliage: [Thicket]) -> List<Flash> {
  claim have_relayed(old self, self, lantern.map(light => light.at), foliage)

  // Each lamp that flashes does so just once, with the lantern's own flash.
  claim match lantern {
    some(light) =>
      result == @hung.filter(lamp => lamp.age == 0).map(lamp => Flash { ..light, at: lamp.at })
    none => result.is_empty()
  }

  for edit lamp in @hung { lamp.age += 1 }
  light = lantern else return []
  leaders = chains.leaders(@places(), light.at, foliage)
  for k, edit lamp in @hung {
    if leaders[k] is not none { lamp.age = 0 }
  }

  @hung.filter(lamp => lamp.age == 0).map(lamp => Flash { ..light, at: lamp.at })
}
