// Small rivers that are made to order, and ways to run a river without a game around it.
import shading { Vec2, vec2 }
import ../../river/banks { TreeId }
import ../../river/crossings
import ../../river/haunt { Haunt }
import ../../rules/clock { Clock, Hand, Tempo }
import ../../rules/firefly { Energy, Firefly }
import ../../rules/flash { Flash, Lesson }
import ../../rules/sight { Point }
import ../../world { World }

// Where the arrows send the lantern for this tree.
pub fn spot_by(tree: TreeId) -> Vec2 { banks.trees[tree].crown + vec2(0, 45) }

// A firefly that perches this far to the right of where the lantern starts.
pub fn resident(distance: u8, hand: Hand = 0, tempo: Tempo = 590, energy: Energy = 240) -> Firefly {
  Firefly(Point { x: 660 + distance, y: 490 }, :resident, Clock { hand, tempo }, energy)
}

// Shows it the lantern's flash, from its own perch.
pub fn teach(edit fly: Firefly, tempo: Tempo, lesson: Lesson) {
  fly.notice(Flash { at: fly.at, source: :lantern, tempo, lesson }, [])
}

// A river that has just these fireflies in each tree. Its wanderers are all empty.
pub fn river_of(trees: [List<Firefly>]) -> World {
  var all = List<Firefly>(), haunts = List<Haunt>()
  for tree, flies in trees {
    all.extend(flies)
    haunts.append(flies.map(fly => Haunt.perch(tree, banks.to_place(fly.at))))
  }

  for crossing in crossings.all {
    at = banks.to_point(crossing.place_at(0))
    all.push(Firefly(at, :wanderer, Clock { hand: 0, tempo: 300 }, 0))
    haunts.push(:wandering(crossing))
  }

  world.settled_by(all, haunts)
}

// The first tree has these fireflies. Each of the others has one, which the lantern can't reach.
pub fn river_by(take flies: List<Firefly>) -> World {
  var trees = List.filled(9, List.filled(1, resident(200)))
  trees[0] = flies
  river_of(trees)
}

// Every tree has one firefly, which learns the player's tempo on the next step.
pub fn willing_river() -> World {
  var river = river_of(List.filled(9, List.filled(1, resident(50))))
  give_one_lesson(edit river)
  river
}

// The next step is the second of two taps at sixty a minute. No firefly has seen the first.
pub fn give_one_lesson(edit river: World) {
  river.lantern.tap()
  for _ in 0..60 { _ = river.lantern.tick() }
  river.lantern.tap()
}

pub fn run(edit river: World, ticks: Int) {
  for _ in 0..ticks { river.step() }
}

// For each beat, it taps the lantern and then lets `gap` ticks pass.
pub fn conduct(edit river: World, gap: Int, beats: Int = 1) {
  for _ in 0..beats {
    river.lantern.tap()
    run(edit river, gap)
  }
}

// The fireflies that flashed on the latest step.
pub fn flashing(river: World) -> List<Size> {
  river.film.latest.filter(mark => mark.made_at == river.now).map(mark => mark.id)
}
