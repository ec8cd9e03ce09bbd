// The river, its plants and its fireflies are drawn where they belong.
import shading { vec2 }
import test_tabs { BrowserTab, wait }
import ../../paint/wings
import ../../river/banks
import ../../river/crossings
import ../../river/meals
import ../../rules/clock
import ../../world { World }
import ../helpers/pixels { Color, color_at, draw, light_at, tint_of }
import ../helpers/rivers { run }
import ../helpers/tabs { open_river }

with test_tabs

// The colors at the perches of a few of the island's fireflies, whose first beat comes at this
// tick.
fn colors_of_those_due(tab: BrowserTab, tick: Int) -> List<Color> {
  World(1).swarm.flies
    .filter(
      fly => fly.clock.tempo is 472..=488
        and (clock.dial - fly.clock.hand) / fly.clock.tempo == tick
    )
    .map(fly => color_at(tab, fly.at.x, fly.at.y))
}

// The world that a tab is showing, if nobody has touched it, after this wait and a `draw`.
fn world_after(time: Duration) -> World {
  var world = World(1)
  run(edit world, (time + 400ms).ms() * 60 / 1000)
  world
}

test "the moon is in a dark sky, and the river mirrors the afterglow" {
  set_time_limit(8m)
  tab = open_river()
  draw(tab)
  expect color_at(tab, 992, 116).red > 200 and color_at(tab, 500, 40).red < 60

  afterglow = color_at(tab, 800, 335)
  expect afterglow.red > 120 and afterglow.red > afterglow.blue
  expect color_at(tab, 800, 420).red > color_at(tab, 560, 880).red + 50
}

test "trees and palms stand dark against the dusk, and are mirrored in the water" {
  set_time_limit(8m)
  tab = open_river()
  draw(tab)
  (trunk, reflection, open_water) =
    (color_at(tab, 785, 630), color_at(tab, 740, 810), color_at(tab, 740, 730))
  expect trunk.red < 20 and open_water.red > 40 and reflection.red < open_water.red - 15
  for palm in banks.palms {
    expect color_at(tab, palm.center.x, palm.center.y + 25).red < 20
  }
}

test "every fern is green, where the crown's leaves are dark" {
  set_time_limit(8m)
  tab = open_river()
  draw(tab)
  for fern in banks.ferns {
    spots = List.filled_by(9, k => (fern.center.x + k * 3 - 12, fern.center.y - fern.radius / 2))
    colors = spots.map(((x, y)) => color_at(tab, x, y))
    expect colors.any(color => color.green > 80 and color.green > color.blue + 25)
  }
}

test "a pink lotus floats under each tree, where its fireflies feed" {
  set_time_limit(8m)
  tab = open_river()
  draw(tab)
  for tree in 0..banks.tree_count {
    flower = banks.to_point(meals.flower(tree, 2))
    petals = color_at(tab, flower.x, flower.y - 3)
    expect petals.red > 90 and petals.red > petals.green
  }
}

test "fireflies light up on their perches when their beat comes" {
  set_time_limit(8m)
  tab = open_river()
  draw(tab)
  expect colors_of_those_due(tab, 14).any(color => color.blue > 230)
  waiting = colors_of_those_due(tab, 50)
  expect not waiting.is_empty() and waiting.all(color => color.blue < 150)
}

test "the long exposure colors the slow island blue, and the quickest tree orange" {
  set_time_limit(8m)
  tab = open_river()
  wait(6s)
  draw(tab)
  (slow, quick) = (tint_of(tab, banks.island), tint_of(tab, 1))
  expect slow.blue > slow.red * 2 and slow.blue > 300
  expect quick.red > quick.green > quick.blue and quick.red > 300
}

test "a wanderer crosses the water, and leaves a trail" {
  set_time_limit(8m)
  tab = open_river()
  wait(6s)
  draw(tab)
  (world, crossing) = (world_after(6s), crossings.all[3])
  expect light_at(tab, crossing.place_at(world.now) - vec2(0, 2)) > 120
  expect light_at(tab, crossing.place_at(world.now) + vec2(0, 20)) < 100

  insect = wings.gather(world)[3]
  for side in [vec2(-4.5, 4.5), vec2(4.5, 4.5)] {
    wing = banks.to_point(insect.at - vec2(0, 2) + shading.direction(-insect.beat) * side)
    expect color_at(tab, wing.x, wing.y).blue > 140
  }

  trail = world.film.trails.filter(mark => world.haunts[mark.id] == :wandering(crossing))
  expect trail.last() is some(dash) and light_at(tab, dash.from.mix(dash.at, 0.2)) > 120
}
