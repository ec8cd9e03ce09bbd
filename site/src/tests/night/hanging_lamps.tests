// Hanging lamps and taking them back, and what they do once they're hung.
import shading { vec2 }
import ../../game { Game }
import ../../river/banks
import ../../rules/clock { Clock }
import ../../rules/firefly { Firefly }
import ../../rules/flash { full_lesson }
import ../helpers/players { go_to, is_told, night_on, play_seconds, play_ticks }
import ../helpers/rivers { give_one_lesson, river_of, spot_by, teach }

// Checks that the press leaves the lantern and its beat alone, and returns how many lamps are left.
fn press_l(edit game: Game) -> Int {
  before = copy (game.world.lantern, game.misses)
  game.obey(:lamp)
  expect (game.world.lantern, game.misses) == before
  game.world.lamps.in_hand()
}

// Every tree is gold. Each has one firefly, which is where the arrows send the lantern.
fn golden_river() -> Game {
  var river = river_of(List.filled_by(banks.tree_count, tree => {
    at = banks.to_point(spot_by(tree))
    var fly = Firefly(at, :resident, Clock { hand: 0, tempo: 590 }, 240)
    teach(edit fly, 590, full_lesson - 60)
    List.filled(1, fly)
  }))

  give_one_lesson(edit river)
  night_on(river)
}

// How often each lamp flashes in ten beats. None may flash without the lantern.
fn flashes_in_ten_beats(edit game: Game) -> List<Int> {
  var counts = game.world.lamps.hung.map(_ => 0), beats = 0
  while beats < 10 {
    game.step()
    if game.world.lantern.age == 0 { beats += 1 }
    for k, lamp in game.world.lamps.hung {
      if lamp.age > 0 { continue }
      expect game.world.lantern.age == 0
      counts[k] += 1
    }
  }

  counts
}

test "a lamp is hung at a gold tree and taken back, and anywhere else it's refused" {
  var game = Game(1)
  go_to(edit game, vec2(770, 565))
  expect game.lamp_move() == :refuse(:not_gold) and press_l(edit game) == 5

  game.obey(:hold)
  play_seconds(edit game, 10)
  expect press_l(edit game) == 4
  expect game.world.lamps.hung.map(lamp => (lamp.tree, lamp.at.x, lamp.at.y)) == [(6, 770, 565)]
  expect press_l(edit game) == 5

  go_to(edit game, vec2(800, 60))
  expect game.lamp_move() == :refuse(:no_tree) and press_l(edit game) == 5
}

test "a sixth lamp is refused, any can be taken back, gold or not, and the next night has five" {
  var game = golden_river()
  for tree in 0..5 {
    go_to(edit game, spot_by(tree))
    expect press_l(edit game) == 4 - tree
  }

  go_to(edit game, spot_by(5))
  expect game.lamp_move() == :refuse(:none_left) and press_l(edit game) == 0

  play_seconds(edit game, 60)
  go_to(edit game, spot_by(2))
  expect game.survey.followers() == 0 and press_l(edit game) == 1
  expect game.world.lamps.hung.map(lamp => lamp.tree) == [0, 1, 3, 4]

  game.obey(:next_night)
  expect game.world.lamps.in_hand() == 5 and game.world.lamps.hung == []
}

test "a lamp that's hung in flight never goes to a tree that the lantern has left behind" {
  var game = golden_river()
  go_to(edit game, spot_by(banks.island))
  game.obey(:carry_to(vec2(1000, 565)))
  play_ticks(edit game, 17)
  expect game.lamp_move() == :hang(banks.island)
  game.step()
  expect game.survey.pupil() == banks.island and game.lamp_move() == :refuse(:no_tree)
}

test "lamps flash while they're joined, the advice says when they aren't, and their lessons end" {
  set_time_limit(8m)
  var game = Game(1)
  game.obey(:hold)
  go_to(edit game, vec2(770, 565), seconds: 8)
  expect is_told(game, "hang a lamp here") and press_l(edit game) == 4
  expect not is_told(game, "lamp")
  for (x, y, flashes) in [(270, 565, 10), (269, 565, 0), (935, 345, 0)] {
    go_to(edit game, vec2(F32(x), F32(y)))
    expect flashes_in_ten_beats(edit game) == [flashes]
    expect game.progress().is_cut_off == (flashes == 0)
  }

  for _ in 0..5 {
    go_to(edit game, vec2(668, 350))
    game.obey(:faster)
  }

  expect press_l(edit game) == 3
  go_to(edit game, vec2(935, 345))
  expect flashes_in_ten_beats(edit game) == [10, 10]

  go_to(edit game, vec2(1432, 325))
  expect flashes_in_ten_beats(edit game) == [0, 0] and is_told(game, "That's too slow")
  for _ in 0..5 { game.obey(:faster) }
  play_seconds(edit game, 1)
  expect is_told(game, "A lamp is cut off")

  go_to(edit game, vec2(935, 345))
  game.obey(:hold)
  while game.world.lantern.age < 60 * 60 {
    game.step()
    expect game.world.lamps.hung.all(lamp => lamp.age == game.world.lantern.age)
  }

  expect game.world.swarm.flies.all(fly => fly.lesson == 0)
}
