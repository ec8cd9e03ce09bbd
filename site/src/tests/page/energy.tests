// The page shows the fireflies running out of energy.
import shading { vec2 }
import test_tabs { BrowserTab, css, wait }
import ../../game { Command, Game }
import ../../river/banks
import ../../rules/firefly { Firefly }
import ../helpers/pixels { color_at, draw, light_at }
import ../helpers/players { play_ticks }
import ../helpers/tabs { open_river }

with test_tabs

// A tab, and a copy of its game that's played alongside, to tell what each firefly is doing.
data Twins { tab: BrowserTab, game: Game }

fn Twins.new() -> Twins {
  var twins = Twins { tab: open_river(), game: Game(1) }
  for _ in 0..3 { twins.step_a_frame() }
  twins
}

fn Twins.step_a_frame(edit self) { play_ticks(edit @game, 6) }

fn Twins.play(edit self, frames: Int) {
  for _ in 0..frames { @step_a_frame() }
  wait(100ms * frames)
}

fn Twins.press(edit self, key: Str, command: Command) {
  @tab.press(key)
  @game.obey(command)
}

// Plays until this firefly is ready, and at the point of its beat where a flash is brightest.
// Returns how bright the picture is where it is.
fn Twins.light_on_beat(edit self, id: Size, is_ready: fn(Firefly) -> Bool) -> Int {
  for frames in 0..900 {
    @step_a_frame()
    fly = @game.world.swarm.flies[id]
    if is_ready(fly) and fly.clock.hand / fly.clock.tempo is 2..=5 {
      wait(100ms * frames)
      draw(@tab)

      // The moon shows that this is a picture, and not a blank.
      expect color_at(@tab, 992, 116).red > 200
      return light_at(@tab, banks.to_place(fly.at))
    }
  }

  panic("the firefly was never ready")
}

test "a held beat wears the island down, and its tag's bar turns red" {
  set_time_limit(15m)
  island = ".tags li:nth-child(7) [role=meter]"
  tab = open_river()
  tab.press("h")
  wait(130s - 300ms)
  expect tab.attribute(css(island), "aria-valuenow") is some("32" | "33" | "34")
  expect tab.count(css(".tags .low")) == 0

  wait(20s)
  expect tab.attribute(css(island), "aria-valuenow") is some("25" | "26" | "27")
  expect tab.count(css("{island}.low")) == 1
}

test "an empty firefly is drawn dark on its beat, on its perch and in flight, until it has fed" {
  set_time_limit(20m)
  var twins = Twins()
  flies = copy twins.game.world.swarm.flies
  id = flies.find_where(fly => (banks.to_place(fly.at) - vec2(740, 510)).length() < 6)
    else panic("the island is bare")
  perch = flies[id].at

  // A quick beat empties the island sooner.
  twins.press("h", :hold)
  for _ in 0..2 { twins.press("right", :to_right) }
  for _ in 0..90 {
    twins.play(7)
    twins.press("up", :faster)
  }

  expect twins.light_on_beat(id, fly => fly.energy < 9 and fly.rest > 0) > 230

  // The lantern stops. Within the minute, the island runs out and the long exposure fades.
  twins.press("h", :hold)
  twins.play(450)
  expect twins.light_on_beat(id, fly => fly.energy == 0 and fly.at == perch) < 150
  expect twins.light_on_beat(id, fly => fly.energy == 0 and fly.at.y > perch.y + 20) < 150
  expect twins.light_on_beat(id, fly => fly.energy > 0 and fly.rest > 0) > 230
}
