import random
import shading { Vec2 }
import test_tabs { BrowserTab, css, open_blank_tab, wait }
import ./game { Command, Game }
import ./paint/finale
import ./paint/wings
import ./tests/helpers/players { Hand, play_seconds, play_ticks }
import ./tests/helpers/rivers { run }
import ./river/banks
import ./river/crossings
import ./river/meals
import ./rules/clock
import ./rules/firefly { Firefly }
import ./world { World }

with test_tabs

data Color { red: Int, green: Int, blue: Int }

// The window is half the size of the map. Drawing is slow, so it's off until a test calls `draw`.
pub fn open_river(has_touch_screen: Bool = false) -> BrowserTab {
  tab = open_blank_tab()
  if has_touch_screen { tab.add_touch_screen() }
  tab.add_gpu()
  tab.resize(800, 450)
  tab.set_frame_rate(10)
  tab.visit("/")
  tab.set_gpu_drawing(false)
  wait(300ms)
  tab
}

fn draw(tab: BrowserTab) {
  tab.set_gpu_drawing(true)
  wait(100ms)
  tab.set_gpu_drawing(false)
}

// The color at a place on the map.
fn color_at(tab: BrowserTab, x: Int, y: Int) -> Color {
  color = tab.color_at(css("canvas"), F64(x) / 2.0, F64(y) / 2.0)
  Color { red: color.r, green: color.g, blue: color.b }
}

// The colors at the perches of a few of the island's fireflies, whose first beat comes at this
// tick.
fn colors_of_those_due(tab: BrowserTab, tick: Int) -> List<Color> {
  World(1).swarm.flies
    .filter(
      fly => fly.clock.tempo is 472..=488
        and (clock.dial - fly.clock.hand) / fly.clock.tempo == tick
    )
    .map(fly => color_at(tab, fly.at.x, fly.at.y))
}

test "fireflies light up on their perches when their beat comes" {
  set_time_limit(8m)
  tab = open_river()
  draw(tab)
  expect colors_of_those_due(tab, 14).any(color => color.blue > 230)
  waiting = colors_of_those_due(tab, 50)
  expect not waiting.is_empty() and waiting.all(color => color.blue < 150)
}

test "the moon is in a dark sky, and the river mirrors the afterglow" {
  set_time_limit(8m)
  tab = open_river()
  draw(tab)
  expect color_at(tab, 992, 116).red > 200 and color_at(tab, 500, 40).red < 60

  afterglow = color_at(tab, 800, 335)
  expect afterglow.red > 120 and afterglow.red > afterglow.blue
  expect color_at(tab, 800, 420).red > color_at(tab, 560, 880).red + 50
}

test "trees and palms stand dark against the dusk, and are mirrored in the water" {
  set_time_limit(8m)
  tab = open_river()
  draw(tab)
  (trunk, reflection, open_water) =
    (color_at(tab, 785, 630), color_at(tab, 740, 810), color_at(tab, 740, 730))
  expect trunk.red < 20 and open_water.red > 40 and reflection.red < open_water.red - 15
  for palm in banks.palms {
    expect color_at(tab, palm.center.x, palm.center.y + 25).red < 20
  }
}

test "every fern is green, where the crown's leaves are dark" {
  set_time_limit(8m)
  tab = open_river()
  draw(tab)
  for fern in banks.ferns {
    spots = List.filled_by(9, k => (fern.center.x + k * 3 - 12, fern.center.y - fern.radius / 2))
    colors = spots.map(((x, y)) => color_at(tab, x, y))
    expect colors.any(color => color.green > 80 and color.green > color.blue + 25)
  }
}

// The sum of the colors along a line through a tree's crown.
fn tint_of(tab: BrowserTab, tree: banks.TreeId) -> Color {
  crown = banks.to_point(banks.trees[tree].crown)
  colors = List.filled_by(8, k => color_at(tab, crown.x - 40 + k * 8, crown.y - 20))
  Color {
    red: colors.sum(c => c.red),
    green: colors.sum(c => c.green),
    blue: colors.sum(c => c.blue),
  }
}

test "the long exposure colors the slow island blue, and the quickest tree orange" {
  set_time_limit(8m)
  tab = open_river()
  wait(6s)
  draw(tab)
  (slow, quick) = (tint_of(tab, banks.island), tint_of(tab, 1))
  expect slow.blue > slow.red * 2 and slow.blue > 300
  expect quick.red > quick.green > quick.blue and quick.red > 300
}

pub fn touch(tab: BrowserTab, x: Int, y: Int) {
  tab.point_at(css("canvas"), F64(x) / 2.0, F64(y) / 2.0)
  tab.pointer_down()
  tab.pointer_up()
}

test "the lantern floats to a touch and flashes, and a palm casts a shadow in its light" {
  set_time_limit(8m)
  tab = open_river()
  touch(tab, 334, 374)
  wait(2s)
  draw(tab)
  expect color_at(tab, 334, 374).red > 230 and color_at(tab, 660, 490).red < 150
  (in_sight, hidden) = (color_at(tab, 350, 420), color_at(tab, 334, 300))

  touch(tab, 334, 374)
  draw(tab)
  expect color_at(tab, 350, 420).red > in_sight.red + 40
  expect color_at(tab, 334, 300).red < hidden.red + 5
}

// The world that a tab is showing, if nobody has touched it, after this wait and a `draw`.
fn world_after(time: Duration) -> World {
  var world = World(1)
  run(edit world, (time + 400ms).ms() * 60 / 1000)
  world
}

fn light_at(tab: BrowserTab, place: Vec2) -> Int {
  color = color_at(tab, banks.to_point(place).x, banks.to_point(place).y)
  max(color.red, max(color.green, color.blue))
}

test "a wanderer crosses the water, and leaves a trail" {
  set_time_limit(8m)
  tab = open_river()
  wait(6s)
  draw(tab)
  (world, crossing) = (world_after(6s), crossings.all[3])
  expect light_at(tab, crossing.place_at(world.now) - vec2(0, 2)) > 120
  expect light_at(tab, crossing.place_at(world.now) + vec2(0, 20)) < 100

  insect = wings.gather(world)[3]
  for side in [vec2(-4.5, 4.5), vec2(4.5, 4.5)] {
    wing = banks.to_point(insect.at - vec2(0, 2) + shading.direction(-insect.beat) * side)
    expect color_at(tab, wing.x, wing.y).blue > 140
  }

  trail = world.film.trails.filter(mark => world.haunts[mark.id] == :wandering(crossing))
  expect trail.last() is some(dash) and light_at(tab, dash.from.mix(dash.at, 0.2)) > 120
}

test "a pink lotus floats under each tree, where its fireflies feed" {
  set_time_limit(8m)
  tab = open_river()
  draw(tab)
  for tree in 0..banks.tree_count {
    flower = banks.to_point(meals.flower(tree, 2))
    petals = color_at(tab, flower.x, flower.y - 3)
    expect petals.red > 90 and petals.red > petals.green
  }
}

test "tapping by the island shows the tempo, and wins its tag" {
  set_time_limit(8m)
  tab = open_river()
  expect tab.texts(css(".tags li")) == ["57", "69", "44", "51", "46", "64", "48", "54", "60"]
  expect tab.texts(css(".score dd")) == ["–", "0 of 9", "5"]
  expect tab.is_visible("Tap the lantern, or press Space, each time the ring closes on it.")

  for _ in 0..6 {
    touch(tab, 720, 520)
    wait(1200ms)
  }

  expect tab.texts(css(".score dd")) == ["50", "1 of 9", "5"]
  expect tab.texts(css(".following")) == ["49 , following , in step"]
  expect tab.attribute(css(".following [role=meter]"), "aria-valuenow") == "74"

  // The tag is on the island's trunk.
  tag = tab.bounding_box(css(".following"))
  expect tag.x < 392.0 < tag.x + tag.width and tag.y < 328.0 < tag.y + tag.height

  expect not tab.has_text(css(".advice"), "Tap the lantern")
  wait(2s)
  expect tab.has_text(css(".advice"), "Tap the lantern")
}

test "taps that the island rests through are told to come early, and one that does wins it" {
  set_time_limit(8m)
  tab = open_river()
  for _ in 0..3 {
    tab.press("space")
    wait(1200ms)
  }

  tab.press("space")
  wait(1000ms)
  expect tab.texts(css(".score dd"))[1] == "0 of 9"
  expect tab.texts(css(".advice")) == [
    "Your taps aren't getting through to this tree. Tap once a fifth of a second early, as the ring closes, and carry on evenly.",
  ]

  tab.press("space")
  wait(1200ms)
  expect tab.texts(css(".score dd")) == ["49", "1 of 9", "5"]
  expect not tab.has_text(css(".advice"), "getting through")
}

// A copy of the game is played alongside, to tell when each tap is due. A test's wait always ends
// with a frame, so taps that fall between two frames are left to pacing.tests.
test "at 15 frames a second, taps 50 ms to either side of the ring keep the beat, by key or by touch" {
  set_time_limit(15m)
  is_by_touch = each(false, true)
  tab = open_river()
  tab.set_frame_rate(15)
  var twin = Game(1), hand = Hand { wobble: [3, -3] }, waited = 300ms
  play_seconds(edit twin, 4)
  while twin.world.now < 15 * 60 {
    taps = hand.taps
    hand.follow_the_ring(edit twin)
    if hand.taps == taps { continue }
    mid_tick = Duration.from_ms(twin.world.now * 1000 / 60 - 8)
    wait(mid_tick - replace(edit waited, mid_tick))
    if is_by_touch { touch(tab, 660, 490) } else { tab.press("space") }
    if taps > 2 { expect tab.texts(css(".score dd"))[0] == "49" }
  }

  expect tab.has_text(css(".tags li:nth-child(7)"), "following")
}

test "without a GPU, the page says what it needs" {
  tab = open_blank_tab()
  tab.visit("/")
  wait(100ms)
  expect tab.is_visible("This page needs a browser that has WebGPU.")
}

test "the night goes on from where it was when a lost GPU comes back" {
  set_time_limit(8m)
  tab = open_river()
  touch(tab, 500, 100)
  wait(2s)
  tab.lose_gpu(missing_for: 1s)
  wait(2500ms)
  draw(tab)
  expect color_at(tab, 500, 100).red > 230
}

pub fn shown_tempo(tab: BrowserTab) -> Text {
  wait(400ms)
  tab.texts(css(".score dd"))[0]
}

test "the buttons and keys hold a beat and change it, and Space takes it back" {
  set_time_limit(8m)
  tab = open_river()
  tab.click("Sound")
  expect tab.attribute("Sound", "aria-pressed") == "true"
  tab.click("Hold the beat")
  expect shown_tempo(tab) == "49"
  tab.click("Faster")
  tab.press("up")
  expect shown_tempo(tab) == "51"
  tab.press("down")
  touch(tab, 770, 560)
  tab.click("Slower")
  expect shown_tempo(tab) == "49" and tab.attribute("Hold the beat", "aria-pressed") == "true"

  for _ in 0..3 {
    tab.press("space")
    wait(500ms)
  }

  expect shown_tempo(tab) == "120" and tab.attribute("Hold the beat", "aria-pressed") == "false"
}

test "the advice gives up on a held beat that teaches nothing, and on waiting for the wanderers" {
  set_time_limit(8m)
  tab = open_river()
  for _ in 0..2 { tab.press("right") }
  wait(3700ms)
  tab.press("h")
  wait(6s)
  for press in 0..35 {
    tab.press(if press < 25 { "up" } else { "down" })
    wait(250ms)
  }

  wait(10s)
  expect tab.texts(css(".advice")) == [
    "The held beat is getting nowhere with this tree. Stop holding it (H), and tap as the ring closes.",
  ]

  for _ in 0..2 { tab.click("Next night") }
  tab.press("h")
  wait(30s)
  expect tab.has_text(
    css(".advice"),
    "Go to the small tree on the right, which can learn your tempo.",
  )
}

test "an H that's kept down holds the beat, and doesn't let it go again" {
  set_time_limit(8m)
  tab = open_river()
  tab.key_down("h")
  tab.key_repeat("h")
  wait(100ms)
  expect tab.attribute("Hold the beat", "aria-pressed") == "true"
}

test "the buttons open the help, and start a night with other tempos" {
  set_time_limit(8m)
  tab = open_river()
  tab.click("How to play")
  expect tab.is_visible("Bring all nine trees to one beat") and tab.is_visible("Tap the lantern")
  expect tab.has_text(css("dialog"), "tap an even beat of your own that's slightly quicker")
  expect tab.has_text(css("dialog"), "You have five lamps")
  expect tab.has_text(css("dialog"), "three beats running to earn the great flash")
  expect tab.has_text(css("dialog"), "call for an encore") and tab.is_visible("Call for an encore")
  tab.click("Back to the river")

  first_night = tab.texts(css(".tags li"))
  tab.click("Next night")
  wait(200ms)
  expect tab.texts(css(".tags li")) != first_night
  expect tab.texts(css(".tags li")).sorted() == first_night.sorted()
}

// It goes from the slowest tree to the quickest, and calls on the far end so as not to lose it.
fn win_the_first_night(tab: BrowserTab) {
  tab.press("h")
  for (tree, steps) in [(2, 0), (3, 1), (7, 1), (0, 3), (8, 3), (4, 1), (5, 2), (1, 3)] {
    crown = banks.to_point(banks.trees[tree].crown)
    touch(tab, crown.x, crown.y + 45)
    for _ in 0..steps {
      wait(3s)
      tab.press("up")
    }

    wait(8s)
  }
}

test "winning all nine trees is announced, and sends up sky lanterns" {
  set_time_limit(15m)
  tab = open_river()
  win_the_first_night(tab)
  wait(5s)
  expect tab.is_visible("Night 1 won")
    and tab.texts(css(".advice")) == [
      "The whole river keeps your beat. For the great flash, go to the big tree at the top left, which is out of step.",
    ]
  expect tab.texts(css(".score dd")) == ["63", "9 of 9", "5", "7 of 9", "1:39"]

  // The page counts its followers four times a second, so it was won at one of these ticks.
  draw(tab)
  expect [5940, 5955, 5970, 5985].any(won_at => shows_sky_lanterns(tab, 111 * 60 + 24, won_at))
  expect_no_encore(tab)
}

fn shows_sky_lanterns(tab: BrowserTab, now: Int, won_at: Int) -> Bool {
  large = finale.gather(now, won_at).filter(one => one.size > 8 and one.opacity == 1)
  places = large.map(one => banks.to_point(one.at))
  places.size > 2 and places.all(at => color_at(tab, at.x, at.y).red > 200)
}

test "on a phone, the view pans after the lantern, and the buttons fit" {
  set_time_limit(8m)
  tab = open_on_a_phone()
  tab.point_at(css("canvas"), 360.0, 200.0)
  tab.pointer_down()
  tab.pointer_up()
  wait(3s)
  draw(tab)
  expect tab.color_at(css("canvas"), 281.0, 200.0).r > 230
  expect tab.bounding_box(css(".controls")).width < 360.0
}

test "on a phone, all nine tags show, and are clear of each other, the score and the controls" {
  set_time_limit(8m)
  tab = open_river()

  // The smaller phone shows more of the river, so it never loses sight of the island.
  (width, height, left_behind) = each((375, 750, 5), (320, 568, 4))
  tab.resize(width, height)
  tab.press("h")
  for (presses, lefts, rights) in [(0, 2, 2), (6, left_behind, 0)] {
    for _ in 0..presses { tab.press("right") }
    wait(5s)
    expect tab.count(css("[data-points=left]")) == lefts
    expect tab.count(css("[data-points=right]")) == rights

    expect_a_clear_layout(tab, width, height)
  }
}

// The words, the tags and the buttons are all wholly in the window, and none covers another.
fn expect_a_clear_layout(tab: BrowserTab, width: Int, height: Int) {
  for parts in [".score, .controls", ".score > div, .controls > button"] {
    boxes = tab.bounding_boxes(css("h1, .advice, .tags li, {parts}"))
    expect boxes.size >= 13
    for k, box in boxes {
      expect 0.0 <= box.x and box.x + box.width <= F64(width)
      expect 0.0 <= box.y and box.y + box.height <= F64(height)
      expect (width, height, boxes[..k].filter(other => other.overlaps(box))) == (width, height, [])
    }
  }

  expect not tab.overflows_horizontally(css("h1, .advice, .score > div, .controls > button"))
}

fn expect_clear_windows(tab: BrowserTab, windows: [(Int, Int)]) {
  for (width, height) in windows {
    tab.resize(width, height)
    wait(100ms)
    expect_a_clear_layout(tab, width, height)
  }
}

const roomy = [(375, 750), (320, 568), (640, 360), (768, 1024), (1280, 720)]
const sideways = [(844, 340), (915, 360), (800, 360), (780, 310), (667, 325)]
const short_and_narrow = [(360, 512), (320, 454)]

test "at dusk in a short, narrow window, the advice takes two lines at most, and all is clear" {
  set_time_limit(8m)
  tab = open_river()
  for window in short_and_narrow {
    expect_clear_windows(tab, [window])
    expect tab.has_text(css(".advice"), "each time the ring closes on it")
    expect tab.bounding_box(css(".advice")).height < 46.0
  }
}

test "at dusk, all is clear on a phone that's held sideways, and in roomier windows" {
  set_time_limit(8m)
  expect_clear_windows(open_river(), sideways[..] + roomy)
}

// A phone's view pans after the lantern, so this is how far right the lantern has gone, if it has
// gone far. It's 0 at the start, and is much quicker to read than a pixel.
fn pan_of(tab: BrowserTab) -> Int {
  wait(2s)
  (175.0 - tab.bounding_box(css(".tags li:nth-child(7)")).x).to_int_clamped(-999, 999) / 30
}

fn open_on_a_phone() -> BrowserTab {
  tab = open_river()
  tab.resize(375, 750)
  wait(200ms)
  tab
}

test "a pointer carries the lantern just while it's down, whatever another one does" {
  set_time_limit(8m)
  (lifted, kept) = each((1, 2), (2, 1))
  is_interrupted = each(false, true)
  tab = open_on_a_phone()
  tab.finger_down(css("canvas"), 180.0, 200.0)
  tab.finger_down(css("canvas"), 200.0, 200.0, finger: 2)
  tab.point_at(css("canvas"), 10.0, 200.0)
  expect pan_of(tab) == 0

  tab.finger_up(finger: lifted)
  tab.finger_move(css("canvas"), 360.0, 200.0, finger: kept)
  carried = pan_of(tab)
  expect carried > 0

  if is_interrupted { tab.cancel_touch() } else { tab.finger_up(finger: kept) }
  tab.point_at(css("canvas"), 20.0, 200.0)
  expect pan_of(tab) == carried
}

test "a right click doesn't tap the lantern" {
  set_time_limit(8m)
  tab = open_river()
  tab.right_click(css("canvas"))
  wait(1s)
  tab.right_click(css("canvas"))
  expect shown_tempo(tab) == "–"
}

test "a ring closes in on the lantern" {
  set_time_limit(8m)
  tab = open_river()
  touch(tab, 700, 100)

  // This is a pause, so the two touches don't give the ring a tempo of their own.
  wait(3s)
  touch(tab, 700, 100)
  wait(400ms)
  draw(tab)
  early = ring_radius(tab)
  wait(200ms)
  draw(tab)
  expect 20 < ring_radius(tab) < early - 8
}

// The lantern's own glow fades outward, so the ring is where the light jumps up again.
fn ring_radius(tab: BrowserTab) -> Int {
  greens = List.filled_by(16, k => color_at(tab, 718 + k * 2, 100).green)
  for k in 1..16 {
    if greens[k] > greens[k - 1] + 10 { return 18 + k * 2 }
  }

  0
}

// A tab, and a copy of its game that's played alongside, to tell what each firefly is doing.
data Twins { tab: BrowserTab, game: Game }

fn Twins.new() -> Twins {
  var twins = Twins { tab: open_river(), game: Game(1) }
  for _ in 0..3 { twins.step_a_frame() }
  twins
}

fn Twins.step_a_frame(edit self) { play_ticks(edit @game, 6) }

fn Twins.play(edit self, frames: Int) {
  for _ in 0..frames { @step_a_frame() }
  wait(100ms * frames)
}

fn Twins.press(edit self, key: Str, command: Command) {
  @tab.press(key)
  @game.obey(command)
}

// Plays until this firefly is ready, and at the point of its beat where a flash is brightest.
// Returns how bright the picture is where it is.
fn Twins.light_on_beat(edit self, id: Size, is_ready: fn(Firefly) -> Bool) -> Int {
  for frames in 0..900 {
    @step_a_frame()
    fly = @game.world.swarm.flies[id]
    if is_ready(fly) and fly.clock.hand / fly.clock.tempo is 2..=5 {
      wait(100ms * frames)
      draw(@tab)

      // The moon shows that this is a picture, and not a blank.
      expect color_at(@tab, 992, 116).red > 200
      return light_at(@tab, banks.to_place(fly.at))
    }
  }

  panic("the firefly was never ready")
}

test "an empty firefly is drawn dark on its beat, on its perch and in flight, until it has fed" {
  set_time_limit(20m)
  var twins = Twins()
  flies = copy twins.game.world.swarm.flies
  id = flies.find_where(fly => (banks.to_place(fly.at) - vec2(740, 510)).length() < 6)
    else panic("the island is bare")
  perch = flies[id].at

  // A quick beat empties the island sooner.
  twins.press("h", :hold)
  for _ in 0..2 { twins.press("right", :to_right) }
  for _ in 0..90 {
    twins.play(7)
    twins.press("up", :faster)
  }

  expect twins.light_on_beat(id, fly => fly.energy < 9 and fly.rest > 0) > 230

  // The lantern stops. Within the minute, the island runs out and the long exposure fades.
  twins.press("h", :hold)
  twins.play(450)
  expect twins.light_on_beat(id, fly => fly.energy == 0 and fly.at == perch) < 150
  expect twins.light_on_beat(id, fly => fly.energy == 0 and fly.at.y > perch.y + 20) < 150
  expect twins.light_on_beat(id, fly => fly.energy > 0 and fly.rest > 0) > 230
}

// It leaves the beat held, and the lantern at the second of the lamps.
fn hang_two_lamps(tab: BrowserTab) {
  tab.press("h")
  touch(tab, 770, 565)
  wait(8s)
  tab.press("l")
  touch(tab, 668, 350)
  for _ in 0..5 {
    wait(2s)
    tab.press("up")
  }

  wait(6s)
  tab.press("l")
}

// The brightest red in a short upright line, which a slanting thread has to cross.
fn red_near(tab: BrowserTab, x: Int, y: Int) -> Int {
  [-2, 0, 2].map(down => color_at(tab, x, y + down).red).max() else 0
}

test "joined lamps are lit and have threads, and those that are cut off look unlit" {
  set_time_limit(8m)
  tab = open_river()
  hang_two_lamps(tab)
  touch(tab, 400, 560)
  wait(4s)
  draw(tab)
  expect color_at(tab, 770, 565).red > 230 and color_at(tab, 668, 350).red > 230
  threads = [red_near(tab, 560, 562), red_near(tab, 534, 455)]

  touch(tab, 1432, 325)
  wait(4s)
  draw(tab)
  for lamp in [color_at(tab, 770, 565), color_at(tab, 668, 350)] {
    expect 50 < lamp.red < lamp.blue < 150
  }

  expect red_near(tab, 560, 562) < threads[0] - 30 and red_near(tab, 534, 455) < threads[1] - 30
}

// It hangs a lamp in five of the big trees on its way, and ends between them.
fn play_up_to_the_great_flash(tab: BrowserTab) {
  tab.press("h")
  for (tree, steps) in [(2, 0), (3, 1), (7, 1), (0, 3), (8, 3), (4, 1), (5, 2), (1, 3)] {
    crown = banks.to_point(banks.trees[tree].crown)
    touch(tab, crown.x, crown.y + 45)
    for _ in 0..steps {
      wait(2s)
      tab.press("up")
    }

    wait(6s)
    if tree is 2 | 3 | 5 | 7 | 8 { tab.press("l") }
  }

  tab.press("l")
  wait(100ms)
  expect tab.is_visible("No lamps are left. Take one back from another tree.")
  touch(tab, 668, 350)
  wait(11900ms)
}

// The average green across the middle of the picture, at this height. Dusk has little of it.
fn glow_along(tab: BrowserTab, y: Int) -> Int {
  List.filled_by(8, k => color_at(tab, 590 + k * 60, y).green).sum() / 8
}

test "the great flash lights the sky and the water, and its time stays until the next night" {
  set_time_limit(15m)
  tab = open_river()
  play_up_to_the_great_flash(tab)
  draw(tab)
  (sky, water) = (glow_along(tab, 170), glow_along(tab, 740))
  expect not tab.is_visible("Great flash")
  wait(1s)
  expect tab.texts(css(".score dt"))[2..] == ["Lamps left", "In step", "Night 1 won", "Great flash"]
  expect tab.texts(css(".score dd")) == ["63", "9 of 9", "0", "9 of 9", "1:10", "1:28"]
  expect tab.is_visible(
    "You've earned the great flash! Call for an encore (E) between two beats. The whole river keeps your beat."
  )
  expect tab.count(css(".tags svg")) == 9
  expect tab.texts(css(".tags li")).all(tag => tag.ends_with(", in step"))

  tab.press("h")
  wait(3s)
  draw(tab)
  expect glow_along(tab, 170) > sky + 40 and glow_along(tab, 740) > water + 20
  expect tab.texts(css(".score dd"))[3..] == ["0 of 9", "1:10", "1:28"]
  expect tab.count(css(".tags svg")) == 0

  tab.click("Next night")
  wait(200ms)
  expect tab.texts(css(".score dd")) == ["–", "0 of 9", "5"]
}

// There's no button, and E is refused.
fn expect_no_encore(tab: BrowserTab) {
  expect not tab.is_visible("Encore") and tab.count(css(".toast")) == 0
  tab.press("e")
  wait(100ms)
  expect tab.is_visible("An encore has to be earned with the great flash.")
}

test "at dusk, an encore has to be earned" {
  set_time_limit(8m)
  expect_no_encore(open_river())
}

// How bright each crown is just now.
fn crowns(tab: BrowserTab) -> List<Int> {
  draw(tab)
  List.filled_by(banks.tree_count, tree => tint_of(tab, tree).red)
}

test "the Encore button or a held E lights every tree once, and the buttons fit on a phone" {
  set_time_limit(20m)
  tab = open_river()
  play_up_to_the_great_flash(tab)
  wait(1s)
  score = tab.texts(css(".score dd"))
  expect score[4..] == ["1:10", "1:28"] and tab.has_text(css(".advice"), "encore")

  // The held beat comes every 0.95 seconds, and each of these pictures is about midway between two.
  wait(1200ms)
  expect crowns(tab).all(light => light < 800)
  wait(1800ms)
  tab.click("Encore")
  expect crowns(tab).all(light => light > 900)

  wait(1800ms)
  tab.key_down("e")
  expect crowns(tab).all(light => light > 900)
  for _ in 0..18 {
    tab.key_repeat("e")
    wait(100ms)
  }

  tab.key_repeat("e")
  expect crowns(tab).all(light => light < 800)
  tab.key_up("e")
  expect tab.texts(css(".score dd"))[4..] == score[4..] and tab.count(css(".toast")) == 0
  expect tab.attribute("Hold the beat", "aria-pressed") == "true"

  expect tab.count(css(".controls button")) == 8
  expect_clear_windows(tab, roomy[..] + sideways + short_and_narrow)

  tab.click("Next night")
  wait(200ms)
  expect_no_encore(tab)
}

// The smallest windows of each width and height, where room is scarcest, and some at random.
fn allowed_windows() -> List<(Int, Int)> {
  var windows: List<(Int, Int)> = [(3000, 310), (320, 2000)], rng = random.new(1)
  for width in 320..=1000 by 20 {
    windows.push((width, if width < 640 { 454 } else { 310 }))
    windows.push((width + 1, rng.between(if width < 640 { 454 } else { 310 }, 800)))
  }

  for height in 460..=800 by 20 { windows.push((320, height + 1)) }
  windows
}

test "any window that's allowed is clear, from dusk to the longest advice and the fullest score" {
  set_time_limit(20m)
  tab = open_river(has_touch_screen: each(false, true))
  expect_clear_windows(tab, allowed_windows())

  tab.resize(800, 450)
  tab.reload()
  wait(300ms)
  play_up_to_the_great_flash(tab)
  wait(1s)

  // From the far left, some lamps are cut off, and a quicker beat leaves their trees behind.
  touch(tab, 165, 345)
  for _ in 0..10 {
    wait(1s)
    tab.press("up")
  }

  wait(3s)
  expect tab.texts(css(".advice")) == [
    "You've earned the great flash! Call for an encore (E) between two beats. A lamp is cut off, since it can't see your other lights. A slow tree has been left behind. Tap a slightly slower beat of your own, and go back for it.",
  ]

  expect_clear_windows(tab, allowed_windows())
  expect tab.has_text(css(".advice"), "left behind") and tab.count(css(".score > div")) == 6
}
