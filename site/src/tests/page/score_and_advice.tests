// What the tags, the score and the advice say on the way to a win.
import test_tabs { becomes_true, css, wait }
import ../../game { Game }
import ../helpers/players { Hand, play_seconds }
import ../helpers/tabs { advice, open_river, score, touch }

with test_tabs

test "README.md's first tree is won as it shows" {
  set_time_limit(8m)
  tab = open_river()
  wait(2s)
  tab.press("h")
  expect becomes_true(10s, () => tab.has_text(css(".tags li:nth-child(7)"), "following"))
  expect score(tab) == ["49", "1 of 9", "5"]
  expect advice(tab)
    .starts_with("This tree is gold, so hang a lamp here (L) to keep it on your beat.")

  tab.press("l")
  wait(100ms)
  expect score(tab) == ["49", "1 of 9", "4"]
}

test "tapping by the island shows the tempo, and wins its tag" {
  set_time_limit(8m)
  tab = open_river()
  expect tab.texts(css(".tags li")) == ["57", "69", "44", "51", "46", "64", "48", "54", "60"]
  expect score(tab) == ["–", "0 of 9", "5"]
  expect tab.is_visible("Tap the lantern, or press Space, each time the ring closes on it.")

  for _ in 0..6 {
    touch(tab, 720, 520)
    wait(1200ms)
  }

  expect score(tab) == ["50", "1 of 9", "5"]
  expect tab.texts(css(".following")) == ["49 , following , in step"]
  expect tab.attribute(css(".following [role=meter]"), "aria-valuenow") == "74"

  // The tag is on the island's trunk.
  tag = tab.bounding_box(css(".following"))
  expect tag.x < 392.0 < tag.x + tag.width and tag.y < 328.0 < tag.y + tag.height

  expect not tab.has_text(css(".advice"), "Tap the lantern")
  wait(2s)
  expect tab.has_text(css(".advice"), "Tap the lantern")
}

test "taps that the island rests through are told to come early, and one that does wins it" {
  set_time_limit(8m)
  tab = open_river()
  for _ in 0..3 {
    tab.press("space")
    wait(1200ms)
  }

  tab.press("space")
  wait(1000ms)
  expect score(tab)[1] == "0 of 9"
  expect advice(tab)
    == "Your taps aren't getting through to this tree. Tap once a fifth of a second early, as the ring closes, and carry on evenly."

  tab.press("space")
  wait(1200ms)
  expect score(tab) == ["49", "1 of 9", "5"]
  expect not tab.has_text(css(".advice"), "getting through")
}

// A copy of the game is played alongside, to tell when each tap is due. A test's wait always ends
// with a frame, so taps that fall between two frames are left to pacing.tests.
test "at 15 frames a second, taps 50 ms to either side of the ring keep the beat, by key or by touch" {
  set_time_limit(15m)
  is_by_touch = each(false, true)
  tab = open_river()
  tab.set_frame_rate(15)
  var twin = Game(1), hand = Hand { wobble: [3, -3] }, waited = 300ms
  play_seconds(edit twin, 4)
  while twin.world.now < 15 * 60 {
    taps = hand.taps
    hand.follow_the_ring(edit twin)
    if hand.taps == taps { continue }
    mid_tick = Duration.from_ms(twin.world.now * 1000 / 60 - 8)
    wait(mid_tick - replace(edit waited, mid_tick))
    if is_by_touch { touch(tab, 660, 490) } else { tab.press("space") }
    if taps > 2 { expect score(tab)[0] == "49" }
  }

  expect tab.has_text(css(".tags li:nth-child(7)"), "following")
}

test "the advice gives up on a held beat that teaches nothing, and on waiting for the wanderers" {
  set_time_limit(8m)
  tab = open_river()
  for _ in 0..2 { tab.press("right") }
  wait(3700ms)
  tab.press("h")
  wait(6s)
  for press in 0..35 {
    tab.press(if press < 25 { "up" } else { "down" })
    wait(250ms)
  }

  wait(10s)
  expect advice(tab)
    == "The held beat is getting nowhere with this tree. Stop holding it (H), and tap as the ring closes."

  for _ in 0..2 { tab.click("Next night") }
  tab.press("h")
  wait(30s)
  expect tab.has_text(
    css(".advice"),
    "Go to the small tree on the right, which can learn your tempo.",
  )
}
