// What the page shows for the win, the great flash and an encore.
import test_tabs { BrowserTab, css, wait }
import ../../paint/finale
import ../../river/banks
import ../helpers/pixels { color_at, draw, tint_of }
import ../helpers/tabs {
  advice, is_held, open_night, open_river, play_up_to_the_great_flash, score, tour,
}
import ../helpers/windows { expect_clear_windows, roomy, short_and_narrow, sideways }

with test_tabs

fn shows_sky_lanterns(tab: BrowserTab, now: Int, won_at: Int) -> Bool {
  large = finale.gather(now, won_at).filter(one => one.size > 8 and one.opacity == 1)
  places = large.map(one => banks.to_point(one.at))
  places.size > 2 and places.all(at => color_at(tab, at.x, at.y).red > 200)
}

// The average green across the middle of the picture, at this height. Dusk has little of it.
fn glow_along(tab: BrowserTab, y: Int) -> Int {
  List.filled_by(8, k => color_at(tab, 590 + k * 60, y).green).sum() / 8
}

// How bright each crown is just now.
fn crowns(tab: BrowserTab) -> List<Int> {
  draw(tab)
  List.filled_by(banks.tree_count, tree => tint_of(tab, tree).red)
}

// There's no button, and E is refused.
fn expect_no_encore(tab: BrowserTab) {
  expect not tab.is_visible("Encore") and tab.count(css(".toast")) == 0
  tab.press("e")
  wait(100ms)
  expect tab.is_visible("An encore has to be earned with the great flash.")
}

test "winning all nine trees is announced, and sends up sky lanterns" {
  set_time_limit(15m)
  tab = open_river()
  tour(tab, before_each_press: 3s, stay: 8s)
  wait(5s)
  expect tab.is_visible("Night 1 won")
    and advice(tab)
      == "The whole river keeps your beat. For the great flash, go to the big tree at the top left, which is out of step."
  expect score(tab) == ["63", "9 of 9", "5", "7 of 9", "1:39"]

  // The page counts its followers four times a second, so it was won at one of these ticks.
  draw(tab)
  expect [5940, 5955, 5970, 5985].any(won_at => shows_sky_lanterns(tab, 111 * 60 + 24, won_at))
  expect_no_encore(tab)
}

test "with no lamps and a lantern that never moves, night 6 is won at 2:03, with no great flash" {
  set_time_limit(15m)
  tab = open_night(6)
  tab.press("h")
  wait(40s)
  for _ in 0..14 {
    tab.press("up")
    wait(5s)
  }

  wait(20s)
  expect tab.texts(css(".score dt"))[4..] == ["Night 6 won"]
  expect score(tab)[..2] == ["63", "9 of 9"] and score(tab)[4..] == ["2:03"]
}

test "the great flash lights the sky and the water, and its time stays until the next night" {
  set_time_limit(15m)
  tab = open_river()
  play_up_to_the_great_flash(tab)
  draw(tab)
  (sky, water) = (glow_along(tab, 170), glow_along(tab, 740))
  expect not tab.is_visible("Great flash")
  wait(1s)
  expect tab.texts(css(".score dt"))[2..] == ["Lamps left", "In step", "Night 1 won", "Great flash"]
  expect score(tab) == ["63", "9 of 9", "0", "9 of 9", "1:10", "1:28"]
  expect tab.is_visible(
    "You've earned the great flash! Call for an encore (E) between two beats. The whole river keeps your beat."
  )
  expect tab.count(css(".tags svg")) == 9
  expect tab.texts(css(".tags li")).all(tag => tag.ends_with(", in step"))

  tab.press("h")
  wait(3s)
  draw(tab)
  expect glow_along(tab, 170) > sky + 40 and glow_along(tab, 740) > water + 20
  expect score(tab)[3..] == ["0 of 9", "1:10", "1:28"]
  expect tab.count(css(".tags svg")) == 0

  tab.click("Next night")
  wait(200ms)
  expect score(tab) == ["–", "0 of 9", "5"]
}

test "at dusk, an encore has to be earned" {
  set_time_limit(8m)
  expect_no_encore(open_river())
}

test "the Encore button or a held E lights every tree once, and the buttons fit on a phone" {
  set_time_limit(20m)
  tab = open_river()
  play_up_to_the_great_flash(tab)
  wait(1s)
  before = score(tab)
  expect before[4..] == ["1:10", "1:28"] and tab.has_text(css(".advice"), "encore")

  // The held beat comes every 0.95 seconds, and each of these pictures is about midway between two.
  wait(1200ms)
  expect crowns(tab).all(light => light < 800)
  wait(1800ms)
  tab.click("Encore")
  expect crowns(tab).all(light => light > 900)

  wait(1800ms)
  tab.key_down("e")
  expect crowns(tab).all(light => light > 900)
  for _ in 0..18 {
    tab.key_repeat("e")
    wait(100ms)
  }

  tab.key_repeat("e")
  expect crowns(tab).all(light => light < 800)
  tab.key_up("e")
  expect score(tab)[4..] == before[4..] and tab.count(css(".toast")) == 0
  expect is_held(tab)

  expect tab.count(css(".controls button")) == 8
  expect_clear_windows(tab, roomy[..] + sideways + short_and_narrow)

  tab.click("Next night")
  wait(200ms)
  expect_no_encore(tab)
}
