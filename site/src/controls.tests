import test_tabs { BrowserTab, css, wait }
import ./tests/helpers/tabs { advice, is_held, open_river, score, shown_tempo, touch }

with test_tabs

fn lamps_left(tab: BrowserTab) -> Text {
  wait(200ms)
  score(tab)[2]
}

test "the buttons and keys hold a beat and change it, and Space takes it back" {
  set_time_limit(8m)
  tab = open_river()
  tab.click("Sound")
  expect tab.attribute("Sound", "aria-pressed") == "true"
  tab.click("Hold the beat")
  expect shown_tempo(tab) == "49"
  tab.click("Faster")
  tab.press("up")
  expect shown_tempo(tab) == "51"
  tab.press("down")
  touch(tab, 770, 560)
  tab.click("Slower")
  expect shown_tempo(tab) == "49" and is_held(tab)

  for _ in 0..3 {
    tab.press("space")
    wait(500ms)
  }

  expect shown_tempo(tab) == "120" and tab.attribute("Hold the beat", "aria-pressed") == "false"
}

test "↑ holds the beat as well as raising it, and a held tempo stops at 150 and at 30" {
  set_time_limit(8m)
  tab = open_river()
  wait(3700ms)
  tab.press("up")
  wait(500ms)
  expect is_held(tab) and score(tab)[0] == "50"

  for (key, presses, pause, tempo, fault) in [
    ("up", 120, 2s, "150", "fast"),
    ("down", 140, 3s, "30", "slow"),
  ] {
    for _ in 0..presses { tab.press(key) }
    wait(pause)
    expect score(tab)[0] == tempo
    expect advice(tab) == "That's too {fault} for this tree, which keeps 48 beats a minute."
  }
}

test "an H that's kept down holds the beat, and doesn't let it go again" {
  set_time_limit(8m)
  tab = open_river()
  tab.key_down("h")
  tab.key_repeat("h")
  wait(100ms)
  expect is_held(tab)
}

test "a key's repeats never undo what its press did to the beat" {
  set_time_limit(8m)
  tab = open_river()
  for command in keys {
    tab.key_down(command.keys)
    wait(100ms)
    pressed = tab.attribute("Hold the beat", "aria-pressed")
    for _ in 0..2 {
      tab.key_repeat(command.keys)
      wait(500ms)
      expect tab.attribute("Hold the beat", "aria-pressed") == pressed
    }

    tab.key_up(command.keys)
  }
}

test "on a button, Enter presses it and Space still taps, so a tap can't end the night" {
  set_time_limit(8m)
  tab = open_river()
  tab.press_in("Next night", "space")
  wait(1s)
  tab.press("space")
  expect shown_tempo(tab) == "60"
  tab.press("enter")
  expect shown_tempo(tab) == "–"
}

test "the buttons open the help, and start a night with other tempos" {
  set_time_limit(8m)
  tab = open_river()
  tab.click("How to play")
  expect tab.is_visible("Bring all nine trees to one beat") and tab.is_visible("Tap the lantern")
  expect tab.has_text(css("dialog"), "tap an even beat of your own that's slightly quicker")
  expect tab.has_text(css("dialog"), "You have five lamps")
  expect tab.has_text(css("dialog"), "three beats running to earn the great flash")
  expect tab.has_text(css("dialog"), "call for an encore") and tab.is_visible("Call for an encore")
  tab.click("Back to the river")

  first_night = tab.texts(css(".tags li"))
  tab.click("Next night")
  wait(200ms)
  expect tab.texts(css(".tags li")) != first_night
  expect tab.texts(css(".tags li")).sorted() == first_night.sorted()
}

test "the night goes on behind the help, and the beat stays held" {
  set_time_limit(8m)
  tab = open_river()
  tab.press("h")
  tab.click("How to play")
  wait(10s)
  expect tab.is_visible("Bring all nine trees to one beat") and score(tab) == ["49", "1 of 9", "5"]
  tab.click("Back to the river")
  wait(100ms)
  expect is_held(tab)
}

test "in a short window, the help opens at its beginning" {
  set_time_limit(8m)
  tab = open_river()
  tab.click("How to play")
  expect tab.bounding_box(css("dialog h2")).y > tab.bounding_box(css("dialog")).y
}

test "L or the button hangs a lamp and takes it back, or the page says why not" {
  set_time_limit(8m)
  tab = open_river()
  tab.press("right")
  tab.press("right")
  wait(4s)
  tab.press("l")
  expect lamps_left(tab) == "5" and shown_tempo(tab) == "–"
  expect tab.is_visible("This tree isn't gold, so it can't take a lamp.")

  tab.press("h")
  wait(10s)
  tab.key_down("l")
  tab.key_repeat("l")
  tab.key_up("l")
  expect lamps_left(tab) == "4" and tab.count(css(".toast")) == 0
  tab.click("Take lamp back")
  expect lamps_left(tab) == "5"
  tab.click("Hang a lamp")
  expect lamps_left(tab) == "4"
  tab.press("l")
  expect lamps_left(tab) == "5"

  touch(tab, 800, 60)
  wait(4s)
  tab.press("l")
  expect lamps_left(tab) == "5" and tab.is_visible("There's no tree here to hang a lamp in.")
  expect is_held(tab)
}
