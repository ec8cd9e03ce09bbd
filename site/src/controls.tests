import test_tabs { BrowserTab, css, wait }
import ./app

with test_tabs

test "a key's repeats never undo what its press did to the beat" {
  set_time_limit(8m)
  tab = app.open_river()
  for command in keys {
    tab.key_down(command.keys)
    wait(100ms)
    is_held = tab.attribute("Hold the beat", "aria-pressed")
    for _ in 0..2 {
      tab.key_repeat(command.keys)
      wait(500ms)
      expect tab.attribute("Hold the beat", "aria-pressed") == is_held
    }

    tab.key_up(command.keys)
  }
}

test "on a button, Enter presses it and Space still taps, so a tap can't end the night" {
  set_time_limit(8m)
  tab = app.open_river()
  tab.press_in("Next night", "space")
  wait(1s)
  tab.press("space")
  expect app.shown_tempo(tab) == "60"
  tab.press("enter")
  expect app.shown_tempo(tab) == "–"
}

test "in a short window, the help opens at its beginning" {
  set_time_limit(8m)
  tab = app.open_river()
  tab.click("How to play")
  expect tab.bounding_box(css("dialog h2")).y > tab.bounding_box(css("dialog")).y
}

fn lamps_left(tab: BrowserTab) -> Text {
  wait(200ms)
  tab.texts(css(".score dd"))[2]
}

test "L or the button hangs a lamp and takes it back, or the page says why not" {
  set_time_limit(8m)
  tab = app.open_river()
  tab.press("right")
  tab.press("right")
  wait(4s)
  tab.press("l")
  expect lamps_left(tab) == "5" and app.shown_tempo(tab) == "–"
  expect tab.is_visible("This tree isn't gold, so it can't take a lamp.")

  tab.press("h")
  wait(10s)
  tab.key_down("l")
  tab.key_repeat("l")
  tab.key_up("l")
  expect lamps_left(tab) == "4" and tab.count(css(".toast")) == 0
  tab.click("Take lamp back")
  expect lamps_left(tab) == "5"
  tab.click("Hang a lamp")
  expect lamps_left(tab) == "4"
  tab.press("l")
  expect lamps_left(tab) == "5"

  app.touch(tab, 800, 60)
  wait(4s)
  tab.press("l")
  expect lamps_left(tab) == "5" and tab.is_visible("There's no tree here to hang a lamp in.")
  expect tab.attribute("Hold the beat", "aria-pressed") == "true"
}
