import test_tabs { css, wait }
import ./app

with test_tabs

test "a key's repeats never undo what its press did to the beat" {
  set_time_limit(8m)
  tab = app.open_river()
  for command in keys {
    tab.key_down(command.keys)
    wait(100ms)
    is_held = tab.attribute("Hold the beat", "aria-pressed")
    for _ in 0..2 {
      tab.key_repeat(command.keys)
      wait(500ms)
      expect tab.attribute("Hold the beat", "aria-pressed") == is_held
    }

    tab.key_up(command.keys)
  }
}

test "on a button, Enter presses it and Space still taps, so a tap can't end the night" {
  set_time_limit(8m)
  tab = app.open_river()
  tab.press_in("Next night", "space")
  wait(1s)
  tab.press("space")
  expect app.shown_tempo(tab) == "60"
  tab.press("enter")
  expect app.shown_tempo(tab) == "–"
}

test "in a short window, the help opens at its beginning" {
  set_time_limit(8m)
  tab = app.open_river()
  tab.click("How to play")
  expect tab.bounding_box(css("dialog h2")).y > tab.bounding_box(css("dialog")).y
}
