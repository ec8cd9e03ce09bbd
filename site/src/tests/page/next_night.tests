// What Next night changes, and what it keeps.
import test_tabs { css, wait }
import ../helpers/tabs { advice, is_held, open_night, open_river, score }

with test_tabs

// The tags are in the order of the trees: far to near, and left before right.
test "each night has its own tempos, and the island's is always 48" {
  set_time_limit(8m)
  tab = open_river()
  for tags in ["57 64 69 51 54 46 48 60 44", "64 44 54 69 51 46 48 57 60"] {
    tab.click("Next night")
    wait(200ms)
    expect tab.texts(css(".tags li")).join(" ") == tags
  }
}

test "the sound stays on, but the held beat, the score and the wait for the wanderers start afresh" {
  set_time_limit(8m)
  tab = open_night(3)
  tab.click("Sound")
  tab.press("h")
  wait(30s)
  expect advice(tab).contains("Go to the small tree on the right")

  tab.click("Next night")
  wait(200ms)
  expect tab.attribute("Sound", "aria-pressed") == "true" and not is_held(tab)
  expect score(tab) == ["–", "0 of 9", "5"]

  tab.press("h")
  wait(10s)
  expect advice(tab).contains("Wait for them") and not advice(tab).contains("Go to")
}
