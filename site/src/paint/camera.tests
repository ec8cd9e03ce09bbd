test "a wide window shows the whole river, wherever the lantern is" {
  view = follow(whole_river, 2, vec2(each(20, 1580), 300))
  expect view == Camera2d { top_left: vec2(-100, 0), size: vec2(1800, 900) }
}

test "a narrow window stays still until the lantern nears its edge, and stops at the river's end" {
  expect follow(whole_river, 0.5, vec2(900, 300)).top_left.x == 425
  expect follow(whole_river, 0.5, vec2(1087.5, 300)).top_left.x == 525
  expect follow(whole_river, 0.5, vec2(20, 300)).top_left.x == 0
}
