test "the aurora adds no light before the great flash, or once it has faded" {
  (now, earned_at, is_lit) =
    each<(Int, Int?, Bool)>((600, none, false), (600, some(300), true), (3000, some(300), false))
  glory = Aurora.at(now, earned_at)
  expect (glory.in_sky(vec2(800, 200)) != black) == is_lit
  expect (glory.on_water(vec2(800, 700), vec2(0, 0)) != black) == is_lit
}
