import ../tests/helpers/rivers { resident, river_of }

// It flashes at the ticks 60 and 120, sets off at 720, and feeds at 1080. A flash has faded to
// nothing by its thirtieth tick.
test "an empty firefly gives no light from when its last flash fades until it has fed" {
  var river = river_of([[resident(0, tempo: 600, energy: 2)]])
  var lit_at = List<Int>()
  for _ in 0..1130 {
    river.step()
    spark = gather(river)[0]
    if spark.flash != black { lit_at.push(river.now) }
    if 720 <= river.now < 1080 { expect spark.afterimage == black }
  }

  expect lit_at == [60, 120, 1080].flat_map(start => List.filled_by(29, age => start + age))
}

test "an empty wanderer has no spark" {
  var river = river_of([])
  for _ in 0..360 {
    river.step()
    sparks = gather(river)
    expect sparks.size == 11 and sparks.all(one => one.flash == black and one.afterimage == black)
  }
}

test "the player's lights are at their brightest on the very tick of a flash" {
  expect sudden_brightness(0) >= brightness(each(0..=glow_ticks))
}
