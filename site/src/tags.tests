import shading { vec2 }

fn tags_in(across: Int, down: Int, lantern_x: Int, taken: [Area] = []) -> List<Placement> {
  window = vec2(F32(across), F32(down))
  place(
    camera.follow(camera.whole_river, window.x / window.y, vec2(F32(lantern_x), 400)),
    window,
    taken,
  )
}

test "in a wide window, every tag is on its trunk" {
  tags = tags_in(1600, 900, each(20, 1580))
  expect tags[banks.island] == Placement { x: 784, y: 657, points: none }
  expect tags[7] == Placement { x: 179, y: 839, points: none }
  expect tags.all(tag => tag.points is none)
}

test "on a phone, the tags of the four outer trees are at the edges, and point their way" {
  tags = tags_in(375, 750, 660)
  expect tags.map(tag => tag.points) == [none, none, none, none, :left, :right, none, :left, :right]
  expect [4, 7, 5, 8].map(id => tags[id].x) == [30, 30, 345, 345]
}

test "on a phone that's held sideways, just the two bottom tags step aside for the buttons" {
  var expected = tags_in(844, 340, 660)
  (expected[7].x, expected[8].x) = (145, 699)
  expect tags_in(844, 340, 660, taken: [Area { left: 175, top: 284, right: 669, bottom: 326 }])
    == expected
}

test "a window with no room at all still gets its nine tags" { expect tags_in(1, 1, 660).size == 9 }

type Across = Int where 280 <= it <= 900
type Down = Int where 454 <= it <= 1400

// The words take up to this much of the top of a phone, and the score and buttons 130 of the
// bottom.
type Header = Int where 0 <= it <= 150

test "wherever the lantern is, the tags are between the words, and clear of each other" (
  across: Across,
  down: Down,
  header: Header,
) {
  words = [
    Area { left: 16, top: 0, right: across - 16, bottom: header },
    Area { left: 16, top: down - 130, right: across - 16, bottom: down },
  ]

  for lantern_x in 20..=1580 by 20 {
    tags = tags_in(across, down, lantern_x, taken: words)
    for id, tag in tags {
      expect 30 <= tag.x <= across - 30 and header + 14 <= tag.y <= down - 130 - 14
      expect tags[..id].all(other => (other.x - tag.x).abs() >= 48 or (other.y - tag.y).abs() >= 24)
    }
  }
}
