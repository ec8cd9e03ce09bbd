import shading { vec2 }

fn tags_in(across: Int, down: Int, lantern_x: Int) -> List<Placement> {
  window = vec2(F32(across), F32(down))
  place(camera.follow(camera.whole_river, window.x / window.y, vec2(F32(lantern_x), 400)), window)
}

test "in a wide window, every tag is on its trunk" {
  tags = tags_in(1600, 900, each(20, 1580))
  expect tags[banks.island] == Placement { x: 784, y: 657, points: none }
  expect tags[7] == Placement { x: 179, y: 839, points: none }
  expect tags.all(tag => tag.points is none)
}

test "on a phone, the tags of the four outer trees are at the edges, and point their way" {
  tags = tags_in(375, 750, 660)
  expect tags.map(tag => tag.points) == [none, none, none, none, :left, :right, none, :left, :right]
  expect [4, 7, 5, 8].map(id => tags[id].x) == [30, 30, 345, 345]
}

type Across = Int where 280 <= it <= 900
type Down = Int where 480 <= it <= 1400

test "wherever the lantern is, the tags are in the window and clear of each other" (
  across: Across,
  down: Down,
) {
  for lantern_x in 20..=1580 by 20 {
    tags = tags_in(across, down, lantern_x)
    for id, tag in tags {
      expect 30 <= tag.x <= across - 30 and 14 <= tag.y <= down - 14
      expect tag.points is none or tag.y + 14 <= down - 130
      expect tags[..id].all(other => (other.x - tag.x).abs() >= 48 or (other.y - tag.y).abs() >= 24)
    }
  }
}
