import ./rules/flash { Source }
import ./rules/sight

test "every tree is full of fireflies, and each of them can see another" {
  world = World(each(1, 2))
  (flies, foliage) = (world.swarm.flies, world.swarm.foliage)
  for home in banks.trees {
    expect flies.count(fly => sight.is_within(fly.at, banks.to_point(home.crown), 50)) > 80
  }

  for fly in flies {
    expect flies.count(other => sight.can_see(fly.at, other.at, Source.resident.reach, foliage)) > 1
  }
}
