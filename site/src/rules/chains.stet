// Which lamps are joined to the lantern by a chain of sight.
import ./sight { Point, Thicket }

const sight_range = 500

// A chain may be any length.
spec data Length { links: Int }

// An unbroken chain of sight joins the lamp `k` to the lantern.
pub spec fn is_joined(k: Int, lamps: [Point], lantern: Point, foliage: [Thicket]) -> Bool {
  opaque

  any length: Length { has_chain(length.links, k, lamps, lantern, foliage) }
}

// It sees the lantern, or else a lamp that has a shorter chain.
spec fn has_chain(links: Int, k: Int, lamps: [Point], lantern: Point, foliage: [Thicket]) -> Bool {
  if links <= 0 or not 0 <= k < lamps.size { return false }
  is_link(lamps[k], lantern, foliage) or any other, light in lamps {
    is_link(lamps[k], light, foliage) and has_chain(links - 1, other, lamps, lantern, foliage)
  }
}

// The range is written out again, so that a change to the code's can't pass unnoticed.
spec fn is_link(lamp: Point, light: Point, foliage: [Thicket]) -> Bool {
  sight.is_in_sight(lamp, light, 500, foliage)
}

// For each lamp, the place of the light that it takes the beat from, or none if it's cut off.
pub fn leaders(lamps: [Point], lantern: Point, foliage: [Thicket]) -> List<Point?> {
  claim result.size == lamps.size
  claim every k, leader in result {
    (leader is not none) == is_joined(k, lamps, lantern, foliage)
  }

  var found = lamps.map(at => if sees(at, lantern, foliage) { some(lantern) } else { none })
  spec var links = 1
  loop {
    // Those that see the lantern stay found, and nothing is found without a chain.
    invariant has_first_links(found, lamps, lantern, foliage)
    invariant every k, leader in found {
      if leader is not none { has_chain(links, k, lamps, lantern, foliage) }
    }

    (follower, leader) = next_link(found, lamps, foliage) else break
    found[follower] = lamps[leader]
    prove every k in 0..lamps.size {
      if has_chain(links, k, lamps, lantern, foliage) {
        has_chain(links + 1, k, lamps, lantern, foliage)
      }
    }

    spec links += 1
  }

  prove every k, leader in found {
    (leader is not none) == is_joined(k, lamps, lantern, foliage)
  } by {
    if leader is none {
      prove every length: Length { not has_chain(length.links, k, lamps, lantern, foliage) } by {
        none_is_missed(length.links, k, found, lamps, lantern, foliage)
      }
    }
  }

  found
}

// A lamp that hasn't been joined yet, and a joined one that it sees.
fn next_link(found: [Point?], lamps: [Point], foliage: [Thicket]) -> (Size, Size)? {
  proved require found.size == lamps.size
  claim match result {
    some((k, other)) => k < lamps.size
      and other < lamps.size
      and found[other] is not none
      and is_link(lamps[k], lamps[other], foliage)
    none => has_later_links(found, lamps, foliage)
  }

  for follower, eye in lamps {
    for leader, light in lamps {
      is_open = found[follower] is none and found[leader] is not none
      if is_open and sees(eye, light, foliage) { return (follower, leader) }
    }
  }

  none
}

fn sees(lamp: Point, light: Point, foliage: [Thicket]) -> Bool {
  sight.can_see(lamp, light, sight_range, foliage)
}

// Every lamp that sees the lantern has been found.
spec fn has_first_links(
  found: [Point?],
  lamps: [Point],
  lantern: Point,
  foliage: [Thicket],
) -> Bool {
  found.size == lamps.size and every k, eye in lamps {
    if is_link(eye, lantern, foliage) { found[k] is not none }
  }
}

// So has every lamp that sees one that has been found.
spec fn has_later_links(found: [Point?], lamps: [Point], foliage: [Thicket]) -> Bool {
  found.size == lamps.size and every k, eye in lamps {
    every other, light in lamps {
      if found[other] is not none and is_link(eye, light, foliage) { found[k] is not none }
    }
  }
}

proof fn none_is_missed(
  links: Int,
  k: Int,
  found: [Point?],
  lamps: [Point],
  lantern: Point,
  foliage: [Thicket],
) {
  require has_first_links(found, lamps, lantern, foliage) and has_later_links(found, lamps, foliage)
  claim if has_chain(links, k, lamps, lantern, foliage) { found[k] is not none }

  if links <= 0 { return }
  prove every other in 0..lamps.size {
    if has_chain(links - 1, other, lamps, lantern, foliage) { found[other] is not none }
  } by {
    none_is_missed(links - 1, other, found, lamps, lantern, foliage)
  }
}
