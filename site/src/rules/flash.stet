// A flash of light, and how strongly each kind of light acts on a firefly that sees it.
import ./clock { Tempo, ticks_per_second }
import ./sight { Coordinate, Point, Thicket }

// A firefly that has learned the lantern's tempo is under its spell for this many more ticks. It
// passes on what's left, so the firefly with more of the spell always has the fresher lesson.
pub const full_spell = 60 * ticks_per_second
pub type Spell = Int where 0 <= it <= full_spell

// `lesson` is the most that one flash can change a tempo by.
pub table Source | reach: Coordinate | lesson: u8 {
  resident       | 24                | 10
  wanderer       | 54                | 50
  lantern        | 120               | 40
}

// The lantern's first tap has no tempo, since it takes two to make one.
pub data Flash { at: Point, source: Source, tempo: Tempo?, spell: Spell }

// The swarm's claims rest on this, so its own claim ties it to what's proved about sight.
pub fn Flash.is_seen_from(self, eye: Point, foliage: [Thicket]) -> Bool {
  claim result == sight.is_in_sight(eye, @at, @source.reach, foliage)

  sight.can_see(eye, @at, @source.reach, foliage)
}
