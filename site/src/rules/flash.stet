// A flash of light, and how strongly each kind of light acts on a firefly that sees it.
import ./clock { Tempo, ticks_per_second }
import ./sight { Coordinate, Point, Thicket }

// A lesson is the lantern's tempo as a firefly has learned it, and is measured by the ticks that it
// has left to run. A firefly passes on what's left, so the longer lesson is always the fresher.
pub const full_lesson = 60 * ticks_per_second
pub type Lesson = Int where 0 <= it <= full_lesson

// `tempo_step` is the most that one flash can change a tempo by.
pub table Source | reach: Coordinate | tempo_step: u8 {
  resident       | 24                | 10
  wanderer       | 54                | 50
  lantern        | 120               | 40
}

// The lantern's first tap has no tempo, since it takes two to make one.
pub data Flash { at: Point, source: Source, tempo: Tempo?, lesson: Lesson }

// The swarm's claims rest on this, so its own claim ties it to what's proved about sight.
pub fn Flash.is_seen_from(self, eye: Point, foliage: [Thicket]) -> Bool {
  claim result == sight.is_in_sight(eye, @at, @source.reach, foliage)

  sight.can_see(eye, @at, @source.reach, foliage)
}
