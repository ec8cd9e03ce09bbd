// How the ring answers the tree by the lantern: when it closes early, and what tempo it takes. All
// of that is decided here, and the lantern does as it's told.
import ./lantern { Lantern }
import ./rules/clock
import ./rules/firefly { rest_ticks }
import ./survey { Survey, TreeReport }
import ./world { World }

// The ring closes early once this many beats in a row have missed. It takes more than one, since a
// lesson needs time to cross a crown, and any hand is sometimes late.
const patience = 3

// A beat is a miss if it doesn't get through to the tree, unless an encore excuses it. `in_a_row`
// counts them, and starts again when the ring is brought forward. `encore_at` is the tick of the
// latest encore, and `is_beat_drowned` if the latest beat was within a rest of one, either way.
pub type Misses {
  pub readonly in_a_row: Size = 0,
  pub readonly encore_at: Int? = none,
  is_beat_drowned: Bool = false,
}
  claim @in_a_row < patience

pub fn Misses.new() -> Misses { Misses {} }

// Is shown the river after every step, and told whether that step had an encore.
pub fn Misses.watch(edit self, edit river: World, is_encore: Bool) {
  if is_encore { @encore_at = river.now }

  // A river that's resting from an encore can't take in a beat's lesson, or pass it across a crown.
  is_resting = @encore_at is some(tick) and river.now - tick < rest_ticks
  if river.lantern.age == 0 {
    // A miss is told from the lessons of this beat and the last, so either can excuse it.
    is_excused = replace(edit @is_beat_drowned, false) or is_resting
    is_missed = not is_excused and is_not_getting_through(river)
    @count(is_missed, edit river.lantern)
  }

  if is_resting and river.lantern.age < rest_ticks { @is_beat_drowned = true }
}

// The tree by the lantern could be learning from it, but isn't.
fn is_not_getting_through(river: World) -> Bool {
  report = Survey.of(river)
  pupil = report.trees[report.pupil() else return false]
  river.lantern.can_teach(pupil.next_tempo) and not pupil.is_too_dark and not pupil.is_hearing
}

// A lantern that's still stalled has let its early ring go by, so one more miss brings another.
fn Misses.count(edit self, is_missed: Bool, edit lantern: Lantern) {
  if not is_missed {
    @in_a_row = 0
    lantern.end_stall()
  } else if lantern.is_stalled or @in_a_row + 1 == patience {
    @in_a_row = 0
    lantern.stall()
  } else {
    @in_a_row += 1
  }
}

// The ring only takes a tree's tempo when its own won't do, or the two would chase each other.
pub fn cue_the_ring(edit lantern: Lantern, pupil: TreeReport) {
  is_stuck = lantern.is_stalled and not pupil.is_following
  if is_stuck or not lantern.can_teach(pupil.next_tempo) { lantern.cue(pupil.next_tempo) }
}

// The claims have their own numbers, so that a change to the code's can't pass unnoticed.
const misses_before_an_early_beat = 3
const fifth_of_a_second = 12

// Over one step, a held beat keeps its tempo and its time, except that the third miss in a row
// brings the next beat forward by a fifth of a second. Then the count starts again.
pub spec fn has_held_the_beat(
  before: Lantern,
  after: Lantern,
  was: Misses,
  misses: Misses,
) -> Bool {
  ring = before.ring
  is_early = after.age == 0 and after.is_stalled
  jump = if is_early { fifth_of_a_second * ring.tempo } else { 0 }
  if before.is_holding and not before.is_tapped {
    after.ring.tempo == ring.tempo
      and after.ring.hand == (ring.hand + ring.tempo) % clock.dial + jump
      and (after.age == 0 or after.is_stalled == before.is_stalled)
      and if is_early {
        was.in_a_row + 1 == misses_before_an_early_beat and misses.in_a_row == 0
      } else {
        misses.in_a_row <= was.in_a_row + (if after.age == 0 { 1 } else { 0 })
      }
  }
}

// Over one step, an encore is noted. A beat that falls in the latest one's rest is never a miss, so
// it doesn't bring the next one forward.
pub spec fn has_excused_the_encore(
  was: Misses,
  misses: Misses,
  is_encore: Bool,
  after: World,
) -> Bool {
  is_in_its_rest = misses.encore_at is some(tick) and after.now - tick < fifth_of_a_second
  misses.encore_at == (if is_encore { some(after.now) } else { was.encore_at })
    and if after.lantern.age == 0 and is_in_its_rest {
      misses.in_a_row == 0 and not after.lantern.is_stalled
    }
}
