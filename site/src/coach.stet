// The one line of advice that suits this moment.
import ./game { Refusal }
import ./lantern
import ./rules/clock { Tempo }
import ./survey { Survey }

const invitation = "Tap the lantern, or press Space, each time the ring closes on it."

pub fn beats_a_minute(tempo: Tempo) -> Int { (tempo + 5) / 10 }

pub table excuse(refusal: Refusal) -> Str {
  :no_tree   => "There's no tree here to hang a lamp in."
  :not_gold  => "This tree isn't gold, so it can't take a lamp."
  :none_left => "No lamps are left. Take one back from another tree."
}

pub fn advice(report: Survey) -> Text {
  if report.is_unison() and not must_tap_early(report) { return "The whole river keeps your beat." }
  if report.trees.any(tree => tree.energy < 12 or tree.is_too_dark) {
    return "They're going dark. Stop tapping or holding the beat, and in a minute they'll go to feed."
  }

  id = report.pupil()
    else return "No firefly can see the lantern. Touch a tree, clear of its ferns."
  pupil = report.trees[id]
  if not report.has_beat { return invitation }
  tempo = report.tempo.map(lantern.taught) else return invitation
  if not clock.can_learn(pupil.tempo, tempo) {
    if clock.can_learn(pupil.next_lesson, tempo) and not report.is_holding {
      return "This tree has split between two tempos. Tap as the ring closes, to draw them together."
    }

    fault = if tempo > pupil.tempo { "fast" } else { "slow" }
    return "That's too {fault} for this tree, which keeps {beats_a_minute(pupil.tempo)} beats a minute."
  }

  if must_tap_early(report) {
    return "Your taps aren't getting through to this tree. Tap once a fifth of a second early, as the ring closes, and carry on evenly."
  }

  if not pupil.is_following { return "Keep it steady. This tree is learning your tempo." }
  next_step(report, tempo)
}

// A held beat comes early by itself, and the tap that stalled may have got through since.
fn must_tap_early(report: Survey) -> Bool {
  pupil = report.trees[report.pupil() else return false]
  report.is_stalled and report.has_beat and not report.is_holding and not pupil.is_hearing
}

// Slow trees come first, since they're out of reach once the river has sped up.
fn next_step(report: Survey, tempo: Tempo) -> Str {
  wild = report.trees.filter(tree => not tree.is_following)
  if wild.any(tree => tree.tempo < tempo and not clock.can_learn(tree.tempo, tempo)) {
    "A slow tree has been left behind. Tap a slightly slower beat of your own, and go back for it."
  } else if wild.any(tree => clock.can_learn(tree.tempo, tempo)) {
    "Wanderers are carrying your beat. Wait for them, or touch a tree that's near your tempo."
  } else {
    "The other trees are quicker. Tap a slightly quicker beat of your own, and the ring will follow."
  }
}
