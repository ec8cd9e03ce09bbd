// The one line of advice that suits this moment.
import ./game { Progress, Refusal }
import ./lamps
import ./lantern
import ./river/banks { TreeId }
import ./rules/clock { Tempo }
import ./survey { Mismatch, Survey, TreeReport }

const invitation = "Tap the lantern, or press Space, each time the ring closes on it."

pub fn beats_a_minute(tempo: Tempo) -> Int { (tempo + 5) / 10 }

pub table excuse(refusal: Refusal) -> Str {
  :no_tree    => "There's no tree here to hang a lamp in."
  :not_gold   => "This tree isn't gold, so it can't take a lamp."
  :none_left  => "No lamps are left. Take one back from another tree."
  :not_earned => "An encore has to be earned with the great flash."
}

// A warning stands alone. Otherwise any news comes first, and then what to do next.
pub fn advice(report: Survey, progress: Progress) -> Text {
  if warning(report, progress) is some(text) { return text }
  var said = List<Text>()
  if progress.great_flash_at is not none {
    said.push("You've earned the great flash! Call for an encore (E) between two beats.")
  }

  if report.is_unison() { said.push("The whole river keeps your beat.") }
  if progress.is_cut_off {
    said.push("A lamp is cut off, since it can't see your other lights.")
  }

  if progress.won_at is not none and progress.great_flash_at is none {
    said.push(toward_the_great_flash(report, progress))
  } else if not report.is_unison() {
    said.push(toward_the_win(report, progress))
  }

  said.join(" ")
}

fn warning(report: Survey, progress: Progress) -> Text? {
  if report.trees.any(tree => tree.energy < 12 or tree.is_too_dark) {
    return "They're going dark. Stop tapping or holding the beat, and in a minute they'll go to feed."
  }

  // The ring can win any tree, since it takes whatever tempo the tree needs next.
  if progress.has_held_in_vain {
    return "The held beat is getting nowhere with this tree. Stop holding it (H), and tap as the ring closes."
  }

  // The rest are about the player's beat, so they wait until there is one.
  if tempo_being_taught(report) is none { return none }
  if report.mismatch() is some(mismatch) {
    return warning_of(mismatch, report.trees[try report.pupil()])
  }

  if must_tap_early(report) {
    return "Your taps aren't getting through to this tree. Tap once a fifth of a second early, as the ring closes, and carry on evenly."
  }

  none
}

fn warning_of(mismatch: Mismatch, pupil: TreeReport) -> Text {
  own = beats_a_minute(pupil.tempo)
  match mismatch {
    :too_slow => "That's too slow for this tree, which keeps {own} beats a minute."
    :too_fast => "That's too fast for this tree, which keeps {own} beats a minute."
    :split =>
      "This tree has split between two tempos. Tap as the ring closes, to draw them together."
  }
}

fn tempo_being_taught(report: Survey) -> Tempo? {
  if report.has_beat { report.tempo.map(lantern.taught) } else { none }
}

fn toward_the_win(report: Survey, progress: Progress) -> Text {
  id = report.pupil()
    else return "No firefly can see the lantern. Touch a tree, clear of its ferns."
  tempo = tempo_being_taught(report) else return invitation
  if not report.trees[id].is_following {
    return "Keep it steady. This tree is learning your tempo."
  }

  if progress.first_gold == id and progress.lamps_left == lamps.lamps_a_night {
    return "This tree is gold, so hang a lamp here (L) to keep it on your beat. {next_step(report, progress, tempo)}"
  }

  next_step(report, progress, tempo)
}

// The tree by the lantern comes first, and then the slowest that's no longer gold.
fn toward_the_great_flash(report: Survey, progress: Progress) -> Text {
  if not report.has_beat { return invitation }
  astray =
    List.filled_by(banks.tree_count, id => TreeId(id)).filter(id => not progress.stars.has(id))
  if report.pupil() is some(id) and astray.has(id) {
    return "This tree is out of step. For the great flash, keep the beat on it, with the lantern or a lamp."
  }

  next = astray.min_by(id => if report.trees[id].is_following {
    clock.fastest
  } else {
    report.trees[id].tempo
  }) else return "All nine are in step. Keep it steady for the great flash."

  "For the great flash, go to {banks.names[next]}, which is out of step."
}

// A held beat comes early by itself, and the tap that stalled may have got through since.
fn must_tap_early(report: Survey) -> Bool {
  pupil = report.trees[report.pupil() else return false]
  report.is_stalled and report.has_beat and not report.is_holding and not pupil.is_hearing
}

// Slow trees come first, since they're out of reach once the river has sped up.
fn next_step(report: Survey, progress: Progress, tempo: Tempo) -> Text {
  trees = report.trees
  wild = List.filled_by(trees.size, id => id).filter(id => not trees[id].is_following)
  if wild.any(id => trees[id].tempo < tempo and not clock.can_learn(trees[id].tempo, tempo)) {
    return "A slow tree has been left behind. Tap a slightly slower beat of your own, and go back for it."
  }

  next = wild.filter(id => clock.can_learn(trees[id].tempo, tempo)).min_by(id => trees[id].tempo)
    else return "The other trees are quicker. Tap a slightly quicker beat of your own, and the ring will follow."
  if progress.has_waited_in_vain {
    "Go to {banks.names[next]}, which can learn your tempo."
  } else {
    "Wanderers are carrying your beat. Wait for them, or touch a tree that's near your tempo."
  }
}
