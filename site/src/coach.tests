import ./rules/firefly { Energy, Firefly }
import ./survey { TreeReport }
import ./world { World }

const pupil = TreeReport {
  tempo: 500,
  next_lesson: 500,
  energy: 50,
  is_following: true,
  is_too_dark: false,
  is_hearing: false,
  audience: 9,
}

fn wild(tempo: Tempo) -> TreeReport {
  TreeReport { ..pupil, tempo, next_lesson: tempo, is_following: false, audience: 0 }
}

fn at(tempo: Tempo?, take trees: List<TreeReport>) -> Text {
  advice(Survey { trees, tempo, has_beat: true })
}

test "the advice suits the tree that sees the lantern" {
  expect at(none, [pupil]).starts_with("Tap the lantern")
  expect at(500, [wild(500)]).starts_with("No firefly can see")
  expect at(600, [wild(600), pupil])
    == "That's too fast for this tree, which keeps 50 beats a minute."
  expect at(400, [pupil]).starts_with("That's too slow")
  expect at(500, [TreeReport { ..pupil, is_following: false }]).starts_with("Keep it steady")
}

test "once that tree follows, the advice is about the rest of the river" {
  expect at(500, [pupil, wild(520), wild(400)])
    == "A slow tree has been left behind. Tap a slightly slower beat of your own, and go back for it."
  expect at(500, [pupil, wild(520), wild(700)]).starts_with("Wanderers")
  expect at(500, [pupil, wild(700)])
    == "The other trees are quicker. Tap a slightly quicker beat of your own, and the ring will follow."
  expect at(500, [pupil, TreeReport { ..wild(500), energy: 11 }]).starts_with("They're going dark")
  expect at(500, List.filled(9, pupil)) == "The whole river keeps your beat."
}

test "taps that aren't getting through are told so, even on a won river, but a held beat isn't" {
  trees = each([TreeReport { ..pupil, is_following: false }][..], [pupil], List.filled(9, pupil))
  report = Survey { trees, tempo: 500, has_beat: true, is_stalled: true }
  expect advice(report).starts_with("Your taps aren't getting through")
  expect advice(Survey { ..report, is_holding: true }) == at(500, trees)

  hearing = trees.map(tree => TreeReport { ..tree, is_hearing: true })
  expect advice(Survey { ..report, trees: hearing }) == at(500, trees)
}

test "a split tree is left to the ring, but a held beat is told which way to go" {
  split = TreeReport { ..pupil, tempo: 700, next_lesson: 530, is_following: false }
  expect at(500, [split]).starts_with("This tree has split")
  expect at(400, [split]).starts_with("That's too slow")
  expect advice(Survey { trees: [split], tempo: 500, has_beat: true, is_holding: true })
    .starts_with("That's too slow")
}

// The lantern is by the first tree, which has these fireflies. It can't reach the other eight.
fn river_by(take flies: List<Firefly>) -> World {
  var trees = List.filled(9, List.filled(1, world.resident(200)))
  trees[0] = flies
  world.river_of(trees)
}

fn tap(edit river: World, ticks_to_wait: Int) {
  river.lantern.tap()
  for _ in 0..ticks_to_wait { river.step() }
}

test "a tree isn't said to be learning from taps that are too quick to teach anything" {
  var river = river_by([world.resident(50, tempo: 540)])
  for ticks in [60, 20, 20, 20] { tap(edit river, ticks) }
  expect advice(Survey.of(river)) == invitation
}

// There are too few of these to tire a tree, which would change the advice.
type Gaps = List<u8> where it.size <= 8

// Taps make a tempo when they're from 24 to 120 ticks apart.
test "the advice judges the player's tempo just while their taps are making one" (gaps: Gaps) {
  var river = river_by([world.resident(50)]), has_tempo = false
  for gap in gaps {
    river.lantern.tap()
    for age in 0..=gap {
      river.step()
      expect (advice(Survey.of(river)) != invitation) == (has_tempo and age <= 120)
    }

    has_tempo = Int(gap) + 1 is 24..=120
  }
}

// Each of the tree's fireflies has one of these energies, and has learned the lesson.
fn after_teaching(energies: [Energy]) -> Survey {
  var river = river_by(energies.map(energy => world.resident(50, energy: energy)))
  world.give_one_lesson(edit river)
  river.step()
  Survey.of(river)
}

test "a tree that's half fed and half empty is said to need a rest, even from a held beat" {
  said = advice(after_teaching([240, 0]))
  expect said.starts_with("They're going dark") and said.contains("holding")
}

// Everyone has been taught, so only darkness can keep this tree from following.
test "the advice is to rest just when a tree is nearly spent, or is too dark to follow" (
  first: Energy,
  others: List<Energy?>,
) {
  report = after_teaching([first][..] + others.map(energy => energy else 0))
  needs_rest = report.trees[0].energy < 12 or not report.trees[0].is_following
  expect advice(report).starts_with("They're going dark") == needs_rest
}
