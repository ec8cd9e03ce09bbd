import ./rules/firefly { Energy }
import ./tests/helpers/reports { beating, by_the_lantern, gold, holding, wild }
import ./tests/helpers/rivers { conduct, give_one_lesson, resident, river_by }

const pupil = by_the_lantern(gold)

// What's said before the win, with no lamp to speak of.
fn plain_advice(report: Survey) -> Text { advice(report, Progress {}) }

fn at(tempo: Tempo?, take trees: List<TreeReport>) -> Text {
  plain_advice(Survey { trees, tempo, has_beat: true })
}

test "the advice suits the tree that sees the lantern" {
  expect at(none, [pupil]).starts_with("Tap the lantern")
  expect at(500, [wild(500)]).starts_with("No firefly can see")
  expect at(600, [wild(600), pupil])
    == "That's too fast for this tree, which keeps 50 beats a minute."
  expect at(400, [pupil]).starts_with("That's too slow")
  expect at(500, [by_the_lantern(wild())]).starts_with("Keep it steady")
}

test "once that tree follows, the advice is about the rest of the river" {
  expect at(500, [pupil, wild(520), wild(400)])
    == "A slow tree has been left behind. Tap a slightly slower beat of your own, and go back for it."
  expect at(500, [pupil, wild(520), wild(700)]).starts_with("Wanderers")
  expect at(500, [pupil, wild(700)])
    == "The other trees are quicker. Tap a slightly quicker beat of your own, and the ring will follow."
  expect at(500, [pupil, TreeReport { ..wild(500), energy: 11 }]).starts_with("They're going dark")
  expect at(500, List.filled(9, pupil)) == "The whole river keeps your beat."
}

test "taps that aren't getting through are told so, even on a won river, but a held beat isn't" {
  trees = each([by_the_lantern(wild())][..], [pupil], List.filled(9, pupil))
  report = Survey { ..beating(trees), is_stalled: true }
  expect plain_advice(report).starts_with("Your taps aren't getting through")
  expect plain_advice(Survey { ..report, is_holding: true }) == at(500, trees)

  hearing = trees.map(tree => TreeReport { ..tree, is_hearing: true })
  expect plain_advice(Survey { ..report, trees: hearing }) == at(500, trees)
}

test "a split tree is left to the ring, but a held beat is told which way to go" {
  split = TreeReport { ..pupil, tempo: 700, next_tempo: 530, is_following: false }
  expect at(500, [split]).starts_with("This tree has split")
  expect at(400, [split]).starts_with("That's too slow")
  expect plain_advice(holding([split])).starts_with("That's too slow")
}

test "a tree isn't said to be learning from taps that are too quick to teach anything" {
  var river = river_by([resident(50, tempo: 540)])
  for ticks in [60, 20, 20, 20] { conduct(edit river, ticks) }
  expect plain_advice(Survey.of(river)) == invitation
}

// There are too few of these to tire a tree, which would change the advice.
type Gaps = List<u8> where it.size <= 8

// Taps make a tempo when they're from 24 to 120 ticks apart.
test "the advice judges the player's tempo just while their taps are making one" (gaps: Gaps) {
  var river = river_by([resident(50)]), has_tempo = false
  for gap in gaps {
    river.lantern.tap()
    for age in 0..=gap {
      river.step()
      expect (plain_advice(Survey.of(river)) != invitation) == (has_tempo and age <= 120)
    }

    has_tempo = Int(gap) + 1 is 24..=120
  }
}

// Each of the tree's fireflies has one of these energies, and has learned the lesson.
fn after_teaching(energies: [Energy]) -> Survey {
  var river = river_by(energies.map(energy => resident(50, energy: energy)))
  give_one_lesson(edit river)
  river.step()
  Survey.of(river)
}

test "a tree that's half fed and half empty is said to need a rest, even from a held beat" {
  said = plain_advice(after_teaching([240, 0]))
  expect said.starts_with("They're going dark") and said.contains("holding")
}

// Everyone has been taught, so only darkness can keep this tree from following.
test "the advice is to rest just when a tree is nearly spent, or is too dark to follow" (
  first: Energy,
  others: List<Energy?>,
) {
  report = after_teaching([first][..] + others.map(energy => energy else 0))
  needs_rest = report.trees[0].energy < 12 or not report.trees[0].is_following
  expect plain_advice(report).starts_with("They're going dark") == needs_rest
}

test "a lamp is suggested at the first gold tree until one is hung, and hides no other advice" {
  trees: List<TreeReport> = [pupil, wild(700)]
  expect advice(beating(trees), Progress { first_gold: 0 })
    == "This tree is gold, so hang a lamp here (L) to keep it on your beat. {at(500, trees)}"
  expect advice(beating(trees), Progress { first_gold: 0, lamps_left: 4 }) == at(500, trees)
  expect advice(beating(trees), Progress { first_gold: 1 }) == at(500, trees)
}

// The lantern is by the island.
fn won_river(island: TreeReport = pupil) -> List<TreeReport> {
  List.filled_by(9, id => if id == banks.island { island } else { gold })
}

fn won_but_for(astray: [Int]) -> Progress {
  Progress {
    won_at: 15,
    stars: List.filled_by(9, id => TreeId(id)).filter(id => not astray.has(id)),
  }
}

test "after the win, the advice sends the player to a tree that's out of step" {
  var river = beating(won_river())
  expect advice(river, won_but_for([4, 8]))
    == "The whole river keeps your beat. For the great flash, go to the big tree at the top left, which is out of step."
  expect advice(river, won_but_for([4, 6])).contains("This tree is out of step")
  expect advice(river, won_but_for([])).contains("All nine are in step")
  expect advice(Survey { ..river, has_beat: false }, won_but_for([4])).ends_with(invitation)

  (river.trees[7], river.trees[8]) = (wild(600), wild(440))
  expect advice(river, won_but_for([4, 7, 8]))
    == "For the great flash, go to the tree at the bottom right, which is out of step."
}

test "the great flash is announced, and a cut-off lamp is mentioned whatever else is said" {
  earned = Progress { ..won_but_for([4]), great_flash_at: 200 }
  expect advice(beating(won_river()), earned)
    == "You've earned the great flash! Call for an encore (E) between two beats. The whole river keeps your beat."

  progress = each(Progress {}, won_but_for([4]), earned)
  report = each(beating(won_river()), beating(won_river(wild(500))), Survey { trees: won_river() })
  expect advice(report, Progress { ..progress, is_cut_off: true }).contains("A lamp is cut off")
  expect not advice(report, progress).contains("cut off")
}

// The slowest tree of all is gold, and the quickest is out of reach.
test "after a wait in vain, the advice names the slowest that can learn, even after the great flash" {
  var river = beating(won_river())
  river.trees[0] = TreeReport { ..gold, tempo: 455 }
  (river.trees[2], river.trees[5], river.trees[7]) = (wild(520), wild(470), wild(700))
  waited = Progress { has_waited_in_vain: true }
  go = "Go to the big tree at the top right, which can learn your tempo."
  expect advice(river, waited) == go
  expect advice(river, Progress { ..waited, won_at: 15, great_flash_at: 200 }).ends_with(go)
}

test "a beat that's held in vain is told to give way to the ring, and only darkness comes first" {
  progress = Progress { ..each(Progress {}, won_but_for([6])), has_held_in_vain: true }
  island = by_the_lantern(wild(each(500, 700)))
  report = holding(won_river(island))
  expect advice(report, progress)
    == "The held beat is getting nowhere with this tree. Stop holding it (H), and tap as the ring closes."

  spent = Survey { ..report, trees: won_river(TreeReport { ..island, energy: 11 }) }
  expect advice(spent, progress).starts_with("They're going dark")
}

test "darkness, a wrong tempo and missed taps come before any of that" {
  (report, warned) = each(
    (beating(won_river(TreeReport { ..pupil, energy: 11 })), "They're going dark"),
    (beating(won_river(by_the_lantern(wild(700)))), "That's too slow"),
    (Survey { ..beating(won_river()), is_stalled: true }, "Your taps aren't getting through"),
  )
  progress = each(
    Progress { first_gold: banks.island },
    Progress { is_cut_off: true },
    Progress { has_waited_in_vain: true },
    won_but_for([4]),
    Progress { won_at: 15, great_flash_at: 200 },
  )
  expect advice(report, progress).starts_with(warned)
  expect advice(report, progress) == plain_advice(report)
}
