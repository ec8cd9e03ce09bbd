import ./coach
import ./game { Progress }
import ./rules/clock { Tempo }
import ./survey { TreeReport }
import ./tests/helpers/reports { beating, by_the_lantern, gold, holding, wild }

test "a tree that turns gold again is no gain" {
  var headway = Headway()
  headway.note(Survey { trees: [gold, wild()] }, 60)
  headway.note(Survey { trees: [wild(), wild()] }, 120)
  headway.note(Survey { trees: [gold, wild()] }, 180)
  expect not headway.has_waited_in_vain(1259) and headway.has_waited_in_vain(1260)
  headway.note(Survey { trees: [wild(), gold] }, 1260)
  expect not headway.has_waited_in_vain(1260)
}

const pupil = by_the_lantern(wild())
const too_quick = by_the_lantern(wild(700))

test "a beat is held in vain after ten seconds by one tree, not counting those at a wrong tempo" {
  (midway, given_up_at) = each(
    (holding([pupil, wild()]), 10),
    (holding([TreeReport { ..too_quick, next_tempo: 520 }, wild()]), 10),
    (holding([too_quick, wild()]), 11),
    (Survey { ..holding([too_quick, wild()]), has_beat: false }, 11),
    (holding([by_the_lantern(gold), wild()]), 15),
    (holding([wild(), pupil]), 15),
    (holding([wild(), wild()]), 15),
    (beating([pupil, wild()]), 15),
  )
  var headway = Headway()
  for second in 1..=20 {
    headway.note(if second == 5 { midway } else { holding([pupil, wild()]) }, second * 60)
    expect headway.has_held_in_vain() == (second >= given_up_at)
  }
}

test "by a whole tree, time is left out just while the advice says too slow or too fast" (
  tempo: Tempo,
) {
  report = holding([by_the_lantern(wild(tempo))])
  var headway = Headway()
  headway.note(report, 10 * 60)
  expect headway.has_held_in_vain() != coach.advice(report, Progress {}).starts_with("That's too")
}
