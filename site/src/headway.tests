import ./survey { TreeReport }

const wild = TreeReport {
  tempo: 500,
  next_lesson: 500,
  energy: 50,
  is_following: false,
  is_too_dark: false,
  is_hearing: false,
  audience: 0,
}

const gold = TreeReport { ..wild, is_following: true }

test "a tree that turns gold again is no gain" {
  var headway = Headway()
  headway.note(Survey { trees: [gold, wild] }, 60)
  headway.note(Survey { trees: [wild, wild] }, 120)
  headway.note(Survey { trees: [gold, wild] }, 180)
  expect not headway.has_waited_in_vain(1259) and headway.has_waited_in_vain(1260)
  headway.note(Survey { trees: [wild, gold] }, 1260)
  expect not headway.has_waited_in_vain(1260)
}

// The beat is held at 50 by the first of these trees that has an audience.
fn held_by(take trees: List<TreeReport>) -> Survey {
  Survey { trees, tempo: 500, has_beat: true, is_holding: true }
}

const pupil = TreeReport { ..wild, audience: 9 }
const too_quick = TreeReport { ..pupil, tempo: 700, next_lesson: 700 }

test "a beat is held in vain after ten seconds by one tree, not counting those at a wrong tempo" {
  (midway, given_up_at) = each(
    (held_by([pupil, wild]), 10),
    (held_by([TreeReport { ..too_quick, next_lesson: 520 }, wild]), 10),
    (held_by([too_quick, wild]), 11),
    (held_by([TreeReport { ..pupil, is_following: true }, wild]), 15),
    (held_by([wild, pupil]), 15),
    (held_by([wild, wild]), 15),
    (Survey { ..held_by([pupil, wild]), is_holding: false }, 15),
  )
  var headway = Headway()
  for second in 1..=20 {
    headway.note(if second == 5 { midway } else { held_by([pupil, wild]) }, second * 60)
    expect headway.has_held_in_vain() == (second >= given_up_at)
  }
}
