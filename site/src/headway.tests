import ./survey { TreeReport }

const wild = TreeReport {
  tempo: 500,
  next_lesson: 500,
  energy: 50,
  is_following: false,
  is_too_dark: false,
  is_hearing: false,
  audience: 0,
}

const gold = TreeReport { ..wild, is_following: true }

test "a tree that turns gold again is no gain" {
  var headway = Headway()
  headway.note(Survey { trees: [gold, wild] }, 60)
  headway.note(Survey { trees: [wild, wild] }, 120)
  headway.note(Survey { trees: [gold, wild] }, 180)
  expect not headway.has_waited_in_vain(1259) and headway.has_waited_in_vain(1260)
  headway.note(Survey { trees: [wild, gold] }, 1260)
  expect not headway.has_waited_in_vain(1260)
}
