fn tap_after(edit lantern: Lantern, ticks: Int) -> Flash {
  for _ in 1..ticks { expect lantern.tick() is none }
  lantern.tap()
  lantern.tick() else panic("a tap should flash")
}

test "it takes two taps to make a tempo" {
  var lantern = Lantern()
  expect tap_after(edit lantern, 60).tempo is none
  expect tap_after(edit lantern, 60).tempo == 590
  expect lantern.tempo == 600
}

test "an uneven tap counts for a third, and a very different one starts a new tempo" {
  var lantern = Lantern()
  for ticks in [1, 60, 54] { _ = tap_after(edit lantern, ticks) }
  expect lantern.tempo == 622
  _ = tap_after(edit lantern, 30)
  expect lantern.tempo == 1200
}

test "a tap that comes much too soon or too late flashes, but teaches nothing" {
  var lantern = Lantern()
  for ticks in [1, 60] { _ = tap_after(edit lantern, ticks) }
  expect tap_after(edit lantern, each(1, 23, 121)).tempo is none
  expect lantern.tempo == 600
}

test "after a pause, two taps make their own tempo, even if it's near the last one" {
  var lantern = Lantern()
  for ticks in [1, 60, 3600, 72] { _ = tap_after(edit lantern, ticks) }
  expect lantern.tempo == 500
}

test "an even beat that's near the ring's takes over once its taps have drifted off the ring" {
  var lantern = Lantern()
  _ = tap_after(edit lantern, 1)
  for tempo in [500, 500, 514, 514] {
    _ = tap_after(edit lantern, 70)
    expect lantern.tempo == tempo and lantern.ring.tempo == tempo
  }
}

// This is how the advice and the help say to change tempo. `steadied` rounds down, so it may stop
// two tenths short.
test "the ring follows an even beat that's slightly quicker or slower, and doesn't overshoot it" {
  (before, change) = (each(40..=100), each(-3, -2, -1, 1, 2, 3))
  var lantern = Lantern()
  lantern.cue(clock.dial / before - lead)
  _ = tap_after(edit lantern, 1)
  for _ in 0..9 { _ = tap_after(edit lantern, before) }
  (was, meant) = (clock.dial / before, clock.dial / (before + change))
  for taps in 1..=30 {
    _ = tap_after(edit lantern, before + change)
    tempo = lantern.ring.tempo
    expect lantern.tempo == tempo and min(was, meant - 2) <= tempo <= max(was, meant)

    // By now even a tick a beat has crossed the slack, from one side of the ring to the other.
    if taps > 2 * slack + 1 {
      expect (tempo - meant).abs() <= max((was - meant).abs() / 2, 2)
    }
  }
}

test "a stalled ring closes a fifth of a second early, and an early tap isn't quicker" {
  (beat, short_by) = each((30, 12), (60, 12), (60, 5), (60, 29))
  var lantern = Lantern()
  _ = tap_after(edit lantern, 1)
  for _ in 0..6 { _ = tap_after(edit lantern, beat) }
  lantern.stall()
  expect lantern.is_stalled and lantern.ring.hand == 12 * clock.dial / beat
  expect tap_after(edit lantern, beat - short_by).tempo == clock.dial / beat - 10
  expect not lantern.is_stalled and lantern.tempo_since_pause == clock.dial / beat
}

test "taps on every other ring make half its tempo" {
  var lantern = Lantern()
  for ticks in [1, 60, 120] { _ = tap_after(edit lantern, ticks) }
  expect lantern.tempo == 300
}

test "a tap after a pause starts the ring afresh, even if a slow one was just closing" {
  var lantern = Lantern()
  lantern.cue(300)
  for ticks in [1, 121] { _ = tap_after(edit lantern, ticks) }
  expect lantern.ring.hand == 0
}

test "it floats to where it's sent, and stops at the edge of the map" {
  var lantern = Lantern()
  lantern.carry_to(vec2(5000, -40))
  _ = lantern.tick()
  expect 6 < (lantern.at - start).length() < 8
  for _ in 0..300 { _ = lantern.tick() }
  expect (lantern.at - vec2(1580, 30)).length() < 1
}

fn beats_in_a_minute(edit lantern: Lantern) -> Int {
  var beats = 0
  for _ in 0..3600 {
    if lantern.tick() is not none and lantern.age == 0 { beats += 1 }
  }

  beats
}

test "a held beat keeps the tapped tempo, changes by steps, and ends at the next tap" {
  var lantern = Lantern()
  for ticks in [1, 60] { _ = tap_after(edit lantern, ticks) }
  lantern.cue(440)
  lantern.toggle_hold()
  lantern.cue(440)
  expect beats_in_a_minute(edit lantern) == 60
  lantern.change_tempo(20)
  expect beats_in_a_minute(edit lantern) == 62
  for _ in 0..9 { lantern.change_tempo(-100) }
  expect beats_in_a_minute(edit lantern) == 30
  lantern.tap()
  expect beats_in_a_minute(edit lantern) == 1
}

// Taps that are this many ticks apart make a tempo.
type Gap = Int where 24 <= it <= 120
type Move = tap | toggle_hold | change_tempo(i8) | cue(Tempo)

test "after a pause, taps do just what they would on a new lantern by the same tree" (
  past: List<(Move, u8)>,
  tree: Tempo,
  gaps: List<Gap>,
) {
  var used = Lantern(), fresh = Lantern()
  for (move, ticks) in past {
    match move {
      :tap => used.tap()
      :toggle_hold => used.toggle_hold()
      :change_tempo(change) => used.change_tempo(change)
      :cue(tempo) => used.cue(tempo)
    }

    for _ in 0..=ticks { _ = used.tick() }
  }

  if used.is_holding { used.toggle_hold() }

  // In a pause, the tree that it's by sets the ring.
  used.cue(tree)
  fresh.cue(tree)
  expect tap_after(edit used, 121) == tap_after(edit fresh, 1)
  for gap in gaps {
    expect tap_after(edit used, gap) == tap_after(edit fresh, gap)
  }
}
