import random
import ./coach
import ./rules/clock { Clock }
import ./rules/firefly { Firefly }
import ./rules/flash { full_spell }
import ./tests/helpers/players {
  Hand, Lateness, Wobble, after_the_great_flash, arrive, ease_toward_the_slowest, go_to, is_told,
  named_tree, night_on, play_seconds, play_ticks, reading, tap, wait_for,
}
import ./tests/helpers/rivers {
  flashing, give_one_lesson, resident, river_by, river_of, spot_by, teach, willing_river,
}

// Only this module may change a game's river, so it does that for the other files' tests.
pub fn swap_river(edit game: Game, take river: World) { game.world = river }

test "holding the beat starts at the nearest tree's tempo, and wins that tree" {
  var game = Game(1)
  game.obey(:hold)
  play_seconds(edit game, 8)
  expect game.survey.tempo is some(488..=492)
  expect game.survey.trees[banks.island].is_following and game.won_at is none
}

test "the first night can be won with the beat held, and the next one starts afresh" {
  set_time_limit(8m)
  var game = Game(1)
  first_tempos = game.survey.trees.map(tree => tree.tempo / 30)
  game.obey(:hold)
  while game.won_at is none and game.world.now < 9000 { ease_toward_the_slowest(edit game) }
  expect game.won_at is not none

  game.obey(:next_night)
  expect game.night == 2 and game.won_at is none and game.survey.followers() == 0
  expect game.survey.trees.map(tree => tree.tempo / 30) != first_tempos
}

test "the arrows visit every tree in turn, and each of them can see the lantern" {
  var game = Game(1), visited = List<banks.TreeId>()
  for _ in 0..9 { game.obey(:to_left) }
  for _ in 0..9 {
    play_seconds(edit game, 2)
    if game.survey.pupil() is some(tree) { visited.push(tree) }
    game.obey(:to_right)
  }

  expect visited == [4, 7, 2, 0, 6, 1, 3, 8, 5]
}

test "the lantern and a tree that follows it each sound once a beat, and wild trees are silent" {
  var game = Game(1), heard = List<Voice>()
  game.obey(:hold)
  play_seconds(edit game, 8)
  for _ in 0..5 * 73 {
    game.step()
    heard.append(game.voices())
  }

  expect heard.count(voice => voice == :lantern) == 5
  expect heard.count(voice => voice == :tree(banks.island)) == 5
  expect not heard.has(:tree(1))
}

test "a night is won at the first count that finds all nine, and stays won when the lesson is over" {
  var game = night_on(willing_river())
  play_ticks(edit game, 14)
  expect game.won_at is none
  game.step()
  expect game.won_at == 15

  play_ticks(edit game, 3600 - 15)
  expect game.survey.followers() == 9 and game.won_at == 15
  play_ticks(edit game, 15)
  expect game.survey.followers() == 0 and game.won_at == 15
}

fn uneven() -> Wobble {
  var rng = random.new(1)
  List.filled_by(90, _ => rng.between(-3, 3))
}

test "for 90 seconds, a hand that's within 50 ms of the ring holds its tempo and the island" {
  set_time_limit(8m)
  var game = Game(1), hand = Hand { wobble: each([-3], [3], [-2], [2], uneven()) }
  while reading(game) is none { hand.follow_the_ring(edit game) }
  first = reading(game)
  while game.world.now < 90 * 60 {
    hand.follow_the_ring(edit game)
    expect reading(game) == first
    if game.world.now >= 15 * 60 { expect game.survey.trees[banks.island].is_following }
  }
}

test "at any tree, any hand that's within 50 ms of the ring stays at that tree's own tempo" (
  night: u8,
  tree: TreeId,
  wobble: Wobble,
) {
  set_time_limit(8m)
  var game = arrive(night, tree), hand = Hand { wobble }
  wild = game.survey.trees[tree].tempo
  while hand.taps < 12 {
    hand.follow_the_ring(edit game)
    if game.survey.tempo is some(tempo) { expect wild <= tempo <= wild + 20 }
  }

  expect game.survey.tempo is not none
}

test "a player who means to change their tempo can, whatever the ring does" {
  set_time_limit(8m)
  (way, last) = each((1, 60), (-1, 40))
  var game = Game(1)
  tempos = List.filled(12, 50) + List.filled_by(30, k => 50 + way * (k / 3 + 1))
  for tempo in tempos + List.filled(6, last) { tap(edit game, (3600 + tempo / 2) / tempo) }
  expect reading(game) == last and game.survey.trees[banks.island].is_following
}

test "tapping just as each ring closes wins the island within ten seconds" {
  var game = Game(each(1..=4)), hand = Hand { wobble: [0] }
  expect hand.win(edit game, banks.island, 10)
}

test "holding the beat wins any tree of the first four nights within ten seconds" {
  set_time_limit(8m)
  (night, tree) = (each(1..=4), each(0..banks.tree_count))
  var game = arrive(night, tree)
  game.obey(:hold)
  expect wait_for(edit game, tree, 10)
}

// With no wobble, the player holds the beat.
test "whenever a player starts, the ring or a held beat wins any fresh tree within ten seconds" (
  night: u8,
  tree: TreeId,
  delay: u8,
  wobble: Wobble?,
) {
  set_time_limit(8m)
  var game = arrive(night, tree)
  play_ticks(edit game, delay)
  if wobble is some(errors) {
    var hand = Hand { wobble: errors }
    expect hand.win(edit game, tree, 10)
  } else {
    game.obey(:hold)
    expect wait_for(edit game, tree, 10)
  }
}

// The ticks between the lantern's flashes, over this many seconds.
fn gaps_in(edit game: Game, seconds: Int) -> List<Int> {
  var gaps = List<Int>()
  for _ in 0..seconds * 60 {
    age = game.world.lantern.age
    game.step()
    if game.world.lantern.age == 0 { gaps.push(age + 1) }
  }

  gaps[1..]
}

test "a held beat comes early once for a tree that rests through it, and is even again after" {
  var game = arrive(1, 1)
  game.obey(:hold)
  gaps = gaps_in(edit game, 20)
  expect gaps[2] is 39 | 40 and gaps.count(gap => gap is not 51 | 52) == 1
  expect game.survey.trees[1].is_following and reading(game) == 70
}

// The tree is out of sight, too quick or too dark. Half of it never gets a lesson.
test "a held beat stays even where an early one wouldn't help" {
  (distance, tempo, energy) = each((u8(200), 490, 240), (50, 600, 240), (50, 490, 0))
  var game =
    night_on(river_by([distance, 250].map(away => resident(away, tempo: tempo, energy: energy))))
  game.obey(:hold)
  expect gaps_in(edit game, 10) == List.filled(7, 72)
}

const tap_early = "Tap once a fifth of a second early"

// The player goes by the ring, or else taps evenly and cuts a gap short whenever they're told to.
// They read the advice 15 ticks after a tap. Returns how often it told them to.
fn take_the_advice(edit game: Game, gap: Int, short_by: Int?, seconds: Int) -> Int {
  var hand = Hand { wobble: [0] }, wait = gap, times_told = 0
  for _ in 0..seconds * 60 {
    since_tap = game.world.lantern.age + 1
    if since_tap == 15 and is_told(game, tap_early) {
      wait -= short_by else 0
      times_told += 1
    }

    if short_by is none {
      hand.follow_the_ring(edit game)
    } else if since_tap == wait {
      tap(edit game, 1)
      wait = gap
    } else {
      game.step()
    }
  }

  times_told
}

test "even taps that are getting nowhere are told to tap early, and that wins the island" {
  set_time_limit(8m)
  (first_wait, gap) = (each(9, 18, 27), each(74, 75))
  short_by = each(none, some(12), some(18))
  var game = Game(1)
  play_ticks(edit game, first_wait)
  for _ in 0..(15 * 60 - first_wait) / gap - 1 { tap(edit game, gap) }
  tap(edit game, 15)
  if game.survey.trees[banks.island].is_following { return }

  expect is_told(game, tap_early) and not is_told(game, "Keep it steady")
  expect take_the_advice(edit game, gap, short_by, 10) == 1
  expect game.survey.trees[banks.island].is_following
}

// How many of the tree's fireflies have a lesson from a flash that's at most this old.
fn taught_within(game: Game, tree: TreeId, ticks: Int) -> Int {
  var count = 0
  for id, fly in game.world.swarm.flies {
    is_home = game.world.haunts[id] is :perch(home, _) and home == tree
    if is_home and fly.spell >= full_spell - ticks { count += 1 }
  }

  count
}

// The early tap puts the whole tree ahead, so that the next ones land in its rest.
test "within four beats, a gold tree that's ahead of the taps gets the advice that mends that" {
  var game = Game(1)
  for gap in List.filled(each(9, 10), 72) + [66, 76] { tap(edit game, gap) }
  for gap in [72, 72, 72, 15] {
    tap(edit game, gap)
    expect game.survey.trees[banks.island].is_following
  }

  expect taught_within(game, banks.island, 4 * 72) == 0 and is_told(game, tap_early)
  expect take_the_advice(edit game, 72, each(none, some(12)), 1) == 1
  expect taught_within(game, banks.island, 60) > 100
  expect game.survey.trees[banks.island].is_following
}

type Slip = Int where -12 <= it <= 12

// The gaps are within three ticks of the tree's own, but for one that's out by `slip`.
test "even taps near any tree's tempo get through, or are soon told what will win it" (
  night: u8,
  tree: TreeId,
  offset: Lateness,
  slip: Slip,
  goes_by_the_ring: Bool,
) {
  set_time_limit(8m)
  var game = arrive(night, tree)
  gap = clock.dial / game.survey.trees[tree].tempo + offset
  var steady_beats = 0, unheard_beats = 0
  for beat in 0..14 {
    tap(edit game, 15)
    if is_told(game, tap_early) {
      _ = take_the_advice(edit game, gap, if goes_by_the_ring { none } else { some(12) }, 10)
      break
    }

    steady_beats = if is_told(game, "Keep it steady") { steady_beats + 1 } else { 0 }
    unheard_beats = if taught_within(game, tree, gap) > 100 { 0 } else { unheard_beats + 1 }
    expect steady_beats <= 4 and unheard_beats <= 4
    play_ticks(edit game, gap - 15 + (if beat == 6 { slip } else { 0 }))
  }

  expect game.survey.trees[tree].is_following
}

// The early ring has the tree's tempo, so the tree gets ahead again of taps that don't keep to it.
test "a player who goes back to a slower beat than the ring's is told again, and wins" {
  var game = arrive(13, 5)
  for gap in [58, 58, 58, 15] { tap(edit game, gap) }
  expect take_the_advice(edit game, 58, 12, 5) == 2 and game.survey.trees[5].is_following
}

// The tree starts at 64, and part of it is left behind on the way to 100.
test "the ring wins a tree that a rush has split between two tempos" {
  var game = arrive(1, 5), hand = Hand { wobble: [0] }
  for beat in 0..8 { tap(edit game, clock.dial / (650 + beat * 50)) }
  expect not game.survey.trees[5].is_following
  expect hand.win(edit game, 5, 15)
}

type WildTempo = Int where 440 <= it <= 690
type Lesson = Int where 400 <= it <= 900

fn lead_away(edit fly: Firefly, goal: Lesson) {
  for spell in full_spell - 20..=full_spell {
    teach(edit fly, goal.clamp(fly.clock.tempo - 30, fly.clock.tempo + 30), spell)
  }
}

// Those to the left of the cut have been led away. The other trees have one firefly each. The
// lantern has arrived after four seconds, and then the hand has a minute.
fn wins_split_tree(tree: TreeId, cut: i8, wild: WildTempo, lesson: Lesson, wobble: Wobble) -> Bool {
  dusk = World(1)
  var trees = List.filled(9, List.filled(1, resident(255)))
  trees[tree] = []
  crown = banks.trees[tree].crown
  for id, fly in dusk.swarm.flies {
    if dusk.haunts[id] is :perch(home, at) and home == tree {
      var one = Firefly(fly.at, fly.source, Clock { ..fly.clock, tempo: wild }, 240)
      if at.x < crown.x + F32(cut) { lead_away(edit one, lesson) }
      trees[tree].push(one)
    }
  }

  var game = night_on(river_of(trees)), hand = Hand { wobble }
  go_to(edit game, spot_by(tree))
  while game.world.now < 64 * 60 and not game.survey.trees[tree].is_following {
    hand.follow_the_ring(edit game)
    expect not is_told(game, "That's too")
  }

  game.survey.trees[tree].is_following
}

test "the ring wins a tree however it's split, and the advice never says otherwise" (
  tree: TreeId,
  cut: i8,
  wild: WildTempo,
  lesson: Lesson,
  wobble: Wobble,
) {
  set_time_limit(8m)
  expect wins_split_tree(tree, cut, wild, lesson, wobble)
}

// On its way down to 44, the ring leaves some behind at 72.7. The two groups average 50.5.
test "a tree that's left with stragglers on both sides of the ring is won within the minute too" {
  expect wins_split_tree(2, 34, 440, 727, [0, -3])
}

const wait_for_them = "Wait for them"

test "once the wanderers have stopped winning trees, the advice names one, and a visit wins it" {
  set_time_limit(8m)
  (night, seconds, followers, name, tag) = each(
    (2, 70, 4, "the big tree at the top left", 54),
    (3, 30, 1, "the small tree on the right", 44),
  )
  var game = Game(night)
  game.obey(:hold)
  play_seconds(edit game, seconds)
  expect game.survey.followers() == followers and game.survey.trees[banks.island].is_following
  expect not is_told(game, wait_for_them) and is_told(game, name)

  tree = named_tree(game) else panic("it's named")
  expect coach.beats_a_minute(game.survey.trees[tree].tempo) == tag
  go_to(edit game, spot_by(tree), seconds: 0)
  expect wait_for(edit game, tree, 15)
}

test "ten seconds into night 1, the advice is still to wait for the wanderers" {
  var game = Game(1)
  game.obey(:hold)
  play_seconds(edit game, 10)
  expect is_told(
    game,
    "Wanderers are carrying your beat. Wait for them, or touch a tree that's near your tempo.",
  )
}

type Presses = Int where -3 <= it <= 3

// The player holds the beat, changes it a little, and goes wherever they're sent.
test "20 seconds after the last new gold tree, and no sooner, waiting gives way to naming one" (
  night: u8,
  tree: TreeId,
  presses: Presses,
) {
  set_time_limit(8m)
  var game = arrive(night, tree), been_gold = Set<Int>(), last_gain = 0
  game.obey(:hold)
  for _ in 0..presses.abs() {
    game.obey(if presses > 0 { :faster } else { :slower })
  }

  while game.world.now < 60 * 60 and game.won_at is none {
    play_ticks(edit game, 15)
    tags = copy game.survey.trees
    for id, tag in tags {
      if tag.is_following and been_gold.add(id) { last_gain = game.world.now }
    }

    if game.world.now - last_gain < 20 * 60 {
      expect named_tree(game) is none
      continue
    }

    expect not is_told(game, wait_for_them)
    named = named_tree(game) else continue
    lesson = game.world.lantern.metronome.tempo - 10
    learners =
      tags.filter(tag => not tag.is_following and 7 * tag.tempo <= 8 * lesson <= 9 * tag.tempo)
    expect learners.has(tags[named]) and learners.all(tag => tag.tempo >= tags[named].tempo)
    go_to(edit game, spot_by(named), seconds: 0)
  }
}

const let_go = "Stop holding it (H), and tap as the ring closes."

// Presses ↑ and then ↓, this many ticks apart.
fn rush(edit game: Game, ups: Int, downs: Int, gap: Int) {
  for press in 0..ups + downs {
    game.obey(if press < ups { :faster } else { :slower })
    play_ticks(edit game, gap)
  }
}

test "a held beat that a rush has left teaching nothing is told what to change, and that wins" {
  set_time_limit(8m)
  (night, ups, downs, gap) = each((1, 25, 10, 15), (3, 35, 15, 14))
  var game = Game(night), hand = Hand { wobble: [each(-3, 0, 3)] }
  for _ in 0..2 { game.obey(:to_right) }
  play_seconds(edit game, 4)
  game.obey(:hold)
  play_seconds(edit game, 6)
  rush(edit game, ups, downs, gap)
  play_ticks(edit game, 15 * 60 - gap)
  expect not game.survey.trees[banks.island].is_following
  expect not is_told(game, "Keep it steady") and is_told(game, let_go)

  game.obey(:hold)
  told_at = game.world.now
  expect hand.win(edit game, banks.island, 15) and game.world.now - told_at <= 15 * 60
}

type Rush = Int where 0 <= it <= 40
type PressGap = Int where 2 <= it <= 30

// After the rush, the player does as the advice says, four times a second. Returns whether the tree
// is gold within 90 seconds.
fn wins_after_a_rush(night: Int, tree: TreeId, ups: Rush, downs: Rush, gap: PressGap) -> Bool {
  var game = arrive(night, tree), hand = Hand { wobble: [0] }, ticks_steady = 0
  game.obey(:hold)
  play_seconds(edit game, 6)
  rush(edit game, ups, downs, gap)
  for _ in 0..90 * 4 {
    if is_told(game, let_go) {
      game.obey(:hold)
      return hand.win(edit game, tree, 60)
    }

    if is_told(game, "too slow") { game.obey(:faster) }
    if is_told(game, "too fast") { game.obey(:slower) }
    ticks_steady = if is_told(game, "Keep it steady") { ticks_steady + 15 } else { 0 }
    expect ticks_steady <= 10 * 60
    play_ticks(edit game, 15)
    if game.survey.trees[tree].is_following { return true }
  }

  false
}

test "after any rush, a held beat is never kept steady in vain, and doing as it's told wins" (
  night: u8,
  tree: TreeId,
  ups: Rush,
  downs: Rush,
  gap: PressGap,
) {
  set_time_limit(8m)
  expect wins_after_a_rush(night, tree, ups, downs, gap)
}

// Checks that the press leaves the lantern and its beat alone, and returns how many lamps are left.
fn press_l(edit game: Game) -> Int {
  before = copy game.world.lantern
  game.obey(:lamp)
  expect game.world.lantern == before
  game.world.lamps.in_hand()
}

test "a lamp is hung at a gold tree and taken back, and anywhere else it's refused" {
  var game = Game(1)
  go_to(edit game, vec2(770, 565))
  expect game.lamp_move() == :refuse(:not_gold) and press_l(edit game) == 5

  game.obey(:hold)
  play_seconds(edit game, 10)
  expect press_l(edit game) == 4
  expect game.world.lamps.hung.map(lamp => (lamp.tree, lamp.at.x, lamp.at.y)) == [(6, 770, 565)]
  expect press_l(edit game) == 5

  go_to(edit game, vec2(800, 60))
  expect game.lamp_move() == :refuse(:no_tree) and press_l(edit game) == 5
}

// Every tree is gold. Each has one firefly, which is where the arrows send the lantern.
fn golden_river() -> Game {
  var river = river_of(List.filled_by(banks.tree_count, tree => {
    at = banks.to_point(spot_by(tree))
    var fly = Firefly(at, :resident, Clock { hand: 0, tempo: 590 }, 240)
    teach(edit fly, 590, full_spell - 60)
    List.filled(1, fly)
  }))

  give_one_lesson(edit river)
  night_on(river)
}

test "a sixth lamp is refused, any can be taken back, gold or not, and the next night has five" {
  var game = golden_river()
  for tree in 0..5 {
    go_to(edit game, spot_by(tree))
    expect press_l(edit game) == 4 - tree
  }

  go_to(edit game, spot_by(5))
  expect game.lamp_move() == :refuse(:none_left) and press_l(edit game) == 0

  play_seconds(edit game, 60)
  go_to(edit game, spot_by(2))
  expect game.survey.followers() == 0 and press_l(edit game) == 1
  expect game.world.lamps.hung.map(lamp => lamp.tree) == [0, 1, 3, 4]

  game.obey(:next_night)
  expect game.world.lamps.in_hand() == 5 and game.world.lamps.hung == []
}

test "a lamp that's hung in flight never goes to a tree that the lantern has left behind" {
  var game = golden_river()
  go_to(edit game, spot_by(banks.island))
  game.obey(:carry_to(vec2(1000, 565)))
  play_ticks(edit game, 17)
  expect game.lamp_move() == :hang(banks.island)
  game.step()
  expect game.survey.pupil() == banks.island and game.lamp_move() == :refuse(:no_tree)
}

test "with the keys alone, the great flash can be earned in two and a half minutes" {
  set_time_limit(8m)
  game = after_the_great_flash(night: each(1..=4))
  expect game.judge.great_flash_at is some(0..=9000)
}

test "with no lamps and a lantern that never moves, night 4 is won at 2:14, but that's all" {
  set_time_limit(8m)
  var game = Game(4)
  game.obey(:hold)
  play_seconds(edit game, 40)
  for _ in 0..14 {
    game.obey(:faster)
    play_seconds(edit game, 5)
  }

  play_seconds(edit game, 90)
  expect game.won_at.map(tick => tick / 60) == 134 and game.judge.great_flash_at is none
}

// How often each lamp flashes in ten beats. None may flash without the lantern.
fn flashes_in_ten_beats(edit game: Game) -> List<Int> {
  var counts = game.world.lamps.hung.map(_ => 0), beats = 0
  while beats < 10 {
    game.step()
    if game.world.lantern.age == 0 { beats += 1 }
    for k, lamp in game.world.lamps.hung {
      if lamp.age > 0 { continue }
      expect game.world.lantern.age == 0
      counts[k] += 1
    }
  }

  counts
}

test "lamps flash while they're joined, the advice says when they aren't, and their lessons end" {
  set_time_limit(8m)
  var game = Game(1)
  game.obey(:hold)
  go_to(edit game, vec2(770, 565), seconds: 8)
  expect is_told(game, "hang a lamp here") and press_l(edit game) == 4
  expect not is_told(game, "lamp")
  for (x, y, flashes) in [(270, 565, 10), (269, 565, 0), (935, 345, 0)] {
    go_to(edit game, vec2(F32(x), F32(y)))
    expect flashes_in_ten_beats(edit game) == [flashes]
    expect game.progress().is_cut_off == (flashes == 0)
  }

  for _ in 0..5 {
    go_to(edit game, vec2(668, 350))
    game.obey(:faster)
  }

  expect press_l(edit game) == 3
  go_to(edit game, vec2(935, 345))
  expect flashes_in_ten_beats(edit game) == [10, 10]

  go_to(edit game, vec2(1432, 325))
  expect flashes_in_ten_beats(edit game) == [0, 0] and is_told(game, "That's too slow")
  for _ in 0..5 { game.obey(:faster) }
  play_seconds(edit game, 1)
  expect is_told(game, "A lamp is cut off")

  go_to(edit game, vec2(935, 345))
  game.obey(:hold)
  while game.world.lantern.age < 60 * 60 {
    game.step()
    expect game.world.lamps.hung.all(lamp => lamp.age == game.world.lantern.age)
  }

  expect game.world.swarm.flies.all(fly => fly.spell == 0)
}

// Plays until the next step will be this many ticks after a beat.
fn wait_until(edit game: Game, ticks_after_a_beat: Int) {
  while game.world.lantern.age + 1 != ticks_after_a_beat { game.step() }
}

test "before the great flash, a call for an encore changes nothing, even on a won river" {
  is_won = each(false, true)
  var game = if is_won { night_on(willing_river()) } else { Game(1) }
  play_seconds(edit game, 1)
  expect (game.won_at is not none) == is_won and not game.has_earned_encores()

  var uncalled = copy game
  game.obey(:encore)
  for _ in 0..60 {
    expect game.world == uncalled.world and game.progress() == uncalled.progress()
    game.step()
    uncalled.step()
  }
}

test "an encore between two beats lights the whole river, and leaves the lights and the score alone" {
  set_time_limit(8m)
  var game = after_the_great_flash()
  wait_until(edit game, 30)
  var uncalled = copy game
  game.obey(:encore)
  for tick in 0..5 * 60 {
    game.step()
    uncalled.step()
    if tick == 0 {
      expect flashing(game.world).size == game.world.swarm.flies.size
    }

    if tick > 0 { expect flashing(game.world) == flashing(uncalled.world) }
    expect game.world.lantern == uncalled.world.lantern and game.world.lamps == uncalled.world.lamps
    expect game.progress() == uncalled.progress()
  }

  // One that's still to be given ends with the night.
  game.obey(:encore)
  game.obey(:next_night)
  game.obey(:encore)
  game.step()
  var dusk = Game(2)
  dusk.step()
  expect game.world == dusk.world
}

// The river rests through a beat that comes just after an encore. One that comes just after a beat
// stops its lesson halfway across the crown.
test "a held beat stays even, whenever in it the encores come" {
  set_time_limit(8m)
  start = after_the_great_flash()
  for ticks_after_a_beat in [1, 2, 11, 12, 30, 46, 47, 52, 58] {
    var game = copy start, beats = 0
    while beats < 8 {
      if game.world.lantern.age + 1 == ticks_after_a_beat { game.obey(:encore) }
      ring = game.world.lantern.metronome
      game.step()
      expect game.world.lantern.metronome
        == Clock { ..ring, hand: (ring.hand + ring.tempo) % clock.dial }
      if game.world.lantern.age == 0 { beats += 1 }
    }
  }
}

// Half of the tree by the lantern never gets a lesson, so every beat is a miss.
test "encores between beats don't put off the early beats that would have come" {
  set_time_limit(8m)
  var game = after_the_great_flash()
  swap_river(edit game, river_by([resident(50), resident(250)]))
  game.obey(:hold)
  for _ in 0..10 { game.obey(:faster) }
  var uncalled = copy game, early_beats = 0
  for _ in 0..10 * 60 {
    if game.world.lantern.age == 25 { game.obey(:encore) }
    game.step()
    uncalled.step()
    expect game.world.lantern == uncalled.world.lantern
    if game.world.lantern.age == 0 and game.world.lantern.is_stalled() { early_beats += 1 }
  }

  expect early_beats == 3
}
